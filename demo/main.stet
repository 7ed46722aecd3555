// A tiny editor that keeps formatting beside its text. The platform only ever tells it what the
// field now holds, and the inferred edits keep the bold letters in place.

import typist { Edit, Field, Span, Tracker }

// There's a flag for each byte of the text.
type Document { text: Text, bold: List<Bool> }

fn Document.apply(edit self, change: Edit) {
  removed = change.removed

  // Dragged and corrected text keeps its style, and anything else is plain.
  is_bold = change.label is :drag | :correction and @bold[removed.start..removed.end].has(true)

  @text = change.apply(@text)
  @bold.remove_range(removed.start, removed.end)
  @bold = @bold[..change.at] + List.filled(change.inserted.size, is_bold) + @bold[change.at..]
}

fn Document.as_markdown(self) -> Text {
  var markdown = "", at = 0, is_bold = false
  for char in @text.chars {
    if @bold[at] != is_bold { markdown.add("**") }
    is_bold = @bold[at]
    markdown.push_char(char)
    at += char.utf8_size()
  }

  if is_bold { markdown + "**" } else { markdown }
}

fn main() {
  var document = Document { text: "sooo", bold: [false, false, true, true] }
  var tracker = Tracker(Field.from_utf16(document.text, Span.caret(2)))
  Console.print("{"start".pad_end(12)}{document.as_markdown()}")

  // What a platform might report, with positions in UTF-16 code units.
  reports = [
    Field.from_utf16("soooo", Span.caret(3)),
    Field.from_utf16("soooo", Span.caret(5)),
    Field.from_utf16("soooo teh", Span.caret(9)),
    Field.from_utf16("soooo the ", Span.caret(10)),
    Field.from_utf16("soooo the ね", Span.caret(11), composing: Span(10, 11)),
    Field.from_utf16("soooo the ねこ", Span.caret(12), composing: Span(10, 12)),
    Field.from_utf16("soooo the 猫", Span.caret(11)),
    Field.from_utf16("soooo the 猫x", Span.caret(12), composing: Span(11, 12)),
    Field.from_utf16("soooo the 猫", Span(6, 9)),
    Field.from_utf16("the soooo 猫", Span(0, 3)),
  ]

  for field in reports {
    change = tracker.update(field) else continue
    document.apply(change)
    Console.print("{change.label.name.pad_end(12)}{document.as_markdown()}")
  }
}
