// A way to write fields and edits in tests. In a field, `|` is the caret and `[…]` is a selection.
// In an edit, `(old→new)` is a replacement.

import typist { Edit, Field, Span }

pub fn field(marked: Str) -> Field {
  var text = "", selection = Span.caret(0)
  for char in marked.chars {
    match char {
      '|' | '[' => selection = Span.caret(text.size)
      ']' => selection.end = text.size
      else => text.push_char(char)
    }
  }

  Field(text, selection) catch e { panic("{e}") }
}

pub fn described(change: Edit?, text: Str) -> Text {
  Edit { label, removed, inserted, .. } = change else return "nothing"
  taken = text[removed.start..removed.end]
  "{label}: {text[..removed.start]}({taken}→{inserted}){text[removed.end..]}"
}

pub fn inferred(old_marked: Str, new_marked: Str) -> Text {
  old_field = field(old_marked)
  described(typist.infer(old_field, field(new_marked)), old_field.text)
}
