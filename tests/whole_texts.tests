// A collaborator's whole text.

import typist { Edit, Field, Received, ReceivedText, Span, Tracker, Utf16Edit, Utf16Field }

import ./notation { field, inserting, replacing, reported, waiting }
import ./samples { Pieces, breaks, joined, selections, texts_of }

// Expects their text to count as this edit, which leaves this field by this patch.
fn expect_patch(edit tracker: Tracker, text: Str, change: Edit, marked: Str, patch: Edit) {
  received = Received { field: field(marked), patch, dropped_input: false }
  expect tracker.receive_text(text) == ReceivedText { change, received }
  expect tracker.committed.text == text
}

test "my caret stays with its text, and their text doesn't come back as mine" {
  var tracker = waiting(["one t|wo"])
  change = inserting(0, "big ")
  expect_patch(edit tracker, "big one two", change, "big one t|wo", change)
  expect reported(edit tracker, "big one t|wo") == "nothing"
}

test "the edit isn't widened to whole words" {
  var tracker = waiting(["I recieve it|"])
  change = replacing(5, 7, "ei")
  expect_patch(edit tracker, "I receive it", change, "I receive it|", change)
}

test "the edit is never a drag" {
  var tracker = waiting(["[one] two"])
  change = replacing(0, 7, "two one")
  expect_patch(edit tracker, "two one", change, "two one|", change)
}

test "the edit splits no character" {
  var tracker = waiting(["cafe|"])
  change = replacing(3, 4, "e\u{301}")
  expect_patch(edit tracker, "cafe\u{301}", change, "cafe\u{301}|", change)
}

test "changes in several places are one edit that spans them all" {
  var tracker = waiting(["a b c d|"])
  change = replacing(0, 5, "A b C")
  expect_patch(edit tracker, "A b C d", change, "A b C d|", change)
}

test "their text may be empty" {
  var tracker = waiting(["é [x]"])
  expect_patch(edit tracker, "", replacing(0, 4, ""), "|", replacing(0, 4, ""))
}

test "I go on composing through their text" {
  var tracker = waiting(["I like |.", "I like <ねこ|>."])
  expect_patch(
    edit tracker,
    "I like !",
    replacing(7, 8, "!"),
    "I like <ねこ|>!",
    replacing(13, 14, "!"),
  )
  expect reported(edit tracker, "I like 猫|!") == "composition: I like (→猫)!"
}

test "the committed text is nothing to do, and my key is still reported where I made it" {
  var tracker = waiting(["a bo|ok", "a <bo|ok>", "a <boo|ok>"])
  untouched = copy tracker
  expect tracker.receive_text("a book") is none and tracker == untouched

  change = replacing(0, 1, "my")
  expect_patch(edit tracker, "my book", change, "my <boo|ok>", change)
  expect reported(edit tracker, "my boo|ok") == "composition: my bo(→o)ok"
}

test "on a clash their text wins, even if it's just what I had typed" {
  (text, change, marked) =
    each(("a halo", replacing(3, 4, "a"), "a hal|o"), ("a hello", inserting(5, "l"), "a hel|lo"))
  var tracker = waiting(["a hel|o", "a <hel|o>", "a <hell|o>"])
  received = Received { field: field(marked), patch: none, dropped_input: true }
  expect tracker.receive_text(text) == ReceivedText { change, received }
}

test "of equally small edits, one that spares my input is taken, or the last if they're as good" {
  var settled = waiting(["a hel|o"])
  expect settled.receive_text("a hi helo")?.change == inserting(3, "i h")

  var tracker = waiting(["a hel|o", "a <hel|o>", "a <hell|o>"])
  change = inserting(1, " hi")
  expect_patch(edit tracker, "a hi helo", change, "a hi <hell|o>", change)
  expect reported(edit tracker, "a hi hell|o") == "composition: a hi hel(→l)o"
}

test "their word stays out of my selection" {
  var tracker = waiting(["one [two] three"])
  change = inserting(3, " tall")
  expect_patch(edit tracker, "one tall two three", change, "one tall [two] three", change)

  // Here each of the smallest edits touches the selection.
  var at_start = waiting(["[two] three"])
  before = inserting(0, "tall ")
  expect_patch(edit at_start, "tall two three", before, "tall [two] three", before)
}

test "their deletion stays out of my selection" {
  var tracker = waiting(["one ten [two]"])
  change = replacing(3, 7, "")
  expect_patch(edit tracker, "one two", change, "one [two]", change)
}

test "their list item isn't joined to my input" {
  var tracker = waiting(["- one\n- |", "- one\n- <new|>"])
  expect tracker.receive_text("- one\n- two\n- ")?.received.field == field("- one\n- two\n- <new|>")
  expect tracker.update(field("- one\n- two\n- new|"))
    == Edit { label: :composition, removed: Span.caret(14), at: 14, inserted: "new" }
}

fn in_units(start: Int, end: Int, inserted: Str) -> Utf16Edit {
  Utf16Edit { label: :other, removed: Span(start, end), at: start, inserted }
}

test "in UTF-16, the edit counts in the committed text and the patch in the field's" {
  var tracker = waiting(["I like |.", "I like <ねこ|>."])
  untouched = copy tracker
  expect tracker.receive_text_utf16("I like .") is none and tracker == untouched

  answer = tracker.receive_text_utf16("I like !") else panic("the text is new")
  expect answer.change == in_units(7, 8, "!") and answer.received.patch == in_units(9, 10, "!")
  expect answer.received.field
    == Utf16Field { text: "I like ねこ!", selection: Span.caret(9), composing: Span(7, 9) }
}

test "in UTF-16, the edit counts in the text from before, and splits no surrogate pair" {
  var tracker = waiting(["é [x]"])
  expect tracker.receive_text_utf16("")?.change == in_units(0, 3, "")
  expect tracker.receive_text_utf16("é😀")?.change == in_units(0, 0, "é😀")
  expect tracker.receive_text_utf16("é😁")?.change == in_units(1, 3, "😁")
}

// Finds the smallest edits in whole characters by trying them all. They're in order of place.
fn smallest_edits(old_text: Str, new_text: Str) -> List<Edit> {
  var edits = List<Edit>()
  old_breaks = breaks(old_text)
  new_breaks = breaks(new_text)
  for start in old_breaks {
    for end in old_breaks {
      new_end = new_text.size - (old_text.size - end)
      if start > min(end, new_end) or not new_breaks.has(start) or not new_breaks.has(new_end) {
        continue
      }

      change = replacing(start, end, new_text[start..new_end])
      if old_text[..start] + change.inserted + old_text[end..] == new_text { edits.push(change) }
    }
  }

  least = edits.map(change => change.inserted.size).min()
  edits.filter(change => change.inserted.size == least)
}

fn expect_smallest(start: Tracker, text: Str) {
  var tracker = copy start, by_edit = copy start
  ReceivedText { change, received } = tracker.receive_text(text) else {
    expect text == start.committed.text and tracker == start
    return
  }

  expect text != start.committed.text and tracker.committed.text == text
  expect by_edit.receive(change) == received and by_edit == tracker

  rivals = smallest_edits(start.committed.text, text)
  expect rivals.has(change)
  patches = rivals.filter_map(rival => answer_to(start, rival).patch)
  expect received.patch is not none or patches.is_empty()
  if patches.any(patch => is_clear_of(patch, start.shown)) {
    expect received.patch is some(patch) and is_clear_of(patch, start.shown)
  }

  // If they all clash, my selection is the one that a cancel restores.
  mine = selected(if patches.is_empty() { start.committed } else { start.shown })
  answers = rivals.map(rival => answer_to(start, rival))
  keeps_mine = answers.any(answer => {
    (answer.patch is not none or patches.is_empty()) and selected(answer.field) == mine
  })

  if keeps_mine { expect selected(received.field) == mine }
}

fn answer_to(start: Tracker, change: Edit) -> Received {
  var tracker = copy start
  tracker.receive(change)
}

fn selected(shown: Field) -> Str { shown.text[shown.selection.start..shown.selection.end] }

fn is_clear_of(patch: Edit, shown: Field) -> Bool {
  [shown.selection, shown.composing else shown.selection].all(
    span => patch.removed.end < span.start or span.end < patch.removed.start
  )
}

test "the edit is one of the smallest" (head: Pieces, taken: Pieces, put: Pieces, tail: Pieces) {
  tracker = Tracker(Field(joined(head + taken + tail), Span.caret(0)))
  expect_smallest(tracker, joined(head + put + tail))
}

test "the edit is one of the smallest, in every short text whose pieces join into characters" {
  texts = each(
    texts_of(["a", "\u{301}"], 5),
    texts_of(["🇩", "🇪"], 5),
    texts_of(["👩", "\u{200d}"], 5),
    texts_of(["\r", "\n"], 5),
  )
  for old_text in texts {
    for new_text in texts {
      expect_smallest(Tracker(Field(old_text, Span.caret(0))), new_text)
    }
  }
}

test "my input is dropped only if every smallest edit clashes, in any composition" {
  texts = texts_of(["a", each("b", "\u{301}")], 4)
  for old_text in texts {
    for piece in selections(old_text) {
      var tracker = Tracker(Field(old_text, piece))
      input = Span(piece.start, piece.start + 1)
      typed = "{old_text[..piece.start]}k{old_text[piece.end..]}"
      expect tracker.update(Field(typed, Span.caret(input.end), input)) is none
      for new_text in texts { expect_smallest(tracker, new_text) }
    }
  }
}

test "their edit keeps clear of my selection if it can, or else leaves the same text selected" {
  set_time_limit(120s)
  texts = texts_of(["a", each("b", "\u{301}")], 4)
  for old_text in texts {
    for selection in selections(old_text) {
      for new_text in texts {
        expect_smallest(Tracker(Field(old_text, selection)), new_text)
      }
    }
  }
}

// The best place for their edit may be between the two, and not at an end of the repeated text.
test "their edit keeps clear of both my underline and my selection, wherever those are" {
  set_time_limit(120s)
  (unit, times) = each(("a", 5), ("ab", 3), ("e\u{301}", 3), ("🇩🇪", 3))
  old_text = unit.repeat(times)
  new_text = unit.repeat(times + each(-1, 1))
  for piece in selections(old_text) {
    for input in ["", "k", old_text[piece.start..piece.end]] {
      typed = old_text[..piece.start] + input + old_text[piece.end..]
      for selection in selections(typed) {
        var tracker = Tracker(Field(old_text, piece))
        underline = Span(piece.start, piece.start + input.size)
        expect tracker.update(Field(typed, selection, underline)) is none
        expect_smallest(tracker, new_text)
      }
    }
  }
}
