// The rules in NOTES.md about a single edit, tried on generated fields.

import typist { Edit, Field, Label, Span, Utf16Edit }
import unicode

import ./samples { Pieces, breaks, code_point_breaks, fields, joined, texts_of }

fn expect_rules(old_field: Field, new_field: Field) {
  change = typist.infer(old_field, new_field) else {
    expect old_field.text == new_field.text
    return
  }

  expect old_field.text != new_field.text
  expect change.apply(old_field.text) == new_field.text

  expect applied_in_utf16(change.to_utf16(old_field.text), old_field.text)
    == new_field.text.to_utf16()

  old_breaks = breaks(old_field.text)
  new_breaks = breaks(new_field.text)
  expect old_breaks.has(change.removed.start) and old_breaks.has(change.removed.end)
  expect new_breaks.has(change.at) and new_breaks.has(change.at + change.inserted.size)

  expect_label(change, old_field, new_field)
  expect_place(change, old_field, new_field)
}

fn expect_label(change: Edit, old_field: Field, new_field: Field) {
  expect (change.label == :drag) == (change.at != change.removed.start)

  // A key may add or remove just part of a character.
  candidates = every_replacement(old_field.text, new_field.text, code_point_breaks)
  if keystroke_among(candidates, old_field, new_field) is some(keystroke) {
    expect change.label == label_of(keystroke, old_field.selection, new_field)
  } else {
    expect change.label is :drag | :correction | :other
  }
}

fn label_of(keystroke: Replacement, was: Span, new_field: Field) -> Label {
  Replacement { removed, added } = keystroke
  if added.is_empty() {
    if not was.is_empty() or removed.start < was.start < removed.end { return :deletion }
    return if removed.start < was.start { :backspace } else { :forward_delete }
  }

  typed = new_field.text[added.start..new_field.selection.start]
  if unicode.grapheme_count(typed) == 1 { return :typing }
  if was.is_empty() { :paste } else { :replacement }
}

fn expect_place(change: Edit, old_field: Field, new_field: Field) {
  rivals = every_replacement(old_field.text, new_field.text, breaks)
  found = Replacement { removed: change.removed, added: added_by(change) }
  if keystroke_among(rivals, old_field, new_field) is some(keystroke) {
    expect found == keystroke
    return
  }

  was = old_field.selection
  now = new_field.selection
  is_carried = rivals.any(rival => leaves_alone(rival, was, now))
  if is_carried {
    expect change.label != :drag and leaves_alone(found, was, now)
  }

  // A key that changes part of a character leaves every other character alone.
  candidates = every_replacement(old_field.text, new_field.text, code_point_breaks)
  var allowed = copy rivals
  if keystroke_among(candidates, old_field, new_field) is some(key) {
    around_key = rivals.filter(rival => rival.covers(key)).min_by(rival => rival.size())
    expect around_key is some(characters) and characters.covers(found)
    allowed.retain(rival => around_key is some(bounds) and bounds.covers(rival))

    // All that was selected is gone.
    if not was.is_empty() {
      expect found == around_key
      return
    }
  }

  least = rivals.map(rival => rival.size()).min()
  smallest = allowed.filter(rival => rival.size() == least)
  if change.label == :drag {
    expect_drag(change, old_field, new_field)
  } else if change.label == :correction {
    expect is_carried or now == Span.caret(found.added.end)
    expect smallest.any(rival => is_widened_within_words(found, rival, old_field.text))
  } else {
    expect smallest.has(found)

    // An undo or a drop leaves the selection at the end of what it changed.
    new_breaks = breaks(new_field.text)
    distances = smallest.map(rival => characters_between(new_breaks, rival.added.end, now.end))
    expect is_carried or characters_between(new_breaks, found.added.end, now.end) == distances.min()
  }
}

// Only the selected text moves, give or take a space, and it lands between characters.
fn expect_drag(change: Edit, old_field: Field, new_field: Field) {
  Edit { removed, at, inserted, .. } = change
  was = old_field.selection
  dragged = old_field.text[was.start..was.end]
  forms: List<Text> = [dragged, " {dragged}", "{dragged} "]
  expect not dragged.is_empty() and forms.has(inserted)
  expect removed.start <= was.start and was.end <= removed.end
  expect forms.has(old_field.text[removed.start..removed.end])
  expect at <= new_field.selection.start and new_field.selection.end <= at + inserted.size

  landing = if at > removed.start { at + removed.end - removed.start } else { at }
  expect breaks(old_field.text).has(landing)
}

// Whether `wide` takes in all of `narrow`, and beyond that no character that ends a word.
fn is_widened_within_words(wide: Replacement, narrow: Replacement, old_text: Str) -> Bool {
  before = old_text.slice(wide.removed.start, narrow.removed.start) else return false
  after = old_text.slice(narrow.removed.end, wide.removed.end) else return false
  [before, after].all(extra => unicode.graphemes(extra).all(is_in_word))
}

// A mark doesn't make a letter of what it's on.
fn is_in_word(character: Str) -> Bool {
  character.chars.all(char => char is 'a' | 'b' | 'e' | '\u{301}' | '\u{200d}')
}

// Part of a character counts as one.
fn characters_between(text_breaks: [Int], a: Int, b: Int) -> Int {
  if a == b { 0 } else { 1 + text_breaks.count(at => min(a, b) < at < max(a, b)) }
}

fn applied_in_utf16(change: Utf16Edit, text: Str) -> List<u16> {
  var units = text.to_utf16()
  units.remove_range(change.removed.start, change.removed.end)
  units[..change.at] + change.inserted.to_utf16() + units[change.at..]
}

// What's taken out of the old text, and where the text that's put in ends up in the new.
data Replacement { removed: Span, added: Span }

fn Replacement.size(self) -> Int { @removed.end - @removed.start + @added.end - @added.start }

fn Replacement.covers(self, other: Replacement) -> Bool {
  @removed.start <= other.removed.start and other.removed.end <= @removed.end
}

fn added_by(change: Edit) -> Span { Span(change.at, change.at + change.inserted.size) }

// Tries every way to turn one text into the other that only cuts them at their breaks.
fn every_replacement(
  old_text: Str,
  new_text: Str,
  breaks_of: fn(Str) -> List<Int>,
) -> List<Replacement> {
  old_breaks = breaks_of(old_text)
  new_breaks = breaks_of(new_text)
  var found = List<Replacement>()
  for start in old_breaks {
    for end in old_breaks {
      new_end = new_text.size - (old_text.size - end)
      if start > min(end, new_end) or not (new_breaks.has(start) and new_breaks.has(new_end)) {
        continue
      }

      if old_text[..start] + new_text[start..new_end] + old_text[end..] == new_text {
        found.push(Replacement { removed: Span(start, end), added: Span(start, new_end) })
      }
    }
  }

  found
}

fn keystroke_among(candidates: [Replacement], old_field: Field, new_field: Field) -> Replacement? {
  was = old_field.selection
  now = new_field.selection
  is_still_selected =
    not was.is_empty() and old_field.text[was.start..was.end] == new_field.text[now.start..now.end]
  if is_still_selected { return none }
  candidates.first_where(candidate => is_made_at(candidate, was, now))
}

// Whether a person with the selection `was` could make the replacement, and be left with `now`.
fn is_made_at(replacement: Replacement, was: Span, now: Span) -> Bool {
  Replacement { removed, added } = replacement
  is_in_added = added.start <= now.start and now.end <= added.end
  types_over = removed == was and is_in_added and now.end == added.end
  inserts = was.is_empty() and removed == was and is_in_added
  deletes = was.is_empty() and removed.start <= was.start <= removed.end and added.is_empty()
  types_over or inserts or (deletes and now == added)
}

// Whether the same text is selected afterward, all of it on one side of the replacement.
fn leaves_alone(replacement: Replacement, was: Span, now: Span) -> Bool {
  Replacement { removed, added } = replacement
  gap = was.start - removed.end
  is_ahead = was.end <= removed.start and now == was
  is_behind = gap >= 0 and now.start == added.end + gap
  is_ahead or (is_behind and now.end - now.start == was.end - was.start)
}

test "the rules hold for any change to any text" (
  head: Pieces,
  removed: Pieces,
  added: Pieces,
  tail: Pieces,
  picks: [(u8, u8); 16],
) {
  old_fields = fields(joined(head + removed + tail))
  new_fields = fields(joined(head + added + tail))
  for (old_pick, new_pick) in picks {
    expect_rules(
      old_fields[Int(old_pick) % old_fields.size],
      new_fields[Int(new_pick) % new_fields.size],
    )
  }
}

test "the rules hold for every pair of short fields" {
  set_time_limit(120s)
  alphabet = each(["a", "b", " "], ["a", "\u{301}", "🇩"])
  all_fields = texts_of(alphabet, 3).flat_map(text => fields(text))
  for old_field in all_fields {
    for new_field in all_fields { expect_rules(old_field, new_field) }
  }
}

// Drawn texts seldom repeat a character of several code points, where an edit can slide.
test "the rules hold when a run of one character grows or shrinks" {
  character = each("a", "e\u{301}", "🇩🇪", "\r\n", "👩\u{200d}👩")
  (head, tail) = each(("", ""), ("b", " b"))
  for short in fields(head + character.repeat(2) + tail) {
    for long in fields(head + character.repeat(3) + tail) {
      expect_rules(short, long)
      expect_rules(long, short)
    }
  }
}
