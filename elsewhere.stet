// Keys and drags away from an underline that stays. They're no part of its composition, so they're
// placed by the real selections, and whatever is waiting goes on waiting.

import ./drags
import ./field { Field, Span, is_in_range }
import ./keystrokes

// Whether the report is a key that doesn't touch the underline, or a drag that leaves it whole.
internal fn is_elsewhere(shown: Field, field: Field) -> Bool {
  previous = shown.composing else return false
  composing = field.composing else return false
  if previous.covers(shown.selection) or field.text == shown.text { return false }
  if previous.text_in(shown.text) != composing.text_in(field.text) { return false }

  if keystrokes.find(shown, field) is some(key) {
    removed = key.span_in(shown.text)
    return not removed.touches(previous)
      and carries(removed, key.span_in(field.text), previous, composing)
  }

  drag = drags.find(shown, field) else return false
  carries(drag.removed, Span(drag.at, drag.at + drag.inserted.size), previous, composing)
}

// Whether the underline has stayed with its text, while one span was removed and the other added.
fn carries(removed: Span, added: Span, previous: Span, composing: Span) -> Bool {
  proved require is_in_range(removed) and is_in_range(added)
  proved require is_in_range(previous) and is_in_range(composing)

  is_before = removed.end <= previous.start
  if not is_before and removed.start < previous.end { return false }

  // These count in the text that has neither span.
  was = previous.start - if is_before { removed.end - removed.start } else { 0 }
  (added.end <= composing.start and composing.start - (added.end - added.start) == was)
    or (composing.end <= added.start and composing.start == was)
}

// Returns the committed text with the field's own selection, which is outside its underline.
internal fn with_real_selection(committed: Str, field: Field) -> Field? {
  is_before = field.selection.end <= (try field.composing).start
  selection = field.selection.shifted(if is_before { 0 } else { committed.size - field.text.size })
  if selection.is_in(committed) { Field.settled(committed, selection) } else { none }
}
