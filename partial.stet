// Reports that change text outside their underline. That much is committed, and the rest goes on
// being composed.

import ./edits { without }
import ./field { Field, Span }
import ./splices { around }
import ./touched { Touched, infer_within }

// Handles a change on one side of a composition that goes on, such as a correction of an earlier
// word. Returns the field with the committed text back in place of what's being composed.
internal fn without_composition(
  committed: Field,
  shown: Str,
  previous: Span,
  field: Field,
) -> Field? {
  proved require previous.is_in(shown)

  composing = try field.composing
  if not goes_on_beside_change(shown, previous, field.text, composing) { return none }

  under = around(previous, shown).span_in(committed.text)
  if not under.is_in(committed.text) { return none }
  text = field.text[..composing.start] + under.text_in(committed.text) + field.text[composing.end..]

  was = if under.covers(committed.selection) { committed.selection } else { Span.caret(under.end) }
  shift = composing.start - previous.start
  selection = Span(was.start + shift, was.end + shift)
  if selection.is_in(text) { Field.settled(text, selection) } else { none }
}

fn goes_on_beside_change(old_text: Str, previous: Span, new_text: Str, composing: Span) -> Bool {
  proved require previous.is_in(old_text) and composing.is_in(new_text)

  old_input = previous.text_in(old_text)
  new_input = composing.text_in(new_text)
  if old_input.is_empty() { return false }

  old_head = old_text[..previous.start]
  new_head = new_text[..composing.start]
  if old_head == new_head { return old_input == new_input }

  // Text that's only added just before the underline is a commit, and this is the next composition.
  old_text[previous.end..] == new_text[composing.end..]
    and new_input.starts_with(old_input)
    and not new_head.starts_with(old_head)
}

// Takes out whatever is both new and being composed. The rest of that span was there before.
// `under` is the committed text that the last report's composition stood in for.
internal fn without_new_text(
  committed: Field,
  shown: Str,
  under: Span?,
  field: Field,
  composing: Span,
  touched: Touched?,
) -> Field {
  proved require composing.is_in(field.text)

  change = infer_within(touched, committed, field) else return field
  if change.label == :drag { return field }

  start = max(composing.start, change.at)
  end = min(composing.end, change.at + change.inserted.size)
  if start >= end { return field }

  // An edit that covers a whole word or several places removes some text just to put it back.
  // Reporting input early is better than deleting that. Selected text really is replaced.
  overlap = Span(start, end)
  replaces_selection = committed.selection == change.removed or committed.selection == under
  if not replaces_selection
      and was_shown(composing, field.text, shown)
      and have_char_in_common(change.removed.text_in(committed.text), overlap.text_in(field.text)) {
    return field
  }

  Field.settled(without(field.text, overlap), Span.caret(start))
}

// Whether the span was in the old text too, with all that's on one side of it.
fn was_shown(span: Span, new_text: Str, old_text: Str) -> Bool {
  proved require span.is_in(new_text)

  head = old_text.common_prefix(new_text).size
  tail = old_text.common_suffix(new_text).size

  // A respelling that makes room for new input may end in the same letter, as `teh` and `the h` do.
  is_respelled = head + tail < old_text.size
  if is_respelled and new_text.size - old_text.size >= span.end - span.start { return false }

  span.end <= head or new_text.size - tail <= span.start
}

fn have_char_in_common(text: Str, other: Str) -> Bool {
  chars = Set.of(text.char_list())
  other.chars.any(char => chars.has(char))
}
