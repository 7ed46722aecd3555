// Edits made right at the selection, by typing, pasting or deleting. The two selections pin such
// an edit down, however much the text around it repeats.

import ./edits { Label }
import ./field { Field, Span }
import ./splices { Splice, is_one_character }

// Returns the splice that starts from the old selection and leaves the new one, if there is one.
internal fn find(old_field: Field, new_field: Field) -> Splice? {
  was = old_field.selection
  now = new_field.selection

  // Text that's still selected wasn't typed over. Something was put in beside it.
  if not was.is_empty() and old_field.selected() == new_field.selected() { return none }

  // A deletion at a caret leaves the caret in the gap. Anything else replaces the selection.
  splice = if was.is_empty() and new_field.text.size < old_field.text.size {
    Splice { head: now.start, tail: new_field.text.size - now.end }
  } else {
    Splice { head: was.start, tail: old_field.text.size - was.end }
  }

  if not agrees(splice.span_in(old_field.text), splice.span_in(new_field.text), was, now) {
    return none
  }

  if splice.fits(old_field.text, new_field.text) { splice } else { none }
}

fn agrees(removed: Span, added: Span, was: Span, now: Span) -> Bool {
  // This is strict about where the caret ends up, since any change at all could be read as
  // replacing a selection of the whole text.
  if not was.is_empty() {
    return removed == was and added.covers(now) and now.end == added.end
  }

  // The caret can end up inside what was added, as it does when an editor closes a bracket.
  if removed.is_empty() { return removed == was and added.covers(now) }

  added.is_empty() and removed.covers(was) and now == added
}

// Labels a splice that `find` returned.
internal fn label(splice: Splice, old_field: Field, new_field: Field) -> Label {
  proved require splice.fits(old_field.text, new_field.text)
  proved require splice.head <= new_field.selection.start
    and new_field.text.is_boundary(splice.head)

  removed = splice.span_in(old_field.text)
  added = splice.span_in(new_field.text)
  if added.is_empty() { return deletion_label(removed, old_field.selection) }

  // What follows the caret wasn't typed. It's a closing bracket, or a suggested completion.
  if is_one_character(new_field.text[added.start..new_field.selection.start]) { return :typing }

  if removed.is_empty() { :paste } else { :replacement }
}

internal fn deletion_label(removed: Span, was: Span) -> Label {
  if was == Span.caret(removed.end) { return :backspace }
  if was == Span.caret(removed.start) { :forward_delete } else { :deletion }
}
