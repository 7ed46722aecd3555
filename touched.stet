// What a run of keys has changed while it waits for its commit. The selections at its two ends
// don't show that: a backspace and then a letter would pass for a correction of the whole word.

import ./edits { Edit }
import ./field { Field, Span }
import ./inference { edit_of, infer }
import ./keystrokes { deletion_label }
import ./splices { Splice, around }

// No key changed anything outside the splice.
internal data Touched { splice: Splice }

// Returns none if the text is the same, or if no key explains its change.
internal fn Touched.by_one_key(old_field: Field, new_field: Field) -> Touched? {
  if old_field.text == new_field.text { return none }
  Touched { splice: try keystrokes.find(old_field, new_field) }
}

// Returns what's left of a run of keys that was committed in part. It goes at the committed caret,
// wherever a tap has put the real one.
internal fn Touched.held_back(committed: Field, field: Field) -> Touched? {
  if committed.text == field.text { return none }
  splice = around(committed.selection, committed.text)
  if splice.fits(committed.text, field.text) { Touched { splice } } else { none }
}

// Adds the key that turned one field into the other, or returns none if no key did.
internal fn Touched.with_key(self, old_field: Field, new_field: Field) -> Touched? {
  key = try keystrokes.find(old_field, new_field)
  Touched {
    splice: Splice { head: min(@splice.head, key.head), tail: min(@splice.tail, key.tail) },
  }
}

// Follows the underline from one report to the next, when text beside it has been committed.
internal fn Touched.moved(self, old_field: Field, new_field: Field, committed: Field) -> Touched? {
  previous = around(try old_field.composing, old_field.text)
  composing = around(try new_field.composing, new_field.text)
  splice = Splice {
    head: try Size.of(@splice.head + composing.head - previous.head),
    tail: try Size.of(@splice.tail + composing.tail - previous.tail),
  }

  if splice.fits(committed.text, new_field.text) { Touched { splice } } else { none }
}

// Takes in the rest of each character, or returns none if the fields differ somewhere else too.
internal fn Touched.widened(self, old_field: Field, new_field: Field) -> Touched? {
  if not @splice.fits(old_field.text, new_field.text) { return none }
  Touched { splice: @splice.with_whole_characters(old_field.text, new_field.text) }
}

// Returns the inferred edit, unless that strays from where the keys are known to have been.
internal fn infer_within(touched: Touched?, old_field: Field, new_field: Field) -> Edit? {
  claim (result is none) == (old_field.text == new_field.text)
  claim if result is some(change) { change.turns(old_field.text, new_field.text) }
  claim if result is some(change) {
    change.keeps_characters_whole(old_field.text, new_field.text)
  }

  claim if result is some(change)
      and touched is some(keys)
      and keys.splice.fits(old_field.text, new_field.text) {
    characters = keys.splice.with_whole_characters(old_field.text, new_field.text)
    change.at == change.removed.start and characters.span_in(old_field.text).covers(change.removed)
  }

  change = try infer(old_field, new_field)
  Touched { splice: whole } = touched?.widened(old_field, new_field) else return change
  removed = whole.span_in(old_field.text)
  if removed.covers(change.removed) and change.label != :drag { return change }

  is_deletion = whole.span_in(new_field.text).is_empty()
  label = if is_deletion { deletion_label(removed, old_field.selection) } else { :composition }
  edit_of(label, whole, old_field.text, new_field.text)
}
