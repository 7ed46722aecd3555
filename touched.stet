// What a run of keys has changed while it waits for its commit. The selections at its two ends
// don't show that: a backspace and then a letter would pass for a correction of the whole word.

import ./edits { Edit }
import ./field { Field }
import ./inference { edit_of, infer }
import ./keystrokes { deletion_label }
import ./splices { Splice, around }

// No key changed anything outside the splice.
internal data Touched { splice: Splice, is_one_place: Bool = true }

// Returns none if the text is the same, or if no key explains its change.
internal fn Touched.by_one_key(old_field: Field, new_field: Field) -> Touched? {
  if old_field.text == new_field.text { return none }
  Touched { splice: try keystrokes.find(old_field, new_field) }
}

// Adds the key that turned one field into the other, or returns none if no key did.
internal fn Touched.with_key(self, old_field: Field, new_field: Field) -> Touched? {
  key = try keystrokes.find(old_field, new_field)
  text = old_field.text
  Touched {
    splice: Splice { head: min(@splice.head, key.head), tail: min(@splice.tail, key.tail) },
    is_one_place: @is_one_place and key.span_in(text).touches(@splice.span_in(text)),
  }
}

// Follows the underline from one report to the next, when text beside it has been committed.
internal fn Touched.moved(self, old_field: Field, new_field: Field, committed: Field) -> Touched? {
  previous = around(try old_field.composing, old_field.text)
  composing = around(try new_field.composing, new_field.text)
  splice = Splice {
    head: try Size.of(@splice.head + composing.head - previous.head),
    tail: try Size.of(@splice.tail + composing.tail - previous.tail),
  }

  if splice.fits(committed.text, new_field.text) { Touched { ..self, splice } } else { none }
}

// Returns the inferred edit, unless that strays from where the keys are known to have been.
internal fn infer_within(touched: Touched?, old_field: Field, new_field: Field) -> Edit? {
  claim (result is none) == (old_field.text == new_field.text)
  claim if result is some(change) { change.turns(old_field.text, new_field.text) }
  claim if result is some(change) {
    change.keeps_characters_whole(old_field.text, new_field.text)
  }

  claim if result is some(change)
      and touched is some(keys)
      and keys.is_one_place
      and keys.splice.fits_whole(old_field.text, new_field.text) {
    change.at == change.removed.start and keys.splice.span_in(old_field.text).covers(change.removed)
  }

  change = try infer(old_field, new_field)
  Touched { splice, is_one_place } = touched else return change
  if not splice.fits(old_field.text, new_field.text) { return change }

  whole = splice.with_whole_characters(old_field.text, new_field.text)
  removed = whole.span_in(old_field.text)

  // An edit that spans several places may take in the rest of their word.
  is_in_place =
    removed.covers(change.removed) or (not is_one_place and change.removed.covers(removed))
  if is_in_place and change.label != :drag { return change }

  is_deletion = whole.span_in(new_field.text).is_empty()
  label = if is_deletion { deletion_label(removed, old_field.selection) } else { :composition }
  edit_of(label, whole, old_field, new_field)
}
