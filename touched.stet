// What a run of keys has changed while it waits for its commit. The selections at its two ends
// don't show that: a backspace and then a letter would pass for a correction of the whole word.

import ./edits { Edit }
import ./field { Field }
import ./keystrokes
import ./splices { Splice, around }

// No key changed anything outside the splice.
internal data Touched { splice: Splice }

// Returns none if the text is the same, or if no key explains its change.
internal fn Touched.by_one_key(old_field: Field, new_field: Field) -> Touched? {
  if old_field.text == new_field.text { return none }
  Touched { splice: try keystrokes.find(old_field, new_field) }
}

// Returns what's left of a run of keys that was committed in part. It goes at the committed caret,
// wherever a tap has put the real one.
internal fn Touched.held_back(committed: Field, field: Field) -> Touched? {
  if committed.text == field.text { return none }
  splice = around(committed.selection, committed.text)
  if splice.fits(committed.text, field.text) { Touched { splice } } else { none }
}

// Adds the key that turned one field into the other, or returns none if no key did.
internal fn Touched.with_key(self, old_field: Field, new_field: Field) -> Touched? {
  key = try keystrokes.find(old_field, new_field)
  Touched {
    splice: Splice { head: min(@splice.head, key.head), tail: min(@splice.tail, key.tail) },
  }
}

// Follows the underline from one report to the next, when text beside it has been committed.
internal fn Touched.moved(self, old_field: Field, new_field: Field, committed: Field) -> Touched? {
  previous = around(try old_field.composing, old_field.text)
  composing = around(try new_field.composing, new_field.text)
  splice = Splice {
    head: try Size.of(@splice.head + composing.head - previous.head),
    tail: try Size.of(@splice.tail + composing.tail - previous.tail),
  }

  if splice.fits(committed.text, new_field.text) { Touched { splice } } else { none }
}

// Takes in the rest of each character, or returns none if the fields differ somewhere else too.
internal fn Touched.widened(self, old_field: Field, new_field: Field) -> Touched? {
  if not @splice.fits(old_field.text, new_field.text) { return none }
  Touched { splice: @splice.with_whole_characters(old_field.text, new_field.text) }
}

// Returns the stretch in whole characters, if an inferred edit strays from it. The keys are known
// to have been there, so it takes that edit's place.
internal fn Touched.in_place_of(self, change: Edit, old_field: Field, new_field: Field) -> Splice? {
  claim if result is some(stretch) { stretch.fits_whole(old_field.text, new_field.text) }

  stretch = (try @widened(old_field, new_field)).splice
  is_within = stretch.span_in(old_field.text).covers(change.removed) and change.label != :drag
  if is_within { none } else { stretch }
}
