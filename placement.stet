// Places a change that the selections don't pin down, such as an undo or a drop from outside.

import unicode

import ./field { Field }
import ./splices { Splice }

// Returns whichever of the smallest splices best explains the selections. A larger one could often
// be stretched to reach both, but it would rewrite text that nobody touched.
internal fn find(old_field: Field, new_field: Field) -> Splice {
  claim result.fits_whole(old_field.text, new_field.text)

  find_within(Splice { head: 0, tail: 0 }, old_field, new_field)
}

// A keystroke may change part of a character. Its edit keeps to the characters that it touched.
internal fn of_keystroke(key: Splice, old_field: Field, new_field: Field) -> Splice {
  proved require key.fits(old_field.text, new_field.text)
  claim result.fits_whole(old_field.text, new_field.text)
  claim if key.is_whole(old_field.text, new_field.text) { result == key }

  characters = key.with_whole_characters(old_field.text, new_field.text)
  if characters == key or not old_field.selection.is_empty() { return characters }
  find_within(characters, old_field, new_field)
}

// Changes nothing outside `bounds`, which must be whole characters.
fn find_within(bounds: Splice, old_field: Field, new_field: Field) -> Splice {
  claim result.fits_whole(old_field.text, new_field.text)

  choose(bounds, old_field, new_field).with_whole_characters(old_field.text, new_field.text)
}

fn choose(bounds: Splice, old_field: Field, new_field: Field) -> Splice {
  claim result.fits(old_field.text, new_field.text)

  smallest = splices.smallest(old_field.text, new_field.text)
  earliest = smallest.slid_to(bounds.head)
  latest = smallest.slid_to(smallest.latest.head + smallest.latest.tail - bounds.tail)
  if carries_selection(earliest, old_field, new_field) { return earliest }
  if carries_selection(latest, old_field, new_field) { return latest }

  // An undo or a drop leaves the selection at the end of what it changed, so slide toward that.
  // A splice that stopped inside a character would have to be widened at both of its ends.
  end = unicode.grapheme_start(new_field.text, new_field.selection.end)
  growth = max(new_field.text.size - old_field.text.size, 0)
  smallest.slid_to(max(earliest.head, min(end - growth, latest.head)))
}

// Whether the selection is clear of the splice, and stays with the text around it.
internal fn carries_selection(splice: Splice, old_field: Field, new_field: Field) -> Bool {
  removed = splice.span_in(old_field.text)
  was = old_field.selection
  now = new_field.selection
  shift = new_field.text.size - old_field.text.size
  (was.end <= removed.start and now == was)
    or (removed.end <= was.start and now == was.shifted(shift))
}
