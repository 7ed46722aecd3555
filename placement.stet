// Places a change that wasn't made at the selection, such as an undo or a drop from another window.

import unicode

import ./field { Field, Span }
import ./splices { Smallest, Splice }

// Returns whichever of the smallest splices best explains the selections. A larger one could often
// be stretched to reach both, but it would rewrite text that nobody touched.
internal fn find(old_field: Field, new_field: Field) -> Splice {
  claim result.fits_whole(old_field.text, new_field.text)

  choose(old_field, new_field).with_whole_characters(old_field.text, new_field.text)
}

fn choose(old_field: Field, new_field: Field) -> Splice {
  claim result.fits(old_field.text, new_field.text)

  Smallest { earliest, latest } = splices.smallest(old_field.text, new_field.text)
  if carries_selection(earliest, old_field, new_field) { return earliest }
  if carries_selection(latest, old_field, new_field) { return latest }

  // An undo or a drop leaves the selection at the end of what it changed, so slide toward that.
  // A splice that stopped inside a character would have to be widened at both of its ends.
  end = unicode.grapheme_start(new_field.text, new_field.selection.end)
  growth = max(new_field.text.size - old_field.text.size, 0)
  head = (end - growth).clamp(earliest.head, latest.head)
  Splice { head, tail: latest.head + latest.tail - head }
}

// Whether the selection is clear of the splice, and stays with the text around it.
internal fn carries_selection(splice: Splice, old_field: Field, new_field: Field) -> Bool {
  removed = splice.span_in(old_field.text)
  was = old_field.selection
  now = new_field.selection
  shift = new_field.text.size - old_field.text.size
  (was.end <= removed.start and now == was)
    or (removed.end <= was.start and now == Span(was.start + shift, was.end + shift))
}
