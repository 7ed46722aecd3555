// Chooses the likeliest of the edits that would turn one field into another.

import ./corrections
import ./drags
import ./edits { Edit, Label }
import ./field { Field }
import ./keystrokes
import ./placement
import ./splices { Splice }

internal fn infer(old_field: Field, new_field: Field) -> Edit? {
  claim (result is none) == (old_field.text == new_field.text)
  claim if result is some(change) { change.turns(old_field.text, new_field.text) }
  claim if result is some(change) {
    change.keeps_characters_whole(old_field.text, new_field.text)
  }

  claim if result is some(change) {
    (change.label == :drag) == (change.at != change.removed.start)
  }

  if old_field.text == new_field.text { return none }

  if keystrokes.find(old_field, new_field) is some(splice) {
    placed = placement.of_keystroke(splice, old_field, new_field)
    label = keystrokes.label(splice, old_field, new_field)
    return edit_of(label, placed, old_field.text, new_field.text)
  }

  if drags.find(old_field, new_field) is some(drag) { return drag }

  smallest = placement.find(old_field, new_field)
  if corrections.find(smallest, old_field, new_field) is some(splice) {
    return edit_of(:correction, splice, old_field.text, new_field.text)
  }

  edit_of(:other, smallest, old_field.text, new_field.text)
}

internal fn edit_of(label: Label, splice: Splice, old_text: Str, new_text: Str) -> Edit {
  proved require splice.fits_whole(old_text, new_text)

  added = splice.span_in(new_text)
  Edit {
    label,
    removed: splice.span_in(old_text),
    at: added.start,
    inserted: added.text_in(new_text),
  }
}
