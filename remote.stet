// A collaborator's edit, and where it leaves my selection.

import ./edits { Edit }
import ./field { Field, Span }

// What an editor has to do about a collaborator's edit.
pub data Received {
  // What the field has to show.
  field: Field,
  // Their edit, placed in the field's own text. It's none if that clashed with a composition, which
  // is then canceled, and the editor has to set the whole field.
  patch: Edit?,
  // Whether the canceled composition had changed the field's text.
  dropped_input: Bool,
}

// One stretch of a text that they replaced. A drag is two of these.
internal data Replacement { removed: Span, inserted: Str }

// Returns the field with the replacement made in it.
internal fn Replacement.made_in(self, field: Field) -> Field {
  proved require @removed.is_in(field.text)

  text = field.text[..@removed.start] + @inserted + field.text[@removed.end..]
  Field.settled(text, @carried(field.selection))
}

// Returns where the selection is afterward.
internal fn Replacement.carried(self, selection: Span) -> Span {
  keeps_start = selection.start < @removed.start
  keeps_end = @removed.end < selection.end
  if selection.is_empty() and selection.start <= @removed.start { return selection }

  // Each end that's in the removed text goes to the nearest selected text that's left.
  start = if keeps_start { selection.start } else { max(selection.start, @removed.end) + @growth() }
  if keeps_end { return Span(start, selection.end + @growth()) }
  Span(start, if keeps_start { min(selection.end, @removed.start) } else { start })
}

internal fn Replacement.growth(self) -> Int { @inserted.size - (@removed.end - @removed.start) }
