// A collaborator's edit, and where it leaves my selection and my composition.

import ./edits { Edit, Utf16Edit }
import ./field { BadSpan, Field, Span, Utf16Field, is_in_range }
import ./inference { edit_of }
import ./splices { Splice, smallest }

// What an editor has to do about a collaborator's edit.
pub data Received {
  // What the field has to show.
  field: Field,
  // Their edit, placed in the field's own text. It's none if that clashed with a composition, which
  // is then canceled, and the editor has to set the whole field.
  patch: Edit?,
  // Whether the canceled composition had changed the field's text.
  dropped_input: Bool,
}

// The same, with positions that count UTF-16 code units.
pub data Utf16Received { field: Utf16Field, patch: Utf16Edit?, dropped_input: Bool }

// Takes the field's text from before the patch.
internal fn Received.to_utf16(self, text: Str) -> Utf16Received fails BadSpan {
  Utf16Received {
    field: @field.to_utf16(),
    patch: if @patch is some(patch) { patch.to_utf16(text) } else { none },
    dropped_input: @dropped_input,
  }
}

// What an editor has to do about a collaborator's whole text.
pub data ReceivedText {
  // The edit that was worked out. Its positions count in the committed text from before.
  change: Edit,
  received: Received,
}

// The same, with positions that count UTF-16 code units.
pub data Utf16ReceivedText { change: Utf16Edit, received: Utf16Received }

// Returns the smallest edits that are worth comparing, and none if their text is the same. In
// repeated text there are many. The last or the first is as good as any, unless the edit can fit
// between my selection and my composition, the earlier of which ends at `gap`.
internal fn edits_between(committed: Str, theirs: Str, gap: Int?) -> List<Edit> {
  claim result.is_empty() == (committed == theirs)
  claim every change in result {
    change.turns(committed, theirs)
      and change.keeps_characters_whole(committed, theirs)
      and change.label == :other
      and change.at == change.removed.start
  }

  if committed == theirs { return [] }

  range = smallest(committed, theirs)
  var candidates: List<Splice> = [range.latest]
  if range.earliest != range.latest { candidates.push(range.earliest) }
  if gap is some(at) and range.earliest.head <= at < range.latest.head {
    candidates.push(range.whole_from(at, committed, theirs))
    candidates.push(range.whole_from(at + 1, committed, theirs))
  }

  candidates.map(splice => {
    edit_of(:other, splice.with_whole_characters(committed, theirs), committed, theirs)
  })
}

// Whether their edit disturbs the piece of committed text that a composition stands in for.
internal fn clashes(change: Edit, piece: Span) -> Bool {
  proved require is_in_range(change.removed) and Size.of(change.at) is not none

  removed = change.removed
  landing = if change.at <= removed.start {
    change.at
  } else {
    change.at + removed.end - removed.start
  }

  (not removed.is_empty() and removed.start < piece.end and piece.start < removed.end)
    or (not change.inserted.is_empty() and piece.start < landing < piece.end)
}

// One stretch of a text that they replaced. A drag is two of these.
internal data Replacement { removed: Span, inserted: Str } where is_in_range(removed)

internal fn Replacement.made_in(self, text: Str) -> Text {
  proved require @removed.is_in(text)

  text[..@removed.start] + @inserted + text[@removed.end..]
}

internal spec fn Replacement.disturbs(self, piece: Span) -> Bool {
  @removed.start < piece.end and piece.start < @removed.end and not @changes_nothing()
}

// If the piece is just a place, their text goes before it only if it replaces text there.
internal fn Replacement.is_before(self, piece: Span) -> Bool {
  @removed.end <= piece.start and @removed.start < piece.end
}

// Returns the same stretch of the field's text, which has the underline in place of the piece. Only
// a replacement that changes nothing can be inside the piece, and it goes before the underline.
internal fn Replacement.place_beside(self, piece: Span, underline: Span) -> Span {
  proved require is_in_range(piece) and is_in_range(underline)

  if @is_before(piece) { return @removed }
  if @removed.start < piece.end { return Span.caret(underline.start) }
  @removed.shifted(underline.end - piece.end)
}

// A selection within the composition moves as that does, which is by `shift`.
internal fn Replacement.carried_beside(
  self,
  composition: Span,
  shift: Int,
  selection: Span,
) -> Span {
  proved require is_in_range(selection) and (shift == 0 or shift == @growth())

  if composition.covers(selection) { selection.shifted(shift) } else { @carried(selection) }
}

// Returns where the selection is afterward.
internal fn Replacement.carried(self, selection: Span) -> Span {
  proved require is_in_range(selection)

  keeps_start = selection.start < @removed.start
  keeps_end = @removed.end < selection.end
  if selection.is_empty() and selection.start <= @removed.start { return selection }

  // Each end that's in the removed text goes to the nearest selected text that's left.
  start = if keeps_start { selection.start } else { max(selection.start, @removed.end) + @growth() }
  if keeps_end { return Span(start, selection.end + @growth()) }
  Span(start, if keeps_start { min(selection.end, @removed.start) } else { start })
}

internal fn Replacement.growth(self) -> Int { @inserted.size - (@removed.end - @removed.start) }

internal fn Replacement.changes_nothing(self) -> Bool {
  @removed.is_empty() and @inserted.is_empty()
}
