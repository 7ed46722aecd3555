// A collaborator's edit or whole text, and where it leaves my selection and my composition.

part of tracker

// What an editor has to do about a collaborator's edit.
pub data Received {
  // What the field has to show.
  field: Field,
  // Their edit, placed in the field's own text. It's none if that clashed with a composition, which
  // is then canceled, and the editor has to set the whole field.
  patch: Edit?,
  // Whether the canceled composition had changed the field's text.
  dropped_input: Bool,
}

// The same, with positions that count UTF-16 code units.
pub data Utf16Received { field: Utf16Field, patch: Utf16Edit?, dropped_input: Bool }

// Takes the field's text from before the patch.
fn Received.to_utf16(self, text: Str) -> Utf16Received fails BadSpan {
  Utf16Received {
    field: @field.to_utf16(),
    patch: if @patch is some(patch) { patch.to_utf16(text) } else { none },
    dropped_input: @dropped_input,
  }
}

// What an editor has to do about a collaborator's whole text.
pub data ReceivedText {
  // The edit that was worked out. Its positions count in the committed text from before.
  change: Edit,
  received: Received,
}

// The same, with positions that count UTF-16 code units.
pub data Utf16ReceivedText { change: Utf16Edit, received: Utf16Received }

// Cancels my composition if their edit clashes with it, and then makes that edit.
fn Tracker.take_in_edit(edit self, change: Edit) -> Received {
  proved require change.fits(@committed.text)

  has_clash = @composition() is some(mine) and clashes(change, mine.piece)
  dropped_input = has_clash and @shown.text != @committed.text
  if has_clash { _ = @cancel() }

  var patch = copy change
  if change.at == change.removed.start {
    patch.removed = @take_in(Replacement { removed: change.removed, inserted: change.inserted })
    patch.at = patch.removed.start
  } else {
    landing = Span.caret(change.at)
    patch.removed = @take_in(Replacement { removed: change.removed, inserted: "" })
    patch.at = @take_in(Replacement { removed: landing, inserted: change.inserted }).start
  }

  Received { field: @shown, patch: if has_clash { none } else { patch }, dropped_input }
}

// Makes a replacement that doesn't clash, and returns its place in the field's own text.
fn Tracker.take_in(edit self, theirs: Replacement) -> Span {
  proved require theirs.removed.is_in(@committed.text)
  proved require @composition() is not some(mine) or not theirs.disturbs(mine.piece)

  Composition { underline, piece } = @composition() else {
    self = Tracker(Field.settled(theirs.made_in(@committed.text), theirs.carried(@shown.selection)))
    return theirs.removed
  }

  is_before = theirs.is_before(piece)
  place = theirs.place_beside(piece, underline)
  if theirs.changes_nothing() { return place }

  patch = Replacement { removed: place, inserted: theirs.inserted }
  shift = if is_before { theirs.growth() } else { 0 }
  committed = Field.settled(
    theirs.made_in(@committed.text),
    theirs.carried_beside(piece, shift, @committed.selection),
  )
  shown = Field.underlined(
    patch.made_in(@shown.text),
    patch.carried_beside(underline, shift, @shown.selection),
    underline.shifted(shift),
  )
  before_taps = patch.carried_beside(underline, shift, @before_taps)
  touched =
    @touched.map(keys => stretch_beside(keys, theirs, is_before, committed.text, shown.text))
  self = Tracker { committed, shown, before_taps, touched }
  place
}

// Whether their edit disturbs the piece of committed text that a composition stands in for.
fn clashes(change: Edit, piece: Span) -> Bool {
  proved require is_in_range(change.removed) and Size.of(change.at) is not none

  removed = change.removed
  landing = if change.at <= removed.start {
    change.at
  } else {
    change.at + removed.end - removed.start
  }

  (not removed.is_empty() and removed.start < piece.end and piece.start < removed.end)
    or (not change.inserted.is_empty() and piece.start < landing < piece.end)
}

// One stretch of a text that they replaced. A drag is two of these.
data Replacement { removed: Span, inserted: Str } where is_in_range(removed)

fn Replacement.made_in(self, text: Str) -> Text {
  proved require @removed.is_in(text)

  text[..@removed.start] + @inserted + text[@removed.end..]
}

spec fn Replacement.disturbs(self, piece: Span) -> Bool {
  @removed.start < piece.end and piece.start < @removed.end and not @changes_nothing()
}

// If the piece is just a place, their text goes before it only if it replaces text there.
fn Replacement.is_before(self, piece: Span) -> Bool {
  @removed.end <= piece.start and @removed.start < piece.end
}

// Returns the same stretch of the field's text, which has the underline in place of the piece. Only
// a replacement that changes nothing can be inside the piece, and it goes before the underline.
fn Replacement.place_beside(self, piece: Span, underline: Span) -> Span {
  proved require is_in_range(piece) and is_in_range(underline)

  if @is_before(piece) { return @removed }
  if @removed.start < piece.end { return Span.caret(underline.start) }
  @removed.shifted(underline.end - piece.end)
}

// A selection within the composition moves as that does, which is by `shift`.
fn Replacement.carried_beside(self, composition: Span, shift: Int, selection: Span) -> Span {
  proved require is_in_range(selection) and (shift == 0 or shift == @growth())

  if composition.covers(selection) { selection.shifted(shift) } else { @carried(selection) }
}

// Returns where the selection is afterward.
fn Replacement.carried(self, selection: Span) -> Span {
  proved require is_in_range(selection)

  keeps_start = selection.start < @removed.start
  keeps_end = @removed.end < selection.end
  if selection.is_empty() and selection.start <= @removed.start { return selection }

  // Each end that's in the removed text goes to the nearest selected text that's left.
  start = if keeps_start { selection.start } else { max(selection.start, @removed.end) + @growth() }
  if keeps_end { return Span(start, selection.end + @growth()) }
  Span(start, if keeps_start { min(selection.end, @removed.start) } else { start })
}

fn Replacement.growth(self) -> Int { @inserted.size - (@removed.end - @removed.start) }

fn Replacement.changes_nothing(self) -> Bool { @removed.is_empty() and @inserted.is_empty() }

// Moves my keys' stretch for a replacement beside the underline, given the two texts after it.
fn stretch_beside(
  keys: Touched,
  theirs: Replacement,
  is_before: Bool,
  committed: Str,
  shown: Str,
) -> Touched {
  spec shorter_before = min(committed.size, shown.size) - theirs.growth()
  proved require keys.splice.head + keys.splice.tail <= shorter_before
  proved require theirs.removed.start + theirs.inserted.size <= committed.size
  proved require if is_before {
    theirs.removed.end <= shorter_before
  } else {
    committed.size - theirs.removed.start <= shown.size
  }

  Splice { head, tail } = keys.splice
  added = Span(theirs.removed.start, theirs.removed.start + theirs.inserted.size)
  follows = theirs.removed.end <= head
  precedes = committed.size - added.start <= tail + theirs.growth()
  if follows or precedes {
    splice = if follows and (is_before or not precedes) {
      Splice { head: head + theirs.growth(), tail }
    } else {
      Splice { head, tail: tail + theirs.growth() }
    }

    if splice.fits(committed, shown) { return Touched { splice } }
  }

  // A tap may move the underline off some of the stretch, if the text still differs only under it.
  // Their text has then come between the two, and the stretch keeps to the underline's side of it.
  shorter = min(committed.size, shown.size)
  if is_before {
    return Touched { splice: Splice { head: added.end, tail: min(tail, shorter - added.end) } }
  }

  rest = committed.size - added.start
  Touched { splice: Splice { head: min(head, shorter - rest), tail: rest } }
}

// Of the smallest edits that give their whole text, returns the one that does me the least harm.
fn Tracker.edit_for_text(self, text: Str) -> Edit? {
  edits_between(@committed.text, text, @start_of_gap()).min_by(change => @harm_of(change))
}

// Returns the smallest edits that are worth comparing, and none if their text is the same. In
// repeated text there are many. The last or the first is as good as any, unless the edit can fit
// into the gap between my selection and my composition.
fn edits_between(committed: Str, theirs: Str, gap_start: Int?) -> List<Edit> {
  claim result.is_empty() == (committed == theirs)
  claim every change in result {
    change.turns(committed, theirs)
      and change.keeps_characters_whole(committed, theirs)
      and change.label == :other
      and change.at == change.removed.start
  }

  if committed == theirs { return [] }

  range = smallest(committed, theirs)
  var candidates: List<Splice> = [range.latest]
  if range.earliest != range.latest { candidates.push(range.earliest) }
  if gap_start is some(at) and range.earliest.head <= at < range.latest.head {
    candidates.push(range.whole_from(at, committed, theirs))
    candidates.push(range.whole_from(at + 1, committed, theirs))
  }

  candidates.map(splice => {
    edit_of(:other, splice.with_whole_characters(committed, theirs), committed, theirs)
  })
}

// Returns where the gap between my selection and my composition starts, in the committed text.
fn Tracker.start_of_gap(self) -> Int? {
  piece = (try @composition()).piece
  if @shown.selection.end <= piece.start { @shown.selection.end } else { piece.end }
}

// What their edit would do to me. Harms are compared field by field, so the worst kind is first.
data Harm {
  has_clash: Bool = false,
  changes_selected_text: Bool,
  touches_selection_or_underline: Bool,
}

Harm is Ordered

fn Tracker.harm_of(self, change: Edit) -> Harm {
  proved require change.fits(@committed.text)

  selection = @shown.selection
  Composition { underline, piece } = @composition() else return Harm {
    changes_selected_text: change.removed.cuts_into(selection),
    touches_selection_or_underline: change.removed.touches(selection),
  }

  // A clash restores the selection from before the composition.
  if clashes(change, piece) {
    return Harm {
      has_clash: true,
      changes_selected_text: change.removed.cuts_into(@committed.selection),
      touches_selection_or_underline: true,
    }
  }

  theirs = Replacement { removed: change.removed, inserted: change.inserted }
  place = theirs.place_beside(piece, underline)
  Harm {
    changes_selected_text: place.cuts_into(selection),
    touches_selection_or_underline: place.touches(selection) or place.touches(underline),
  }
}
