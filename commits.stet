// Places and labels the edit for what a report commits, whatever taps have come since the keys.

part of tracker

// Commits the settled part of the report. The rest of it, if there is any, goes on waiting.
// `if_no_edit` is what `before_taps` becomes if the committed text stays as it is.
fn Tracker.commit(
  self,
  take settled: Field,
  field: Field,
  touched: Touched?,
  if_no_edit: Span,
) -> Reading {
  change = @edit_to(settled, field, @keys_behind(settled, field, touched))
  before_taps = if change is none { if_no_edit } else { field.selection }
  if settled.text == field.text {
    committed = Field.settled(settled.text, field.selection)
    return Reading { change, committed, touched: none, before_taps }
  }

  held_back = if touched is none { none } else { Touched.held_back(settled, field) }
  committed = to_go_on_from(settled, field)
  Reading {
    touched: Touched.by_one_key(committed, field) else held_back,
    change,
    committed,
    before_taps,
  }
}

// Commits a change beside a composition that goes on, such as a correction of an earlier word.
fn Tracker.commit_beside(self, take settled: Field, field: Field) -> Reading {
  Reading {
    change: infer(@committed, settled),
    touched: @touched?.moved(@shown, field, settled) else Touched.by_one_key(settled, field),
    committed: settled,
    before_taps: field.selection,
  }
}

// Returns the stretch that the edit for the settled part of the field has to keep to.
fn Tracker.keys_behind(self, settled: Field, field: Field, touched: Touched?) -> Touched? {
  if settled.text == @shown.text { return @touched }

  // If nothing was underlined there's one key at most, and its selections are enough to place it.
  if @shown.composing is none { return none }
  if settled.text == field.text { touched } else { touched?.widened(@committed, field) }
}

// Returns the inferred edit, unless that strays from where the keys are known to have been.
fn Tracker.edit_to(self, settled: Field, field: Field, touched: Touched?) -> Edit? {
  spec document = @committed.text
  claim (result is none) == (document == settled.text)
  claim if result is some(change) { change.turns(document, settled.text) }
  claim if result is some(change) { change.keeps_characters_whole(document, settled.text) }
  claim if result is some(change)
      and touched is some(keys)
      and keys.splice.fits(document, settled.text) {
    characters = keys.splice.with_whole_characters(document, settled.text)
    change.at == change.removed.start and characters.span_in(document).covers(change.removed)
  }

  // What's committed just as it was last shown may have been tapped since it was typed.
  ending = if settled == @shown { @as_keyboard_left_it(settled) } else { settled }
  inferred = try infer(@committed, ending)
  if touched?.in_place_of(inferred, @committed, ending) is some(stretch) {
    only_removes = stretch.span_in(ending.text).is_empty()
    label = @label_of_input(stretch.span_in(@committed.text), only_removes)
    return edit_of(label, stretch, @committed.text, ending.text)
  }

  if not @needs_label_of_input(inferred, settled, field, touched) { return inferred }
  label = @label_of_input(inferred.removed, inferred.inserted.is_empty())
  Edit { ..inferred, label }
}

// Input that only removes text is a kind of deletion, by the selection that it began with.
fn Tracker.label_of_input(self, removed: Span, only_removes: Bool) -> Label {
  if only_removes { deletion_label(removed, @committed.selection) } else { :composition }
}

// `infer` sees only the two ends of a composition, so its label may miss that this was my input.
fn Tracker.needs_label_of_input(
  self,
  change: Edit,
  settled: Field,
  field: Field,
  touched: Touched?,
) -> Bool {
  if not change.inserted.is_empty() { return @has_provisional_input(settled) and @is_input(change) }
  change.label is not (:backspace | :forward_delete | :deletion)
    and (touched is not none or @ends_composition(settled, field))
}

// Whether what was waiting accounts for the change, alone or with one more key. An undo doesn't.
fn Tracker.ends_composition(self, settled: Field, field: Field) -> Bool {
  underline = @shown.composing else return false
  @shown.text != @committed.text
    and (around(underline, @shown.text).fits(@shown.text, settled.text)
      or Touched.by_one_key(@shown, field) is not none)
}

// Whether the edit puts in what was being composed. A correction or an undo may be somewhere else.
fn Tracker.is_input(self, change: Edit) -> Bool {
  if change.label == :drag { return false }
  change.label is not (:correction | :other)
    or (@composition() is some(composition) and composition.piece.touches(change.removed))
}

// Input that stands in for the selection counts even while it happens to be spelled the same. But
// there was none if the report leaves that text selected.
fn Tracker.has_provisional_input(self, field: Field) -> Bool {
  @shown.text != @committed.text or (@is_selection_underlined() and not @stays_selected(field))
}

fn Tracker.is_selection_underlined(self) -> Bool {
  @shown.composing == @committed.selection and not @committed.selection.is_empty()
}

// Whether nothing was typed over the underlined selection, and the report has it selected still.
fn Tracker.stays_selected(self, field: Field) -> Bool {
  @is_selection_underlined()
    and @shown.text == @committed.text
    and @shown.selection == @committed.selection
    and field.selected() == @shown.selected()
}

// A tap elsewhere commits a composition too, and then the selection says nothing about the edit.
// This puts it back where the composition ended.
fn Tracker.as_keyboard_left_it(self, field: Field) -> Field {
  composing = @shown.composing else return field
  if not @has_provisional_input(field) { return field }

  if @as_last_edited(field) is some(edited) { return edited }

  // A change anywhere else is placed by the real selection.
  if not field.text.starts_with(@shown.text[..composing.start]) { return field }
  head = field.text.strip_suffix(@shown.text[composing.end..]) else return field
  Field.settled(field.text, Span.caret(head.size))
}

// Returns the field as it was when its text last changed, if a key or a drag explains that.
fn Tracker.as_last_edited(self, field: Field) -> Field? {
  edited = if field.text == @shown.text { @without_taps() } else { field }
  if keystrokes.find(@committed, edited) is not none { return edited }

  // Input that stands in for the selection is no drag, even if it rearranges its letters.
  if @shown.text != @committed.text and @composition()?.piece == @committed.selection {
    return none
  }

  if drags.find(@committed, edited) is none { none } else { edited }
}

fn Tracker.without_taps(self) -> Field { Field.settled(@shown.text, @before_taps) }

fn to_go_on_from(take settled: Field, field: Field) -> Field {
  selection = next_selection(settled, field)
  Field.settled(settled.text, selection)
}

// Returns the selection that the next edit starts from, in the text that was just committed.
fn next_selection(settled: Field, field: Field) -> Span {
  claim result.is_in(settled.text)

  if settled.text == field.text { return field.selection }

  // Input that's all new began at a caret, even if the last report had the selection elsewhere.
  composing = field.composing else return settled.selection
  replaced = around(composing, field.text).span_in(settled.text)
  if replaced.is_empty() and replaced.is_in(settled.text) { replaced } else { settled.selection }
}
