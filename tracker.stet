// Follows a field through time, and holds back what a keyboard is still composing.

part remote, proofs/tracker

import ./combined { before_key, has_same_underline }
import ./drags
import ./edits { Edit, Utf16Edit }
import ./elsewhere { is_elsewhere, with_real_selection }
import ./field { BadSpan, Field, Span, Utf16Field, is_in_range }
import ./inference { edit_of, infer }
import ./keystrokes { deletion_label }
import ./my_word
import ./partial { with_piece_restored, without_composition, without_new_text }
import ./splices { Splice, around, smallest }
import ./touched { Touched, infer_within }

// `committed` is the field as of the last edit that was reported, so it has the same text as an
// editor that applies them all. `shown` is what the platform last reported.
pub type Tracker {
  pub readonly committed: Field,
  pub readonly shown: Field,
  // Where the last change or commit left the selection. Taps since then say nothing about the edit.
  internal readonly before_taps: Span,
  // What keys have changed since the last edit. It's none if nothing has, or something else did.
  internal readonly touched: Touched?,
}
  // The two differ only in what's being composed.
  claim if @shown.composing is some(span) {
    differs_only_in(span, @shown.text, @committed.text)
  } else {
    @shown.text == @committed.text and @shown.selection == @committed.selection
  }
  claim @committed.composing is none
  claim @before_taps.is_in(@shown.text)
  claim if @touched is some(keys) { keys.splice.fits(@committed.text, @shown.text) }

// All of the field's text counts as committed. Start a new tracker whenever the editor sets the
// field's text itself, unless a tracker told it to.
pub fn Tracker.new(take field: Field) -> Tracker {
  claim result.committed.text == (old field).text and result.shown == old field

  committed = Field.settled(field.text, field.selection)
  Tracker { committed, before_taps: field.selection, touched: none, shown: field }
}

// Takes the field's latest state, and returns the edit to apply to the committed text, if there is
// one. Call it when just the selection moves too, since the next edit is placed by it.
pub fn Tracker.update(edit self, take field: Field) -> Edit? {
  spec document = old @committed.text

  claim if result is some(change) {
    change.turns(document, @committed.text)
      and change.keeps_characters_whole(document, @committed.text)
  }

  claim (result is none) == (@committed.text == document)
  claim @shown == old field

  // The next edit is placed by where the selection really is, and not where it was before any taps.
  // But a key that came with a correction goes on waiting, even if it spells the selection again.
  spec has_key = before_key(old @shown, old field) is not none
  claim if result is not none and @committed.text == @shown.text {
    @committed.selection == @shown.selection or (has_key and not @committed.selection.is_empty())
  }

  claim never panics
  claim terminates

  // A correction and a key count as two reports. The key is underlined, so it gives no edit yet.
  corrected = before_key(@shown, field) else return @follow(field)
  change = @follow(corrected)
  _ = @follow(field)
  change
}

internal fn Tracker.follow(edit self, take field: Field) -> Edit? {
  spec document = old @committed.text

  claim if result is some(change) {
    change.turns(document, @committed.text)
      and change.keeps_characters_whole(document, @committed.text)
  }

  claim (result is none) == (@committed.text == document)
  claim @shown == old field
  claim if has_same_underline(old field, old @shown) { result is none }

  // Platforms often report one state twice.
  if field == @shown { return none }

  if @key_elsewhere(field) is some(key) {
    self = key.tracker
    return infer(key.before, key.after)
  }

  is_tap = @is_tap(field)
  var change: Edit? = none, touched = @touched_in(field)
  if touched is none and @with_change_beside(field) is some(settled) {
    change = infer(@committed, settled)
    touched = @touched?.moved(@shown, field, settled) else Touched.by_one_key(settled, field)
    @committed = settled
  } else if @settled_part(field, touched) is some(settled) {
    change = @edit_to(settled, field, @keys_behind(settled, field, touched))
    @committed = Field.settled(settled.text, next_selection(settled, field))
    held_back = if touched is none { none } else { Touched.held_back(settled, field) }
    touched = Touched.by_one_key(@committed, field) else held_back
  }

  if change is not none or not is_tap { @before_taps = field.selection }
  @touched = touched
  @shown = field
  change
}

// Abandons any composition, and returns what the field should be set back to. That includes any
// selected text that the composition had replaced.
pub fn Tracker.cancel(edit self) -> Field {
  claim result == old @committed and @committed == result and @shown == result

  @shown = @committed
  @before_taps = @committed.selection
  @touched = none
  @committed
}

// Takes a collaborator's edit, whose positions count in the committed text. The editor has to
// update the field before it passes on another report. It fails, and changes nothing, if the edit's
// positions don't fit that text.
pub fn Tracker.receive(edit self, change: Edit) -> Received fails BadSpan {
  spec before = old self
  claim succeeds == change.fits(before.committed.text)
  claim if succeeds {
    change.turns(before.committed.text, @committed.text) and result.field == @shown
  } else {
    self == before
  }

  claim if succeeds and result.patch is some(patch) {
    patch.turns(before.shown.text, @shown.text)
      and patch.label == change.label
      and patch.inserted == change.inserted
  }

  claim never panics
  claim terminates

  _ = change.after_removal(@committed.text)
  @take_in_edit(change)
}

// The same, with positions that count UTF-16 code units, both in the edit and in the answer.
pub fn Tracker.receive_utf16(edit self, change: Utf16Edit) -> Utf16Received fails BadSpan {
  claim if fails { self == old self }
  claim never panics
  claim terminates

  old_text = copy @shown.text
  @receive(change.to_utf8(@committed.text)).to_utf16(old_text)
}

// Takes a collaborator's new version of the committed text, as the smallest edit that gives it. It
// returns none, and changes nothing, if the text is the same.
pub fn Tracker.receive_text(edit self, text: Str) -> ReceivedText? {
  spec before = old self
  claim @committed.text == text
  claim (result is none) == (before.committed.text == text)
  claim if result is some(answer) {
    answer.change.turns(before.committed.text, @committed.text)
      and answer.change.keeps_characters_whole(before.committed.text, @committed.text)
      and answer.change.label == :other
      and answer.change.at == answer.change.removed.start
  } else {
    self == before
  }

  claim never panics
  claim terminates

  change = try @edit_for_text(text)
  received = @receive(change) catch _ { panic("an edit fits the text that it was worked out from") }
  ReceivedText { change, received }
}

// The same, with positions that count UTF-16 code units.
pub fn Tracker.receive_text_utf16(edit self, text: Str) -> Utf16ReceivedText? {
  claim @committed.text == text
  claim never panics
  claim terminates

  document = copy @committed.text
  old_text = copy @shown.text
  ReceivedText { change, received } = try @receive_text(text)
  Utf16ReceivedText {
    change: change.to_utf16(document) catch _ { panic("an edit fits the text from before it") },
    received: received.to_utf16(old_text) catch _ { panic("a patch fits the text from before it") },
  }
}

// The underline in the field's text, and the piece of the committed text that it stands in for.
data Composition { underline: Span, piece: Span }

fn Tracker.composition(self) -> Composition? {
  underline = try @shown.composing
  Composition { underline, piece: around(underline, @shown.text).span_in(@committed.text) }
}

// The committed text before and after a key or a drag away from the underline, each with the real
// selection, and the tracker that it leaves.
data KeyElsewhere { before: Field, after: Field, tracker: Tracker }

fn Tracker.key_elsewhere(self, field: Field) -> KeyElsewhere? {
  if not is_elsewhere(@shown, field) or @is_back_at_start(field) { return none }

  previous = try @shown.composing
  settled = try with_piece_restored(@committed, @shown.text, previous, field)
  before_taps = @before_taps.shifted((try field.composing).start - previous.start)
  KeyElsewhere {
    before: try with_real_selection(@committed.text, @shown),
    after: try with_real_selection(settled.text, field),
    tracker: Tracker {
      committed: Field.settled(settled.text, next_selection(settled, field)),
      shown: field,
      before_taps: if before_taps.is_in(field.text) { before_taps } else { field.selection },
      touched: @touched?.moved(@shown, field, settled),
    },
  }
}

// Input that stands in for the selection counts even while it happens to be spelled the same. But
// there was none if the report leaves that text selected.
fn Tracker.has_provisional_input(self, field: Field) -> Bool {
  @shown.text != @committed.text or (@is_selection_underlined() and not @stays_selected(field))
}

fn Tracker.is_selection_underlined(self) -> Bool {
  @shown.composing == @committed.selection and not @committed.selection.is_empty()
}

// Whether nothing was typed over the underlined selection, and the report has it selected still.
fn Tracker.stays_selected(self, field: Field) -> Bool {
  @is_selection_underlined()
    and @shown.text == @committed.text
    and @shown.selection == @committed.selection
    and field.selected() == @shown.selected()
}

// Whether the report only moves the selection. Some keyboards move the underline along with it, and
// that counts too if a key or a drag is waiting, since its place is already known.
fn Tracker.is_tap(self, field: Field) -> Bool {
  field.text == @shown.text
    and (field.composing == @shown.composing or @as_last_edited(field) is not none)
}

// Returns what keys have changed once this report is counted, if keys explain all of it.
fn Tracker.touched_in(self, field: Field) -> Touched? {
  if field.text == @shown.text { return @touched }

  if @touched is some(earlier) { return earlier.with_key(@shown, field) }
  is_first = @shown.text == @committed.text and @shown.selection == @committed.selection
  if is_first { Touched.by_one_key(@shown, field) } else { none }
}

// Returns the stretch that the edit for the settled part of the field has to keep to.
fn Tracker.keys_behind(self, settled: Field, field: Field, touched: Touched?) -> Touched? {
  if settled.text == @shown.text { return @touched }

  // If nothing was underlined there's one key at most, and its selections are enough to place it.
  if @shown.composing is none { return none }
  if settled.text == field.text { touched } else { touched?.widened(@committed, field) }
}

fn Tracker.edit_to(self, settled: Field, field: Field, touched: Touched?) -> Edit? {
  // What's committed just as it was last shown may have been tapped since it was typed.
  ending = if settled == @shown { @as_keyboard_left_it(settled) } else { settled }
  var change = try infer_within(touched, @committed, ending)
  if not change.inserted.is_empty() {
    if @has_provisional_input(settled) and @is_input(change) { change.label = :composition }
  } else if change.label is not (:backspace | :forward_delete | :deletion) {
    is_composed = touched is not none or @ends_composition(settled, field)
    if is_composed {
      change.label = deletion_label(change.removed, @committed.selection)
    }
  }

  change
}

// Whether what was waiting accounts for the change, alone or with one more key. An undo doesn't.
fn Tracker.ends_composition(self, settled: Field, field: Field) -> Bool {
  underline = @shown.composing else return false
  @shown.text != @committed.text
    and (around(underline, @shown.text).fits(@shown.text, settled.text)
      or Touched.by_one_key(@shown, field) is not none)
}

// Whether the edit puts in what was being composed. A correction or an undo may be somewhere else.
fn Tracker.is_input(self, change: Edit) -> Bool {
  if change.label == :drag { return false }
  change.label is not (:correction | :other)
    or (@composition() is some(composition) and composition.piece.touches(change.removed))
}

// Returns the committed field with a change that was made beside a composition that goes on.
fn Tracker.with_change_beside(self, field: Field) -> Field? {
  claim if result is some(settled) {
    settled.composing is none
      and settled.text != field.text
      and field.composing is some(span)
      and differs_only_in(span, field.text, settled.text)
  }

  composing = try field.composing
  if has_moved_on(@shown, field, composing) { return none }
  if around(composing, field.text).fits(@committed.text, field.text) { return none }

  // If the underline holds no input, then all of the report is committed, selection and all.
  settled = try without_composition(@committed, @shown.text, try @shown.composing, field)
  if settled.text == field.text { none } else { settled }
}

// Returns the field without its provisional input, or none if all that changed is provisional.
fn Tracker.settled_part(self, field: Field, touched: Touched?) -> Field? {
  composing = field.composing else return @as_keyboard_left_it(field)

  // Android underlines whichever word the caret is in, which is no input at all.
  if field.text == @committed.text and field.text == @shown.text { return field }

  // In repeated text, a cancel could pass for a commit that the next composition happens to undo.
  if @is_back_at_start(field) { return field }

  if has_moved_on(@shown, field, composing) { return @shown }
  if around(composing, field.text).fits(@committed.text, field.text) { return none }
  if composing == field.selection and @stays_selected(field) { return field }
  without_new_text(
    @committed,
    @shown.text,
    @shown.composing,
    @as_last_edited(field) else field,
    composing,
    touched,
    my_word.verdict(@committed.text, @shown, field),
  )
}

// Whether the report undoes all that was waiting. Input over a selection may just be spelled like
// it.
fn Tracker.is_back_at_start(self, field: Field) -> Bool {
  field.text == @committed.text
    and (@committed.selection.is_empty() or field.selection == @committed.selection)
}

// Whether the last composition was left as it stood, and this one is somewhere else. Keyboards
// often report both at once.
fn has_moved_on(shown: Field, field: Field, composing: Span) -> Bool {
  proved require composing.is_in(field.text)

  previous = shown.composing else return false
  splice = around(composing, field.text)
  if previous.is_empty() or not splice.fits(shown.text, field.text) { return false }
  replaced = splice.span_in(shown.text)
  replaced.end <= previous.start or previous.end <= replaced.start
}

// A tap elsewhere commits a composition too, and then the selection says nothing about the edit.
// This puts it back where the composition ended.
fn Tracker.as_keyboard_left_it(self, field: Field) -> Field {
  composing = @shown.composing else return field
  if not @has_provisional_input(field) { return field }

  if @as_last_edited(field) is some(edited) { return edited }

  // A change anywhere else is placed by the real selection.
  if not field.text.starts_with(@shown.text[..composing.start]) { return field }
  head = field.text.strip_suffix(@shown.text[composing.end..]) else return field
  Field.settled(field.text, Span.caret(head.size))
}

// Returns the field as it was when its text last changed, if a key or a drag explains that.
fn Tracker.as_last_edited(self, field: Field) -> Field? {
  edited = if field.text == @shown.text { @without_taps() } else { field }
  if keystrokes.find(@committed, edited) is not none { return edited }

  // Input that stands in for the selection is no drag, even if it rearranges its letters.
  if @shown.text != @committed.text and @composition()?.piece == @committed.selection {
    return none
  }

  if drags.find(@committed, edited) is none { none } else { edited }
}

fn Tracker.without_taps(self) -> Field { Field.settled(@shown.text, @before_taps) }

// Returns the selection that the next edit starts from, in the text that was just committed.
fn next_selection(settled: Field, field: Field) -> Span {
  claim result.is_in(settled.text)

  if settled.text == field.text { return field.selection }

  // Input that's all new began at a caret, even if the last report had the selection elsewhere.
  composing = field.composing else return settled.selection
  replaced = around(composing, field.text).span_in(settled.text)
  if replaced.is_empty() and replaced.is_in(settled.text) { replaced } else { settled.selection }
}

// Whether `other` is `text` with something else, or nothing, in place of the span.
internal spec fn differs_only_in(span: Span, text: Str, other: Str) -> Bool {
  tail = text.size - span.end
  span.is_in(text)
    and span.start + tail <= other.size
    and other.bytes[..span.start] == text.bytes[..span.start]
    and other.bytes[other.size - tail..] == text.bytes[span.end..]
}
