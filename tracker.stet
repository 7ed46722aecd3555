// Follows a field through time, and holds back what a keyboard is still composing. This file has a
// tracker's state and its calls. reading.stet says what a report commits, commits.stet makes the
// edit for that, and remote.stet takes in a collaborator's changes.

part commits, reading, remote, proofs/tracker

import ./corrections_beside { before_key, has_same_underline }
import ./drags
import ./edits { Edit, Label, Utf16Edit, without }
import ./elsewhere { is_elsewhere, with_real_selection }
import ./field { BadSpan, Field, Span, Utf16Field, is_in_range }
import ./inference { edit_of, infer }
import ./keystrokes { deletion_label }
import ./my_word
import ./spelling { Place, Report }
import ./splices { Splice, around, smallest }
import ./touched { Touched }

// `committed` is the field as of the last edit that was reported, so it has the same text as an
// editor that applies them all. `shown` is what the platform last reported.
pub type Tracker {
  pub readonly committed: Field,
  pub readonly shown: Field,
  // Where the last change or commit left the selection. Taps since then say nothing about the edit.
  internal readonly before_taps: Span,
  // What keys have changed since the last edit. It's none if nothing has, or something else did.
  internal readonly touched: Touched?,
}
  // The two differ only in what's being composed.
  claim if @shown.composing is some(span) {
    differs_only_in(span, @shown.text, @committed.text)
  } else {
    @shown.text == @committed.text and @shown.selection == @committed.selection
  }
  claim @committed.composing is none
  claim @before_taps.is_in(@shown.text)
  claim if @touched is some(keys) { keys.splice.fits(@committed.text, @shown.text) }

// All of the field's text counts as committed. Start a new tracker whenever the editor sets the
// field's text itself, unless a tracker told it to.
pub fn Tracker.new(take field: Field) -> Tracker {
  claim result.committed.text == (old field).text and result.shown == old field

  committed = Field.settled(field.text, field.selection)
  Tracker { committed, before_taps: field.selection, touched: none, shown: field }
}

// Takes the field's latest state, and returns the edit to apply to the committed text, if there is
// one. Call it when just the selection moves too, since the next edit is placed by it.
pub fn Tracker.update(edit self, take field: Field) -> Edit? {
  spec document = old @committed.text

  claim if result is some(change) {
    change.turns(document, @committed.text)
      and change.keeps_characters_whole(document, @committed.text)
  }

  claim (result is none) == (@committed.text == document)
  claim @shown == old field

  // The next edit is placed by where the selection really is, and not where it was before any taps.
  // But a key that came with a correction goes on waiting, even if it spells the selection again.
  spec has_key = before_key(old @shown, old field) is not none
  claim if result is not none and @committed.text == @shown.text {
    @committed.selection == @shown.selection or (has_key and not @committed.selection.is_empty())
  }

  claim never panics
  claim terminates

  // A correction and a key count as two reports. The key is underlined, so it gives no edit yet.
  corrected = before_key(@shown, field) else return @follow(field)
  change = @follow(corrected)
  _ = @follow(field)
  change
}

internal fn Tracker.follow(edit self, take field: Field) -> Edit? {
  spec document = old @committed.text

  claim if result is some(change) {
    change.turns(document, @committed.text)
      and change.keeps_characters_whole(document, @committed.text)
  }

  claim (result is none) == (@committed.text == document)
  claim @shown == old field
  claim if has_same_underline(old field, old @shown) { result is none }

  // Platforms often report one state twice.
  if field == @shown { return none }

  Reading { change, committed, touched, before_taps } = @reading_of(field)
  if committed is some(settled) { @committed = settled }
  @touched = touched
  @before_taps = before_taps
  @shown = field
  change
}

// Abandons any composition, and returns what the field should be set back to. That includes any
// selected text that the composition had replaced.
pub fn Tracker.cancel(edit self) -> Field {
  claim result == old @committed and @committed == result and @shown == result

  @shown = @committed
  @before_taps = @committed.selection
  @touched = none
  @committed
}

// Takes a collaborator's edit, whose positions count in the committed text. The editor has to
// update the field before it passes on another report. It fails, and changes nothing, if the edit's
// positions don't fit that text.
pub fn Tracker.receive(edit self, change: Edit) -> Received fails BadSpan {
  spec before = old self
  claim succeeds == change.fits(before.committed.text)
  claim if succeeds {
    change.turns(before.committed.text, @committed.text) and result.field == @shown
  } else {
    self == before
  }

  claim if succeeds and result.patch is some(patch) {
    patch.turns(before.shown.text, @shown.text)
      and patch.label == change.label
      and patch.inserted == change.inserted
  }

  claim never panics
  claim terminates

  _ = change.after_removal(@committed.text)
  @take_in_edit(change)
}

// The same, with positions that count UTF-16 code units, both in the edit and in the answer.
pub fn Tracker.receive_utf16(edit self, change: Utf16Edit) -> Utf16Received fails BadSpan {
  claim if fails { self == old self }
  claim never panics
  claim terminates

  old_text = copy @shown.text
  @receive(change.to_utf8(@committed.text)).to_utf16(old_text)
}

// Takes a collaborator's new version of the committed text, as the smallest edit that gives it. It
// returns none, and changes nothing, if the text is the same.
pub fn Tracker.receive_text(edit self, text: Str) -> ReceivedText? {
  spec before = old self
  claim @committed.text == text
  claim (result is none) == (before.committed.text == text)
  claim if result is some(answer) {
    answer.change.turns(before.committed.text, @committed.text)
      and answer.change.keeps_characters_whole(before.committed.text, @committed.text)
      and answer.change.label == :other
      and answer.change.at == answer.change.removed.start
  } else {
    self == before
  }

  claim never panics
  claim terminates

  change = try @edit_for_text(text)
  received = @receive(change) catch _ { panic("an edit fits the text that it was worked out from") }
  ReceivedText { change, received }
}

// The same, with positions that count UTF-16 code units.
pub fn Tracker.receive_text_utf16(edit self, text: Str) -> Utf16ReceivedText? {
  claim @committed.text == text
  claim never panics
  claim terminates

  document = copy @committed.text
  old_text = copy @shown.text
  ReceivedText { change, received } = try @receive_text(text)
  Utf16ReceivedText {
    change: change.to_utf16(document) catch _ { panic("an edit fits the text from before it") },
    received: received.to_utf16(old_text) catch _ { panic("a patch fits the text from before it") },
  }
}

// The underline in the field's text, and the piece of the committed text that it stands in for.
data Composition { underline: Span, piece: Span }

fn Tracker.composition(self) -> Composition? {
  underline = try @shown.composing
  Composition { underline, piece: around(underline, @shown.text).span_in(@committed.text) }
}

// Whether `other` is `text` with something else, or nothing, in place of the span.
internal spec fn differs_only_in(span: Span, text: Str, other: Str) -> Bool {
  tail = text.size - span.end
  span.is_in(text)
    and span.start + tail <= other.size
    and other.bytes[..span.start] == text.bytes[..span.start]
    and other.bytes[other.size - tail..] == text.bytes[span.end..]
}
