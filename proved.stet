// The rules in NOTES.md, stated of the calls that users make. This file is only here for its
// proofs.

import unicode

import ./corrections_beside { before_key }
import ./edits { Edit, Label, Utf16Edit }
import ./elsewhere { is_elsewhere }
import ./field { Field, Span }
import ./keystrokes
import ./my_word
import ./splices { Splice }
import ./tracker { Tracker, differs_only_in, steps_ignore_taps }
import ./typist { infer }

pub proof fn an_edit_gives_exactly_the_new_text(old_field: Field, new_field: Field) {
  claim if infer(old_field, new_field) is some(change) {
    change.apply(old_field.text) == new_field.text and old_field.text != new_field.text
  } else {
    old_field.text == new_field.text
  }
}

pub proof fn an_edit_splits_no_character(old_field: Field, new_field: Field) {
  claim if infer(old_field, new_field) is some(change) {
    change.keeps_characters_whole(old_field.text, new_field.text)
  }
}

// Whether the edit fits the old code units, and makes exactly the new ones of them.
spec fn turns_units(change: Utf16Edit, old_units: [u16], new_units: [u16]) -> Bool {
  if not 0 <= change.removed.start <= change.removed.end <= old_units.size { return false }
  rest = old_units[..change.removed.start] + old_units[change.removed.end..]
  0 <= change.at <= rest.size
    and rest[..change.at] + utf16_of_utf8(change.inserted) + rest[change.at..] == new_units
}

// This is what an editor in a browser, on Android or on iOS does with an edit.
pub proof fn an_edit_gives_the_same_text_in_utf16(change: Edit, old_text: Str, new_text: Text) {
  require change.turns(old_text, new_text)
  claim turns_units(change.to_utf16(old_text), utf16_of_utf8(old_text), utf16_of_utf8(new_text))

  spec end = change.at + change.inserted.size
  units_around(old_text, change.removed.start, change.removed.end)
  units_around(new_text, change.at, end)
}

// A text's code units are those of its three parts, and the outer two can be joined.
proof fn units_around(text: Str, start: Int, end: Int) {
  require text.is_boundary(start) and text.is_boundary(end) and start <= end

  spec head = text.bytes[..start]
  spec middle = text.bytes[start..end]
  spec tail = text.bytes[end..]
  claim utf16_of_utf8(text.bytes[..end]) == utf16_of_utf8(head) + utf16_of_utf8(middle)
  claim utf16_of_utf8(text) == utf16_of_utf8(head) + utf16_of_utf8(middle) + utf16_of_utf8(tail)
  claim utf16_of_utf8(head + tail) == utf16_of_utf8(head) + utf16_of_utf8(tail)

  utf16_join(head, middle)
  utf16_join(text.bytes[..end], tail)
}

// Typing, pasting or deleting replaces the selection, or deletes text that touches the caret. It
// then leaves the caret after whatever went in.
spec fn is_keystroke(change: Edit, was: Span, now: Span) -> Bool {
  deletes_at_caret = change.inserted.size == 0
    and change.removed.start <= was.start
    and was.start == was.end
    and was.end <= change.removed.end
  (change.removed == was or deletes_at_caret)
    and change.at == change.removed.start
    and now.start == change.at + change.inserted.size
    and now.end == now.start
}

spec fn keystroke_label(change: Edit, was: Span) -> Label {
  if change.inserted.size == 0 {
    if was.start == was.end and was.start == change.removed.end { return :backspace }
    if was.start == was.end and was.start == change.removed.start { return :forward_delete }
    return :deletion
  }

  if unicode.first_graphemes(change.inserted, 1).size == change.inserted.size { return :typing }
  if was.start == was.end { :paste } else { :replacement }
}

// However many other edits would give the same text, the one that was made is the one that's found.
pub proof fn a_keystroke_is_found_where_it_was_made(
  old_field: Field,
  new_field: Field,
  made: Edit,
) {
  require old_field.text != new_field.text
  require made.turns(old_field.text, new_field.text)
  require made.keeps_characters_whole(old_field.text, new_field.text)
  require is_keystroke(made, old_field.selection, new_field.selection)
  claim infer(old_field, new_field) is some(found)
    and found.removed == made.removed
    and found.at == made.at
    and found.inserted == made.inserted
  claim infer(old_field, new_field)?.label == keystroke_label(made, old_field.selection)
}

// Whether the field is composing something between the first `head` bytes of the text and its last
// `tail` bytes.
spec fn composes_between(field: Field, text: Str, head: Int, tail: Int) -> Bool {
  field.composing is some(span)
    and span.start == head
    and span.end == field.text.size - tail
    and differs_only_in(span, field.text, text)
}

// Returns every edit of one composition, of any length. There's none if it's canceled, and
// otherwise just one, which comes at the end.
pub fn compose(start: Field, head: Size, tail: Size, steps: [Field], ending: Field) -> List<Edit> {
  proved require start.composing is none and ending.composing is none
  proved require every step in steps { composes_between(step, start.text, head, tail) }
  claim if ending.text == start.text {
    result.size == 0
  } else {
    result.size == 1 and result[0].turns(start.text, ending.text)
  }

  var tracker = Tracker(start), changes = List<Edit>()
  for step in steps {
    invariant changes.size == 0 and tracker.committed.text == start.text
    invariant tracker.shown.composing is none
      or composes_between(tracker.shown, start.text, head, tail)

    if tracker.update(step) is some(change) { changes.push(change) }
  }

  if tracker.update(ending) is some(change) { changes.push(change) }
  changes
}

// Whether the report has the committed text again. If a composition took the place of a selection,
// the keyboard may underline new input that's spelled like it, so that has to be ruled out.
spec fn is_cancel(field: Field, committed: Field) -> Bool {
  field.text == committed.text
    and (field.composing is none
      or committed.selection.is_empty()
      or field.selection == committed.selection)
}

// Whatever has been reported before, and wherever the underline goes, a cancel gives no edit.
pub fn cancel_by_keyboard(waiting: Tracker, ending: Field) -> Bool {
  proved require is_cancel(ending, waiting.committed)
  claim result

  var tracker = copy waiting
  tracker.update(ending) is none and tracker.committed.text == ending.text
}

// When the editor cancels and sets the field back, there's no edit, and the tracker is as good as
// new.
pub fn cancel_by_editor(waiting: Tracker) -> Bool {
  claim result

  var tracker = copy waiting
  restored = tracker.cancel()
  tracker.update(restored) is none
    and restored == waiting.committed
    and tracker == Tracker(restored)
}

// Whether the field is composing something in place of part of the text, and that overlaps what was
// being composed before. In repeated text that may be so after a key elsewhere, which is left out.
spec fn goes_on_composing(field: Field, before: Field, text: Str) -> Bool {
  field.composing is some(span)
    and differs_only_in(span, field.text, text)
    and not is_elsewhere(before, field)
    and (before.composing is not some(previous)
      or previous.is_empty()
      or (span.start < previous.end
        and previous.start < before.text.size - (field.text.size - span.end)))
}

// Returns every edit of a composition that's canceled. It may be under way when this starts, and
// its underline may grow, shrink and shift.
pub fn compose_and_cancel(waiting: Tracker, steps: [Field], ending: Field) -> List<Edit> {
  proved require every at, step in steps {
    goes_on_composing(
      step,
      if at == 0 { waiting.shown } else { steps[at - 1] },
      waiting.committed.text,
    )
  }

  proved require ending.text == waiting.committed.text and ending.composing is none
  claim result.size == 0

  var tracker = copy waiting, changes = List<Edit>()
  for at, step in steps {
    invariant changes.size == 0 and tracker.committed.text == waiting.committed.text
    invariant tracker.shown == if at == 0 { waiting.shown } else { steps[at - 1] }

    if tracker.update(step) is some(change) { changes.push(change) }
  }

  if tracker.update(ending) is some(change) { changes.push(change) }
  changes
}

// Whether the two reports differ in nothing but the selection.
spec fn is_tap(field: Field, before: Field) -> Bool {
  field.text == before.text and field.composing == before.composing
}

// While a change waits for its commit, taps give no edit. Whatever is reported next then gives just
// what it would have without them, unless it has to be read by where the selection really is.
pub fn taps_change_no_edit(waiting: Tracker, taps: [Field], next: Field) -> Bool {
  proved require waiting.shown.text != waiting.committed.text
  proved require every tap in taps { is_tap(tap, waiting.shown) }
  claim result

  var tapped = copy waiting
  for tap in taps {
    invariant tapped.committed == waiting.committed and is_tap(tapped.shown, waiting.shown)
    invariant tapped.before_taps == waiting.before_taps and tapped.touched == waiting.touched

    if tapped.update(tap) is not none { return false }
  }

  if is_read_by_selection(tapped.shown, next) or is_read_by_selection(waiting.shown, next) {
    return true
  }

  // The report isn't taken apart, so it's followed in one step.
  proof steps_ignore_taps(tapped, waiting, next)
  prove followed(tapped, next) == followed(waiting, next)
  updated(tapped, next) == updated(waiting, next)
}

fn updated(waiting: Tracker, field: Field) -> Edit? {
  claim if before_key(waiting.shown, field) is none { result == followed(waiting, field) }

  var tracker = copy waiting
  tracker.update(field)
}

fn followed(waiting: Tracker, field: Field) -> Edit? {
  var tracker = copy waiting
  tracker.follow(field)
}

// Whether the selection before the report says what it means. That's so for a key, alone or with a
// correction, for a drag away from the underline, and where my word is the one at the caret.
fn is_read_by_selection(before: Field, field: Field) -> Bool {
  field.text != before.text
    and (keystrokes.find(before, field) is not none
      or before_key(before, field) is not none
      or is_elsewhere(before, field)
      or my_word.by_caret(before, field) is not none)
}

// A report that's taken apart does just what two would: one with the correction, which leaves the
// underlined word and its selection as they were, and then one with the key, which gives no edit.
pub fn correct_and_press(waiting: Tracker, both: Field) -> Bool {
  claim result

  corrected = before_key(waiting.shown, both) else return true
  var together = copy waiting, apart = copy waiting
  has_same_word(corrected, waiting.shown)
    and together.update(both) == apart.update(corrected)
    and apart.update(both) is none
    and together == apart
}

fn has_same_word(field: Field, before: Field) -> Bool {
  field.composing is some(word)
    and before.composing is some(previous)
    and word.text_in(field.text) == previous.text_in(before.text)
    and field.selection.start - word.start == before.selection.start - previous.start
    and field.selection.end - word.start == before.selection.end - previous.start
}

// Whether the underline is gone, or has left a word for another.
spec fn leaves_word(field: Field, before: Field) -> Bool {
  field.composing is not some(other)
    or (before.composing is some(word)
      and not word.is_empty()
      and (other.end <= word.start or word.end <= other.start))
}

// Returns the edit of a keystroke in underlined text, which is committed after any number of taps.
pub fn type_and_tap(
  underlined: Field,
  made: Edit,
  typed: Field,
  taps: [Field],
  ending: Field,
) -> Edit? {
  proved require underlined.text != typed.text
  proved require made.turns(underlined.text, typed.text)
  proved require made.keeps_characters_whole(underlined.text, typed.text)
  proved require is_keystroke(made, underlined.selection, typed.selection)
  proved require underlined.composing is some(word)
    and not word.is_empty()
    and composes_between(typed, underlined.text, word.start, underlined.text.size - word.end)
  proved require every tap in taps { is_tap(tap, typed) }
  proved require ending.text == typed.text and leaves_word(ending, typed)
  claim result is some(found)
    and found.removed == made.removed
    and found.at == made.at
    and found.inserted == made.inserted

  var tracker = Tracker(underlined)
  _ = tracker.update(typed)
  for tap in taps {
    invariant tracker.committed.text == underlined.text
    invariant tracker.committed.selection == underlined.selection
    invariant is_tap(tracker.shown, typed) and tracker.before_taps == typed.selection
    invariant tracker.touched is some(touched)
      and touched.splice.head == made.removed.start
      and touched.splice.tail == underlined.text.size - made.removed.end

    _ = tracker.update(tap)
  }

  // These keep the search short. The last report has no key, and the earlier one is found exactly.
  prove before_key(tracker.shown, ending) is none
  proof a_keystroke_is_found_where_it_was_made(
    tracker.committed,
    Field.settled(typed.text, typed.selection),
    made,
  )
  tracker.update(ending)
}

// A report, and the key that it came from. There's no key if it's a tap.
pub data Step { key: Edit?, field: Field }

// Whether the step only moves the selection, or is a key at the selection that `before` has.
spec fn is_key_or_tap(step: Step, before: Field) -> Bool {
  key = step.key else return step.field.text == before.text
  step.field.text != before.text
    and key.turns(before.text, step.field.text)
    and is_keystroke(key, before.selection, step.field.selection)
}

// Returns the stretch from the leftmost place that keys have changed to the rightmost, once the
// step is counted. There's none until the first key.
fn with_step(stretch: Splice?, step: Step, before: Field) -> Splice? {
  proved require is_key_or_tap(step, before)

  key = step.key else return stretch
  place = Splice { head: key.removed.start, tail: before.text.size - key.removed.end }
  earlier = stretch else return place
  Splice { head: min(earlier.head, place.head), tail: min(earlier.tail, place.tail) }
}

// Presses keys and taps in an underlined word, in any order. The last step takes the underline
// away, or is a tap on another word. Returns whether there's no edit until then, and then one that
// leaves alone every character outside the stretch that the keys worked in. If that edit only
// removes text, it has to be labeled as a kind of deletion.
pub fn press_keys_and_tap(underlined: Field, steps: [Step], last: Step) -> Bool {
  proved require underlined.composing is not none
  proved require every at, step in steps {
    is_key_or_tap(step, field_before(at, steps, underlined))
      and goes_on_composing(step.field, field_before(at, steps, underlined), underlined.text)
  }

  proved require is_key_or_tap(last, field_before(steps.size, steps, underlined))
  proved require last.field.composing is none
    or (last.key is none and leaves_word(last.field, field_before(steps.size, steps, underlined)))
  claim result

  var tracker = Tracker(underlined), stretch: Splice? = none
  for at, step in steps {
    invariant tracker.committed.text == underlined.text
    invariant tracker.shown == field_before(at, steps, underlined)
    invariant if stretch is some(keys) {
      tracker.touched?.splice == keys and keys.fits(underlined.text, tracker.shown.text)
    } else {
      tracker.touched is none
        and tracker.shown.text == underlined.text
        and tracker.shown.selection == tracker.committed.selection
    }

    stretch = with_step(stretch, step, tracker.shown)
    if tracker.update(step.field) is not none { return false }

    // Keys that have undone one another are forgotten, which only makes the stretch narrower.
    if step.field.text == underlined.text and tracker.touched is none { stretch = none }
  }

  stretch = with_step(stretch, last, tracker.shown)
  change = tracker.update(last.field) else return last.field.text == underlined.text
  keys = stretch else return false
  characters = keys.with_whole_characters(underlined.text, last.field.text)
  tracker.committed.text == last.field.text
    and change.at == change.removed.start
    and characters.span_in(underlined.text).covers(change.removed)
    and (not change.inserted.is_empty() or change.label is :backspace | :forward_delete | :deletion)
}

spec fn field_before(at: Int, steps: [Step], first: Field) -> Field {
  require 0 <= at <= steps.size

  if at == 0 { first } else { steps[at - 1].field }
}

pub type Event = report(Field) | receive(Edit) | receive_text(Text)

// An editor that applies their edits and mine has the field's text whenever nothing is being
// composed, whatever the platform reports. Reporting the field that it was told to show gives no
// edit.
pub fn follow_with_collaborators(first: Field, events: [Event]) -> Bool {
  claim succeeds and result

  var tracker = Tracker(first), document = copy first.text, field = copy first
  for event in events {
    invariant document == tracker.committed.text and field == tracker.shown

    match event {
      :report(state) => {
        field = state
        if tracker.update(state) is some(change) { document = change.apply(document) }
      }
      :receive(change) => {
        received = tracker.receive(change) catch _ { continue }
        document = change.apply(document)
        field = received.field
        if tracker.update(field) is not none { return false }
      }
      :receive_text(text) => {
        answer = tracker.receive_text(text) else continue
        document = answer.change.apply(document)
        field = answer.received.field
        if document != text or tracker.update(field) is not none { return false }
      }
    }
  }

  field.composing is not none or document == field.text
}

// Returns the committed text that the underline stands in for.
fn piece_of(tracker: Tracker) -> Span? {
  underline = try tracker.shown.composing
  Span(underline.start, underline.end + tracker.committed.text.size - tracker.shown.text.size)
}

// Whether the edit removes any of the piece, or text on both sides of it, or puts text inside it.
spec fn is_clash(change: Edit, waiting: Tracker) -> Bool {
  piece = piece_of(waiting) else return false
  Span { start, end } = change.removed
  moved = if end <= piece.start { end - start } else { 0 }
  max(start, piece.start) < min(end, piece.end)
    or (start < piece.start and piece.end < end)
    or (change.inserted.size > 0 and piece.start - moved < change.at < piece.end - moved)
}

// On a clash it's as if the editor had canceled first, but there's no patch.
pub fn receive_a_clash(waiting: Tracker, change: Edit) -> Bool {
  proved require change.fits(waiting.committed.text) and is_clash(change, waiting)
  claim succeeds and result

  var clashed = copy waiting, canceled = copy waiting
  received = clashed.receive(change)
  _ = canceled.cancel()
  received.field == canceled.receive(change).field
    and clashed == canceled
    and received.field.composing is none
    and received.patch is none
    and received.dropped_input == (waiting.shown.text != waiting.committed.text)
}

fn input_of(tracker: Tracker) -> Str? { tracker.shown.composing?.text_in(tracker.shown.text) }

fn replaced_by_input(tracker: Tracker) -> Str? {
  piece_of(tracker)?.text_in(tracker.committed.text)
}

// Without a clash the same input is still underlined, and still stands in for the same text. So
// none of it was dropped or committed.
pub fn receive_without_a_clash(waiting: Tracker, change: Edit) -> Bool {
  proved require change.fits(waiting.committed.text) and not is_clash(change, waiting)
  claim succeeds and result

  var tracker = copy waiting
  received = tracker.receive(change)
  received.patch is not none
    and (waiting.shown.composing is not none or received.patch == change)
    and not received.dropped_input
    and input_of(tracker) == input_of(waiting)
    and replaced_by_input(tracker) == replaced_by_input(waiting)
}

// Returns how far the keys' stretch is from each end of the underline.
fn margins_of(tracker: Tracker) -> (Int, Int)? {
  underline = try tracker.shown.composing
  keys = (try tracker.touched).splice.span_in(tracker.shown.text)
  (keys.start - underline.start, underline.end - keys.end)
}

// Takes any number of their edits while keys wait under the underline, and then commits. Unless one
// clashes, my edit keeps to the same stretch of the underlined word, wherever that word now is.
pub fn receive_and_commit(waiting: Tracker, changes: [Edit], selection: Span) -> Bool {
  proved require margins_of(waiting) is some((left, right)) and left >= 0 and right >= 0
  claim result

  var tracker = copy waiting
  for change in changes {
    invariant margins_of(tracker) == margins_of(waiting)

    received = tracker.receive(change) catch _ { continue }
    if received.patch is none { return true }
  }

  (left, right) = margins_of(waiting) else return false
  word = piece_of(tracker) else return false
  document = copy tracker.committed.text
  keys = Splice { head: word.start + left, tail: document.size - word.end + right }
  characters = keys.with_whole_characters(document, tracker.shown.text)

  ending = Field(tracker.shown.text, selection) catch _ { return true }
  change = tracker.update(ending) else return ending.text == document
  change.at == change.removed.start and characters.span_in(document).covers(change.removed)
}

// Any edit that fits does the same in UTF-16 units as in bytes, and gets the same answer.
pub fn receive_in_utf16(waiting: Tracker, change: Edit) -> Bool {
  proved require change.fits(waiting.committed.text)
  claim succeeds and result

  var in_bytes = copy waiting, in_units = copy waiting
  expected = in_bytes.receive(change)
  received = in_units.receive_utf16(change.to_utf16(waiting.committed.text))
  in_units == in_bytes
    and received.field == expected.field.to_utf16()
    and received.patch == expected.patch?.to_utf16(waiting.shown.text)
    and received.dropped_input == expected.dropped_input
}

// While nothing is composed, a byte that they leave alone is selected just if it was before.
pub fn keep_selected_text(field: Field, change: Edit, at: Size) -> Bool {
  proved require field.composing is none and change.fits(field.text)
  proved require at < change.removed.start or change.removed.end <= at < field.text.size
  claim succeeds and result

  var tracker = Tracker(field)
  selection = tracker.receive(change).field.selection
  left = if at < change.removed.start {
    at
  } else {
    at - (change.removed.end - change.removed.start)
  }

  now = if left < change.at { left } else { left + change.inserted.size }
  (selection.start <= now < selection.end) == (field.selection.start <= at < field.selection.end)
}

// Their whole text does just what the edit that was worked out would, and gets the same answer.
pub fn receive_text_as_an_edit(waiting: Tracker, text: Str) -> Bool {
  claim succeeds and result

  var by_text = copy waiting, by_edit = copy waiting
  answer = by_text.receive_text(text) else return by_text == waiting
  by_edit.receive(answer.change) == answer.received and by_edit == by_text
}

// Any text does the same in UTF-16 units as in bytes, and gets the same answer.
pub fn receive_text_in_utf16(waiting: Tracker, text: Str) -> Bool {
  claim succeeds and result

  var in_bytes = copy waiting, in_units = copy waiting
  found = in_units.receive_text_utf16(text)
  expected = in_bytes.receive_text(text) else return found is none and in_units == waiting
  answer = found else return false
  in_units == in_bytes
    and answer.change == expected.change.to_utf16(waiting.committed.text)
    and answer.received.field == expected.received.field.to_utf16()
    and answer.received.patch == expected.received.patch?.to_utf16(waiting.shown.text)
    and answer.received.dropped_input == expected.received.dropped_input
}
