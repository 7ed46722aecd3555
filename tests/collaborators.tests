// A collaborator's edits, by example.

import typist { BadSpan, Edit, Field, Received, Span, Tracker }

import ./notation { dragging, field, inserting, replacing, reported, waiting }

// Expects the edit to leave this field, by this patch, and that reporting the field gives no edit.
fn expect_patch(edit tracker: Tracker, change: Edit, marked: Str, patch: Edit) {
  expect tracker.receive(change) == Received { field: field(marked), patch, dropped_input: false }
  var echoed = copy tracker
  expect echoed.update(field(marked)) is none and echoed == tracker
}

// Returns the field that the edit leaves, which mustn't clash.
fn after(states: [Str], change: Edit) -> Field {
  var tracker = waiting(states)
  received = tracker.receive(change)
  expect received.patch?.apply(field(states[states.size - 1]).text) == received.field.text
  expect not received.dropped_input
  received.field
}

test "my caret stays with its text, and my next key is placed by it" {
  var tracker = waiting(["one t|wo"])
  expect_patch(edit tracker, inserting(0, "big "), "big one t|wo", inserting(0, "big "))
  expect_patch(edit tracker, inserting(9, "w"), "big one t|wwo", inserting(9, "w"))
  expect reported(edit tracker, "big one t|wwo") == "nothing"
  expect reported(edit tracker, "big one tw|wwo") == "typing: big one t(→w)wwo"
}

test "a caret inside removed text, or at its end, goes after the replacement" {
  expect after(["a|bcd"], replacing(1, 3, "xyz")) == field("a|xyzd")
  expect after([each("ab|cd", "abc|d")], replacing(1, 3, "xyz")) == field("axyz|d")
}

test "my selection keeps what's left of its text" {
  var tracker = waiting(["one [two three] four"])
  expect_patch(edit tracker, replacing(0, 7, "1 2"), "1 2[ three] four", replacing(0, 7, "1 2"))
  expect_patch(edit tracker, inserting(9, "!"), "1 2[ three]! four", inserting(9, "!"))
  expect_patch(edit tracker, replacing(1, 10, "st"), "1st| four", replacing(1, 10, "st"))
}

test "their text is selected only between selected text" {
  expect after(["a[bcd]e"], inserting(1, "x")) == field("ax[bcd]e")
  expect after(["a[bcd]e"], inserting(2, "x")) == field("a[bxcd]e")
  expect after(["a[bcd]e"], replacing(2, 3, "xy")) == field("a[bxyd]e")
  expect after(["a[bcd]e"], replacing(1, 2, "xy")) == field("axy[cd]e")
  expect after(["a[bcd]e"], replacing(3, 4, "xy")) == field("a[bc]xye")
  expect after(["a[bcd]e"], replacing(1, 4, "xy")) == field("axy|e")
}

test "a drag counts as its deletion and then its insertion" {
  expect after(["o|ne two"], dragging(0, 3, 4, " one")) == field("| two one")
  expect after(["one [two]"], dragging(3, 7, 0, "two ")) == field("two one|")
  expect after(["[a]bc"], dragging(2, 3, 1, "c")) == field("[a]cb")
}

test "on a clash their edit wins" {
  var tracker = waiting(["a hel|o", "a <hel|o>", "a <hell|o>"])
  expect tracker.receive(replacing(2, 6, "hello"))
    == Received { field: field("a hello|"), patch: none, dropped_input: true }
  expect tracker == Tracker(field("a hello|"))
}

test "a clash with an underline that holds no input drops nothing" {
  var tracker = waiting(["a hel|o", "a <hel|o>"])
  expect tracker.receive(replacing(2, 6, "hello"))
    == Received { field: field("a hello|"), patch: none, dropped_input: false }
}

test "an edit that doesn't fit the committed text is refused, and changes nothing" {
  var tracker = waiting(["é|", "é<k|>"])
  untouched = copy tracker
  expect tracker.receive(inserting(1, "x")) fails BadSpan { .. }
  expect tracker.receive(replacing(2, 3, "")) fails BadSpan { .. }
  expect tracker.receive(replacing(2, 0, "")) fails BadSpan { .. }
  expect tracker.receive(replacing(Int.min_value(), Int.max_value(), "")) fails BadSpan { .. }

  // Its deletion fits, but its insertion doesn't.
  expect tracker.receive(dragging(0, 2, 2, "é")) fails BadSpan { .. }
  expect tracker == untouched
  expect reported(edit tracker, "ék|") == "composition: é(→k)"
}
