// A collaborator's edits, by example.

import typist {
  BadSpan, Edit, Field, Received, Span, Tracker, Utf16Edit, Utf16Field, Utf16Received,
}

import ./notation { dragging, field, inserting, replacing, reported, waiting }

// Expects the edit to leave this field, by this patch, and that reporting the field gives no edit.
fn expect_patch(edit tracker: Tracker, change: Edit, marked: Str, patch: Edit) {
  expect tracker.receive(change) == Received { field: field(marked), patch, dropped_input: false }
  var echoed = copy tracker
  expect echoed.update(field(marked)) is none and echoed == tracker
}

// Returns the field that the edit leaves, which mustn't clash.
fn after(states: [Str], change: Edit) -> Field {
  var tracker = waiting(states)
  received = tracker.receive(change)
  expect received.patch?.apply(field(states[states.size - 1]).text) == received.field.text
  expect not received.dropped_input
  received.field
}

test "my caret stays with its text, and my next key is placed by it" {
  var tracker = waiting(["one t|wo"])
  expect_patch(edit tracker, inserting(0, "big "), "big one t|wo", inserting(0, "big "))
  expect_patch(edit tracker, inserting(9, "w"), "big one t|wwo", inserting(9, "w"))
  expect reported(edit tracker, "big one t|wwo") == "nothing"
  expect reported(edit tracker, "big one tw|wwo") == "typing: big one t(→w)wwo"
}

test "a caret inside removed text, or at its end, goes after the replacement" {
  expect after(["a|bcd"], replacing(1, 3, "xyz")) == field("a|xyzd")
  expect after([each("ab|cd", "abc|d")], replacing(1, 3, "xyz")) == field("axyz|d")
}

test "my selection keeps what's left of its text" {
  var tracker = waiting(["one [two three] four"])
  expect_patch(edit tracker, replacing(0, 7, "1 2"), "1 2[ three] four", replacing(0, 7, "1 2"))
  expect_patch(edit tracker, inserting(9, "!"), "1 2[ three]! four", inserting(9, "!"))
  expect_patch(edit tracker, replacing(1, 10, "st"), "1st| four", replacing(1, 10, "st"))
}

test "their text is selected only between selected text" {
  expect after(["a[bcd]e"], inserting(1, "x")) == field("ax[bcd]e")
  expect after(["a[bcd]e"], inserting(2, "x")) == field("a[bxcd]e")
  expect after(["a[bcd]e"], replacing(2, 3, "xy")) == field("a[bxyd]e")
  expect after(["a[bcd]e"], replacing(1, 2, "xy")) == field("axy[cd]e")
  expect after(["a[bcd]e"], replacing(3, 4, "xy")) == field("a[bc]xye")
  expect after(["a[bcd]e"], replacing(1, 4, "xy")) == field("axy|e")
}

test "a drag counts as its deletion and then its insertion" {
  expect after(["o|ne two"], dragging(0, 3, 4, " one")) == field("| two one")
  expect after(["one [two]"], dragging(3, 7, 0, "two ")) == field("two one|")
  expect after(["[a]bc"], dragging(2, 3, 1, "c")) == field("[a]cb")
}

test "I go on composing through their edits" {
  var tracker = waiting(["I like |.", "I like <ねこ|>."])
  expect_patch(edit tracker, replacing(0, 1, "We"), "We like <ねこ|>.", replacing(0, 1, "We"))
  expect_patch(edit tracker, replacing(8, 9, "!"), "We like <ねこ|>!", replacing(14, 15, "!"))
  expect reported(edit tracker, "We like 猫|!") == "composition: We like (→猫)!"
}

test "my key is still reported where I made it, whatever taps came after it" {
  var tracker = waiting(["a bo|ok", "a <bo|ok>", "a <boo|ok>", "a <booo|k>"])
  expect_patch(edit tracker, replacing(0, 1, "my"), "my <booo|k>", replacing(0, 1, "my"))
  expect_patch(edit tracker, inserting(7, "s"), "my <booo|k>s", inserting(8, "s"))
  expect reported(edit tracker, "my booo|ks") == "composition: my bo(→o)oks"
}

test "if their edit comes between my key and the underline, the key stays on my side of it" {
  var tracker = waiting(["<ooo|>", "<oooo|>", "<oo|>oo"])
  expect_patch(edit tracker, inserting(2, "x"), "<oo|>oxo", inserting(3, "x"))
  expect reported(edit tracker, "oo|oxo") == "composition: oo(→o)xo"
}

test "my stretch doesn't take in their text, where the underline has left part of it" {
  var tracker = waiting(["[ab]", "<x|>", "<xb|>", "<x|>b"])
  expect_patch(edit tracker, inserting(1, "Z"), "<x|>Zb", inserting(1, "Z"))
  expect reported(edit tracker, "x|Zb") == "composition: (a→x)Zb"
}

test "a correction or a conversion is placed in the text as it now is" {
  var corrected = waiting(["<teh|>"])
  _ = corrected.receive(inserting(0, "o"))
  expect reported(edit corrected, "other|") == "correction: (oteh→other)"

  var converted = waiting(["[は今日]", "<k|>", "<は京|>", "は<京|>"])
  _ = converted.receive(inserting(3, "Z"))
  expect reported(edit converted, "はZ京|") == "composition: (はZ今日→はZ京)"
}

test "a key keeps a character whole, though their text has joined it" {
  var tracker = waiting(["caf|", "caf<e|>"])
  _ = tracker.receive(inserting(3, "\u{301}"))
  expect reported(edit tracker, "cafe|\u{301}") == "composition: ca(f\u{301}→fe\u{301})"
}

test "their text isn't taken for mine, though it's the same" {
  var tracker = waiting(["ab|", "ab<k|>"])
  expect_patch(edit tracker, inserting(2, "k"), "ab<k|>k", inserting(3, "k"))
  var canceled = copy tracker
  expect reported(edit canceled, "ab|k") == "nothing"
  expect reported(edit tracker, "abk|k") == "composition: ab(→k)k"
}

test "their text goes before the underline at the piece's start, and after it at its end" {
  expect after(["a<|bc>d", "a<|c>d"], inserting(1, "x")) == field("ax<|c>d")
  expect after(["a[bc]d", "a<|>d"], inserting(1, "x")) == field("ax<|>d")
  expect after(["a[bc]d", "a<|>d"], inserting(3, "x")) == field("a<|>xd")
  expect after(["a<[bc]>d"], replacing(3, 4, "x")) == field("a<[bc]>x")
}

test "at a place their text goes after my input, unless it replaces text just before it" {
  composing: List<Str> = ["a|b", "a<|k>b"]
  expect after(composing, inserting(1, "x")) == field("a<|k>xb")
  expect after(composing, replacing(1, 2, "x")) == field("a<|k>x")
  expect after(composing, replacing(0, 1, "xy")) == field("xy<|k>b")
  expect after(["a<|>b"], inserting(1, "x")) == field("a<|>xb")
}

test "a selection that reaches outside the underline stays with its text" {
  expect after(["a|bc", "a<k|>bc", "a<k>b|c"], inserting(2, "x")) == field("a<k>b|xc")
  expect after(["a|bc", "a<k|>bc", "a<[k>b]c"], inserting(1, "x")) == field("a<[k>xb]c")
  expect after(["a|bc", "a<k|>bc", "[a<k]>bc"], replacing(0, 1, "xy")) == field("xy<[k]>bc")
}

test "a drag is one patch, and the editor's cancel keeps it" {
  var tracker = waiting(["one [two] end", "one <t|> end"])
  expect_patch(edit tracker, dragging(7, 11, 0, "end "), "end one <t|>", dragging(5, 9, 0, "end "))
  expect tracker.cancel() == field("end one [two]")
}

test "the caret that a cancel restores moves with the underline" {
  var tracker = waiting(["a <|bc>", "a <k|bc>"])
  expect_patch(edit tracker, inserting(2, "x"), "a x<k|bc>", inserting(2, "x"))
  expect tracker.cancel() == field("a x|bc")
}

test "an edit that changes nothing doesn't clash" {
  expect after(["<ab|c>", "<a|c>"], inserting(2, "")) == field("<a|c>")
}

test "an edit clashes if it cuts into the piece, or removes text on both sides of the place" {
  word: List<Str> = ["a bc| d", "a <bck|> d"]
  place: List<Str> = ["ab|cd", "ab<k|>cd"]
  (states, change, marked) = each(
    (word, replacing(1, 3, ""), "ac| d"),
    (word, replacing(3, 4, "c"), "a bc| d"),
    (word, inserting(3, "x"), "a bxc| d"),
    (word, dragging(0, 2, 1, "a"), "bac| d"),
    (word, dragging(2, 4, 0, "bc"), "bca | d"),
    (place, replacing(1, 3, "x"), "ax|d"),
  )
  var tracker = waiting(states)
  expect tracker.receive(change)
    == Received { field: field(marked), patch: none, dropped_input: true }
}

test "on a clash their edit wins" {
  var tracker = waiting(["a hel|o", "a <hel|o>", "a <hell|o>"])
  expect tracker.receive(replacing(2, 6, "hello"))
    == Received { field: field("a hello|"), patch: none, dropped_input: true }
  expect tracker == Tracker(field("a hello|"))
}

test "a clash with an underline that holds no input drops nothing" {
  var tracker = waiting(["a hel|o", "a <hel|o>"])
  expect tracker.receive(replacing(2, 6, "hello"))
    == Received { field: field("a hello|"), patch: none, dropped_input: false }
}

test "an edit that doesn't fit the committed text is refused, and changes nothing" {
  var tracker = waiting(["é|", "é<k|>"])
  untouched = copy tracker
  expect tracker.receive(inserting(1, "x")) fails BadSpan { .. }
  expect tracker.receive(replacing(2, 3, "")) fails BadSpan { .. }
  expect tracker.receive(replacing(2, 0, "")) fails BadSpan { .. }
  expect tracker.receive(replacing(Int.min_value(), Int.max_value(), "")) fails BadSpan { .. }

  // Its deletion fits, but its insertion doesn't.
  expect tracker.receive(dragging(0, 2, 2, "é")) fails BadSpan { .. }
  expect tracker == untouched
  expect reported(edit tracker, "ék|") == "composition: é(→k)"
}

fn in_units(start: Int, end: Int, at: Int, inserted: Str) -> Utf16Edit {
  Utf16Edit { label: :other, removed: Span(start, end), at, inserted }
}

test "their edit, the field and the patch may all count UTF-16 units" {
  var tracker = waiting(["We like |.", "We like <ねこ|>."])
  expect tracker.receive_utf16(in_units(8, 9, 8, "!")) == Utf16Received {
    field: Utf16Field { text: "We like ねこ!", selection: Span.caret(10), composing: Span(8, 10) },
    patch: in_units(10, 11, 10, "!"),
    dropped_input: false,
  }
}

test "a drag lands at a UTF-16 position in the text without it" {
  var tracker = waiting(["😀é[今]😀x", "😀é<k😀|>😀x"])
  expect tracker.receive_utf16(in_units(0, 2, 4, "😀")).patch == in_units(0, 2, 6, "😀")
  expect tracker.cancel().to_utf16()
    == Utf16Field { text: "é今😀😀x", selection: Span(1, 2), composing: none }
}

test "a UTF-16 edit that doesn't fit is refused in its own units, and changes nothing" {
  var tracker = waiting(["é😀|", "é😀<k|>"])
  untouched = copy tracker
  expect tracker.receive_utf16(in_units(0, 1, each(1, 3), "é")) fails BadSpan { .. }

  span = each(Span.caret(2), Span(3, 4), Span(-1, 0), Span(3, 1))
  _ = tracker.receive_utf16(in_units(span.start, span.end, 0, "")) catch e {
    expect e.span == span and tracker == untouched
    return
  }

  panic("it wasn't refused")
}
