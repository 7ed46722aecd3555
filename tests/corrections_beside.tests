// Reports that have both a key in the underlined word and a correction somewhere else.

import typist { Tracker }

import ./notation { field, tracked }

test "a key goes on waiting when a correction comes with it" {
  typed: List<Str> = ["teh hel|o", "teh <hel|o>", "the <hell|o>"]
  expect tracked(typed) == ["correction: (teh→the) helo"]
  expect tracked(typed + ["the hell|o"])
    == ["correction: (teh→the) helo", "composition: the hel(→l)o"]
}

test "the editor's cancel takes back the key, and keeps the correction and the old letters" {
  var tracker = Tracker(field("teh hel|o"))
  expect tracker.update(field("teh <hel|o>")) is none
  expect tracker.update(field("the <hell|o>"))?.label == :correction
  expect tracker.cancel() == field("the hel|o")
}

test "a backspace goes on waiting when a correction comes with it" {
  deleted: List<Str> = ["teh cats|", "teh <cats|>", "the <cat|>"]
  expect tracked(deleted) == ["correction: (teh→the) cats"]
  expect tracked(deleted + ["the cat|"]) == ["correction: (teh→the) cats", "backspace: the cat(s→)"]
}

test "earlier keys go on waiting too, and the correction may be after the word" {
  typed: List<Str> = ["bo|ok teh", "<bo|ok> teh", "<boo|ok> teh", "<booo|ok> the"]
  expect tracked(typed) == ["correction: book (teh→the)"]
  expect tracked(typed + ["booo|ok the"])
    == ["correction: book (teh→the)", "composition: bo(→oo)ok the"]
}

// Whether the editor has all of the last state's text.
fn is_all_committed(states: [Str]) -> Bool {
  var tracker = Tracker(field(states[0]))
  for state in states[1..] { _ = tracker.update(field(state)) }
  tracker.committed.text == tracker.shown.text
}

test "a report that can't be taken apart is all committed" {
  // There's a correction on each side.
  expect is_all_committed(["teh <hel|o> teh", "the <hell|o> the"])
  expect is_all_committed(["hve <a|> teh", "have <a|> the"])

  // The underline is new, or has moved.
  expect is_all_committed(["teh hel|o", "the <hell|o>"])
  expect is_all_committed(["omw a|", "on my way <an|>"])
  expect is_all_committed(["<hel|>o teh", "<hell|o> the"])
  expect is_all_committed(["teh cat|", "teh cat<c|>", "the <catc|>"])
  expect is_all_committed(["teh <a|lot>", "the a <|lot>"])

  // The correction is in the word itself.
  expect is_all_committed(["<alot|>", "a <lots|>"])
  expect is_all_committed(["<isat|>", "is <a|>"])
  expect is_all_committed(["teh <recieve|>", "the <receive|>"])
}
