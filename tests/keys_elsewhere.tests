// Keys and drags away from an underline that stays.

import ./notation { field, reported, tracked, waiting }

test "a key elsewhere is reported where I made it, and my input goes on waiting" {
  var tracker = waiting(["| one two book", "<hi|> one two book", "<hi> one two bo|ok"])
  expect reported(edit tracker, "<hi> one two boo|ok") == "typing:  one two bo(→o)ok"
  expect reported(edit tracker, "hi one two boo|ok") == "composition: (→hi) one two boook"
}

test "a backspace elsewhere is reported where I made it, on either side" {
  expect tracked(["| one book", "<hi|> one book", "<hi> one boo|k", "<hi> one bo|k"])
    == ["backspace:  one bo(o→)k"]
  expect tracked(["book one |", "book one <hi|>", "boo|k one <hi>", "bo|k one <hi>"])
    == ["backspace: bo(o→)k one "]
}

test "a drag elsewhere is a drag, and my input goes on waiting" {
  var tracker = waiting(["one two |", "one two <hi|>", "[one] two <hi>"])
  expect reported(edit tracker, "two [one] <hi>") == "drag: (one →)two (→one )"
  expect reported(edit tracker, "two [one] hi") == "composition: two one (→hi)"
}

test "a cancel takes back my input, and keeps the key elsewhere" {
  var tracker = waiting(["book he|lo", "book <hel|lo>", "bo|ok <hello>"])
  expect reported(edit tracker, "boo|ok <hello>") == "typing: bo(→o)ok helo"
  expect tracker.cancel() == field("boook he|lo")
}
