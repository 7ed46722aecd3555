// Taps that move the caret or the selection while a composition waits for its commit.

import ./notation { tracked }

// Describes the edit that the last state gives, and expects none before it.
fn at_commit(states: [Str]) -> Text {
  expect tracked(states[..states.size - 1]) == []
  tracked(states).join("")
}

test "a tap in the underlined word doesn't widen the edit" {
  expect at_commit(["a hel|o", "a <hel|o>", "a <hell|o>", "a <hello|>", "a hello|"])
    == "composition: a hel(→l)o"
}

test "a tap in a run of one letter doesn't move the edit" {
  expect at_commit(["a bo|ok", "a <bo|ok>", "a <boo|ok>", "a <booo|k>", "<a|> boook"])
    == "composition: a bo(→o)ok"
}

test "a deletion keeps its place and its label after taps" {
  expect at_commit(["a boo|ok", "a <boo|ok>", "a <bo|ok>", "a <book|>", "a book|"])
    == "backspace: a bo(o→)ok"
  expect at_commit(["a b|ook", "a <b|ook>", "a <b|ok>", "a <|bok>", "a <[bok]>", "a [bok]"])
    == "forward_delete: a b(o→)ok"
}

test "what comes after the commit is placed by the tap" {
  tapped: List<Str> = ["a bo|ok", "a <bo|ok>", "a <boo|ok>", "a <booo|k>"]
  expect at_commit(tapped + ["a booo|k"]) == "composition: a bo(→o)ok"
  expect tracked(tapped + ["a booo|k", "a boooo|k"])
    == ["composition: a bo(→o)ok", "typing: a booo(→o)k"]

  // The commit comes in one report with the next composition's first letter.
  expect tracked(["o|o", "<o|o>", "<oo|o>", "<ooo|>", "ooo<o|>", "oooo|"])
    == ["composition: o(→o)o", "composition: ooo(→o)"]
}

test "a composition that's canceled after a tap leaves no edit" {
  expect tracked(["a bo|ok", "a <bo|ok>", "a <boo|ok>", "a <boook|>", "a book|"]) == []
}

test "a commit that changes the text is placed by its own selection" {
  expect at_commit(["a teh|", "a <teh|>", "a the |"]) == "correction: a (teh→the )"
}

test "moving through converted text changes nothing" {
  expect at_commit(["|", "<きょう|>", "<[今日]>", "<今|日>", "今日|"]) == "composition: (→今日)"
}

test "changes in several places are one edit that spans them" {
  typed: List<Str> = ["a hel|o", "a <hel|o>", "a <hell|o>", "a <|hello>", "a <s|hello>"]
  expect at_commit(typed + ["a s|hello"]) == "composition: a (helo→shello)"
  expect at_commit(typed + ["a <shello|>", "a shello|"]) == "composition: a (helo→shello)"
}
