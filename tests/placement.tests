import ./notation { inferred }

test "a change elsewhere goes on the side of the selection that explains its move" {
  expect inferred("- [-] -", "- - [-] -") == "other: (→- )- - -"
  expect inferred("- [-] -", "- [-] - -") == "other: - - -(→ -)"
}

test "an undo or a drop is placed by the new selection" {
  expect inferred("|x no no no", "x no |no") == "other: x no (no →)no"
  expect inferred("|x no no y", "x no [no ]no y") == "other: x no (→no )no y"
}

test "a caret that jumps doesn't stretch the edit" {
  expect inferred("one| two three", "one two and |three") == "other: one two (→and )three"
}

test "a splice doesn't slide into the middle of a flag" {
  expect inferred("|x🇩🇰 y", "x🇩🇪🇩🇰 y|") == "other: x(→🇩🇪)🇩🇰 y"
}

test "a caret inside a character doesn't widen the edit" {
  expect inferred("|👩\u{301}👩\u{301}", "👩|\u{301}") == "other: (👩\u{301}→)👩\u{301}"
  expect inferred("|x किकि", "x किक|िकि") == "other: x (→कि)किकि"
}
