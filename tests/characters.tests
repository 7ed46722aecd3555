import ./notation { inferred }

test "the same text has no edit, wherever the selection goes" {
  expect inferred("a|b", each("a|b", "ab|", "[ab]")) == "nothing"
  expect inferred("[a]b", "a|b") == "nothing"
  expect inferred("|", "|") == "nothing"
}

test "only what changed is replaced" {
  expect inferred("|a b c d", "a x y |d") == "other: a (b c→x y) d"
}

test "characters that share bytes or code points are replaced whole" {
  (old_character, new_character) = each(
    ("😀", "😁"),
    ("👍", "👍🏽"),
    ("👨‍👩‍👧", "👨‍👩‍👦"),
    ("🇩🇪", "🇩🇰"),
    ("🇩🇪", "🇸🇪"),
    ("\r\n", "\n"),
    ("\r", "\r\n"),
  )

  expect inferred("|1 {old_character} 2", "1 {new_character} 2|")
    == "other: 1 ({old_character}→{new_character}) 2"
}

test "half a flag changes every flag after it" {
  expect inferred("|1 🇩🇪🇫🇷 2", "1 🇸🇩🇪🇫🇷 2|") == "other: 1 (🇩🇪🇫🇷→🇸🇩🇪🇫🇷) 2"
}
