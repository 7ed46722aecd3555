import ./notation { inferred, tracked }

test "the table of labels in README.md is right" {
  expect inferred("a|aa", "aa|aa") == "typing: a(→a)aa"
  expect inferred("ab|", "abab|") == "paste: ab(→ab)"
  expect inferred("[cat]", "cart|") == "replacement: (cat→cart)"
  expect inferred("aa|a", "a|a") == "backspace: a(a→)a"
  expect inferred("aa|a", "aa|") == "forward_delete: aa(a→)"
  expect inferred("a[aa]a", "a|a") == "deletion: a(aa→)a"
  expect inferred("teh |", "the |") == "correction: (teh→the) "
  expect inferred("[one] two", "two [one]") == "drag: (one →)two(→ one)"
  expect tracked(["|", "<ねこ|>", "猫|"]) == ["composition: (→猫)"]
  expect inferred("|a b c", "a |c") == "other: a (b →)c"
}
