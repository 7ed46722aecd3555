import ./notation { inferred, tracked }

test "the table of labels in README.md is right" {
  expect inferred("a|aa", "aa|aa") == "typing: a(→a)aa"
  expect inferred("ab|", "abab|") == "paste: ab(→ab)"
  expect inferred("[cat]", "cart|") == "replacement: (cat→cart)"
  expect inferred("aa|a", "a|a") == "backspace: a(a→)a"
  expect inferred("aa|a", "aa|") == "forward_delete: aa(a→)"
  expect inferred("a[aa]a", "a|a") == "deletion: a(aa→)a"
  expect inferred("teh |", "the |") == "correction: (teh→the) "
  expect inferred("[one] two", "two [one]") == "drag: (one →)two(→ one)"
  expect tracked(["|", "<ねこ|>", "猫|"]) == ["composition: (→猫)"]
  expect inferred("|a b c", "a |c") == "other: a (b →)c"
}

test "the limits on canceling in README.md are right" {
  expect tracked(["[cat]dog", "<|dog>", "<cat|>dog", "cat|dog"])
    == ["deletion: (cat→)dog", "composition: (→cat)dog"]
  expect tracked(["<helo|>", "hello <o|>", "hello |"])
    == ["other: hel(→lo )o", "backspace: hello (o→)"]
  expect tracked(["teh <hel|o> teh", "the <hell|o> the", "the hel|o the"])
    == ["other: t(eh helo teh→he hello the)", "backspace: the hel(l→)o the"]
}

test "the limits on keeping committed text in README.md are right" {
  expect tracked(["cats <|un>", "cat <s|un>"]) == ["correction: (cats→cat) un"]
  expect tracked(["o|n omw", "<ot|n> on my way"]) == ["other: o(n omw→ on my way)"]
}
