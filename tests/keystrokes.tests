import ./notation { inferred }

test "typing into a run of one letter is placed at the caret" {
  expect inferred("|aaa", "a|aaa") == "typing: (→a)aaa"
  expect inferred("a|aa", "aa|aa") == "typing: a(→a)aa"
  expect inferred("aaa|", "aaaa|") == "typing: aaa(→a)"
  expect inferred("|", "a|") == "typing: (→a)"
}

test "the carets tell backspace from forward delete" {
  expect inferred("aa|aa", "a|aa") == "backspace: a(a→)aa"
  expect inferred("aa|aa", "aa|a") == "forward_delete: aa(a→)a"
  expect inferred("no no |no", "no |no") == "backspace: no (no →)no"
  expect inferred("((|))", "(|)") == "deletion: ((()→))"
}

test "a selection is replaced whole, even if the new text is partly the same" {
  expect inferred("b[ana]na", "ba|na") == "typing: b(ana→a)na"
  expect inferred("a [cat] sat", "a cart| sat") == "replacement: a (cat→cart) sat"
  expect inferred("a [cat] sat", "a [Cat] sat") == "replacement: a (cat→Cat) sat"
  expect inferred("a[aa]a", "a|a") == "deletion: a(aa→)a"
}

test "several characters at once are a paste" {
  expect inferred("ab|ab", "abab|ab") == "paste: ab(→ab)ab"
}

test "what an editor adds after a typed character is part of the typing" {
  expect inferred(`""|`, `"""|"`) == `typing: ""(→"")`
  expect inferred("he|", "hel[lo]") == "typing: he(→llo)"
}

test "an undo while everything is selected doesn't replace everything" {
  expect inferred("[one two three]", "one |three") == "other: one (two →)three"
}

test "a character of several code points is one keystroke" {
  character = each("👨‍👩‍👧", "🇩🇪", "e\u{301}", "\r\n")
  expect inferred("|{character}", "{character}|{character}") == "typing: (→{character}){character}"
  expect inferred("{character}|{character}", "|{character}")
    == "backspace: ({character}→){character}"
}

test "typing or deleting part of a character replaces all of it" {
  expect inferred("ee|e", "ee\u{301}|e") == "typing: e(e→e\u{301})e"
  expect inferred("कि|", "क|") == "backspace: (कि→क)"
}

test "typing between a letter and its accent rewrites no more than it has to" {
  expect inferred("a|\u{301}", "aa|\u{301}") == "typing: (→a)a\u{301}"
}

test "a key pressed inside a character stays by the caret, even in a run" {
  expect inferred("ककक|ि", "कककक|ि") == "typing: कक(→क)कि"
  expect inferred("कककक|ि", "ककक|ि") == "backspace: कक(क→)कि"
  expect inferred("aa|a", "aa\u{301}|aaa") == "typing: a(→a\u{301}a)aa"
}

test "a selection is replaced whole, even if what's typed joins the character before it" {
  expect inferred("क[ककि]", "कि|") == "typing: (कककि→कि)"
  expect inferred("e[cat]", "e\u{301}at|") == "replacement: (ecat→e\u{301}at)"
}
