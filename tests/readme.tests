import typist { Field, Received, Span, Tracker, Utf16Edit }

import ./notation { committed_after, field, inferred, tracked, waiting }

test "the example of a live field in README.md is right" {
  var tracker = Tracker(Field.from_utf16("I like ", Span.caret(7)))
  expect tracker.update(Field.from_utf16("I like ね", Span.caret(8), Span(7, 8))) is none
  expect tracker.update(Field.from_utf16("I like ねこ", Span.caret(9), Span(7, 9))) is none
  change = tracker.update(Field.from_utf16("I like 猫", Span.caret(8))) else panic("it's committed")
  expect "{change.label}: {change.apply("I like ")}" == "composition: I like 猫"
}

test "the table of labels in README.md is right" {
  expect inferred("a|aa", "aa|aa") == "typing: a(→a)aa"
  expect inferred("ab|", "abab|") == "paste: ab(→ab)"
  expect inferred("[cat]", "cart|") == "replacement: (cat→cart)"
  expect inferred("aa|a", "a|a") == "backspace: a(a→)a"
  expect inferred("aa|a", "aa|") == "forward_delete: aa(a→)"
  expect inferred("a[aa]a", "a|a") == "deletion: a(aa→)a"
  expect inferred("teh |", "the |") == "correction: (teh→the) "
  expect inferred("[one] two", "two [one]") == "drag: (one →)two(→ one)"
  expect tracked(["|", "<ねこ|>", "猫|"]) == ["composition: (→猫)"]
  expect inferred("|a b c", "a |c") == "other: a (b →)c"
}

test "a key away from the underline is a cancel if it brings back the committed text" {
  expect tracked(["|aa", "<a|>aa", "<a>aa|", "<a>a|", "aa|"]) == []
}

test "the limits on canceling in README.md are right" {
  expect tracked(["[cat]dog", "<|dog>", "<cat|>dog", "cat|dog"])
    == ["deletion: (cat→)dog", "composition: (→cat)dog"]
  expect tracked(["<helo|>", "hello <o|>", "hello |"])
    == ["other: hel(→lo )o", "backspace: hello (o→)"]
  expect tracked(["teh <hel|o> teh", "the <hell|o> the", "the hel|o the"])
    == ["other: t(eh helo teh→he hello the)", "backspace: the hel(l→)o the"]
}

test "the limits on keeping committed text in README.md are right" {
  expect committed_after(["im am|", "I am <a|>"]) == "I am "
  expect committed_after(["gonna to to |", "going to to <to|>"]) == "going to to "
  expect tracked(["cats <|un>", "cat <s|un>"]) == ["correction: (cats→cat) un"]
}

test "taking a report apart comes before the exception for one character after my word" {
  var tracker = waiting(["ko <to|>"])
  expect tracker.update(field("không to <t|>")) is not none
  expect tracker.committed.text == "không to to"
  expect tracker.cancel() == field("không to to|")
}

test "in text without spaces, a letter that a correction supplies may be taken for new" {
  expect committed_after(["母、は<い|>", "はは、<は|>"]) == "はは、"
  expect committed_after(["よろ<くま|>", "よろしくお願いします<くまん|>"]) == "よろしくお願いします"
}

test "the example of a collaborator's edit in README.md is right" {
  var tracker = Tracker(Field.from_utf16("I like .", Span.caret(7)))
  _ = tracker.update(Field.from_utf16("I like ねこ.", Span.caret(9), composing: Span(7, 9)))
  theirs = Utf16Edit { label: :replacement, removed: Span(7, 8), at: 7, inserted: "!" }
  received = tracker.receive_utf16(theirs)
  expect received.patch?.removed == Span(9, 10) and received.field.selection == Span.caret(9)
  expect tracker.update(Field.from_utf16("I like 猫!", Span.caret(8)))?.inserted == "猫"
  expect tracker.committed.text == "I like 猫!"
}

test "the example of a collaborator's whole text in README.md is right" {
  var tracker = Tracker(Field.from_utf16("I like .", Span.caret(7)))
  _ = tracker.update(Field.from_utf16("I like ねこ.", Span.caret(9), composing: Span(7, 9)))
  answer = tracker.receive_text_utf16("I like !") else panic("the text is new")
  expect answer.change.removed == Span(7, 8) and answer.change.inserted == "!"
  expect answer.received.field.text == "I like ねこ!"
}

test "the limits on a collaborator's whole text in README.md are right" {
  var listing = waiting(["- one\n- |"])
  expect listing.receive_text("- one\n- two\n- ")?.received.field == field("- one\n- two\n- |")

  var tracker = waiting(["a b| c d", "a <bk|> c d"])
  expect tracker.receive_text("A b C d")?.received
    == Received { field: field("A b C| d"), patch: none, dropped_input: true }
}
