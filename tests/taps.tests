// Taps that move the caret or the selection while a composition waits for its commit.

import typist { Edit, Field, Label, Span, Tracker }

import ./notation { tracked }
import ./samples { picked, selections, texts_of }

// Describes the edit that the last state gives, and expects none before it.
fn at_commit(states: [Str]) -> Text {
  expect tracked(states[..states.size - 1]) == []
  tracked(states).join("")
}

test "a tap in the underlined word doesn't widen the edit" {
  expect at_commit(["a hel|o", "a <hel|o>", "a <hell|o>", "a <hello|>", "a hello|"])
    == "composition: a hel(→l)o"
}

test "a tap in a run of one letter doesn't move the edit" {
  expect at_commit(["a bo|ok", "a <bo|ok>", "a <boo|ok>", "a <booo|k>", "<a|> boook"])
    == "composition: a bo(→o)ok"
}

test "a deletion keeps its place and its label after taps" {
  expect at_commit(["a boo|ok", "a <boo|ok>", "a <bo|ok>", "a <book|>", "a book|"])
    == "backspace: a bo(o→)ok"
  expect at_commit(["a b|ook", "a <b|ook>", "a <b|ok>", "a <|bok>", "a <[bok]>", "a [bok]"])
    == "forward_delete: a b(o→)ok"
}

test "a tap may move the underline too" {
  typed: List<Str> = ["a bo|ok", "a <bo|>ok", "a <boo|>ok"]
  expect at_commit(typed + ["a <boook|>", "a boook|"]) == "composition: a bo(→o)ok"
  expect at_commit(typed + ["a <b|>oook"]) == "composition: a bo(→o)ok"
  expect at_commit(["x a|", "x <a|>", "x <|>", "<x|> "]) == "backspace: x (a→)"
}

test "what comes after the commit is placed by the tap" {
  tapped: List<Str> = ["a bo|ok", "a <bo|ok>", "a <boo|ok>", "a <booo|k>"]
  expect at_commit(tapped + ["a booo|k"]) == "composition: a bo(→o)ok"
  expect tracked(tapped + ["a booo|k", "a boooo|k"])
    == ["composition: a bo(→o)ok", "typing: a booo(→o)k"]

  // The commit comes in one report with the next composition's first letter.
  expect tracked(["o|o", "<o|o>", "<oo|o>", "<ooo|>", "ooo<o|>", "oooo|"])
    == ["composition: o(→o)o", "composition: ooo(→o)"]
}

test "a composition that's canceled after a tap leaves no edit" {
  expect tracked(["a bo|ok", "a <bo|ok>", "a <boo|ok>", "a <boook|>", "a book|"]) == []
}

test "a commit that changes the text is placed by its own selection" {
  expect at_commit(["a teh|", "a <teh|>", "a the |"]) == "correction: a (teh→the )"
}

test "moving through converted text changes nothing" {
  expect at_commit(["|", "<きょう|>", "<[今日]>", "<今|日>", "今日|"]) == "composition: (→今日)"
}

test "changes in several places are one edit that spans them" {
  typed: List<Str> = ["a hel|o", "a <hel|o>", "a <hell|o>", "a <|hello>", "a <s|hello>"]
  expect at_commit(typed + ["a s|hello"]) == "composition: a (hel→shell)o"
  expect at_commit(typed + ["a <shello|>", "a shello|"]) == "composition: a (hel→shell)o"
}

test "keys in two places rewrite only the stretch between them" {
  expect at_commit(["a hel|o", "a <hel|o>", "a <hell|o>", "a <hello|>", "a hello |"])
    == "composition: a hel(o→lo )"
  expect at_commit([
    "ac|omodate", "<ac|omodate>", "<acc|omodate>", "<accom|odate>", "<accomm|odate>",
    "<accommodate|>", "accommodate|",
  ]) == "composition: ac(om→comm)odate"
  expect at_commit([
    "tomm|orrrow", "<tomm|orrrow>", "<tom|orrrow>", "<tomorrr|ow>", "<tomorr|ow>", "tomorr|ow",
  ]) == "composition: tom(morrr→orr)ow"
}

test "a key that commits keeps to its stretch after the selection was retyped" {
  expect at_commit(["<s[ca]t>", "<sc|t>", "<sca|t>", "sca|"]) == "composition: s(cat→ca)"
}

test "keys keep to their stretch after a tap has committed some of them" {
  expect tracked(["<a|b>", "<ax|b>", "<axy|b>", "ax<yb|>", "axyb|"])
    == ["composition: a(→x)b", "composition: ax(→y)b"]
}

test "deleting and then typing in one place rewrites nothing else" {
  typed: List<Str> = ["a helk|", "a <helk|>", "a <hel|>", "a <help|>"]
  expect at_commit(typed + ["a help|"]) == "composition: a hel(k→p)"
  expect at_commit(typed + ["a help |"]) == "composition: a hel(k→p )"
  expect at_commit(typed + ["a <h|elp>", "<a|> help"]) == "composition: a hel(k→p)"
  expect at_commit(["<ca|rt>", "<ca|t>", "<cas|t>", "cas|t"]) == "composition: ca(r→s)t"
  expect at_commit(["<ca[r]t>", "<ca|t>", "<c|t>", "c|t"]) == "deletion: c(ar→)t"
}

test "keys that only remove text are labeled as a deletion" {
  expect at_commit(["a ca[t] x", "a <ca[t]> x", "a <ca|> x", "a <c|> x", "a | x"])
    == "deletion: a (cat→) x"
  expect at_commit(["so I <|go>", "so <I|go>", "so <|go>", "so  <|go>"]) == "deletion: so (I→) go"
}

test "an edit that spans several places doesn't slide off them" {
  expect at_commit(["<|ooo> o", "<|oo> o", "<o|o> o", "<o|> o", "<o|o>", "o|o"])
    == "composition: (ooo →o)o"
}

test "a key that commits is placed by the tap before it" {
  expect at_commit(["<he|p>", "<hel|p>", "<hel[p]>", "hel |"]) == "composition: he(p→l )"
}

test "a word that's corrected after some typing is still replaced whole" {
  expect at_commit(["<tex|>", "<te|>", "<teh|>", "the |"]) == "composition: (tex→the )"
  expect at_commit(["a re|ieve", "a <re|ieve>", "a <rec|ieve>", "a <recieve|>", "a receive |"])
    == "composition: a (reieve→receive )"
}

fn pressed(label: Label, removed: Span, inserted: Str) -> Edit {
  Edit { label, removed, at: removed.start, inserted }
}

// What each key would do at the selection, labeled as it should be in an underlined word.
fn key_presses(text: Str, selection: Span) -> List<Edit> {
  Span { start, end } = selection
  var presses = ["o", "k"].map(letter => pressed(:composition, selection, letter))
  if start < end {
    presses.push(pressed(:deletion, selection, ""))
  } else {
    if start > 0 { presses.push(pressed(:backspace, Span(start - 1, end), "")) }
    if end < text.size {
      presses.push(pressed(:forward_delete, Span(start, end + 1), ""))
    }
  }

  presses
}

// A tap may leave the underline alone, or move it anywhere.
data Tap { selection: u8, underline: u8? }

type Taps = List<Tap> where it.size <= 4

// Makes the edit in an underlined word, taps, commits, and types a letter where the last tap was.
fn expect_found(word: Str, selection: Span, made: Edit, taps: Taps) {
  text = made.apply(word)
  var now = Span.caret(made.at + made.inserted.size), underline = Span(0, text.size)
  var states: List<Field> = [
    Field(word, selection, Span(0, word.size)),
    Field(text, now, underline),
  ]
  for tap in taps {
    now = picked(text, tap.selection)
    if tap.underline is some(pick) { underline = picked(text, pick) }
    states.push(Field(text, now, underline))
  }

  next = pressed(:typing, now, "x")
  states.push(Field(text, now))
  states.push(Field(next.apply(text), Span.caret(next.at + 1)))

  var tracker = Tracker(Field(word, selection)), found = List<Edit>()
  for state in states {
    if tracker.update(state) is some(change) { found.push(change) }
  }

  expect found == [made, next]
}

test "any key in an underlined word is found where it was pressed, wherever I tap" (taps: Taps) {
  for word in texts_of(["o", "k"], 3) {
    for selection in selections(word) {
      for made in key_presses(word, selection) {
        if made.apply(word) != word { expect_found(word, selection, made, taps) }
      }
    }
  }
}
