// Reports that have both a key in the underlined word and a correction somewhere else.

import typist { Edit, Field, Span, Tracker }

import ./correcting { Correction }
import ./notation { committed_after, field, tracked }
import ./samples { picked, selections }
import ./typing { Key, Word }

test "a key goes on waiting when a correction comes with it" {
  typed: List<Str> = ["teh hel|o", "teh <hel|o>", "the <hell|o>"]
  expect tracked(typed) == ["correction: (teh→the) helo"]
  expect tracked(typed + ["the hell|o"])
    == ["correction: (teh→the) helo", "composition: the hel(→l)o"]
}

test "the editor's cancel takes back the key, and keeps the correction and the old letters" {
  var tracker = Tracker(field("teh hel|o"))
  expect tracker.update(field("teh <hel|o>")) is none
  expect tracker.update(field("the <hell|o>"))?.label == :correction
  expect tracker.cancel() == field("the hel|o")
}

test "a backspace goes on waiting when a correction comes with it" {
  deleted: List<Str> = ["teh cats|", "teh <cats|>", "the <cat|>"]
  expect tracked(deleted) == ["correction: (teh→the) cats"]
  expect tracked(deleted + ["the cat|"]) == ["correction: (teh→the) cats", "backspace: the cat(s→)"]
}

test "earlier keys go on waiting too, and the correction may be after the word" {
  typed: List<Str> = ["bo|ok teh", "<bo|ok> teh", "<boo|ok> teh", "<booo|ok> the"]
  expect tracked(typed) == ["correction: book (teh→the)"]
  expect tracked(typed + ["booo|ok the"])
    == ["correction: book (teh→the)", "composition: bo(→oo)ok the"]
}

test "a correction in the report that commits my input is one edit with it" {
  expect tracked(["teh big ca|t", "teh big <ca|t>", "teh big <car|t>", "the big car|t"])
    == ["composition: t(eh big ca→he big car)t"]
}

test "a report that can't be taken apart is all committed" {
  states: List<Str> = each(
    // There's a correction on each side.
    ["teh <hel|o> teh", "the <hell|o> the"],
    ["omw <|on> teh", "on my way <|n> the"],
    ["hve <a|> teh", "have <a|> the"],
    // Text that's only added before the underline might have been committed from it.
    ["hi <hel|o>", "hi there <hell|o>"],
    // The underline is new, or has moved.
    ["teh hel|o", "the <hell|o>"],
    ["i I|", "I <It|>"],
    ["12 <3|>45", "12k <3|>5"],
    ["omw a|", "on my way <an|>"],
    ["<hel|>o teh", "<hell|o> the"],
    ["teh cat|", "teh cat<c|>", "the <catc|>"],
    ["teh <a|lot>", "the a <|lot>"],
    // The correction is in the word itself.
    ["<alot|>", "a <lots|>"],
    ["<isat|>", "is <a|>"],
    ["teh <recieve|>", "the <receive|>"],
  )
  expect committed_after(states) == field(states[states.size - 1]).text
}

test "letters that leave the underline don't pass for a deletion and a correction" {
  expect tracked(["<h[elo]> teh", "<h|>elo the"]) == ["other: helo t(eh→he)"]
  expect tracked(["<t[o]>", "<t|>k"]) == ["other: t(o→k)"]
  expect tracked(["some <thing|>", "something <t|>"]) == ["correction: (some thing→something )"]
}

test "a key and a correction are taken apart in text without spaces" {
  expect tracked(["今日<はい|>", "京<は|>", "京は|"])
    == ["correction: (今日→京)はい", "backspace: 京は(い→)"]
}

test "new input goes on waiting, though the correction before it dropped one of its letters" {
  expect tracked(["whiat|", each("what <i|>", "what <is|>")]) == ["correction: (whiat→what )"]
  expect tracked(["helllo |", each("hello <l|>", "hello <all|>")])
    == ["correction: (helllo→hello) "]
  expect tracked(["i|", "I <think|>"]) == ["correction: (i→I )"]
}

const corrections: List<Correction> = [
  :swap,
  :longer,
  :shorter,
  :capital,
  :apostrophe,
  :split,
  :join,
  :on_my_way,
]

type ListedCorrection = Correction where corrections.has(it)

table Sample      | text: Str {
  one_letter      | "a"
  misspelled      | "helo"
  repeated        | "ooo"
  like_correction | "them"
  accented        | "lét"
}

table Press      | key: Key {
  o              | :insert("o")
  e              | :insert("e")
  paste          | :insert("ll")
  backspace      | :backspace
  forward_delete | :forward_delete
}

type Side = left | right

fn beside(word: Word, other: Str, side: Side) -> Field {
  if side == :left { word.between("so {other} ", "") } else { word.between("", " {other} so") }
}

// The key comes after the last of the inputs.
fn expect_taken_apart(inputs: [Word], key: Key, correction: Correction, side: Side) {
  var together = Tracker(beside(inputs[0], correction.wrong, side))
  for input in inputs {
    expect together.update(beside(input, correction.wrong, side)) is none
  }

  input = inputs[inputs.size - 1]
  typed = input.pressed(key)
  if input.text.is_empty() or typed.text == input.text { return }

  var apart = copy together
  both = beside(typed, correction.right, side)
  expect together.update(both) == apart.update(beside(input, correction.right, side))
  expect together.committed.text == beside(inputs[0], correction.right, side).text
  expect apart.update(both) is none
  expect together.committed == apart.committed

  ending = Field(both.text, both.selection)
  expect together.update(ending) == apart.update(ending)
}

test "any key and a correction give the edits that they would in two reports" {
  correction = each(corrections)
  side = each(Side.left, :right)
  for sample in Sample.all {
    for selection in selections(sample.text) {
      for press in Press.all {
        expect_taken_apart([Word { text: sample.text, selection }], press.key, correction, side)
      }
    }
  }
}

type Action = press(Press) | tap(u8)

type Actions = List<Action> where it.size <= 5

test "any key and a correction give the edits that they would in two reports, after other keys" (
  sample: Sample,
  pick: u8,
  earlier: Actions,
  last: Press,
  correction: ListedCorrection,
  side: Side,
) {
  var input = Word { text: sample.text, selection: picked(sample.text, pick) }
  var inputs: List<Word> = [input]
  for action in earlier {
    match action {
      :press(pressed) => input = input.pressed(pressed.key)
      :tap(place) => input = input.tapped(place)
    }

    inputs.push(input)
  }

  expect_taken_apart(inputs, last.key, correction, side)
}
