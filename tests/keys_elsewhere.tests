// Keys and drags away from an underline that stays.

import typist { Field, Received, Span, Tracker }

import ./notation { field, replacing, reported, tracked, waiting }
import ./samples { picked, selections, texts_of }
import ./typing { Key, Word, shifted }

test "a key elsewhere is reported where I made it, and my input goes on waiting" {
  var tracker = waiting(["| one two book", "<hi|> one two book", "<hi> one two bo|ok"])
  expect reported(edit tracker, "<hi> one two boo|ok") == "typing:  one two bo(→o)ok"
  expect reported(edit tracker, "hi one two boo|ok") == "composition: (→hi) one two boook"
}

test "a backspace elsewhere is reported where I made it, on either side" {
  expect tracked(["| one book", "<hi|> one book", "<hi> one boo|k", "<hi> one bo|k"])
    == ["backspace:  one bo(o→)k"]
  expect tracked(["book one |", "book one <hi|>", "boo|k one <hi>", "bo|k one <hi>"])
    == ["backspace: bo(o→)k one "]
}

test "a drag elsewhere is a drag, and my input goes on waiting" {
  var tracker = waiting(["one two |", "one two <hi|>", "[one] two <hi>"])
  expect reported(edit tracker, "two [one] <hi>") == "drag: (one →)two (→one )"
  expect reported(edit tracker, "two [one] hi") == "composition: two one (→hi)"
}

test "a cancel takes back my input, and keeps the key elsewhere" {
  var tracker = waiting(["book he|lo", "book <hel|lo>", "bo|ok <hello>"])
  expect reported(edit tracker, "boo|ok <hello>") == "typing: bo(→o)ok helo"
  expect tracker.cancel() == field("boook he|lo")
}

test "a key that takes the underline along waits, and one that takes it away joins the commit" {
  tapped: List<Str> = ["| one book", "<hi|> one book", "<hi> one bo|ok"]
  expect tracked(tapped + ["hi one <boo|ok>", "hi one boo|ok"])
    == ["composition: (→hi) one book", "composition: hi one bo(→o)ok"]
  expect tracked(tapped + ["hi one boo|ok"]) == ["composition: ( one b→hi one bo)ook"]
}

test "their edit may come between a key elsewhere and the commit" {
  var tracker = waiting(["| one book", "<hi|> one book", "<hi> one bo|ok"])
  expect reported(edit tracker, "<hi> one boo|ok") == "typing:  one bo(→o)ok"
  expect tracker.receive(replacing(1, 4, "my")) == Received {
    field: field("<hi> my boo|ok"),
    patch: replacing(3, 6, "my"),
    dropped_input: false,
  }

  expect reported(edit tracker, "hi my boo|ok") == "composition: (→hi) my boook"
}

// What I do in the word `oo` before I tap elsewhere. Each state is a report.
const compositions: List<List<Text>> = [
  ["<o|o>"],
  ["<o|o>", "<oo|o>"],
  ["<oo|>", "<o|>", "<ok|>"],
  ["<oo|>", "<o|>", "<|>"],
  ["<oo|>", "<[今日]>"],
  ["[oo]", "<k|>"],
  ["|", "<o|>", "<oo|>"],
]

// The text on each side of the word. The selection counts in the two of them, without the word.
data Around { head: Text, tail: Text, selection: Span, is_in_head: Bool }

// Returns the field with the word in its place, and the word's own selection.
fn Around.in_word(self, word: Field) -> Field {
  Word { text: word.text, selection: word.selection }.with_underline(word.composing, @head, @tail)
}

fn Around.outside(self, word: Field) -> Field {
  whole = @in_word(word)
  Field(
    whole.text,
    shifted(@selection, if @is_in_head { 0 } else { word.text.size }),
    whole.composing,
  )
}

// Each report of the steps has to give what it would if the word had no input and no underline, and
// the commit has to give what it would if their changes had been there from the start.
fn expect_apart(states: [Text], steps: [Around]) {
  words = states.map(state => field(state))
  original = Field(words[0].text, words[0].selection)
  last = words[words.size - 1]
  var tracker = composed(words, steps[0]), before = steps[0].outside(original)
  for step in steps {
    // In repeated text a key may undo the input, and that's a cancel.
    report = step.outside(last)
    if report.text != tracker.shown.text and report.text == tracker.committed.text {
      expect tracker.update(report) is none
      return
    }

    after = step.outside(original)
    expect tracker.update(report) == typist.infer(before, after)
    expect tracker.committed.text == after.text
    before = after
  }

  final = steps[steps.size - 1]
  var replayed = composed(words, final)
  expect replayed.update(final.outside(last)) is none
  expect tracker.committed == replayed.committed

  ending = final.outside(Field(last.text, last.selection))
  expect tracker.update(ending) == replayed.update(ending)
}

fn composed(words: [Field], around: Around) -> Tracker {
  var tracker = Tracker(around.in_word(words[0]))
  for word in words { expect tracker.update(around.in_word(word)) is none }
  tracker
}

table Press      | key: Key {
  letter         | :insert("o")
  space          | :insert(" ")
  paste          | :insert("o k")
  backspace      | :backspace
  forward_delete | :forward_delete
}

// Returns none if the key would touch the word, or has nothing to delete.
fn Around.after(self, key: Key) -> Around? {
  all = Word { text: @head + @tail, selection: @selection }
  (removed, inserted) = all.effect_of(key)
  if removed.is_empty() and inserted.is_empty() { return none }

  is_in_head = removed.end < @head.size
  if not is_in_head and removed.start <= @head.size { return none }

  Word { text, selection } = all.replaced(removed, inserted)
  cut = if is_in_head { text.size - @tail.size } else { @head.size }
  Around { head: text[..cut], tail: text[cut..], selection, is_in_head }
}

fn Around.tapped(self, selection: Span) -> Around {
  Around { ..self, selection, is_in_head: selection.start < @head.size }
}

fn between(head: Str, tail: Str) -> Around {
  Around { head, tail, selection: Span.caret(0), is_in_head: true }
}

test "any key that's clear of the underline gives the edit that it would without one" {
  set_time_limit(120s)
  states = each(compositions)
  for side in texts_of(["o", " "], 3) {
    for selection in selections(side + side) {
      start = between(side, side).tapped(selection)
      for press in Press.all {
        if start.after(press.key) is some(keyed) { expect_apart(states, [start, keyed]) }
      }
    }
  }
}

type Presses = List<(u8, Press)> where it.size <= 6

test "so does any run of such keys, with taps between them" (pick: u8, presses: Presses) {
  var steps: List<Around> = [between("oo k ", " k oo")]
  for (place, press) in presses {
    last = steps[steps.size - 1]
    tapped = last.tapped(picked(last.head + last.tail, place))
    if tapped.after(press.key) is some(keyed) { steps.extend([tapped, keyed]) }
  }

  expect_apart(compositions[Int(pick) % compositions.size], steps)
}

test "any drag that leaves the underline whole gives the edit that it would without one" {
  states = each(compositions)
  all = "abc def"
  cut = 4
  for dragged in selections(all) {
    size = dragged.end - dragged.start
    if size == 0 or dragged.start < cut < dragged.end { continue }

    start = between(all[..cut], all[cut..]).tapped(dragged)
    rest = all[..dragged.start] + all[dragged.end..]
    gap = if start.is_in_head { cut - size } else { cut }
    for at in 0..=rest.size {
      text = rest[..at] + all[dragged.start..dragged.end] + rest[at..]
      for is_in_head in [true, false] {
        if text == all or (at != gap and is_in_head != (at < gap)) { continue }

        head = text[..if is_in_head { gap + size } else { gap }]
        selection = Span(at, at + size)
        expect_apart(states, [
          start,
          Around { head, tail: text[head.size..], selection, is_in_head },
        ])
      }
    }
  }
}
