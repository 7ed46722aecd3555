// Keys and taps in any order, in an underlined word whose pieces repeat and join into characters.

import typist { Edit, Field, Span, Tracker }

import ./samples { Piece, Pieces, breaks, code_point_breaks, joined, picked, selections }

type Action = tap(u8) | press(Piece) | backspace | forward_delete

type Actions = List<Action> where it.size <= 8

// The word is between these two.
const before = "x "
const after = " y"

// No key has changed the first `head` bytes of the word, or its last `tail` bytes.
data Word { original: Text, text: Text, selection: Span, head: Int, tail: Int }

fn Word.new(text: Str, selection: Span) -> Word {
  Word { original: text, text, selection, head: text.size, tail: text.size }
}

fn shifted(span: Span) -> Span { Span(before.size + span.start, before.size + span.end) }

fn Word.field(self, underline: Span?) -> Field {
  Field(before + @text + after, shifted(@selection), underline.map(span => shifted(span)))
}

fn Word.underlined(self) -> Field { @field(Span(0, @text.size)) }

fn Word.act(edit self, action: Action) {
  Span { start, end } = @selection
  stops = if start == end { code_point_breaks(@text) } else { List<Int>() }
  match action {
    :tap(pick) => @selection = picked(@text, pick)
    :press(piece) => @replace(@selection, piece.text)
    :backspace => @replace(Span(stops.last_where(at => at < start) else start, end), "")
    :forward_delete => @replace(Span(start, stops.first_where(at => at > end) else end), "")
  }
}

fn Word.replace(edit self, removed: Span, inserted: Str) {
  text = @text[..removed.start] + inserted + @text[removed.end..]
  if text != @text {
    @head = min(@head, removed.start)
    @tail = min(@tail, @text.size - removed.end)
  }

  @text = text
  @selection = Span.caret(removed.start + inserted.size)
}

// The part of the old text that the keys worked in, widened to whole characters of all the texts.
fn Word.stretch(self, old_text: Str, others: [Text]) -> Span {
  starts = breaks(old_text).filter(at => others.all(text => breaks(text).has(at)))
  ends = breaks(old_text).filter(at => {
    others.all(text => breaks(text).has(at + text.size - old_text.size))
  })

  start = starts.last_where(at => at <= before.size + @head)
  end = ends.first_where(at => at >= old_text.size - after.size - @tail)
  Span(start else panic("0 is a break"), end else panic("a text's end is a break"))
}

fn expect_within_stretch(edit tracker: Tracker, word: Word, field: Field) {
  old_text = copy tracker.committed.text
  change = tracker.update(field) else return
  others = [before + word.original + after, change.apply(old_text), field.text]
  stretch = word.stretch(old_text, others)
  expect change.at == change.removed.start
  expect stretch.start <= change.removed.start and change.removed.end <= stretch.end
  if change.inserted.is_empty() {
    expect change.label is :backspace | :forward_delete | :deletion
  }
}

// Commits after each action in turn: by that action, by a report of its own, and by a tap
// elsewhere.
fn expect_one_narrow_edit(start: Word, actions: [Action]) {
  var word = copy start, tracker = Tracker(start.underlined())
  for action in actions {
    word.act(action)
    var by_action = copy tracker
    expect_within_stretch(edit by_action, word, word.field(none))

    expect tracker.update(word.underlined()) is none
    elsewhere = Field(word.field(none).text, Span.caret(1), Span(0, 1))
    for ending in [word.field(none), elsewhere] {
      var ended = copy tracker
      expect_within_stretch(edit ended, word, ending)

      // An empty underline is no word to leave, so a deleted space may go on waiting beside `x`.
      if word.text.is_empty() { expect_within_stretch(edit ended, word, word.field(none)) }
      expect ended.committed.text == ending.text
    }
  }
}

test "keys change nothing outside their stretch" (pieces: Pieces, pick: u8, actions: Actions) {
  text = joined(pieces)
  expect_one_narrow_edit(Word(text, picked(text, pick)), actions)
}

test "keys change nothing outside their stretch, in any two places" {
  set_time_limit(120s)
  text = each("abab", "aaaa", "ba\u{301}ab")
  keys: List<Action> = [
    :press(:letter),
    :press(:space),
    :press(:accent),
    :backspace,
    :forward_delete,
  ]
  first = each(keys)
  for second in keys {
    for selection in selections(text) {
      for pick in 0..selections("a{text}").size {
        expect_one_narrow_edit(Word(text, selection), [first, :tap(u8(pick)), second])
      }
    }
  }
}

// What the underline leaves is committed early, so there may be several edits.
fn expect_narrow_edits(start: Word, actions: [Action], last_tap: u8) {
  var word = copy start, tracker = Tracker(start.underlined())
  for action in actions {
    word.act(action)
    expect tracker.update(word.underlined()) is none
  }

  word.act(:tap(last_tap))
  for underline in selections(word.text) {
    var tapped = copy tracker
    expect_within_stretch(edit tapped, word, word.field(underline))
    expect_within_stretch(edit tapped, word, word.field(none))
  }
}

test "keys change nothing outside their stretch, wherever a tap moves the underline" (
  pieces: Pieces,
  pick: u8,
  actions: Actions,
  last_tap: u8,
) {
  text = joined(pieces)
  expect_narrow_edits(Word(text, picked(text, pick)), actions, last_tap)
}

test "keys inside a character keep to it, even if they're committed in two parts" {
  expect_narrow_edits(
    Word("🇩\r🇩\u{301}", Span.caret(9)),
    [:press(:carriage), :press(:half_flag)],
    0,
  )
  expect_narrow_edits(Word("\u{200d}a", Span.caret(0)), [:press(:joiner), :press(:other_letter)], 0)
}
