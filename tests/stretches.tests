// Keys and taps in any order, in an underlined word whose pieces repeat and join into characters.

import typist { Edit, Field, Span, Tracker }

import ./samples { Piece, Pieces, breaks, joined, picked, selections }
import ./typing { Key, Word }

type Action = tap(u8) | press(Piece) | backspace | forward_delete

type Actions = List<Action> where it.size <= 8

// The word is between these two.
const before = "x "
const after = " y"

// No key has changed the first `head` bytes of the word, or its last `tail` bytes.
data Session { original: Text, word: Word, head: Int, tail: Int }

fn Session.new(text: Str, selection: Span) -> Session {
  Session { original: text, word: Word { text, selection }, head: text.size, tail: text.size }
}

fn Session.field(self, underline: Span?) -> Field { @word.with_underline(underline, before, after) }

fn Session.underlined(self) -> Field { @word.between(before, after) }

fn Session.act(edit self, action: Action) {
  match action {
    :tap(pick) => @word = @word.tapped(pick)
    :press(piece) => @press(:insert(piece.text))
    :backspace => @press(:backspace)
    :forward_delete => @press(:forward_delete)
  }
}

fn Session.press(edit self, key: Key) {
  (removed, inserted) = @word.effect_of(key)
  keyed = @word.replaced(removed, inserted)
  if keyed.text != @word.text {
    @head = min(@head, removed.start)
    @tail = min(@tail, @word.text.size - removed.end)
  }

  @word = keyed
}

// The part of the old text that the keys worked in, widened to whole characters of all the texts.
fn Session.stretch(self, old_text: Str, others: [Text]) -> Span {
  starts = breaks(old_text).filter(at => others.all(text => breaks(text).has(at)))
  ends = breaks(old_text).filter(at => {
    others.all(text => breaks(text).has(at + text.size - old_text.size))
  })

  start = starts.last_where(at => at <= before.size + @head)
  end = ends.first_where(at => at >= old_text.size - after.size - @tail)
  Span(start else panic("0 is a break"), end else panic("a text's end is a break"))
}

fn expect_within_stretch(edit tracker: Tracker, session: Session, field: Field) {
  old_text = copy tracker.committed.text
  change = tracker.update(field) else return
  others = [before + session.original + after, change.apply(old_text), field.text]
  stretch = session.stretch(old_text, others)
  expect change.at == change.removed.start
  expect stretch.start <= change.removed.start and change.removed.end <= stretch.end
  if change.inserted.is_empty() {
    expect change.label is :backspace | :forward_delete | :deletion
  }
}

// Commits after each action in turn: by that action, by a report of its own, and by a tap
// elsewhere.
fn expect_one_narrow_edit(start: Session, actions: [Action]) {
  var session = copy start, tracker = Tracker(start.underlined())
  for action in actions {
    session.act(action)
    var by_action = copy tracker
    expect_within_stretch(edit by_action, session, session.field(none))

    expect tracker.update(session.underlined()) is none
    elsewhere = Field(session.field(none).text, Span.caret(1), Span(0, 1))
    for ending in [session.field(none), elsewhere] {
      var ended = copy tracker
      expect_within_stretch(edit ended, session, ending)

      // An empty underline is no word to leave, so a deleted space may go on waiting beside `x`.
      if session.word.text.is_empty() {
        expect_within_stretch(edit ended, session, session.field(none))
      }

      expect ended.committed.text == ending.text
    }
  }
}

test "keys change nothing outside their stretch" (pieces: Pieces, pick: u8, actions: Actions) {
  text = joined(pieces)
  expect_one_narrow_edit(Session(text, picked(text, pick)), actions)
}

test "keys change nothing outside their stretch, in any two places" {
  set_time_limit(120s)
  text = each("abab", "aaaa", "ba\u{301}ab")
  keys: List<Action> = [
    :press(:letter),
    :press(:space),
    :press(:accent),
    :backspace,
    :forward_delete,
  ]
  first = each(keys)
  for second in keys {
    for selection in selections(text) {
      for pick in 0..selections("a{text}").size {
        expect_one_narrow_edit(Session(text, selection), [first, :tap(u8(pick)), second])
      }
    }
  }
}

// What the underline leaves is committed early, so there may be several edits.
fn expect_narrow_edits(start: Session, actions: [Action], last_tap: u8) {
  var session = copy start, tracker = Tracker(start.underlined())
  for action in actions {
    session.act(action)
    expect tracker.update(session.underlined()) is none
  }

  session.act(:tap(last_tap))
  for underline in selections(session.word.text) {
    var tapped = copy tracker
    expect_within_stretch(edit tapped, session, session.field(underline))
    expect_within_stretch(edit tapped, session, session.field(none))
  }
}

test "keys change nothing outside their stretch, wherever a tap moves the underline" (
  pieces: Pieces,
  pick: u8,
  actions: Actions,
  last_tap: u8,
) {
  text = joined(pieces)
  expect_narrow_edits(Session(text, picked(text, pick)), actions, last_tap)
}

test "keys inside a character keep to it, even if they're committed in two parts" {
  expect_narrow_edits(
    Session("🇩\r🇩\u{301}", Span.caret(9)),
    [:press(:carriage), :press(:half_flag)],
    0,
  )
  expect_narrow_edits(
    Session("\u{200d}a", Span.caret(0)),
    [:press(:joiner), :press(:other_letter)],
    0,
  )
}
