// A collaborator's edits, compared with slow models in generated fields and sessions.

import typist { Edit, Field, Received, Span, Tracker }

import ./notation { replacing }
import ./samples { Piece, Pieces, code_point_breaks, joined, picked, selections }
import ./typing { Word, shifted, spliced }

fn place_of(letter: u8, text: Str) -> Int { text.bytes.find(letter) else panic("it's not there") }

// A slow model of the rules for a selection, which follows letters and not positions. No letter may
// be in the two texts twice.
fn selection_after(field: Field, new_text: Str, end_of_replacement: Int) -> Span {
  if field.selection.is_empty() {
    previous = field.text.bytes.get(field.selection.start - 1) else return Span.caret(0)
    is_left = new_text.bytes.has(previous)
    return Span.caret(if is_left { place_of(previous, new_text) + 1 } else { end_of_replacement })
  }

  selected = field.text[field.selection.start..field.selection.end]
  left = selected.bytes.filter(letter => new_text.bytes.has(letter))
  if left.is_empty() { return Span.caret(end_of_replacement) }
  Span(place_of(left[0], new_text), place_of(left[left.size - 1], new_text) + 1)
}

// Returns the field after a replacement, which leaves its underline at `start` if it has one.
fn field_after(field: Field, removed: Span, inserted: Str, start: Int) -> Field {
  text = spliced(field.text, removed, inserted)
  selection = selection_after(field, text, removed.start + inserted.size)
  underline = field.composing else return Field(text, selection)
  shift = start - underline.start
  is_within = underline.start <= field.selection.start and field.selection.end <= underline.end
  Field(
    text,
    if is_within { shifted(field.selection, shift) } else { selection },
    shifted(underline, shift),
  )
}

// The committed field has an underline here too, on the piece that the composition stands in for.
data Model { committed: Field, shown: Field }

fn Model.canceled(self) -> Model {
  field = Field(@committed.text, @committed.selection)
  Model { committed: field, shown: field }
}

// Returns none on a clash.
fn Model.with_replacement(self, removed: Span, inserted: Str) -> Model? {
  if removed.is_empty() and inserted.is_empty() { return self }
  piece = @committed.composing else {
    field = field_after(@committed, removed, inserted, 0)
    return Model { committed: field, shown: field }
  }

  text = @committed.text
  gone = text[removed.start..removed.end]
  takes_before = gone.bytes.any(letter => text[..piece.start].bytes.has(letter))
  takes_after = gone.bytes.any(letter => text[piece.end..].bytes.has(letter))
  takes_piece = gone.bytes.any(letter => text[piece.start..piece.end].bytes.has(letter))
  if takes_piece or (takes_before and takes_after) or piece.start < removed.start < piece.end {
    return none
  }

  is_before = takes_before or removed.start < piece.end
  start = piece.start + if is_before { inserted.size - gone.size } else { 0 }
  place = if is_before { removed } else { shifted(removed, @shown.text.size - text.size) }
  Model {
    committed: field_after(@committed, removed, inserted, start),
    shown: field_after(@shown, place, inserted, start),
  }
}

fn Model.with_edit(self, change: Edit) -> Model? {
  if change.at == change.removed.start { return @with_replacement(change.removed, change.inserted) }
  @with_replacement(change.removed, "")?.with_replacement(Span.caret(change.at), change.inserted)
}

// Every replacement and every drag that fits the text.
fn edits_of(text: Str, inserted: Str) -> List<Edit> {
  selections(text).flat_map(removed => {
    code_point_breaks(spliced(text, removed, ""))
      .map(at => { Edit { label: :other, removed, at, inserted } })
  })
}

fn expect_as_modeled(start: Tracker, piece: Span?, change: Edit) {
  model = Model {
    committed: Field(start.committed.text, start.committed.selection, piece),
    shown: start.shown,
  }

  without_clash = model.with_edit(change)
  expected = without_clash else model.canceled().with_edit(change) else panic("nothing is composed")

  var tracker = copy start
  Received { field, patch, dropped_input } = tracker.receive(change)
  expect field == expected.shown
  expect dropped_input == (without_clash is none and start.shown.text != start.committed.text)
  expect patch?.apply(start.shown.text) == without_clash?.shown.text
  expect tracker.cancel() == expected.canceled().shown
}

test "any edit does what the model says, while nothing is composed" {
  changes = edits_of("abcd", each("", "XY"))
  for selection in selections("abcd") {
    for change in changes {
      expect_as_modeled(Tracker(Field("abcd", selection)), none, change)
      var tracker = Tracker(Field("abcd", selection))
      expect tracker.receive(change).patch == change
    }
  }
}

test "any edit does what the model says, in any composition" {
  set_time_limit(120s)
  piece = each(selections("abcd"))
  input = each("", "KL", "abcd"[piece.start..piece.end])
  text = spliced("abcd", piece, input)
  changes = edits_of("abcd", "") + edits_of("abcd", "XY")
  for was in selections("abcd") {
    for now in selections(text) {
      var tracker = Tracker(Field("abcd", was))
      underline = Span(piece.start, piece.start + input.size)
      expect tracker.update(Field(text, now, underline)) is none
      for change in changes { expect_as_modeled(tracker, piece, change) }
    }
  }
}

// What I do in an underlined word, and what they do on either side of it.
type Action =
  | tap(u8)
  | press(Piece)
  | backspace
  | convert(Pieces)
  | edit_before(u8, Pieces)
  | edit_after(u8, Pieces)

type Actions = List<Action> where it.size <= 10

fn after(word: Word, action: Action) -> Word {
  match action {
    :tap(pick) => word.tapped(pick)
    :press(piece) => word.pressed(:insert(piece.text))
    :backspace => word.pressed(:backspace)
    :convert(pieces) => word.replaced(Span(0, word.text.size), joined(pieces))
    :edit_before(_, _) | :edit_after(_, _) => word
  }
}

test "what's waiting ends up as if their edits had been there from the start" (
  around: (Pieces, Pieces),
  pieces: Pieces,
  pick: u8,
  actions: Actions,
) {
  first = Word { text: joined(pieces), selection: picked(joined(pieces), pick) }
  var head = joined(around.0), tail = joined(around.1), words: List<Word> = [first]
  var tracker = Tracker(first.between(head, tail))
  for action in actions {
    word = after(words[words.size - 1], action)
    words.push(word)
    match action {
      :edit_before(place, inserted) => {
        removed = picked(head, place)
        _ = tracker.receive(replacing(removed.start, removed.end, joined(inserted)))

        // Text that's only inserted at a place goes after it.
        if first.text.is_empty() and removed == Span.caret(head.size) {
          tail = joined(inserted) + tail
        } else {
          head = spliced(head, removed, joined(inserted))
        }
      }
      :edit_after(place, inserted) => {
        removed = shifted(picked(tail, place), head.size + first.text.size)
        _ = tracker.receive(replacing(removed.start, removed.end, joined(inserted)))
        tail = spliced(tail, picked(tail, place), joined(inserted))
      }
      else => expect tracker.update(word.between(head, tail)) is none
    }

    var replayed = Tracker(first.between(head, tail))
    for earlier in words { expect replayed.update(earlier.between(head, tail)) is none }

    // So whatever comes next gives the same edit, with the same label.
    expect tracker == replayed
  }
}

// In a run of one letter, a tap can move the underline off a key that goes on waiting. Returns each
// tracker that's left so, from the word `oooo`.
fn tapped_after(key: Edit, caret: Int) -> List<Tracker> {
  text = key.apply("oooo")
  typed = Field(text, Span.caret(key.at + key.inserted.size), Span(0, text.size))
  selections(text).filter_map(underline => {
    var tracker = Tracker(Field("oooo", Span.caret(caret), Span(0, 4)))
    expect tracker.update(typed) is none
    is_waiting = tracker.update(Field(text, Span.caret(underline.end), underline)) is none
    if is_waiting { tracker } else { none }
  })
}

// Their replacement is just where the key was made, if it touches it.
fn places_of(key: Span, theirs: Edit) -> List<Span> {
  var places = List<Span>()
  if key.end <= theirs.removed.start { places.push(key) }
  if theirs.removed.end <= key.start {
    places.push(shifted(key, theirs.inserted.size - (theirs.removed.end - theirs.removed.start)))
  }

  places
}

test "a key that the underline has left is reported where it was made, or else clear of their text" {
  caret = each(1..=4)
  key = each(replacing(caret, caret, "o"), replacing(caret - 1, caret, ""))
  inserted = each("", "o", "x", "oxo")
  for waiting in tapped_after(key, caret) {
    for removed in selections("oooo") {
      var tracker = copy waiting
      theirs = replacing(removed.start, removed.end, inserted)
      Received { field, patch, .. } = tracker.receive(theirs)
      if patch is none { continue }

      document = theirs.apply("oooo")
      mine = tracker.update(Field(field.text, field.selection)) else panic("the key was dropped")
      expect mine.inserted == key.inserted and mine.at == mine.removed.start

      places = places_of(key.removed, theirs)
        .filter(place => { spliced(document, place, key.inserted) == field.text })
      if places.is_empty() {
        expect mine.removed.end <= theirs.at or theirs.at + inserted.size <= mine.removed.start
      } else {
        expect places.has(mine.removed)

        // The label goes by the carets, and their edit may part one from the key if it touches
        // that.
        if removed.end < key.removed.start or key.removed.end < removed.start {
          expect mine.label == if key.inserted.is_empty() { :backspace } else { :composition }
        }
      }
    }
  }
}
