// The rules in NOTES.md about compositions, tried on generated sessions.

import typist { Edit, Field, Label, Span, Tracker }

import ./samples { Pieces, code_point_breaks, joined, picked, selections }

table Word | text: Str {
  short    | "a"
  long     | "aa"
  other    | "今"
}

type Action =
  | select(u8)
  | type_letter
  | compose(Word)
  | compose_and_select(Word, u8)
  | commit
  | commit_in_place
  | commit_as(Word)
  | commit_and_compose(Word)
  | commit_and_select(u8)
  | cancel

// A keyboard that knows what it did. Provisional input stands in place of the selection.
data Keyboard {
  text: Text,
  selection: Span,
  provisional: Text? = none,
  // The selection within the provisional input, if it isn't a caret at the end.
  inner: Span? = none,
}

fn Keyboard.field(self) -> Field {
  provisional = @provisional else return Field(@text, @selection)
  composing = Span(@selection.start, @selection.start + provisional.size)
  Field(@text_with(provisional), @shown_selection(), composing)
}

fn Keyboard.shown_selection(self) -> Span {
  provisional = @provisional else return @selection
  inner = @inner else Span.caret(provisional.size)
  Span(@selection.start + inner.start, @selection.start + inner.end)
}

fn Keyboard.text_with(self, input: Str) -> Text {
  @text[..@selection.start] + input + @text[@selection.end..]
}

fn Keyboard.enter(edit self, label: Label, input: Str) -> Edit? {
  change = Edit { label, removed: @selection, at: @selection.start, inserted: input }
  text = @text_with(input)
  is_same = text == @text
  self = Keyboard { text, selection: Span.caret(change.at + input.size) }
  if is_same { none } else { change }
}

fn Keyboard.commit(edit self) -> Edit? { @enter(:composition, copy try @provisional) }

fn Keyboard.compose(edit self, word: Word) {
  input = word.text + "k"

  // A step that changed no text would be reported just as a tap on an underlined word is, and no
  // tracker could tell them apart. composition.tests has that case.
  if @text_with(input) != @field().text {
    @provisional = input
    @inner = none
  }
}

// Returns the edit that the action should be reported as.
fn Keyboard.act(edit self, action: Action) -> Edit? {
  is_composing = @provisional is not none
  var change: Edit? = none
  match action {
    :select(pick) => @select(pick)
    :type_letter => if not is_composing { change = @enter(:typing, "a") }
    :compose(word) => @compose(word)
    :compose_and_select(word, pick) => {
      @compose(word)
      @select(pick)
    }
    :commit => change = @commit()
    :commit_in_place => {
      selection = @shown_selection()
      change = @commit()
      @selection = selection
    }
    :commit_as(word) => if is_composing { change = @enter(:composition, word.text) }
    :commit_and_compose(word) => {
      change = @commit()
      @compose(word)
    }
    :commit_and_select(pick) => {
      change = @commit()
      @select(pick)
    }
    :cancel => @provisional = none
  }

  change
}

fn Keyboard.select(edit self, pick: u8) {
  if @provisional is some(provisional) {
    // While the input is spelled like the text that it replaces, this too would be reported just as
    // a tap on an underlined word is. composition.tests has that case.
    if @text_with(provisional) != @text { @inner = picked(provisional, pick) }
  } else {
    @selection = picked(@text, pick)
  }
}

type Actions = List<Action> where it.size <= 24

test "a tracker reports just what the keyboard did" (actions: Actions) {
  var keyboard = Keyboard { text: "aaaa", selection: Span.caret(2) }
  var tracker = Tracker(keyboard.field())
  for action in actions {
    expected = keyboard.act(action)
    expect tracker.update(keyboard.field()) == expected
    expect tracker.committed.text == keyboard.text
  }
}

// Any state may follow any other, since a platform may skip some or report nonsense.
data State { pieces: Pieces, selection: u8, composing: u8? }

fn State.field(self) -> Field {
  text = joined(@pieces)
  spans = selections(text)
  composing = @composing.map(pick => spans[Int(pick) % spans.size])
  Field(text, spans[Int(@selection) % spans.size], composing)
}

test "an editor that applies every edit stays in step" (first: State, states: List<State>) {
  var tracker = Tracker(first.field()), document = joined(first.pieces)
  for state in states {
    field = state.field()
    if tracker.update(field) is some(change) { document = change.apply(document) }
    expect document == tracker.committed.text

    // Only what's being composed may be missing.
    composing = field.composing else {
      expect document == field.text
      continue
    }

    rest = document.strip_prefix(field.text[..composing.start])
    expect rest is some(text) and text.ends_with(field.text[composing.end..])
  }
}

// A collaborator's replacement or drag, anywhere in the text.
data Remote { removed: u8, at: u8?, inserted: Pieces }

fn Remote.edit_of(self, text: Str) -> Edit {
  removed = picked(text, @removed)
  landings = code_point_breaks(text[..removed.start] + text[removed.end..])
  at = @at.map(pick => landings[Int(pick) % landings.size]) else removed.start
  Edit { label: :other, removed, at, inserted: joined(@inserted) }
}

type Event = report(State) | receive(Remote) | receive_text(Pieces)

type Events = List<Event> where it.size <= 16

test "an editor that applies their edits and mine stays in step" (first: State, events: Events) {
  var tracker = Tracker(first.field()), document = joined(first.pieces), field = first.field()
  for event in events {
    match event {
      :report(state) => {
        field = state.field()
        if tracker.update(field) is some(change) { document = change.apply(document) }
      }
      :receive(remote) => {
        change = remote.edit_of(document)
        document = change.apply(document)
        received = tracker.receive(change)
        if received.patch is some(patch) { expect patch.apply(field.text) == received.field.text }
        field = received.field
        expect tracker.update(field) is none
      }
      :receive_text(pieces) => {
        if tracker.receive_text(joined(pieces)) is some(answer) {
          document = answer.change.apply(document)
          field = answer.received.field
        }

        expect document == joined(pieces) and tracker.update(field) is none
      }
    }

    expect document == tracker.committed.text
    expect field.composing is not none or document == field.text
  }
}

test "an edit does the same in UTF-16 as in bytes" (first: State, last: State, remote: Remote) {
  var in_bytes = Tracker(first.field())
  _ = in_bytes.update(last.field())
  var in_units = copy in_bytes
  change = remote.edit_of(in_bytes.committed.text)
  received = in_units.receive_utf16(change.to_utf16(in_bytes.committed.text))
  expected = in_bytes.receive(change)
  expect in_units == in_bytes and received.dropped_input == expected.dropped_input

  field = received.field
  expect Field.from_utf16(field.text, field.selection, field.composing) == expected.field
  expect received.patch == expected.patch?.to_utf16(last.field().text)
}

test "a whole text does the same in UTF-16 as in bytes" (
  first: State,
  last: State,
  remote: Remote,
) {
  var in_bytes = Tracker(first.field())
  _ = in_bytes.update(last.field())
  var in_units = copy in_bytes, by_edit = copy in_bytes
  document = copy in_bytes.committed.text
  text = remote.edit_of(document).apply(document)
  answer = in_units.receive_text_utf16(text)
  expect answer?.change == in_bytes.receive_text(text)?.change.to_utf16(document)
  expect in_units == in_bytes
  if answer is some(found) { expect found.received == by_edit.receive_utf16(found.change) }
}

test "a tracker gives what `infer` does while nothing is composed" (
  head: Pieces,
  removed: Pieces,
  added: Pieces,
  tail: Pieces,
  picks: (u8, u8),
) {
  old_text = joined(head + removed + tail)
  new_text = joined(head + added + tail)
  start = joined(head).size
  typed = (Span(start, start + joined(removed).size), Span.caret(start + joined(added).size))
  drawn = (picked(old_text, picks.0), picked(new_text, picks.1))
  for (was, now) in [typed, drawn] {
    var tracker = Tracker(Field(old_text, was))
    expect tracker.update(Field(new_text, now))
      == typist.infer(Field(old_text, was), Field(new_text, now))
  }
}
