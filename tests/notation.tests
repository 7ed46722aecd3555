// A way to write fields and edits in tests. In a field, `|` is the caret and `[…]` is a selection,
// and `<…>` is still being composed. In an edit, `(old→new)` is a replacement, and a drag has two.

import typist { Edit, Field, Span, Tracker }

pub fn field(marked: Str) -> Field {
  var text = "", selection = Span.caret(0), composing: Span? = none, composing_start = 0
  for char in marked.chars {
    match char {
      '|' | '[' => selection = Span.caret(text.size)
      ']' => selection.end = text.size
      '<' => composing_start = text.size
      '>' => composing = Span(composing_start, text.size)
      else => text.push_char(char)
    }
  }

  Field(text, selection, composing) catch e { panic("{e}") }
}

pub fn described(change: Edit?, text: Str) -> Text {
  Edit { label, removed, at, inserted } = change else return "nothing"
  head = text[..removed.start]
  taken = text[removed.start..removed.end]
  tail = text[removed.end..]
  if at == removed.start { return "{label}: {head}({taken}→{inserted}){tail}" }
  if at < removed.start {
    return "{label}: {head[..at]}(→{inserted}){head[at..]}({taken}→){tail}"
  }

  "{label}: {head}({taken}→){tail[..at - head.size]}(→{inserted}){tail[at - head.size..]}"
}

pub fn inferred(old_marked: Str, new_marked: Str) -> Text {
  old_field = field(old_marked)
  described(typist.infer(old_field, field(new_marked)), old_field.text)
}

// Gives a tracker each state in turn, and describes the edits that it reports.
pub fn tracked(states: [Str]) -> List<Text> {
  var tracker = Tracker(field(states[0])), edits = List<Text>()
  for state in states[1..] {
    text = copy tracker.committed.text
    change = tracker.update(field(state))
    if change is not none { edits.push(described(change, text)) }
  }

  edits
}

// Returns the editor's text once a tracker has been given each state in turn.
pub fn committed_after(states: [Str]) -> Text {
  var tracker = Tracker(field(states[0]))
  for state in states[1..] { _ = tracker.update(field(state)) }
  tracker.committed.text
}

// A collaborator's edit.
pub fn replacing(start: Int, end: Int, inserted: Str) -> Edit {
  Edit { label: :other, removed: Span(start, end), at: start, inserted }
}

pub fn inserting(at: Int, inserted: Str) -> Edit { replacing(at, at, inserted) }

pub fn dragging(start: Int, end: Int, at: Int, inserted: Str) -> Edit {
  Edit { label: :drag, removed: Span(start, end), at, inserted }
}

// Returns a tracker that has been given each state in turn, none of which may give an edit.
pub fn waiting(states: [Str]) -> Tracker {
  var tracker = Tracker(field(states[0]))
  for state in states[1..] { expect tracker.update(field(state)) is none }
  tracker
}

// Gives the tracker one more state, and describes its edit.
pub fn reported(edit tracker: Tracker, state: Str) -> Text {
  text = copy tracker.committed.text
  described(tracker.update(field(state)), text)
}
