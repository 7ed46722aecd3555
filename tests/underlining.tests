// Sessions with a keyboard that underlines text that's already there, as Android's do. They mix
// keys and taps in a field of several words, and follow every letter as formatting would.

import typist { Edit, Field, Span, Tracker }

// How much of the caret's word the keyboard underlines.
type Style = whole_word | up_to_caret

table Key | text: Str {
  o       | "o"
  k       | "k"
  space   | " "
}

type Action =
  | press(Key)
  | backspace
  | forward_delete
  | step_left
  | step_right
  | tap(u8)
  | select(u8)
  | commit
  | cancel

// A letter has a mark for as long as the editor must know it for the same one.
type Marks = List<Int?>

fn spliced(marks: Marks, change: Edit) -> Marks {
  rest = marks[..change.removed.start] + marks[change.removed.end..]
  rest[..change.at] + Marks.filled(change.inserted.size, none) + rest[change.at..]
}

fn numbered(text: Str) -> Marks { Marks.filled_by(text.size, at => at) }

fn touches(a: Span, b: Span) -> Bool { a.start <= b.end and b.start <= a.end }

fn overlap(a: Span, b: Span) -> Span { Span(max(a.start, b.start), min(a.end, b.end)) }

// A keyboard that knows what it did. All of its text is ASCII.
data Keyboard {
  style: Style,
  text: Text,
  marks: Marks,
  selection: Span,
  underline: Span? = none,
  // What keys have changed, and the editor hasn't been told of yet.
  typed: Span? = none,
  is_one_place: Bool = true,
}

fn Keyboard.field(self) -> Field { Field(@text, @selection, @underline) }

fn Keyboard.words_around(self, span: Span) -> Span {
  start = @text[..span.start].find_last(' ') else -1
  Span(start + 1, span.end + @text[span.end..].find_or_end(' '))
}

fn Keyboard.select(edit self, selection: Span) {
  @selection = selection
  var word = @words_around(Span.caret(selection.end))
  if @style == :up_to_caret { word.end = selection.end }
  @underline = if word.is_empty() { none } else { word }
}

fn Keyboard.replace(edit self, removed: Span, inserted: Str) {
  if removed.start < 0 or removed.end > @text.size { return }

  // Typing `k` over a selected `k` is no edit.
  if @text[removed.start..removed.end] == inserted { return @select(Span.caret(removed.end)) }

  earlier = @typed else removed
  end = max(earlier.end, removed.end) + inserted.size - (removed.end - removed.start)
  typed = Span(min(earlier.start, removed.start), end)
  change = Edit { label: :other, removed, at: removed.start, inserted }
  @text = change.apply(@text)
  @marks = spliced(@marks, change)
  @typed = typed

  // Changes in several places are one edit, which may cover what's between them.
  @is_one_place = @is_one_place and touches(earlier, removed)
  if not @is_one_place { @marks[typed.start..typed.end].fill(none) }

  @select(Span.caret(removed.start + inserted.size))
}

// An editor that only knows what its tracker tells it.
type Editor { tracker: Tracker, text: Text, marks: Marks }

fn Editor.report(edit self, field: Field) -> Edit? {
  change = try @tracker.update(field)
  @text = change.apply(@text)
  @marks = spliced(@marks, change)
  change
}

fn Keyboard.act(edit self, action: Action, editor: Editor) {
  Span { start, end } = @selection
  reach = if start == end { 1 } else { 0 }
  match action {
    :press(key) => @replace(@selection, key.text)
    :backspace => @replace(Span(start - reach, end), "")
    :forward_delete => @replace(Span(start, end + reach), "")
    :step_left => @select(Span.caret(max(start - 1, 0)))
    :step_right => @select(Span.caret(min(end + 1, @text.size)))
    :tap(pick) => @select(Span.caret(Int(pick) % (@text.size + 1)))
    :select(pick) => @select(Span(Int(pick) % (end + 1), end))
    :commit => @underline = none
    :cancel => {
      @text = editor.text
      @marks = editor.marks
      @select(editor.tracker.committed.selection)
    }
  }
}

// Whether the underline is gone, or has left what was typed for another word.
fn Keyboard.has_committed(self) -> Bool {
  underline = @underline else return true
  @typed is not some(typed) or not touches(@words_around(underline), typed)
}

fn expect_followed(style: Style, text: Str, caret: Int, actions: [Action]) {
  var keyboard = Keyboard { style, text, marks: numbered(text), selection: Span.caret(caret) }
  var editor = Editor { tracker: Tracker(keyboard.field()), text, marks: numbered(text) }
  for action in actions + [:commit] {
    keyboard.act(action, editor)
    change = editor.report(keyboard.field())
    if action is :cancel | :press(:o) | :press(:k) { expect change is none }
    if keyboard.has_committed() { expect editor.text == keyboard.text }

    // Input that took the place of a selection is still waiting, even if it's spelled the same.
    is_over_selection =
      keyboard.selection.is_empty() and not editor.tracker.committed.selection.is_empty()
    if editor.text == keyboard.text and not is_over_selection {
      // Keys that undo one another leave no edit, and so every letter stays as it was.
      if change is not none {
        for at, mark in keyboard.marks {
          if mark is not none { expect editor.marks[at] == mark }
        }
      }

      keyboard.marks = numbered(keyboard.text)
      editor.marks = numbered(editor.text)
      keyboard.typed = none
      keyboard.is_one_place = true
    } else if change is not none {
      // Just the part outside the underline was committed. A letter that was deleted and typed
      // again may count as part of that, so the next key may be apart from the rest.
      keyboard.typed = keyboard.typed.map(typed => overlap(typed, keyboard.underline else typed))
      keyboard.is_one_place = false
    }
  }
}

type Keys = List<Key> where it.size <= 10
type Actions = List<Action> where it.size <= 24

test "letters that I leave alone stay in place" (
  style: Style,
  keys: Keys,
  caret: u8,
  actions: Actions,
) {
  text = keys.map(key => key.text).join("")
  expect_followed(style, text, Int(caret) % (text.size + 1), actions)
}

// Drawn sessions seldom have just the few steps that go wrong in repeated text.
test "letters that I leave alone stay in place, in every short session" {
  set_time_limit(120s)
  style = each(Style.whole_word, :up_to_caret)
  (text, caret) = each(("oo", 0), ("ok o", 1), ("ooo o", 0), ("o oo", 4))
  choices: List<Action> = [
    :press(:o),
    :press(:k),
    :press(:space),
    :backspace,
    :forward_delete,
    :step_left,
    :step_right,
    :cancel,
  ]
  for number in 0..choices.size.pow(4) {
    actions = List.filled_by(4, place => choices[number / choices.size.pow(place) % choices.size])
    expect_followed(style, text, caret, actions)
  }
}

// What a keyboard may do by itself, anywhere in the field. If it skips a report, the next has two
// steps in it.
type Step = by_hand(Action) | insert(u8, Key) | respell(u8) | skip_report

type Steps = List<Step> where it.size <= 12

fn Keyboard.correct(edit self, removed: Span, inserted: Str) {
  Span { start, end } = @selection
  growth = inserted.size - (removed.end - removed.start)
  @text = @text[..removed.start] + inserted + @text[removed.end..]
  @marks = numbered(@text)
  is_moved = removed.end <= start
  @select(if is_moved { Span(start + growth, end + growth) } else { Span.caret(start) })
}

// Each digit is in the text just once, and no key types one.
fn expect_no_digit_lost(style: Style, caret: Int, steps: [Step]) {
  text = "12 345 67"
  var keyboard = Keyboard { style, text, marks: numbered(text), selection: Span.caret(caret) }
  keyboard.select(keyboard.selection)
  var editor = Editor { tracker: Tracker(keyboard.field()), text, marks: numbered(text) }
  var replaced = ""
  for at, step in steps {
    keyboard.typed = none  // That's only for following marks.
    spaces = keyboard.text.count(" ")
    size = keyboard.text.size
    match step {
      :by_hand(action) => keyboard.act(action, editor)
      :insert(pick, key) => keyboard.correct(Span.caret(Int(pick) % (size + 1)), key.text)
      :respell(pick) => if size > 0 {
        keyboard.correct(Span(Int(pick) % size, Int(pick) % size + 1), "k")
      }
      :skip_report => {}
    }

    // A cancel is always reported, or a digit that it brought back would look just like a typed
    // one.
    is_skipped =
      steps.get(at - 1) == :skip_report and step is not (:skip_report | :by_hand(:cancel))
    if is_skipped { continue }

    // One report that moves a space past a digit is just what a correction and a key would give, as
    // from `12 <|3>` to `1 <2|3>`. No tracker could tell them apart.
    if editor.tracker.shown.text.count(" ") == keyboard.text.count(" ")
        and keyboard.text.count(" ") != spaces {
      return
    }

    // Input takes the place of selected text, even if it's partly spelled like it.
    before = copy editor.tracker.committed
    if editor.report(keyboard.field()) is not none {
      replaced.add(before.text[before.selection.start..before.selection.end])
    }

    kept = editor.text + replaced
    expect keyboard.text.bytes.filter(byte => byte.is_digit() and not kept.has(byte)) == []
  }
}

test "the editor never loses text that's still in the field" (
  style: Style,
  caret: u8,
  steps: Steps,
) {
  expect_no_digit_lost(style, Int(caret) % 10, steps)
}

test "the editor never loses text that's still in the field, in every short session" {
  set_time_limit(120s)
  style = each(Style.whole_word, :up_to_caret)
  actions: List<Action> = [:press(:o), :press(:space), :backspace, :step_left, :step_right]
  places: List<u8> = [1, 4, 5, 8]
  choices = actions.map(action => Step.by_hand(action))
    + places.map(at => Step.insert(at, :space))
    + places.map(at => Step.respell(at))
    + [Step.skip_report]
  for number in 0..choices.size.pow(4) {
    steps = List.filled_by(4, place => choices[number / choices.size.pow(place) % choices.size])
    expect_no_digit_lost(style, 5, steps)
  }
}
