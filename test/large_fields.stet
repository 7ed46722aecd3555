// Runs each kind of edit on megabytes of the most repetitive text. A step that took quadratic time
// would keep this from finishing.

import typist { Field, Label, Span, Tracker, Utf16Edit }

const repeats = 1_000_000

data WrongEdit { name: Text }

fn check(name: Str, states: [Field], label: Label, removed: Span) {
  var tracker = Tracker(states[0]), document = copy states[0].text, found = List<(Label, Span)>()
  started = Clock.monotonic()
  for state in states[1..] {
    change = tracker.update(state) else continue
    document = change.apply(document)
    found.push((change.label, change.removed))
  }

  Console.print("{name}: {document.size.with_commas()} bytes in {Clock.monotonic() - started}")
  is_right = found == [(label, removed)] and document == states[states.size - 1].text
  if not is_right { fail WrongEdit { name } }
}

// They drag a letter past my input again and again, in a field of three long words.
fn check_collaborator(letter: Str) {
  run = letter.repeat(repeats)
  word = Span(run.size + 1, 2 * run.size + 1 + letter.size)
  var tracker = Tracker(Field("{run} {run} {run}", Span.caret(word.start)))
  _ = tracker.update(Field("{run} {letter}{run} {run}", Span.caret(word.start + letter.size), word))

  units = letter.utf16_size()
  end = 3 * run.utf16_size() + 2 - units
  drag = Utf16Edit { label: :drag, removed: Span(0, units), at: end, inserted: letter }
  started = Clock.monotonic()
  for _ in 0..10 {
    if tracker.receive_utf16(drag).patch?.at != end + units { fail WrongEdit { name: "a patch" } }
  }

  size = tracker.shown.text.size.with_commas()
  Console.print("ten of their drags: {size} bytes in {Clock.monotonic() - started}")
  mine = tracker.update(Field(tracker.shown.text, tracker.shown.selection))
  if mine?.inserted != letter or mine?.at != word.start - 10 * letter.size {
    fail WrongEdit { name: "my key after their drags" }
  }
}

// They send their whole text, while my input waits at the end of the field.
fn check_whole_text(name: Str, committed: Str, theirs: Str, removed: Span, is_clash: Bool = false) {
  var tracker = Tracker(at_end(committed))
  typed = at_end("{committed}k")
  underline = Span(if is_clash { 0 } else { committed.size }, typed.text.size)
  _ = tracker.update(Field(typed.text, typed.selection, underline))

  started = Clock.monotonic()
  answer = tracker.receive_text_utf16(theirs) else fail WrongEdit { name }
  Console.print("{name}: {theirs.size.with_commas()} bytes in {Clock.monotonic() - started}")
  is_right = answer.change.removed == removed
    and answer.received.dropped_input == is_clash
    and tracker.committed.text == theirs
  if not is_right { fail WrongEdit { name } }
}

fn at_end(text: Str) -> Field { Field(text, Span.caret(text.size)) }

fn main() {
  letters = "a".repeat(repeats)
  middle = Span.caret(repeats)
  start = Field(letters + letters, middle)
  typed = Field("{letters}a{letters}", Span.caret(repeats + 1))
  check("typing in a run", [start, typed], :typing, middle)

  composing = Field("{letters}k{letters}", Span.caret(repeats + 1), Span(repeats, repeats + 1))
  check("composing in a run", [start, composing, typed], :composition, middle)

  word = Span(0, typed.text.size)
  taps = [repeats + 1, 0, word.end, 7].map(at => Field(typed.text, Span.caret(at), word))
  check("taps in a run", [start][..] + taps + [at_end(typed.text)], :composition, middle)

  shortened = Field(letters + letters[1..], Span.caret(repeats - 1), Span(0, 2 * repeats - 1))
  retyped = Field("{letters[1..]}b{letters}", middle, Span(0, 2 * repeats))
  keys = [start, shortened, retyped, Field(retyped.text, middle)]
  check("retyping in a run", keys, :composition, Span(repeats - 1, repeats))

  places = [
    start,
    Field(typed.text, typed.selection, word),
    Field(typed.text, Span.caret(7), word),
    Field("aaaaaaab{typed.text[7..]}", Span.caret(8)),
  ]
  check("keys in two places", places, :composition, Span(7, repeats))

  // The input is canceled, which leaves just the key.
  input = Span(0, 1)
  far_off = [
    Field(start.text, Span.caret(0)),
    Field("k{start.text}", Span.caret(1), input),
    Field("k{start.text}", typed.selection, input),
    Field("k{typed.text}", Span.caret(repeats + 2), input),
    typed,
  ]
  check("a key away from the input", far_off, :typing, middle)

  split = Field("{letters} {letters}", Span.caret(word.end), Span(repeats + 1, word.end))
  joined = Field(start.text, Span.caret(2 * repeats), Span(0, 2 * repeats))
  check("splitting a long word", [joined, split], :correction, Span(0, 2 * repeats))

  // The key is canceled, which leaves just the correction.
  beside =
    Field("{letters}x {letters}", Span.caret(repeats + 9), Span(repeats + 2, 2 * repeats + 2))
  both =
    Field("{letters}y a{letters}", Span.caret(repeats + 10), Span(repeats + 2, 2 * repeats + 3))
  canceled = at_end("{letters}y {letters}")
  check("a key and a correction", [beside, both, canceled], :correction, Span(0, repeats + 1))

  words = "b ".repeat(repeats)
  underline = Span(words.size + 1, words.size + 2)
  between = Field("x{words}a {words}x", Span.caret(underline.end), underline)
  both_sides = Field("a{words}a {words}a", between.selection, underline)
  check("a change on each side", [between, both_sides], :other, Span(0, between.text.size))

  shortcut = Field("{letters}n x", middle)
  spelled = Field("{letters}tn {letters}n", Span.caret(repeats + 1), Span(0, repeats + 2))
  check("a word that's spelled again", [shortcut, spelled], :other, Span(repeats, repeats + 3))

  toned = Span(2, repeats + 5)
  rewritten = Field("y {letters}ủ", Span.caret(toned.end), toned)
  check("a rewritten letter", [at_end("x {letters}u"), rewritten], :other, Span(0, repeats + 3))

  misspelled = at_end("{letters}x{letters} ")
  corrected = at_end("{letters}y{letters} ")
  check("one long word", [misspelled, corrected], :correction, Span(0, 2 * repeats + 1))

  dropped = Field("{letters}x", Span(repeats, repeats + 1))
  check("a long drag", [Field("x{letters}", Span(0, 1)), dropped], :drag, Span(0, 1))

  flags = "🇩🇪".repeat(repeats)
  shifted = Field("🇸{flags}", Span.caret(4))
  check("half a flag", [Field(flags, Span.caret(0)), shifted], :typing, Span(0, flags.size))

  accented = "e" + "\u{301}".repeat(repeats)
  piled_up = at_end(accented + "\u{301}")
  check("one long character", [at_end(accented), piled_up], :typing, Span(0, accented.size))

  check_collaborator("a")
  check_collaborator("😀")

  all = Span(0, 2 * repeats)
  check_whole_text("their longer run", start.text, typed.text, Span.caret(0))
  check_whole_text("their shorter run", start.text, letters, Span(repeats, all.end), is_clash: true)
  check_whole_text("their change at each end", start.text, "x{start.text}x", all)
  check_whole_text("their half a flag", flags, shifted.text, Span(0, flags.utf16_size()))
  check_whole_text("their long character", accented, piled_up.text, Span(0, repeats + 1))
}
