// A lemma about the steps that a tracker takes for one report.

part of tracker

// Each step gives the same answer for two trackers that differ only in the selection that's shown,
// unless the report is read by that selection.
internal proof fn steps_ignore_taps(tapped: Tracker, waiting: Tracker, next: Field) {
  require waiting.shown.text != waiting.committed.text and tapped.committed == waiting.committed
  require tapped.shown.text == waiting.shown.text
  require tapped.shown.composing == waiting.shown.composing
  require tapped.before_taps == waiting.before_taps and tapped.touched == waiting.touched
  require ignores_selection(tapped.shown, next) and ignores_selection(waiting.shown, next)

  spec keys = waiting.after_keys_and_taps(next).0
  claim tapped.key_elsewhere(next) is none and waiting.key_elsewhere(next) is none
  claim tapped.after_keys_and_taps(next).0 == keys
  claim tapped.with_change_beside(next) == waiting.with_change_beside(next)

  spec settled = tapped.settled_in(next, keys)
  spec other = waiting.settled_in(next, keys)
  claim settled == other or (settled == :part(tapped.shown) and other == :part(waiting.shown))
  claim if settled is :part(a) and other is :part(b) {
    tapped.edit_to(a, next, tapped.keys_behind(a, next, keys))
      == waiting.edit_to(b, next, waiting.keys_behind(b, next, keys))
  }

  prove my_word.verdict(tapped.committed.text, tapped.shown, next)
    == my_word.verdict(waiting.committed.text, waiting.shown, next)
  prove if settled is :part(a) and other is :part(b) {
    tapped.keys_behind(a, next, keys) == waiting.keys_behind(b, next, keys)
      and tapped.ends_composition(a, next) == waiting.ends_composition(b, next)
  }
}

spec fn ignores_selection(shown: Field, next: Field) -> Bool {
  next.text == shown.text
    or (keystrokes.find(shown, next) is none
      and not is_elsewhere(shown, next)
      and my_word.by_caret(shown, next) is none)
}
