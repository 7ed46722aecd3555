// A key that deletes the space between two words brings the neighbor into the underline. If a
// correction comes with it, that old word looks like new input. It can pass for input at each step
// of a reading, and each step knows something different, so each has its own test here.

import unicode

import ./field { Span }
import ./letters { first_char, has_lost_letter, lost_letters }
import ./splices { is_one_character }
import ./words { CutWord, is_any_letter, is_spaced_except_korean, is_word, last_word, leading_word }

// Before a report is taken apart: whether what seems typed at the underline's edge is all of the
// next word, as in `<so|> is im`, `<so|is> I am`. Each text is read outward, and the last two are
// what's beyond that edge.
internal fn is_what_seems_typed(typed: Str, old_outside: Str, new_outside: Str) -> Bool {
  (neighbor, beyond) = unicode.split_prefix_where(old_outside.trim_start(), is_any_letter)
  if neighbor.is_empty() or typed != neighbor { return false }

  // If nothing further off has changed, it's the neighbor that was corrected: `<so|> i`,
  // `<soi|> I`.
  if new_outside.ends_with(beyond) { return false }

  // The neighbor may seem to be there still, since a correction may spell it again. Then a letter
  // of it is missing, as in `<lot|> a alot`, `<lot|a> a lot`. For a longer word any missing letter
  // is enough, since one key seldom types a word: `<on|> on tge`, `<onon|> on the`.
  neighbor != leading_word(new_outside.trim_start(), is_any_letter)
    or has_lost_letter(neighbor, old_outside, new_outside)
    or (not is_one_character(neighbor) and not lost_letters(old_outside, new_outside).is_empty())
}

// Before input goes on waiting beside a correction: whether it has grown by the word before it. If
// the two are spelled alike it seems to have grown at its end: `ko ông <|ông>`, `không <ông|ông>`.
internal fn is_in_grown_input(old_input: Str, new_input: Str, old_head: Str) -> Bool {
  new_input != old_input
    and new_input == last_word(old_head, is_spaced_except_korean).word + old_input
}

// When spelling is all that's left: whether the underlined word is the two sides of `was`, whose
// middle is a separator, with the caret where they meet. One side may be empty, as it is in
// `thx you |`, `thank you <you|>`.
internal fn is_underlined_word(was: CutWord, now: CutWord, selection: Span) -> Bool {
  now.text() == was.without_middle() and selection == Span.caret(now.head.size + was.before.size)
}

// Returns what a key at either end of the span could have deleted, to join two words.
internal fn separators_beside(span: Span, text: Str) -> List<Span> {
  proved require span.is_in(text)
  claim every separator in result { separator.is_in(text) }

  before = Span(unicode.grapheme_start(text, span.start - 1), span.start)
  after = Span(span.end, span.end + first_char(text[span.end..]).size)
  [before, after].filter(each_span => not is_word(each_span.text_in(text), is_spaced_except_korean))
}
