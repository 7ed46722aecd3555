// One simple rule for a report that changes another word while I'm working in mine, and can't be
// taken apart. A correction may supply any letter, and a key may rewrite one, so spelling can't
// show whether the underlined text is new. So it's committed if it shares a letter with my word, as
// in `ko <ngu|>`, `không <ngủ|>`. The exception is one character after my word and a space, which
// is how the next word starts: `tge to|`, `the to <t|>`.

import unicode

import ./field { Field, Span }
import ./keystrokes
import ./letters { have_char_in_common }
import ./splices { around, is_one_character }
import ./words { is_any_letter, is_spaced_letter, leading_word, trailing_word, word_around }

// Whether the underlined text is committed with the rest of the report, or waits as new input.
internal type Verdict = commit | wait

// Returns none if the rule says nothing about this report. After a tap outside the underline I have
// two words, and old letters may come from either.
internal fn verdict(committed: Str, shown: Field, field: Field) -> Verdict? {
  // If one key explains it all, then nothing was corrected, and the selections show what's new, as
  // in `[to <o]>`, `a <o|>`.
  if field.text != shown.text and keystrokes.find(shown, field) is not none { return none }

  at_caret = by_caret(shown, field)
  if at_caret == :commit { return at_caret }
  underline = shown.composing else return at_caret
  by_underline(committed, shown.text, underline, field) else at_caret
}

// The underline may cover only part of the word, as in `ko ng<u|>`. In text without spaces it's all
// there is to go by.
fn by_underline(committed: Str, shown: Str, underline: Span, field: Field) -> Verdict? {
  proved require underline.is_in(shown)

  word = word_around(underline, shown, is_spaced_letter)
  piece = around(word, shown).span_in(committed)
  by_word(word, try committed.slice(piece.start, piece.end), shown, underline, field)
}

// Selected letters don't count, since they may have been typed over.
internal fn by_caret(shown: Field, field: Field) -> Verdict? {
  selection = shown.selection
  if shown.composing is some(underline) and underline.touches(selection) { return none }

  word = word_around(selection, shown.text, is_any_letter)
  old_letters = shown.text[word.start..selection.start] + shown.text[selection.end..word.end]
  by_word(word, old_letters, shown.text, shown.composing, field)
}

// `word` and `previous` are my word and the underline in the last report's text.
fn by_word(word: Span, old_letters: Str, shown: Str, previous: Span?, field: Field) -> Verdict? {
  proved require word.is_in(shown) and (previous else word).is_in(shown)

  composing = try field.composing
  if around(word, shown).fits(shown, field.text) { return none }

  // A letter that was underlined already is no new input, as in `i <I|>`, `I <I|>`.
  underlined = composing.text_in(field.text)
  is_new = previous?.text_in(shown) != underlined
  if is_new and is_input_after(word, shown, composing, field.text) { return :wait }
  if have_char_in_common(old_letters, underlined) { :commit } else { none }
}

// Whether the underline is on one new character, after all of my word and a space.
fn is_input_after(word: Span, old_text: Str, composing: Span, text: Str) -> Bool {
  proved require word.is_in(old_text) and composing.is_in(text)

  input = composing.text_in(text)
  (head, space) = unicode.split_suffix_where(text[..composing.start], is_space)
  if word.is_empty() or not is_one_character(input) or not is_one_character(space) { return false }

  // The `u` of `you` isn't my word in `thx u|`, `thank you <u|>`. But my word may have been joined
  // to the one before.
  before = head.strip_suffix(word.text_in(old_text)) else return false
  joined = trailing_word(before, is_spaced_letter)
  if not old_text[..word.start].trim_end().ends_with(joined) { return false }

  not may_start_old_word(input, old_text[word.end..], text[composing.end..])
}

// Whether a tap or a deletion may have left the underline on the first letter of an old word, as in
// `tge to| the`, `the to <t|>he`. `old_tail` was after my word, and `tail` is after the underline.
fn may_start_old_word(input: Str, old_tail: Str, tail: Str) -> Bool {
  if tail.trim_start() == old_tail.trim_start() { return false }

  next = leading_word(old_tail.trim_start(), is_any_letter)
  not leading_word(tail, is_any_letter).is_empty()
    or next == input
    or (next.starts_with(input) and not tail.trim_start().starts_with(input))
}

fn is_space(char: Char) -> Bool { unicode.category(char) == :space_separator }
