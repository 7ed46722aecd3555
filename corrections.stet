// Recognizes what autocorrection and spelling menus do.

import unicode

import ./field { Field, Span }
import ./placement { carries_selection }
import ./splices { Splice, is_between_characters, is_one_character }

// Returns the correction that would explain the smallest splice, if there is one. A keyboard
// replaces whole words, so it's usually wider.
internal fn find(smallest: Splice, old_field: Field, new_field: Field) -> Splice? {
  proved require smallest.fits_whole(old_field.text, new_field.text)
  claim if result is some(splice) { splice.fits_whole(old_field.text, new_field.text) }

  taken = smallest.span_in(old_field.text).text_in(old_field.text)
  put = smallest.span_in(new_field.text).text_in(new_field.text)
  if not is_about_one_word(taken, put) { return none }

  words = with_whole_words(smallest, old_field, new_field)
  added = words.span_in(new_field.text)
  is_carried = carries_selection(words, old_field, new_field)
  is_correction = if words.span_in(old_field.text).is_empty() or added.is_empty() {
    // No word was rewritten, but a second space may have become a period.
    is_carried and is_one_character(taken + put) and is_just_behind_caret(added, new_field)
  } else {
    is_carried or new_field.selection == Span.caret(added.end)
  }

  if is_correction { words } else { none }
}

// One word may become several, as a shortcut does. But adding or dropping a word corrects nothing.
fn is_about_one_word(taken: Str, put: Str) -> Bool {
  if not taken.is_empty() and not put.is_empty() { return not has_space(unicode.trim(taken)) }
  changed = if taken.is_empty() { put } else { taken }
  is_one_character(changed) or not has_space(changed)
}

fn has_space(text: Str) -> Bool {
  for char in text.chars {
    if char.is_space() { return true }
  }

  false
}

fn is_just_behind_caret(span: Span, field: Field) -> Bool {
  field.selection.is_empty()
    and field.text.slice(span.end, field.selection.start) is some(between)
    and is_one_character(between)
}

// Moves each end of the splice outward, if it cuts a word in either text.
fn with_whole_words(splice: Splice, old_field: Field, new_field: Field) -> Splice {
  proved require splice.fits_whole(old_field.text, new_field.text)
  claim result.fits_whole(old_field.text, new_field.text)

  old_text = old_field.text
  new_text = new_field.text
  removed = splice.span_in(old_text)
  added = splice.span_in(new_text)

  var words = splice
  if is_inside_word(old_text, removed.start) or is_inside_word(new_text, added.start) {
    words.head = word_start(old_text[..removed.start])
  }

  // A keyboard corrects what was just typed, and not the letters that were already after it.
  ends_at_caret =
    old_field.selection == Span.caret(removed.end) and new_field.selection == Span.caret(added.end)
  cuts_word = is_inside_word(old_text, removed.end) or is_inside_word(new_text, added.end)
  if cuts_word and not ends_at_caret {
    words.tail = min(old_text.size - word_end(old_text, removed.end), splice.tail)
  }

  words.with_whole_characters(old_text, new_text)
}

// Where the word that the text ends with starts. The marks of an emoji before it don't count.
fn word_start(text: Str) -> Size {
  start = unicode.split_suffix_where(text, is_word_part).0.size
  if is_between_characters(text, start) { return start }
  neighbor = unicode.grapheme_start(text, start)
  neighbor + unicode.first_graphemes(text[neighbor..], 1).size
}

// Where the word that goes on from `at` ends. The digit of a keycap after it doesn't count.
fn word_end(text: Str, at: Int) -> Size {
  proved require text.is_boundary(at)

  rest = unicode.split_prefix_where(text[at..], is_word_part).1
  unicode.grapheme_start(text, text.size - rest.size)
}

fn is_inside_word(text: Str, at: Int) -> Bool {
  proved require text.is_boundary(at)

  left = text[unicode.grapheme_start(text, at - 1)..at]
  right = unicode.first_graphemes(text[at..], 1)
  is_word(left) and is_word(right)
}

internal fn is_word(text: Str) -> Bool {
  not text.is_empty() and unicode.split_prefix_where(text, is_word_part).1.is_empty()
}

// A Korean keyboard rewrites one syllable at a time, so a correction doesn't cover its whole word.
internal fn is_word_part(char: Char) -> Bool {
  is_spaced_letter(char) and unicode.script(char) != :hangul
}

// Whether it's part of a word in a script with spaces. In others a word would run on for a whole
// sentence.
internal fn is_spaced_letter(char: Char) -> Bool {
  if unicode.script(char) is :han | :hiragana | :katakana | :thai | :lao | :khmer | :myanmar {
    return false
  }

  // These blocks have Japanese letters that belong to no one script, such as the long vowel mark.
  if char is '\u{3000}'..='\u{30ff}' | '\u{ff66}'..='\u{ff9f}' { return false }

  is_letter_part(char)
}

// Whether it's part of a word in any script.
internal fn is_letter_part(char: Char) -> Bool {
  // This makes an emoji of the character before it, even if that's a letter or a digit.
  if char == '\u{fe0f}' { return false }

  // Persian and Indic words have joiners inside them.
  char is '\'' | '’' | '\u{200c}' | '\u{200d}'
    or unicode.is_letter(char)
    or unicode.is_digit(char)
    or unicode.category(char) is :nonspacing_mark | :spacing_mark
}
