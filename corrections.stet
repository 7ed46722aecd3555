// Recognizes what autocorrection and spelling menus do.

import unicode

import ./field { Field, Span }
import ./placement { carries_selection }
import ./splices { Splice, is_between_characters, is_one_character }
import ./words { is_spaced_except_korean, is_word, word_end, word_start }

// Returns the correction that would explain the smallest splice, if there is one. A keyboard
// replaces whole words, so it's usually wider.
internal fn find(smallest: Splice, old_field: Field, new_field: Field) -> Splice? {
  proved require smallest.fits_whole(old_field.text, new_field.text)
  claim if result is some(splice) { splice.fits_whole(old_field.text, new_field.text) }

  taken = smallest.span_in(old_field.text).text_in(old_field.text)
  put = smallest.span_in(new_field.text).text_in(new_field.text)
  if not is_about_one_word(taken, put) { return none }

  words = with_whole_words(smallest, old_field, new_field)
  added = words.span_in(new_field.text)
  is_carried = carries_selection(words, old_field, new_field)
  is_correction = if words.span_in(old_field.text).is_empty() or added.is_empty() {
    // No word was rewritten, but a second space may have become a period.
    is_carried and is_one_character(taken + put) and is_just_behind_caret(added, new_field)
  } else {
    is_carried or new_field.selection == Span.caret(added.end)
  }

  if is_correction { words } else { none }
}

// One word may become several, as a shortcut does. But adding or dropping a word corrects nothing.
fn is_about_one_word(taken: Str, put: Str) -> Bool {
  if not taken.is_empty() and not put.is_empty() { return not has_space(unicode.trim(taken)) }
  changed = if taken.is_empty() { put } else { taken }
  is_one_character(changed) or not has_space(changed)
}

fn has_space(text: Str) -> Bool {
  for char in text.chars {
    if char.is_space() { return true }
  }

  false
}

fn is_just_behind_caret(span: Span, field: Field) -> Bool {
  field.selection.is_empty()
    and field.text.slice(span.end, field.selection.start) is some(between)
    and is_one_character(between)
}

// Moves each end of the splice outward, if it cuts a word in either text.
fn with_whole_words(splice: Splice, old_field: Field, new_field: Field) -> Splice {
  proved require splice.fits_whole(old_field.text, new_field.text)
  claim result.fits_whole(old_field.text, new_field.text)

  old_text = old_field.text
  new_text = new_field.text
  removed = splice.span_in(old_text)
  added = splice.span_in(new_text)

  var words = splice
  if is_inside_word(old_text, removed.start) or is_inside_word(new_text, added.start) {
    words.head = start_of_correction(old_text[..removed.start])
  }

  // A keyboard corrects what was just typed, and not the letters that were already after it.
  ends_at_caret =
    old_field.selection == Span.caret(removed.end) and new_field.selection == Span.caret(added.end)
  cuts_word = is_inside_word(old_text, removed.end) or is_inside_word(new_text, added.end)
  if cuts_word and not ends_at_caret {
    words.tail = min(old_text.size - end_of_correction(old_text, removed.end), splice.tail)
  }

  words.with_whole_characters(old_text, new_text)
}

// Where the word that the text ends with starts. The marks of an emoji before it don't count.
fn start_of_correction(text: Str) -> Size {
  start = word_start(text.size, text, is_spaced_except_korean)
  if is_between_characters(text, start) { return start }
  neighbor = unicode.grapheme_start(text, start)
  neighbor + unicode.first_graphemes(text[neighbor..], 1).size
}

// Where the word that goes on from `at` ends. The digit of a keycap after it doesn't count.
fn end_of_correction(text: Str, at: Int) -> Size {
  proved require text.is_boundary(at)

  unicode.grapheme_start(text, word_end(at, text, is_spaced_except_korean))
}

fn is_inside_word(text: Str, at: Int) -> Bool {
  proved require text.is_boundary(at)

  left = text[unicode.grapheme_start(text, at - 1)..at]
  right = unicode.first_graphemes(text[at..], 1)
  is_word(left, is_spaced_except_korean) and is_word(right, is_spaced_except_korean)
}
