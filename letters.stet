// Rough comparisons of texts, which the guesses about old letters share. Nothing is decided here.

import unicode

import ./words { is_spaced_except_korean, words_of }

internal fn have_char_in_common(text: Str, other: Str) -> Bool {
  chars = Set.of(text.char_list())
  other.chars.any(char => chars.has(char))
}

// Returns the letters that the new text is short of. A change of case loses none.
internal fn lost_letters(old_text: Str, new_text: Str) -> List<Char> {
  lost(folded(old_text), folded(new_text))
}

internal fn has_lost_letter(input: Str, old_text: Str, new_text: Str) -> Bool {
  missing = Set.of(lost_letters(old_text, new_text))
  folded(input).any(char => missing.has(char))
}

fn folded(text: Str) -> List<Char> { text.char_list().map(char => unicode.fold_char(char)) }

// Whether the input is much like a word that the new text is short of.
internal fn is_like_lost_word(input: Str, old_text: Str, new_text: Str) -> Bool {
  old_words = words_of(old_text, is_spaced_except_korean)
  new_words = words_of(new_text, is_spaced_except_korean)
  lost(old_words, new_words).any(word => is_like(word, input))
}

internal fn is_like(word: Str, other: Str) -> Bool {
  shared = word.common_prefix(other).size + word.common_suffix(other).size
  2 * shared >= max(word.size, other.size)
}

// Returns the old items that are left over once each new one is paired with its equal.
fn lost<T: Key + Copy>(old_items: [T], new_items: [T]) -> List<T> {
  var unpaired = Map<T, Int>(), missing = List<T>()
  for item in new_items { unpaired.increment(item) }
  for item in old_items {
    edit count = unpaired.get_or_insert(item, 0)
    if count > 0 { count -= 1 } else { missing.push(item) }
  }

  missing
}

// It's empty if the text is.
internal fn first_char(text: Str) -> Str {
  var rest = text
  _ = rest.next_char()
  text[..text.size - rest.size]
}

internal fn last_character(text: Str) -> Str { text[unicode.grapheme_start(text, text.size - 1)..] }

internal fn reversed(text: Str) -> Text {
  var backward = ""
  for char in reverse text.char_list() { backward.push_char(char) }
  backward
}
