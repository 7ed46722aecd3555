// A word is a run of letters, but which letters count depends on the job, and the choice changes
// the answers. So each function here takes one of three tests, and a call shows which it means.
//
//   The test                   `cat`   `다음`   `今日`
//   is_any_letter              yes     yes      yes
//   is_spaced_letter           yes     yes      no
//   is_spaced_except_korean    yes     no       no

import unicode

import ./field { Span }

// Digits, marks and apostrophes count too. In text without spaces, a run of these may be a whole
// sentence.
internal fn is_any_letter(char: Char) -> Bool {
  // This makes an emoji of the character before it, even if that's a letter or a digit.
  if char == '\u{fe0f}' { return false }

  // Persian and Indic words have joiners inside them.
  char is '\'' | '’' | '\u{200c}' | '\u{200d}'
    or unicode.is_letter(char)
    or unicode.is_digit(char)
    or unicode.category(char) is :nonspacing_mark | :spacing_mark
}

// Whether it's a letter of a script that puts spaces between its words.
internal fn is_spaced_letter(char: Char) -> Bool {
  if unicode.script(char) is :han | :hiragana | :katakana | :thai | :lao | :khmer | :myanmar {
    return false
  }

  // These blocks have Japanese letters that belong to no one script, such as the long vowel mark.
  if char is '\u{3000}'..='\u{30ff}' | '\u{ff66}'..='\u{ff9f}' { return false }

  is_any_letter(char)
}

// A correction replaces a whole run of these. Korean has spaces, but its keyboards rewrite one
// syllable at a time.
internal fn is_spaced_except_korean(char: Char) -> Bool {
  is_spaced_letter(char) and unicode.script(char) != :hangul
}

internal fn is_word(text: Str, is_letter: fn(Char) -> Bool) -> Bool {
  not text.is_empty() and leading_word(text, is_letter).size == text.size
}

// It's empty unless the text starts with a letter.
internal fn leading_word(text: Str, is_letter: fn(Char) -> Bool) -> Str {
  unicode.split_prefix_where(text, is_letter).0
}

// It's empty unless the text ends with a letter.
internal fn trailing_word(text: Str, is_letter: fn(Char) -> Bool) -> Str {
  unicode.split_suffix_where(text, is_letter).1
}

// A text, cut at both ends of its last word. The separator is whatever follows that word.
internal data LastWord { head: Str, word: Str, separator: Str }

internal fn last_word(text: Str, is_letter: fn(Char) -> Bool) -> LastWord {
  (rest, separator) = unicode.split_suffix_where(text, char => not is_letter(char))
  (head, word) = unicode.split_suffix_where(rest, is_letter)
  LastWord { head, word, separator }
}

internal fn words_of(text: Str, is_letter: fn(Char) -> Bool) -> List<Text> {
  unicode.split_where(text, char => not is_letter(char)).map(word => copy word)
}

// Widens the span over the letters on each side of it.
internal fn word_around(span: Span, text: Str, is_letter: fn(Char) -> Bool) -> Span {
  proved require span.is_in(text)
  claim result.is_in(text) and result.covers(span)

  Span(word_start(span.start, text, is_letter), word_end(span.end, text, is_letter))
}

internal fn word_start(at: Int, text: Str, is_letter: fn(Char) -> Bool) -> Size {
  proved require text.is_boundary(at)

  unicode.split_suffix_where(text[..at], is_letter).0.size
}

internal fn word_end(at: Int, text: Str, is_letter: fn(Char) -> Bool) -> Size {
  proved require text.is_boundary(at)

  text.size - unicode.split_prefix_where(text[at..], is_letter).1.size
}

// A text, cut at the ends of a span and at the ends of the word around it.
internal data CutWord { head: Str, before: Str, middle: Str, after: Str, tail: Str }

internal fn CutWord.of(span: Span, text: Str, is_letter: fn(Char) -> Bool) -> CutWord {
  proved require span.is_in(text)

  word = word_around(span, text, is_letter)
  CutWord {
    head: text[..word.start],
    before: text[word.start..span.start],
    middle: span.text_in(text),
    after: text[span.end..word.end],
    tail: text[word.end..],
  }
}

internal fn CutWord.text(self) -> Text { @before + @middle + @after }

internal fn CutWord.without_middle(self) -> Text { @before + @after }

internal fn CutWord.span(self) -> Span {
  Span(@head.size, @head.size + @before.size + @middle.size + @after.size)
}
