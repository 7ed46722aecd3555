// Finds the old word that an underline is on, in a report that changed other words too. A
// correction of one of those may supply the same letters, or spell the whole word again. Comparing
// the two texts then shows nothing missing, so this compares the word with the one in its place.

import unicode

import ./field { Field, Span }
import ./letters { first_char, has_lost_letter, is_like, lost_letters }
import ./splices { difference }
import ./words { is_spaced_except_korean, is_word, last_word, leading_word, word_around }

// A place in a text.
internal data Place { text: Str, span: Span } where span.is_in(text)

// Whether an old word would be short of letters without the span, which is part of the underline.
// `worked` is where I may have been working, in the committed text that mustn't be lost. `last` is
// the last report's underline, or else its selection.
internal fn takes_from_old_word(
  span: Span,
  composing: Span,
  field: Field,
  worked: [Place],
  last: Place,
) -> Bool {
  proved require span.is_in(field.text) and composing.is_in(field.text)

  underlined = Set.of(composing.text_in(field.text).char_list())
  now = Word.around(span, field.text, underlined)
  last_input = last.span.text_in(last.text)
  is_my_word = worked.any(place => {
    was = Word.around(place.span, place.text, underlined)

    // If I was in the middle of a word I didn't start the next, so its first letter is enough.
    is_same_word = now.may_come_from(was.text(), field)
      or now.may_come_from(last_input, field)
      or (not was.after.is_empty() and first_char(was.before) == first_char(now.text()))
    is_same_word and now.needs_middle_for(was, field)
  })

  is_other_word = beside_unchanged_side(now, last.text).any(caret => {
    was = Word.around(caret, last.text, underlined)
    not was.span().touches(last.span)
      and now.may_come_from(was.text(), field)
      and now.needs_middle_for(was, field)
  })

  is_joined = separators_around(last).any(separator => {
    was = Word.around(separator, last.text, underlined)
    now.text() == was.rest()
      and composing.text_in(field.text) != last_input
      and field.selection == Span.caret(now.head.size + was.before.size)
      and now.needs_middle_for(was, field)
  })

  (is_my_word or is_other_word or is_joined) and not follows_same_word(composing, field, last)
}

// Returns where the word has to be in the old text, if all that's on one side of it is the same.
fn beside_unchanged_side(word: Word, old_text: Str) -> List<Span> {
  claim every caret in result { caret.is_in(old_text) }

  var carets = List<Span>()
  if old_text.strip_prefix(word.head) is some(rest) {
    carets.push(Span.caret(old_text.size - rest.size))
  }

  if old_text.strip_suffix(word.tail) is some(rest) { carets.push(Span.caret(rest.size)) }
  carets
}

// A key may have deleted one of these, and so joined two words.
fn separators_around(place: Place) -> List<Span> {
  claim every separator in result { separator.is_in(place.text) }

  Place { text, span } = place
  before = Span(unicode.grapheme_start(text, span.start - 1), span.start)
  after = Span(span.end, span.end + first_char(text[span.end..]).size)
  [before, after].filter(each_span => not is_word(each_span.text_in(text), is_spaced_except_korean))
}

// Whether the underline is on input that was typed after a word, and that word is still before it.
fn follows_same_word(composing: Span, field: Field, last: Place) -> Bool {
  proved require composing.is_in(field.text)

  was = last_word(last.text[..last.span.end], is_spaced_except_korean)
  now = last_word(field.text[..composing.start], is_spaced_except_korean)
  is_typed_after = field.selection == Span.caret(composing.end)
    and not now.separator.is_empty()
    and leading_word(field.text[composing.end..], is_spaced_except_korean)
      == leading_word(last.text[last.span.end..], is_spaced_except_korean)
  is_typed_after and now.word == was.word and not may_have_spelled(now.word, was.head, now.head)
}

// Whether the word after the new head may be the end of a shortcut, as `you` is of `thx`, and not
// the old word. A respelling only adds letters or only drops them.
fn may_have_spelled(word: Str, old_head: Str, new_head: Str) -> Bool {
  old_neighbor = last_word(old_head, is_spaced_except_korean).word
  if old_neighbor == last_word(new_head, is_spaced_except_korean).word { return false }

  (taken, put) = difference(old_head, new_head)
  has_lost_letter(word, taken, put)
    or not (lost_letters(taken, put).is_empty() or lost_letters(put, taken).is_empty())
}

// A text, cut at the ends of a span and at the ends of the word that it's in.
data Word { head: Str, before: Str, middle: Str, after: Str, tail: Str }

// Whatever is underlined counts as part of a word, so this works in text without spaces too.
fn Word.around(span: Span, text: Str, underlined: Set<Char>) -> Word {
  proved require span.is_in(text)

  word = word_around(span, text, char => is_spaced_except_korean(char) or underlined.has(char))
  Word {
    head: text[..word.start],
    before: text[word.start..span.start],
    middle: span.text_in(text),
    after: text[span.end..word.end],
    tail: text[word.end..],
  }
}

fn Word.text(self) -> Text { @before + @middle + @after }

fn Word.rest(self) -> Text { @before + @after }

fn Word.span(self) -> Span {
  Span(@head.size, @head.size + @before.size + @middle.size + @after.size)
}

// Whether keys may have made this word of the old one, by a small change, an insertion or a split.
fn Word.may_come_from(self, old_word: Str, field: Field) -> Bool {
  word = @text()
  after_caret = field.text[field.selection.end..].strip_suffix(@tail) else ""
  not old_word.is_empty()
    and (is_like(old_word, word)
      or difference(old_word, word).0.is_empty()
      or (not after_caret.is_empty() and old_word.ends_with(after_caret)))
}

// Whether less of the old word would be left without the middle of this one.
fn Word.needs_middle_for(self, was: Word, field: Field) -> Bool {
  // If no other word changed then none has supplied a letter, and comparing the texts was enough.
  if field.text.starts_with(was.head) and field.text.ends_with(was.tail) { return false }

  old_word = was.text()
  has_lost_letter(@middle, old_word, @rest())
    or difference(old_word, @rest()).0.size > difference(old_word, @text()).0.size
}
