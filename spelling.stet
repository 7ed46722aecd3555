// The last step of a reading, which guesses from spelling whether underlined letters are old or
// new. An edit that covers a whole word or several places removes some text just to put it back. If
// such letters waited as new input, the editor would lose them, and reporting input early is better
// than that. So each of three guesses looks for a sign that they're old, and they wait if none
// finds one.

import ./edits { without }
import ./field { Field, Span }
import ./joined_words
import ./letters {
  first_char, has_lost_letter, have_char_in_common, is_like, is_like_lost_word, last_character,
  lost_letters,
}
import ./splices { Splice, difference, is_one_character }
import ./words { CutWord, is_spaced_except_korean, is_word, last_word, leading_word }

// A report that has changed text outside its underline, and what it's compared with.
internal data Report {
  field: read Field,
  underline: Span,
  // The last report's text, and its underline, or else its selection.
  last: Place,
  committed: read Field,
  // What the last report's underline stood in for, in the committed text.
  piece: Span?,
} where underline.is_in(field.text)

internal data Place { text: Str, span: Span } where span.is_in(text)

// Returns the underlined letters that can wait, or none if all of the report has to be committed.
// The edit for all of it would be at `place`.
internal fn Report.new_letters(self, place: Splice) -> Span? {
  proved require place.span_in(@committed.text).is_in(@committed.text)
  proved require place.span_in(@field.text).is_in(@field.text)
  claim if result is some(letters) { letters.is_in(@field.text) and @underline.covers(letters) }

  // Only what that edit puts in can be new.
  added = place.span_in(@field.text)
  letters = Span(max(@underline.start, added.start), min(@underline.end, added.end))
  if letters.start >= letters.end { return none }

  // If it removes nothing like them, they can't be old, as in `teh |`, `the <c|>`.
  removed = place.span_in(@committed.text)
  if not have_char_in_common(removed.text_in(@committed.text), letters.text_in(@field.text)) {
    return letters
  }

  // Selected text really is replaced, so its letters may go: `[cat]`, `a <t|>`.
  selection = @committed.selection
  replaces_selection = selection == removed or selection == @piece
  if not replaces_selection and @was_shown_already() { return none }

  // The editor has to keep the rest, and what's selected still: `[to] ty`, `[to] <thank> you`.
  keeps_selection = not replaces_selection and @committed.selected() == @field.selected()
  kept = without(@committed.text, if keeps_selection { Span.caret(0) } else { selection })
  if @would_be_missed(letters, kept) or @takes_from_old_word(letters, kept) {
    none
  } else {
    letters
  }
}

// The first guess: the underlined text was in the last report too, with all that's on one side of
// it. That's so for the half of a word that was split, as in `<alot|>`, `a <lot|>`.
fn Report.was_shown_already(self) -> Bool {
  old_text = @last.text
  new_text = @field.text
  head = old_text.common_prefix(new_text).size
  tail = old_text.common_suffix(new_text).size

  // A respelling that makes room for new input may end in the same letter: `teh|`, `the <h|>`.
  is_respelled = head + tail < old_text.size
  has_made_room = new_text.size - old_text.size >= @underline.end - @underline.start
  if is_respelled and has_made_room { return false }

  @underline.end <= head or new_text.size - tail <= @underline.start
}

// The second guess: a key or another correction may have disguised the old text, so this goes by
// what the editor would be short of. It would lose the `m` in `im|`, `I <am|>`.
fn Report.would_be_missed(self, letters: Span, kept: Str) -> Bool {
  proved require letters.is_in(@field.text)

  // A letter that an earlier key deleted isn't missed: `<helo|>`, `<hel|>`, `hel <on|>`.
  @is_short_without(letters, kept)
    and @is_short_without(letters, @last.text)
    and not @follows_respelling(letters)
}

// Whether the field's text would be short of some of the old text without the letters.
fn Report.is_short_without(self, letters: Span, old_text: Str) -> Bool {
  proved require letters.is_in(@field.text)

  new_text = @field.text
  input = letters.text_in(new_text)
  rest = without(new_text, letters)
  (taken, put) = difference(old_text, rest)
  if has_lost_letter(input, taken, put) { return true }

  // No letter is missing and just one word has changed, so this is another: `| i`, `<i|> I`.
  is_next_word = letters == @underline and is_word(taken.trim_end(), is_spaced_except_korean)
  if is_next_word or not have_char_in_common(taken, input) { return false }

  // A correction of another word may happen to supply the same letters, so compare words too, as
  // for `omw any  |`, `on my way <any|>`. If both sides have changed, then not even the same word
  // on one of them accounts for the old one: `im| a isat`, `I <a|> a is at`.
  is_one_side = old_text.starts_with(new_text[..@underline.start])
    or old_text.ends_with(new_text[@underline.end..])
  is_like_lost_word(@underline.text_in(new_text), old_text, if is_one_side { rest } else { "" })
}

// Whether the letters are new input after a respelled word. The respelling may have dropped one of
// them, as in `whiat|`, `what <i|>`.
fn Report.follows_respelling(self, letters: Span) -> Bool {
  proved require letters.is_in(@field.text)

  input = letters.text_in(@field.text)
  old_head = @last.text.strip_suffix(@field.text[letters.end..]) else return false
  (taken, put) = difference(old_head, @field.text[..letters.start])

  // The word was split instead if it only gained a space, or if the input has its last letter. So
  // it was if it has lost several letters to a longer input: `alot |`, `a <lot|>`.
  may_be_split =
    (put.is_blank() and not put.is_empty()) or have_char_in_common(last_character(old_head), input)
  is_word(taken.trim_end(), is_spaced_except_korean)
    and not may_be_split
    and (is_one_character(input) or lost_letters(taken, put).size <= 1)
}

// The third guess: a correction of another word may make up for what's missing, or spell the whole
// word again. So this compares the underlined word with just the old one that it may have come
// from.
fn Report.takes_from_old_word(self, letters: Span, kept: Str) -> Bool {
  proved require letters.is_in(@field.text)

  underlined = Set.of(@underline.text_in(@field.text).char_list())
  now = word_at(letters, @field.text, underlined)
  is_old = @takes_from_my_word(now, kept, underlined)
    or @takes_from_word_in_its_place(now, underlined)
    or @takes_from_joined_words(now, underlined)
  is_old and not @follows_same_word()
}

// The old word may be the one at my committed selection, or at the piece. In text without spaces
// the rule about my word sees only what was underlined, and so misses `<く|>は、母`, `<|は>、はは`.
fn Report.takes_from_my_word(self, now: CutWord, kept: Str, underlined: Set<Char>) -> Bool {
  selection = @committed.selection
  var places: List<Span> = [Span.caret(selection.start)]
  if @piece is some(piece) and selection.is_empty() { places.push(piece) }

  last_input = @last.span.text_in(@last.text)
  places.any(place => {
    if not place.is_in(kept) { return false }
    was = word_at(place, kept, underlined)

    // If I was in the middle of a word I didn't start the next, so its first letter is enough.
    is_same_word = @may_come_from(now, was.text())
      or @may_come_from(now, last_input)
      or (not was.after.is_empty() and first_char(was.before) == first_char(now.text()))
    is_same_word and @needs_middle(now, was)
  })
}

// A tap may have gone unreported, as in `hi| on omw`, `hi <ot|n> on my way`. The old word can still
// be found if all that's on one side of it is the same.
fn Report.takes_from_word_in_its_place(self, now: CutWord, underlined: Set<Char>) -> Bool {
  beside_unchanged_side(now, @last.text).any(caret => {
    was = word_at(caret, @last.text, underlined)
    not was.span().touches(@last.span)
      and @may_come_from(now, was.text())
      and @needs_middle(now, was)
  })
}

fn beside_unchanged_side(word: CutWord, old_text: Str) -> List<Span> {
  claim every caret in result { caret.is_in(old_text) }

  var carets = List<Span>()
  if old_text.strip_prefix(word.head) is some(rest) {
    carets.push(Span.caret(old_text.size - rest.size))
  }

  if old_text.strip_suffix(word.tail) is some(rest) { carets.push(Span.caret(rest.size)) }
  carets
}

// A key may have deleted a separator. It hasn't if the underlined text is the same as before.
fn Report.takes_from_joined_words(self, now: CutWord, underlined: Set<Char>) -> Bool {
  if @underline.text_in(@field.text) == @last.span.text_in(@last.text) { return false }

  joined_words.separators_beside(@last.span, @last.text).any(separator => {
    was = word_at(separator, @last.text, underlined)
    joined_words.is_underlined_word(was, now, @field.selection) and @needs_middle(now, was)
  })
}

// Whatever is underlined counts as a letter, so this works in text without spaces too.
fn word_at(span: Span, text: Str, underlined: Set<Char>) -> CutWord {
  proved require span.is_in(text)

  CutWord.of(span, text, char => is_spaced_except_korean(char) or underlined.has(char))
}

// Whether keys may have made the word of the old one, by a small change, an insertion or a split.
fn Report.may_come_from(self, now: CutWord, old_word: Str) -> Bool {
  word = now.text()
  after_caret = @field.text[@field.selection.end..].strip_suffix(now.tail) else ""
  not old_word.is_empty()
    and (is_like(old_word, word)
      or difference(old_word, word).0.is_empty()
      or (not after_caret.is_empty() and old_word.ends_with(after_caret)))
}

// Whether less of the old word would be left without the middle of the new one.
fn Report.needs_middle(self, now: CutWord, was: CutWord) -> Bool {
  // If no other word changed then none has supplied a letter, and the second guess was enough. So
  // the input waits in `i |`, `I <i|>`.
  if @field.text.starts_with(was.head) and @field.text.ends_with(was.tail) { return false }

  old_word = was.text()
  has_lost_letter(now.middle, old_word, now.without_middle())
    or difference(old_word, now.without_middle()).0.size > difference(old_word, now.text()).0.size
}

// Whether the input was typed after a word that's still there, and so is new though it's spelled
// like that word: `teh so |`, `the so <so|>`.
fn Report.follows_same_word(self) -> Bool {
  was = last_word(@last.text[..@last.span.end], is_spaced_except_korean)
  now = last_word(@field.text[..@underline.start], is_spaced_except_korean)
  is_typed_after = @field.selection == Span.caret(@underline.end)
    and not now.separator.is_empty()
    and leading_word(@field.text[@underline.end..], is_spaced_except_korean)
      == leading_word(@last.text[@last.span.end..], is_spaced_except_korean)
  is_typed_after and now.word == was.word and not may_have_spelled(now.word, was.head, now.head)
}

// Whether the word after the new head may be the end of a shortcut and not the old word, as in
// `thx you |`, `thank you <you|>`. A respelling only adds letters or only drops them.
fn may_have_spelled(word: Str, old_head: Str, new_head: Str) -> Bool {
  old_neighbor = last_word(old_head, is_spaced_except_korean).word
  if old_neighbor == last_word(new_head, is_spaced_except_korean).word { return false }

  (taken, put) = difference(old_head, new_head)
  has_lost_letter(word, taken, put)
    or not (lost_letters(taken, put).is_empty() or lost_letters(put, taken).is_empty())
}
