// Recognizes a composition that goes on while something beside it is corrected. Its letters then
// needn't be told apart, since what the underline stood in for is simply put back. reading.stet
// says when each of the two functions here is asked.

import ./field { Field, Span }
import ./joined_words
import ./keystrokes
import ./letters { first_char, has_lost_letter, have_char_in_common, reversed }
import ./splices { Splice, around, difference, is_one_character }
import ./words { is_spaced_except_korean, leading_word }

// Takes apart a report that has both a key in the underlined word and a correction beside it. For
// `teh <hel|o>`, `the <hell|o>` it returns what would have been reported between the two, which is
// `the <hel|o>`.
internal fn before_key(shown: Field, field: Field) -> Field? {
  claim if result is some(corrected) { has_same_underline(field, corrected) }

  composing = try field.composing
  if around(composing, field.text).fits(shown.text, field.text) { return none }
  if keystrokes.find(shown, field) is not none { return none }

  was = try Parts.of(shown)
  now = try Parts.of(field)
  if not is_key_and_correction(was, now) { return none }

  text = field.text[..composing.start] + was.word.text + field.text[composing.end..]
  selection = was.word.selection.shifted(composing.start)
  Field.underlined(text, selection, Span(0, was.word.text.size).shifted(composing.start))
}

// Whether both fields have an underline, with the same text on each side of it.
internal spec fn has_same_underline(field: Field, other: Field) -> Bool {
  field.composing is some(span)
    and around(span, field.text).fits(other.text, field.text)
    and other.composing == around(span, field.text).span_in(other.text)
}

// Whether the underline still has my input, though the text beside it has changed, as in
// `teh <cat|>`, `the <cat|>`.
internal fn keeps_input(old_text: Str, previous: Span, new_text: Str, composing: Span) -> Bool {
  proved require previous.is_in(old_text) and composing.is_in(new_text)

  // An empty underline has nothing to be known by. `im <|>`, `I am <t|>` starts a composition.
  old_input = previous.text_in(old_text)
  new_input = composing.text_in(new_text)
  if old_input.is_empty() { return false }

  // Input that has lost letters may have left them outside: `teh <a|lot>`, `the a <|lot>`.
  added = new_input.strip_prefix(old_input) else return false

  was = Surroundings.of(previous, old_text)
  now = Surroundings.of(composing, new_text)
  side = corrected_side(was, now) else return false
  match side {
    // Input that has grown may have taken letters from that side: `<hel|>o teh`, `<hell|o> the`.
    :after => added.is_empty()
    // It may have grown at its far end, as in `teh <cat|>`, `the <c|ats>`. But not by letters that
    // the corrected side has lost, since then the underline has moved: `teh am <a|>`, `the <am|>`.
    :before => not has_lost_letter(added, was.head, now.head)
      and not joined_words.is_in_grown_input(old_input, new_input, was.head)
  }
}

// The text on each side of an underline.
data Surroundings { head: Str, tail: Str }

fn Surroundings.of(underline: Span, text: Str) -> Surroundings {
  proved require underline.is_in(text)

  Surroundings { head: text[..underline.start], tail: text[underline.end..] }
}

type Side = before | after

// Returns the one side of the underline that may have been corrected.
fn corrected_side(was: Surroundings, now: Surroundings) -> Side? {
  if was.head == now.head { return :after }

  // With a change on each side, nothing shows that the underline is where it was. One edit would
  // have to span the input too, as in `teh <hel|o> teh`, `the <hell|o> the`.
  if was.tail != now.tail { return none }

  // Text that's only added just before the underline is a commit, and this is the next composition,
  // as in `<k|>`, `っ<k|>`.
  if now.head.starts_with(was.head) { none } else { :before }
}

// A field, cut at the two ends of its underline.
data Parts { word: Field, surroundings: Surroundings }

// Returns none unless the selection is in the underline.
fn Parts.of(field: Field) -> Parts? {
  composing = try field.composing
  word = composing.text_in(field.text)
  selection = field.selection.shifted(-composing.start)
  if not selection.is_in(word) { return none }
  Parts {
    word: Field.settled(word, selection),
    surroundings: Surroundings.of(composing, field.text),
  }
}

fn is_key_and_correction(was: Parts, now: Parts) -> Bool {
  if was.word.text.is_empty() or was.word.text == now.word.text { return false }
  key = keystrokes.find(was.word, now.word) else return false
  side = corrected_side(was.surroundings, now.surroundings) else return false
  old_edge = was.edge(key, side)
  new_edge = now.edge(key, side)

  // An underline that lets go of some letters looks like a deletion: `teh <a|lot>`, `the a <|lot>`.
  if may_have_crossed(old_edge, new_edge) { return false }

  // One that takes some in looks like typing: `<hel|>o teh`, `<hell|o> the`.
  if may_have_crossed(new_edge, old_edge) { return false }

  is_at_edge = new_edge.inside.is_empty()
  not (is_at_edge
    and joined_words.is_what_seems_typed(new_edge.keyed, old_edge.outside, new_edge.outside))
}

// The end of the underline that faces the correction, with each text read in that direction.
data Edge {
  // What the key seems to have typed or deleted.
  keyed: Text,
  is_selected: Bool,
  // The rest of the word, up to the edge.
  inside: Text,
  outside: Text,
}

fn Parts.edge(self, key: Splice, side: Side) -> Edge {
  proved require key.span_in(@word.text).is_in(@word.text)

  word = @word.text
  span = key.span_in(word)
  is_before = side == :before
  Edge {
    keyed: if is_before { reversed(span.text_in(word)) } else { span.text_in(word) },
    is_selected: span == @word.selection,
    inside: if is_before { reversed(word[..span.start]) } else { word[span.end..] },
    outside: if is_before { reversed(@surroundings.head) } else { @surroundings.tail },
  }
}

// Whether the other report may have the keyed text too, but outside its underline.
fn may_have_crossed(edge: Edge, other: Edge) -> Bool {
  if edge.keyed.is_empty() { return false }

  // If the word goes on past the underline, and that part has changed, it may hold anything, as in
  // `<t[o]>`, `<t|>k`.
  rest = leading_word(other.outside, is_spaced_except_korean)
  if not rest.is_empty() and rest != leading_word(edge.outside, is_spaced_except_korean) {
    return true
  }

  (_, gained) = difference(edge.outside, other.outside)
  if not have_char_in_common(edge.keyed, gained) { return false }

  // The neighbor is usually a space, and then there's one more of them if a word has crossed.
  neighbor = first_char(edge.outside)
  has_moved = first_char(other.outside) != neighbor
    or other.outside.count(neighbor) > edge.outside.count(neighbor)

  // Several characters may be a word that was corrected as it crossed, as in `some <thing|>`,
  // `something <t|>`.
  nearest = up_to_space(other.outside)
  if not is_one_character(edge.keyed)
      and not edge.is_selected
      and nearest != up_to_space(edge.outside)
      and have_char_in_common(edge.keyed, nearest) {
    return has_moved or other.outside.size - edge.outside.size >= edge.keyed.size
  }

  // The letters up to the edge may now be just outside it: `i <so|>`, `I so <s|>`. In a run of one
  // letter, it may be the last of them that crossed: `今日、<いい|>`, `京、い<い|>`.
  to_edge = edge.keyed + edge.inside
  has_moved
    and (is_first_in(other.outside, to_edge, neighbor)
      or is_first_in(other.outside, to_edge.last_bytes(edge.keyed.size), neighbor))
}

// This isn't a word, since it takes in punctuation too. Leading spaces are skipped.
fn up_to_space(text: Str) -> Str { text.trim_start().cut(' ').0 }

// Whether the text starts with the letters, or has them between a new separator and the old one.
fn is_first_in(text: Str, letters: Str, separator: Str) -> Bool {
  text.starts_with(letters) or text.starts_with(first_char(text) + letters + separator)
}
