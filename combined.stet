// Takes apart a report that has both a key in the underlined word and a correction beside it.

import unicode

import ./field { Field, Span }
import ./keystrokes
import ./letters { first_char, has_lost_letter, have_char_in_common, lost_letters, reversed }
import ./splices { Splice, around, difference, is_one_character }
import ./words { is_any_letter, is_spaced_except_korean, leading_word }

// Returns what would have been reported between the correction and the key, or none if the report
// isn't those two things.
internal fn before_key(shown: Field, field: Field) -> Field? {
  claim if result is some(corrected) { has_same_underline(field, corrected) }

  composing = try field.composing
  if around(composing, field.text).fits(shown.text, field.text) { return none }
  if keystrokes.find(shown, field) is not none { return none }

  was = try Parts.of(shown)
  now = try Parts.of(field)
  if not is_key_and_correction(was, now) { return none }

  text = field.text[..composing.start] + was.word.text + field.text[composing.end..]
  selection = was.word.selection.shifted(composing.start)
  Field.underlined(text, selection, Span(0, was.word.text.size).shifted(composing.start))
}

// Whether both fields have an underline, with the same text on each side of it.
internal spec fn has_same_underline(field: Field, other: Field) -> Bool {
  field.composing is some(span)
    and around(span, field.text).fits(other.text, field.text)
    and other.composing == around(span, field.text).span_in(other.text)
}

// A field, cut at the two ends of its underline.
data Parts { head: Str, word: Field, tail: Str }

// Returns none unless the selection is in the underline.
fn Parts.of(field: Field) -> Parts? {
  composing = try field.composing
  word = composing.text_in(field.text)
  selection = field.selection.shifted(-composing.start)
  if not selection.is_in(word) { return none }
  Parts {
    head: field.text[..composing.start],
    word: Field.settled(word, selection),
    tail: field.text[composing.end..],
  }
}

fn is_key_and_correction(was: Parts, now: Parts) -> Bool {
  if was.word.text.is_empty() or was.word.text == now.word.text { return false }
  key = keystrokes.find(was.word, now.word) else return false

  // Text that's only added just before the underline is a commit, and this is the next composition.
  is_before = was.head != now.head
  if is_before and (was.tail != now.tail or now.head.starts_with(was.head)) { return false }

  old_edge = was.edge(key, is_before)
  new_edge = now.edge(key, is_before)

  // An underline that lets go of some letters looks like a deletion, and one that takes some in
  // looks like typing.
  not may_have_crossed(old_edge, new_edge)
    and not may_have_crossed(new_edge, old_edge)
    and not has_joined(old_edge, new_edge)
}

// The end of the underline that faces the correction, with each text read in that direction.
data Edge {
  // What the key seems to have typed or deleted.
  keyed: Text,
  is_selected: Bool,
  // The rest of the word, up to the edge.
  inside: Text,
  outside: Text,
}

fn Parts.edge(self, key: Splice, is_before: Bool) -> Edge {
  proved require key.span_in(@word.text).is_in(@word.text)

  word = @word.text
  span = key.span_in(word)
  Edge {
    keyed: if is_before { reversed(span.text_in(word)) } else { span.text_in(word) },
    is_selected: span == @word.selection,
    inside: if is_before { reversed(word[..span.start]) } else { word[span.end..] },
    outside: if is_before { reversed(@head) } else { @tail },
  }
}

// Whether the other report may have the keyed text too, but outside its underline.
fn may_have_crossed(edge: Edge, other: Edge) -> Bool {
  if edge.keyed.is_empty() { return false }

  // If the word goes on past the underline, and that part has changed, it may hold anything.
  rest = leading_word(other.outside, is_spaced_except_korean)
  if not rest.is_empty() and rest != leading_word(edge.outside, is_spaced_except_korean) {
    return true
  }

  (_, gained) = difference(edge.outside, other.outside)
  if not have_char_in_common(edge.keyed, gained) { return false }

  // The neighbor is usually a space, and then there's one more of them if a word has crossed.
  neighbor = first_char(edge.outside)
  has_moved = first_char(other.outside) != neighbor
    or other.outside.count(neighbor) > edge.outside.count(neighbor)

  // Several characters may be a word that was corrected as it crossed.
  nearest = up_to_space(other.outside)
  if not is_one_character(edge.keyed)
      and not edge.is_selected
      and nearest != up_to_space(edge.outside)
      and have_char_in_common(edge.keyed, nearest) {
    return has_moved or other.outside.size - edge.outside.size >= edge.keyed.size
  }

  // In a run of one letter, it may be the last of them that crossed.
  to_edge = edge.keyed + edge.inside
  has_moved
    and (is_first_in(other.outside, to_edge, neighbor)
      or is_first_in(other.outside, to_edge.last_bytes(edge.keyed.size), neighbor))
}

// Whether what seems typed is the whole of the next word, which a key has joined to this one. A
// shortcut further off may have made up for the space that went, and even for the word.
fn has_joined(was: Edge, now: Edge) -> Bool {
  (neighbor, beyond) = unicode.split_prefix_where(was.outside.trim_start(), is_any_letter)
  is_neighbor = not neighbor.is_empty() and now.keyed == neighbor and now.inside.is_empty()
  if not is_neighbor or now.outside.ends_with(beyond) { return false }

  neighbor != leading_word(now.outside.trim_start(), is_any_letter)
    or has_lost_letter(neighbor, was.outside, now.outside)
    or (not is_one_character(neighbor) and not lost_letters(was.outside, now.outside).is_empty())
}

// This isn't a word, since it takes in punctuation too. Leading spaces are skipped.
fn up_to_space(text: Str) -> Str { text.trim_start().cut(' ').0 }

// Whether the text starts with the letters, or has them between a new separator and the old one.
fn is_first_in(text: Str, letters: Str, separator: Str) -> Bool {
  text.starts_with(letters) or text.starts_with(first_char(text) + letters + separator)
}
