// Reports that change text outside their underline. That much is committed, and the rest goes on
// being composed.

import ./edits { without }
import ./field { Field, Span }
import ./inference { infer }
import ./letters {
  has_lost_letter, have_char_in_common, is_like_lost_word, last_character, lost_letters,
}
import ./my_word { Verdict }
import ./rewritten { Place, takes_from_old_word }
import ./splices { around, difference, is_one_character }
import ./touched { Touched }
import ./words { is_spaced_except_korean, is_word }

// Takes out whatever is both new and being composed. The rest of that span was there before.
// `previous` is the last report's underline.
internal fn without_new_text(
  committed: Field,
  shown: Str,
  previous: Span?,
  field: Field,
  composing: Span,
  touched: Touched?,
  verdict: Verdict?,
) -> Field {
  proved require composing.is_in(field.text)
  proved require (previous else committed.selection).is_in(shown)

  change = infer(committed, field) else return field
  stretch = touched?.in_place_of(change, committed, field)
  if (stretch is none and change.label == :drag) or verdict == :commit { return field }
  if verdict == :wait { return without_input(composing, field.text) }

  // The rest is for reports that the rule about my word doesn't settle.
  changed = stretch else around(change.removed, committed.text)
  removed = changed.span_in(committed.text)
  added = changed.span_in(field.text)
  start = max(composing.start, added.start)
  end = min(composing.end, added.end)
  if start >= end { return field }

  overlap = Span(start, end)
  settled = without_input(overlap, field.text)
  if not have_char_in_common(removed.text_in(committed.text), overlap.text_in(field.text)) {
    return settled
  }

  // An edit that covers a whole word or several places removes some text just to put it back.
  // Reporting input early is better than deleting that. Selected text really is replaced.
  under = previous.map(span => around(span, shown).span_in(committed.text))
  replaces_selection = committed.selection == removed or committed.selection == under
  if not replaces_selection and was_shown(composing, field.text, shown) { return field }

  // A key or a second correction may have disguised the old text, so go by what would be missing.
  keeps_selection = not replaces_selection and committed.selected() == field.selected()
  kept = without(committed.text, if keeps_selection { Span.caret(0) } else { committed.selection })
  may_lose_text = may_be_old(overlap, composing, field.text, kept)
    and may_be_old(overlap, composing, field.text, shown)
    and not follows_respelling(overlap, field.text, shown)
  if may_lose_text { return field }

  // A correction of another word may have made up for what would be missing.
  var worked: List<Place> = [Place { text: kept, span: Span.caret(committed.selection.start) }]
  if under is some(piece) and piece.is_in(kept) and committed.selection.is_empty() {
    worked.push(Place { text: kept, span: piece })
  }

  last = Place { text: shown, span: previous else committed.selection }
  if takes_from_old_word(overlap, composing, field, worked, last) { field } else { settled }
}

fn without_input(input: Span, text: Str) -> Field {
  proved require input.is_in(text)

  Field.settled(without(text, input), Span.caret(input.start))
}

// Whether the new text would be short of some of the old without the span, which is part of `word`.
fn may_be_old(span: Span, word: Span, new_text: Str, old_text: Str) -> Bool {
  proved require span.is_in(new_text) and word.is_in(new_text)

  input = span.text_in(new_text)
  rest = without(new_text, span)
  (taken, put) = difference(old_text, rest)
  if has_lost_letter(input, taken, put) { return true }

  is_next_word = span == word and is_word(taken.trim_end(), is_spaced_except_korean)
  if is_next_word or not have_char_in_common(taken, input) { return false }

  // A correction of another word may happen to supply the same letters, so compare words too. If
  // both sides have changed, then not even the same word on one of them accounts for the old one.
  is_one_side =
    old_text.starts_with(new_text[..word.start]) or old_text.ends_with(new_text[word.end..])
  is_like_lost_word(word.text_in(new_text), old_text, if is_one_side { rest } else { "" })
}

// Whether the span is new input after a respelled word. The respelling may have dropped one of the
// input's letters, as it does from `whiat` to `what i`.
fn follows_respelling(span: Span, new_text: Str, old_text: Str) -> Bool {
  proved require span.is_in(new_text)

  input = span.text_in(new_text)
  old_head = old_text.strip_suffix(new_text[span.end..]) else return false
  (taken, put) = difference(old_head, new_text[..span.start])
  may_be_split =
    (put.is_blank() and not put.is_empty()) or have_char_in_common(last_character(old_head), input)
  is_word(taken.trim_end(), is_spaced_except_korean)
    and not may_be_split
    and (is_one_character(input) or lost_letters(taken, put).size <= 1)
}

// Whether the span was in the old text too, with all that's on one side of it.
fn was_shown(span: Span, new_text: Str, old_text: Str) -> Bool {
  proved require span.is_in(new_text)

  head = old_text.common_prefix(new_text).size
  tail = old_text.common_suffix(new_text).size

  // A respelling that makes room for new input may end in the same letter, as `teh` and `the h` do.
  is_respelled = head + tail < old_text.size
  if is_respelled and new_text.size - old_text.size >= span.end - span.start { return false }

  span.end <= head or new_text.size - tail <= span.start
}
