// Recognizes selected text that was dragged somewhere else. Reporting that as one replacement
// would rewrite everything that it passed over.

import ./edits { Edit, without }
import ./field { Field, Span, is_in_range }
import ./splices { splits_nothing }

internal fn find(old_field: Field, new_field: Field) -> Edit? {
  claim if result is some(drag) { drag.turns(old_field.text, new_field.text) }
  claim if result is some(drag) { drag.keeps_characters_whole(old_field.text, new_field.text) }

  dragged = old_field.selected()
  if dragged.is_empty() { return none }

  for landing in landings(dragged.size, new_field.selection) {
    if new_field.text.slice(landing.start, landing.end) != dragged { continue }
    if drag_to(landing, old_field, new_field) is some(drag) { return drag }
  }

  none
}

// Dropped text stays selected on most platforms, and has the caret after it on the rest. Either may
// take in a space that the text gained.
fn landings(size: Size, now: Span) -> List<Span> {
  proved require is_in_range(now)

  if now.is_empty() {
    return [Span(now.end - size, now.end), Span(now.end - size - 1, now.end - 1)]
  }

  [now, Span(now.start + 1, now.end), Span(now.start, now.end - 1)]
}

fn drag_to(landing: Span, old_field: Field, new_field: Field) -> Edit? {
  proved require landing.is_in(new_field.text)
  claim if result is some(drag) { drag.turns(old_field.text, new_field.text) }
  claim if result is some(drag) { drag.keeps_characters_whole(old_field.text, new_field.text) }

  old_text = old_field.text
  new_text = new_field.text
  for removed in with_a_space(old_field.selection, old_text) {
    for added in with_a_space(landing, new_text) {
      if not added.covers(new_field.selection) { continue }
      if not is_move(old_text, removed, new_text, added) { continue }

      // If the selection only passed spaces, then it's the spaces that changed.
      is_exact = removed == old_field.selection and added == landing
      if is_exact or not passed_over(removed, added.start).text_in(old_text).is_blank() {
        return Edit { label: :drag, removed, at: added.start, inserted: added.text_in(new_text) }
      }
    }
  }

  none
}

// Many platforms take a space away with a dragged word, and add one where it lands.
fn with_a_space(span: Span, text: Str) -> List<Span> {
  proved require span.is_in(text)
  claim every each_span in result { each_span.is_in(text) }

  var spans: List<Span> = [span]
  if text.slice(span.end, span.end + 1) == " " { spans.push(Span(span.start, span.end + 1)) }
  if text.slice(span.start - 1, span.start) == " " { spans.push(Span(span.start - 1, span.end)) }
  spans
}

// Whether the texts are the same apart from the two spans, which are in different places, and no
// character is split where the text leaves or where it lands.
fn is_move(old_text: Str, removed: Span, new_text: Str, added: Span) -> Bool {
  proved require removed.is_in(old_text) and added.is_in(new_text)

  removed.start != added.start
    and without(old_text, removed) == without(new_text, added)
    and splits_nothing(old_text, removed)
    and splits_nothing(new_text, added)
    and splits_nothing(old_text, passed_over(removed, added.start))
    and splits_nothing(new_text, passed_over(added, removed.start))
}

// The text between a span and the place that it moves to, which is counted without the span.
fn passed_over(span: Span, to: Int) -> Span {
  proved require is_in_range(span) and Size.of(to) is not none

  if to < span.start { Span(to, span.start) } else { Span(span.end, to + (span.end - span.start)) }
}
