// An underline that holds no input says nothing about an edit, so a tracker has to give just what
// `infer` does without it.

import typist { Edit, Field, Span, Tracker }

import ./samples { fields, selections, texts_of }

fn underlined(field: Field, span: Span?) -> Field { Field(field.text, field.selection, span) }

fn edits_of(states: [Field]) -> List<Edit> {
  var tracker = Tracker(states[0])
  states[1..].filter_map(state => tracker.update(state))
}

// The field with its selection dragged to each other place, where it stays selected.
fn drops(field: Field) -> List<Field> {
  Span { start, end } = field.selection
  dragged = field.text[start..end]
  rest = field.text[..start] + field.text[end..]
  List
    .filled_by(rest.size + 1, at => at)
    .filter(at => at != start)
    .map(at => Field(rest[..at] + dragged + rest[at..], Span(at, at + dragged.size)))
}

test "a drag is found, whatever is underlined before and after it" {
  for start in fields("abc d") {
    if start.selection.is_empty() { continue }
    for dropped in drops(start) {
      drag = typist.infer(start, dropped) else panic("the letters all differ")
      expect drag.label == :drag
      befores: List<Span?> = [none, start.selection, Span(0, start.text.size)]
      for before in befores {
        for after in selections(dropped.text) {
          expect edits_of([underlined(start, before), underlined(dropped, after), dropped])
            == [drag]
        }

        expect edits_of([underlined(start, before), dropped]) == [drag]
      }
    }
  }
}

test "a change that's clear of an underlined selection is found as if that weren't underlined" {
  is_before = each(true, false)
  others = texts_of(["a", " "], 3)
  for old_other in others {
    old_text = if is_before { "{old_other}-x" } else { "x-{old_other}" }
    word = if is_before { Span(old_text.size - 1, old_text.size) } else { Span(0, 1) }
    start = Field(old_text, word)
    for new_other in others {
      for changed in fields(if is_before { "{new_other}-x" } else { "x-{new_other}" }) {
        var tracker = Tracker(underlined(start, word))
        expect tracker.update(changed) == typist.infer(start, changed)
      }
    }
  }
}

test "so is a change right beside it, on either side or both, if the word stays selected" {
  set_time_limit(120s)
  word = each("x", "a", "a a", "今日")
  sides = texts_of(["a", " "], 2)
  for (old_head, old_tail) in [("", ""), ("a ", " a"), ("a", "a")] {
    start = with_selected(old_head, word, old_tail)
    for head in sides {
      for tail in sides {
        changed = with_selected(head, word, tail)
        expected = typist.infer(start, changed)
        var tracker = Tracker(underlined(start, start.selection))
        expect tracker.update(changed) == expected

        // The underline may stay, unless it then covers all that changed, and so may be new input.
        if start.text.strip_prefix(head)?.ends_with(tail) == true { continue }
        tracker = Tracker(underlined(start, start.selection))
        expect tracker.update(underlined(changed, changed.selection)) == expected
      }
    }
  }
}

fn with_selected(head: Str, word: Str, tail: Str) -> Field {
  Field(head + word + tail, Span(head.size, head.size + word.size))
}
