test "a backward selection is put in order" {
  expect Field("hello", Span(4, 1)).selection == Span(1, 4)
}

test "a span that doesn't fit the text is refused" {
  span = each(Span(-1, 0), Span(0, 4), Span.caret(2), Span(Int.min_value(), Int.max_value()))
  expect Field("aé", span) fails BadSpan { .. }
  expect Field("aé", Span.caret(0), composing: span) fails BadSpan { .. }
}

test "a caret may be between a letter and its accent" {
  expect Field("e\u{301}", Span.caret(1)).selection == Span(1, 1)
}

test "a refusal names the span" {
  expect "{BadSpan { span: Span(0, 9) }}".starts_with("0..9 is outside the text")
}
