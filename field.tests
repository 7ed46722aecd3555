test "a backward selection is put in order" {
  expect Field("hello", Span(4, 1)).selection == Span(1, 4)
}

test "a span that doesn't fit the text is refused" {
  span = each(Span(-1, 0), Span(0, 4), Span.caret(2), Span(Int.min_value(), Int.max_value()))
  expect Field("aé", span) fails BadSpan { .. }
  expect Field("aé", Span.caret(0), composing: span) fails BadSpan { .. }
}

test "a caret may be between a letter and its accent" {
  expect Field("e\u{301}", Span.caret(1)).selection == Span(1, 1)
}

test "a refusal names the span" {
  expect "{BadSpan { span: Span(0, 9) }}".starts_with("0..9 is outside the text")
}

test "UTF-16 positions become bytes" {
  field = Field.from_utf16("é😀今", Span(4, 1), composing: Span(3, 4))
  expect field.selection == Span(2, 9) and field.composing == Span(6, 9)
}

test "a UTF-16 position outside the text or inside a surrogate pair is refused" {
  span = each(Span(-1, 0), Span.caret(2), Span(0, 5), Span(0, Int.max_value()))
  expect Field.from_utf16("é😀今", span) fails BadSpan { .. }
  expect Field.from_utf16("é😀今", Span.caret(0), composing: span) fails BadSpan { .. }
}

test "a UTF-16 position is after the same text as its byte offset" (head: Text, tail: Text) {
  field = Field.from_utf16(head + tail, Span.caret(head.utf16_size()))
  expect field.selection == Span.caret(head.size)
}
