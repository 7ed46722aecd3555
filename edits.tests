fn applied(text: Str, removed: Span, at: Int, inserted: Str) -> Text {
  Edit { label: :other, removed, at, inserted }.apply(text)
}

test applied {
  "cat", Span(1, 2), 1, "oa"    => "coat"
  "cat", Span.caret(3), 3, "s"  => "cats"
  "cat", Span(0, 3), 0, ""      => ""
  "one two", Span(0, 3), 4, "1" => " two1"
}

test "an edit that doesn't fit the text is refused" {
  expect applied("cat", Span(2, 4), 2, "") fails BadSpan { span: Span { start: 2, end: 4 } }
  expect applied("cat", Span(2, 1), 1, "") fails BadSpan { .. }
  expect applied("cat", Span(0, 2), 2, "x") fails BadSpan { span: Span { start: 2, end: 2 } }
  expect applied("é", Span.caret(0), 1, "x") fails BadSpan { .. }
}

test "an edit's positions convert to UTF-16" {
  drag = Edit { label: :drag, removed: Span(0, 4), at: 5, inserted: "😀" }
  expect drag.to_utf16("😀é今")
    == Utf16Edit { label: :drag, removed: Span(0, 2), at: 2, inserted: "😀" }
  expect drag.to_utf16("😀é") fails BadSpan { .. }
}
