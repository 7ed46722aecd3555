// What a platform reports about a text field at one moment.

// A stretch of text, from `start` up to but not including `end`. An empty one is a caret.
pub data Span { start: Int, end: Int }

pub fn Span.new(start: Int, end: Int) -> Span { Span { start, end } }

pub fn Span.caret(at: Int) -> Span { Span { start: at, end: at } }

pub fn Span.is_empty(self) -> Bool { @start == @end }

internal fn Span.covers(self, other: Span) -> Bool { @start <= other.start and other.end <= @end }

internal fn Span.text_in(self, text: Str) -> Str {
  proved require @is_in(text)

  text[@start..@end]
}

internal fn Span.is_in(self, text: Str) -> Bool {
  0 <= @start <= @end <= text.size and text.is_boundary(@start) and text.is_boundary(@end)
}

// A span reached outside its text, or one of its ends was in the middle of a code point.
pub data BadSpan { span: Span }

BadSpan is Shown {
  fn text(self) -> Text {
    "{@span.start}..{@span.end} is outside the text, or ends in the middle of a code point"
  }
}

// A field's text and selection, and the part of the text that a keyboard is still composing, which
// is usually underlined. Positions count UTF-8 bytes.
pub type Field {
  pub readonly text: Text,
  pub readonly selection: Span,
  pub readonly composing: Span?,
} where selection.is_in(text) and (composing is not some(span) or span.is_in(text))

// A span's ends may come in either order, as they do when someone selects backward.
pub fn Field.new(take text: Text, selection: Span, composing: Span? = none) -> Field fails BadSpan {
  checked_selection = checked(selection, text)
  checked_composing = if composing is some(span) { checked(span, text) } else { none }
  Field { text, selection: checked_selection, composing: checked_composing }
}

// Takes positions that count UTF-16 code units, as they do in a browser, on Android and on iOS.
pub fn Field.from_utf16(take text: Text, selection: Span, composing: Span? = none) -> Field
    fails BadSpan {
  selection_in_bytes = in_bytes(selection, text)
  composing_in_bytes = if composing is some(span) { in_bytes(span, text) } else { none }
  Field(text, selection_in_bytes, composing_in_bytes)
}

// Makes a field with nothing being composed, from a selection that's known to fit.
internal fn Field.settled(take text: Text, selection: Span) -> Field {
  proved require selection.is_in(text)

  Field { text, selection, composing: none }
}

internal fn Field.selected(self) -> Str { @selection.text_in(@text) }

// A position is allowed between the code points of one character, since keyboards for Indic
// scripts put the caret there.
fn checked(span: Span, text: Str) -> Span fails BadSpan {
  ordered = Span(min(span.start, span.end), max(span.start, span.end))
  if not ordered.is_in(text) { fail BadSpan { span } }
  ordered
}

fn in_bytes(span: Span, text: Str) -> Span fails BadSpan {
  start = byte_offset(text, span.start) else fail BadSpan { span }
  end = byte_offset(text, span.end) else fail BadSpan { span }
  Span(start, end)
}

// Returns none for a position outside the text, or between the halves of a surrogate pair.
fn byte_offset(text: Str, units: Int) -> Int? {
  var rest = text, units_left = units
  while units_left > 0 {
    char = try rest.next_char()
    units_left -= if Int(char) > 0xffff { 2 } else { 1 }
  }

  if units_left == 0 { text.size - rest.size } else { none }
}
