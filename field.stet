// What a platform reports about a text field at one moment.

part proofs/field

// A stretch of text, from `start` up to but not including `end`. An empty one is a caret.
pub data Span { start: Int, end: Int }

pub fn Span.new(start: Int, end: Int) -> Span { Span { start, end } }

pub fn Span.caret(at: Int) -> Span { Span { start: at, end: at } }

pub fn Span.is_empty(self) -> Bool { @start == @end }

internal fn Span.covers(self, other: Span) -> Bool { @start <= other.start and other.end <= @end }

internal fn Span.touches(self, other: Span) -> Bool { @start <= other.end and other.start <= @end }

// Whether a change to this span would remove some of the other's text, or put text inside it.
internal fn Span.cuts_into(self, other: Span) -> Bool {
  not other.is_empty() and @start < other.end and other.start < @end
}

internal fn Span.shifted(self, shift: Int) -> Span {
  proved require Size.of(@start) is not none and Size.of(@end) is not none
  proved require -(1 << 56) <= shift <= 1 << 56

  Span(@start + shift, @end + shift)
}

internal fn Span.text_in(self, text: Str) -> Str {
  proved require @is_in(text)

  text[@start..@end]
}

internal fn Span.is_in(self, text: Str) -> Bool {
  0 <= @start <= @end <= text.size and text.is_boundary(@start) and text.is_boundary(@end)
}

internal fn is_in_range(span: Span) -> Bool {
  0 <= span.start <= span.end and Size.of(span.end) is not none
}

// A span reached outside its text, or one of its ends was in the middle of a code point.
pub data BadSpan { span: Span }

BadSpan is Shown {
  fn text(self) -> Text {
    "{@span.start}..{@span.end} is outside the text, or ends in the middle of a code point"
  }
}

// A field's text and selection, and the part of the text that a keyboard is still composing, which
// is usually underlined. Positions count UTF-8 bytes.
pub type Field {
  pub readonly text: Text,
  pub readonly selection: Span,
  pub readonly composing: Span?,
} where selection.is_in(text) and (composing is not some(span) or span.is_in(text))

// A span's ends may come in either order, as they do when someone selects backward.
pub fn Field.new(take text: Text, selection: Span, composing: Span? = none) -> Field fails BadSpan {
  claim succeeds
    == (ordered(selection).is_in(old text)
      and (composing is not some(span) or ordered(span).is_in(old text)))
  claim if succeeds {
    result.text == old text and result.selection == ordered(selection)
  }

  claim if succeeds { result.composing == composing.map(span => ordered(span)) }

  checked_selection = checked(selection, text)
  checked_composing = if composing is some(span) { checked(span, text) } else { none }
  Field { text, selection: checked_selection, composing: checked_composing }
}

// Takes positions that count UTF-16 code units, as they do in a browser, on Android and on iOS.
pub fn Field.from_utf16(take text: Text, selection: Span, composing: Span? = none) -> Field
    fails BadSpan {
  claim succeeds
    == (fits_utf16(selection, old text)
      and (composing is not some(span) or fits_utf16(span, old text)))
  claim if succeeds {
    result.text == old text and is_same_span(result.selection, selection, old text)
  }

  claim if succeeds { (result.composing is none) == (composing is none) }
  claim if succeeds and composing is some(units) and result.composing is some(bytes) {
    is_same_span(bytes, units, old text)
  }

  claim never panics
  claim terminates

  proof units_keep_order(text)
  selection_in_bytes = in_bytes(selection, text)
  composing_in_bytes = if composing is some(span) { in_bytes(span, text) } else { none }
  Field(text, selection_in_bytes, composing_in_bytes)
}

// A Field whose positions count UTF-16 code units.
pub data Utf16Field { text: Text, selection: Span, composing: Span? }

pub fn Field.to_utf16(self) -> Utf16Field {
  claim result.text == @text and counts_units_of(result.selection, @selection, @text)
  claim (result.composing is none) == (@composing is none)
  claim if result.composing is some(units) and @composing is some(bytes) {
    counts_units_of(units, bytes, @text)
  }

  claim never panics
  claim terminates

  composing = if @composing is some(span) { in_units(span, @text) } else { none }
  Utf16Field { text: @text, selection: in_units(@selection, @text), composing }
}

// Makes a field with nothing being composed, from a selection that's known to fit.
internal fn Field.settled(take text: Text, selection: Span) -> Field {
  proved require selection.is_in(text)

  Field { text, selection, composing: none }
}

internal fn Field.underlined(take text: Text, selection: Span, composing: Span) -> Field {
  proved require selection.is_in(text) and composing.is_in(text)

  Field { text, selection, composing }
}

internal fn Field.selected(self) -> Str { @selection.text_in(@text) }

// A position is allowed between the code points of one character, since keyboards for Indic
// scripts put the caret there.
fn checked(span: Span, text: Str) -> Span fails BadSpan {
  forward = Span(min(span.start, span.end), max(span.start, span.end))
  if not forward.is_in(text) { fail BadSpan { span } }
  forward
}

internal fn in_units(span: Span, text: Str) -> Span {
  proved require span.is_in(text)

  Span(text[..span.start].utf16_size(), text[..span.end].utf16_size())
}

internal fn in_bytes(span: Span, text: Str) -> Span fails BadSpan {
  start = byte_offset(text, span.start) else fail BadSpan { span }
  end = byte_offset(text, span.end) else fail BadSpan { span }
  Span(start, end)
}

// Returns none for a position outside the text, or between the halves of a surrogate pair.
fn byte_offset(text: Str, units: Int) -> Int? {
  claim if result is some(at) { is_same_place(at, units, text) }
  claim every at in 0..=text.size {
    if is_same_place(at, units, text) { result == at }
  }

  proof units_keep_order(text)
  var rest = text, units_left = units
  while units_left > 0 {
    invariant rest.size <= text.size and rest.bytes == text.bytes[text.size - rest.size..]
    invariant is_same_place(text.size - rest.size, units - units_left, text)
    invariant every at in 0..text.size - rest.size { not is_same_place(at, units, text) }

    proof if rest.size > 0 { units_of_next_code_point(text, text.size - rest.size) }
    char = try rest.next_char()
    units_left -= if Int(char) > 0xffff { 2 } else { 1 }
  }

  if units_left == 0 { text.size - rest.size } else { none }
}

spec fn ordered(span: Span) -> Span {
  if span.start <= span.end { span } else { Span { start: span.end, end: span.start } }
}

internal spec fn units_before(at: Int, text: Str) -> Int {
  require 0 <= at <= text.size

  utf16_of_utf8(text.bytes[..at]).size
}

// Whether the text's first `bytes` bytes are whole code points, which take `units` units in UTF-16.
internal spec fn is_same_place(bytes: Int, units: Int, text: Str) -> Bool {
  text.is_boundary(bytes) and units_before(bytes, text) == units
}

internal spec fn counts_units_of(units: Span, bytes: Span, text: Str) -> Bool {
  is_same_place(bytes.start, units.start, text) and is_same_place(bytes.end, units.end, text)
}

spec fn is_same_span(bytes: Span, units: Span, text: Str) -> Bool {
  is_same_place(bytes.start, ordered(units).start, text)
    and is_same_place(bytes.end, ordered(units).end, text)
}

spec fn fits_utf16(span: Span, text: Str) -> Bool {
  (any at in 0..=text.size { is_same_place(at, span.start, text) })
    and (any at in 0..=text.size { is_same_place(at, span.end, text) })
}
