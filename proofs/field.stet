// Lemmas about how UTF-16 positions follow byte positions.

part of field

proof fn units_of_next_code_point(text: Str, at: Int) {
  require text.is_boundary(at) and at < text.size

  spec rest = text.bytes[at..]
  spec end = at + utf8_width(rest[0])
  claim utf8_whole(rest, 0) and text.is_boundary(end)
  claim units_before(end, text)
    == units_before(at, text) + if utf8_point(rest, 0) > 0xffff { 2 } else { 1 }
  claim every inside in at + 1..end { not text.is_boundary(inside) }

  spec point = text.bytes[at..end]
  utf16_join(text.bytes[..at], point)
}

proof fn units_grow(text: Str, start: Int, end: Int) {
  require text.is_boundary(start) and text.is_boundary(end) and start < end
  claim units_before(start, text) < units_before(end, text)

  spec between = text.bytes[start..end]
  utf16_join(text.bytes[..start], between)
}

proof fn units_keep_order(text: Str) {
  claim every start in 0..=text.size {
    every end in start + 1..=text.size {
      if text.is_boundary(start) and text.is_boundary(end) {
        units_before(start, text) < units_before(end, text)
      }
    }
  } by {
    if text.is_boundary(start) and text.is_boundary(end) { units_grow(text, start, end) }
  }
}
