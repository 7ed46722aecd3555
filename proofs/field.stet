// Lemmas about how UTF-16 positions follow byte positions.

part of field

proof fn units_of_next_code_point(text: Str, at: Int) {
  require text.is_boundary(at) and at < text.size

  spec rest = text.bytes[at..]
  spec end = at + utf8_width(rest[0])
  claim utf8_whole(rest, 0) and text.is_boundary(end)
  claim units_before(end, text)
    == units_before(at, text) + if utf8_point(rest, 0) > 0xffff { 2 } else { 1 }
  claim every inside in at + 1..end { not text.is_boundary(inside) }

  utf8_chars_cut(text.bytes, at)
  utf8_rest(rest)
  spec point = text.bytes[at..end]
  utf16_join(text.bytes[..at], point)
  prove text.bytes[..end] == text.bytes[..at] + point
  prove utf8_whole(point, 0) and utf8_point(point, 0) == utf8_point(rest, 0)
  prove utf16_of_utf8(point) == utf16_of(utf8_point(point, 0)) by { unfold utf16_of_utf8(point) 2 }
}

proof fn units_grow(text: Str, start: Int, end: Int) {
  require text.is_boundary(start) and text.is_boundary(end) and start < end
  claim units_before(start, text) < units_before(end, text)

  spec between = text.bytes[start..end]
  utf8_chars_cut(text.bytes, start)
  utf8_part(text.bytes, start, end)
  utf8_rest(between)
  utf16_join(text.bytes[..start], between)
  prove text.bytes[..end] == text.bytes[..start] + between
  prove utf16_of_utf8(between).size > 0 by { unfold utf16_of_utf8(between) 1 }
}

proof fn units_keep_order(text: Str) {
  claim every start in 0..=text.size {
    every end in start + 1..=text.size {
      if text.is_boundary(start) and text.is_boundary(end) {
        units_before(start, text) < units_before(end, text)
      }
    }
  } by {
    if text.is_boundary(start) and text.is_boundary(end) { units_grow(text, start, end) }
  }
}
