// Generated fields, built from a few pieces so that they often repeat and join into characters.

import typist { Field, Span }
import unicode

pub table Piece | text: Str {
  letter        | "a"
  other_letter  | "b"
  space         | " "
  period        | "."
  accent        | "\u{301}"
  half_flag     | "🇩"
  emoji         | "👩"
  joiner        | "\u{200d}"
  carriage      | "\r"
  line_feed     | "\n"
  ideograph     | "今"
}

pub type Pieces = List<Piece> where it.size <= 5

pub fn joined(pieces: [Piece]) -> Text { pieces.map(piece => piece.text).join("") }

// Every selection that starts and ends between code points.
pub fn selections(text: Str) -> List<Span> {
  var spans = List<Span>()
  for start in 0..=text.size {
    for end in start..=text.size {
      if text.is_boundary(start) and text.is_boundary(end) { spans.push(Span(start, end)) }
    }
  }

  spans
}

pub fn picked(text: Str, pick: u8) -> Span {
  spans = selections(text)
  spans[Int(pick) % spans.size]
}

pub fn fields(text: Str) -> List<Field> {
  selections(text).map(selection => Field(text, selection) catch e { panic("{e}") })
}

// Where the text's characters start and end, found by reading it from the start.
pub fn breaks(text: Str) -> List<Int> {
  var offsets: List<Int> = [0], at = 0
  for character in unicode.graphemes(text) {
    at += character.size
    offsets.push(at)
  }

  offsets
}

pub fn code_point_breaks(text: Str) -> List<Int> {
  var offsets = List<Int>()
  for at in 0..=text.size {
    if text.is_boundary(at) { offsets.push(at) }
  }

  offsets
}

// Every text of at most `limit` pieces.
pub fn texts_of(pieces: [Str], limit: Int) -> List<Text> {
  var texts: List<Text> = [""]
  if limit == 0 { return texts }
  for rest in texts_of(pieces, limit - 1) {
    for piece in pieces { texts.push(piece + rest) }
  }

  texts
}

pub fn has_in_order(text: Str, letters: Str) -> Bool {
  wanted = letters.char_list()
  var found = 0
  for char in text.chars {
    if wanted.get(found) == char { found += 1 }
  }

  found == wanted.size
}
