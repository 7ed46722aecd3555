// A simple model of keys and taps, which shares no code with the package.

import typist { Field, Span }

import ./samples { code_point_breaks, picked }

pub fn shifted(span: Span, shift: Int) -> Span { Span(span.start + shift, span.end + shift) }

pub fn spliced(text: Str, removed: Span, inserted: Str) -> Text {
  text[..removed.start] + inserted + text[removed.end..]
}

pub type Key = insert(Text) | backspace | forward_delete

// Some text that I'm typing in, and the selection within it.
pub data Word { text: Text, selection: Span }

// Returns what the key would remove and insert. At a caret it deletes one code point, if it can.
pub fn Word.effect_of(self, key: Key) -> (Span, Text) {
  Span { start, end } = @selection
  stops = if start == end { code_point_breaks(@text) } else { List<Int>() }
  match key {
    :insert(text) => (@selection, text)
    :backspace => (Span(stops.last_where(at => at < start) else start, end), "")
    :forward_delete => (Span(start, stops.first_where(at => at > end) else end), "")
  }
}

pub fn Word.pressed(self, key: Key) -> Word {
  (removed, inserted) = @effect_of(key)
  @replaced(removed, inserted)
}

pub fn Word.replaced(self, removed: Span, inserted: Str) -> Word {
  Word {
    text: spliced(@text, removed, inserted),
    selection: Span.caret(removed.start + inserted.size),
  }
}

pub fn Word.tapped(self, pick: u8) -> Word { Word { text: @text, selection: picked(@text, pick) } }

// Returns the field that has this word underlined, between the two texts.
pub fn Word.between(self, head: Str, tail: Str) -> Field {
  @with_underline(Span(0, @text.size), head, tail)
}

// The underline counts from the start of the word.
pub fn Word.with_underline(self, underline: Span?, head: Str, tail: Str) -> Field {
  Field(
    head + @text + tail,
    shifted(@selection, head.size),
    underline.map(span => shifted(span, head.size)),
  )
}
