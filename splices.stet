// The ways to turn one text into another by replacing a single stretch of it.

import unicode

import ./field { Span }

// Keeps the first `head` bytes and the last `tail` bytes of a text, and replaces what's between.
internal data Splice { head: Size, tail: Size }

// The splice that replaces just this span of the text.
internal fn around(span: Span, text: Str) -> Splice {
  proved require span.is_in(text)

  Splice { head: span.start, tail: text.size - span.end }
}

// Whether the splice turns the old text into the new.
internal fn Splice.fits(self, old_text: Str, new_text: Str) -> Bool {
  @head + @tail <= min(old_text.size, new_text.size)
    and old_text.bytes[..@head] == new_text.bytes[..@head]
    and old_text.bytes[old_text.size - @tail..] == new_text.bytes[new_text.size - @tail..]
}

// Returns what's removed if it's given the old text, and what's inserted if it's given the new.
internal fn Splice.span_in(self, text: Str) -> Span { Span(@head, text.size - @tail) }

// Whether the splice splits no character in either text.
internal fn Splice.is_whole(self, old_text: Str, new_text: Str) -> Bool {
  splits_nothing(old_text, @span_in(old_text)) and splits_nothing(new_text, @span_in(new_text))
}

internal spec fn Splice.fits_whole(self, old_text: Str, new_text: Str) -> Bool {
  @fits(old_text, new_text) and @is_whole(old_text, new_text)
}

// Returns the least that has to be replaced for the splice to split no character in either text.
internal fn Splice.with_whole_characters(self, old_text: Str, new_text: Str) -> Splice {
  proved require @fits(old_text, new_text)
  claim result.fits_whole(old_text, new_text)
  claim if @is_whole(old_text, new_text) { result == self }

  Splice {
    head: whole_head(old_text, new_text, @head),
    tail: whole_tail(old_text, new_text, @tail),
  }
}

// The earliest and the latest of the smallest splices. They differ if text was only added or only
// removed, in a place where it repeats. The splice can then slide anywhere between the two.
internal data Smallest { earliest: Splice, latest: Splice }

// Returns the one that starts as near to `head` as it can.
internal fn Smallest.slid_to(self, head: Int) -> Splice {
  proved require @earliest.head <= @latest.head and Size.of(@latest.head + @latest.tail) is not none

  start = head.clamp(@earliest.head, @latest.head)
  Splice { head: start, tail: @latest.head + @latest.tail - start }
}

// Returns the first that starts at `head` or later and splits no character, or else the latest.
internal fn Smallest.whole_from(self, head: Int, old_text: Str, new_text: Str) -> Splice {
  proved require self == smallest(old_text, new_text)
  claim result.fits(old_text, new_text)

  tail = whole_tail(old_text, new_text, @slid_to(head).tail)
  @slid_to(@latest.head + @latest.tail - tail)
}

internal fn smallest(old_text: Str, new_text: Str) -> Smallest {
  claim result.earliest.fits(old_text, new_text) and result.latest.fits(old_text, new_text)

  head = whole_head(old_text, new_text, old_text.common_prefix(new_text).size)
  tail = whole_tail(old_text, new_text, old_text.common_suffix(new_text).size)
  shorter = min(old_text.size, new_text.size)
  Smallest {
    earliest: Splice { head: min(head, shorter - tail), tail },
    latest: Splice { head, tail: min(tail, shorter - head) },
  }
}

// Returns what a smallest splice takes out of the old text, and what it puts in.
internal fn difference(old_text: Str, new_text: Str) -> (Str, Str) {
  splice = smallest(old_text, new_text).latest.with_whole_characters(old_text, new_text)
  (splice.span_in(old_text).text_in(old_text), splice.span_in(new_text).text_in(new_text))
}

internal fn splits_nothing(text: Str, span: Span) -> Bool {
  is_between_characters(text, span.start) and is_between_characters(text, span.end)
}

// Whether `at` is an end of the text, or is between two of the characters that a person sees.
internal fn is_between_characters(text: Str, at: Int) -> Bool {
  unicode.grapheme_start(text, at) == at
}

internal fn is_one_character(text: Str) -> Bool {
  not text.is_empty() and unicode.first_graphemes(text, 1).size == text.size
}

fn whole_head(old_text: Str, new_text: Str, limit: Size) -> Size {
  claim result <= limit
  claim is_between_characters(old_text, result) and is_between_characters(new_text, result)
  claim if is_between_characters(old_text, limit) and is_between_characters(new_text, limit) {
    result == limit
  }

  var head = limit
  while not (is_between_characters(old_text, head) and is_between_characters(new_text, head)) {
    head = min(unicode.grapheme_start(old_text, head), unicode.grapheme_start(new_text, head))
  }

  head
}

fn whole_tail(old_text: Str, new_text: Str, limit: Size) -> Size {
  claim result <= limit
  claim is_between_characters(old_text, old_text.size - result)
  claim is_between_characters(new_text, new_text.size - result)
  claim if is_between_characters(old_text, old_text.size - limit)
      and is_between_characters(new_text, new_text.size - limit) {
    result == limit
  }

  var tail = limit
  while not (is_between_characters(old_text, old_text.size - tail)
      and is_between_characters(new_text, new_text.size - tail)) {
    tail = shorter_tail(old_text, new_text, tail)
  }

  tail
}

// Walks both texts forward until their characters line up. Half a flag pairs up all the flags
// after it differently, and testing each position of such a run would take quadratic time.
fn shorter_tail(old_text: Str, new_text: Str, tail: Size) -> Size {
  proved require tail > 0
  claim result < tail

  var old_characters = characters_from(old_text, old_text.size - tail)
  var new_characters = characters_from(new_text, new_text.size - tail)

  // Each pass reads at least a byte, so both texts are used up by the last, and line up there.
  for _ in 0..old_characters.rest.size + new_characters.rest.size {
    old_rest = old_characters.rest.size
    new_rest = new_characters.rest.size
    if old_rest == new_rest and old_rest < tail { return old_rest }
    _ = if old_rest >= new_rest { old_characters.next() } else { new_characters.next() }
  }

  0
}

fn characters_from(text: Str, at: Int) -> unicode.Graphemes {
  unicode.graphemes(text[unicode.grapheme_start(text, at)..])
}
