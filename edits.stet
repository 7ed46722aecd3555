// The answer that the package gives: what was taken out of a text, and what was put in.

import unicode

import ./field { BadSpan, Span, in_bytes, in_units, is_same_place }

// What the person most likely did.
pub type Label =
  // One character went in at the caret, or over the selection.
  | typing
  // Several characters went in at the caret. Dictation and accepted suggestions look the same.
  | paste
  // Several characters took the place of the selection.
  | replacement
  // Text just before the caret was removed.
  | backspace
  // Text just after the caret was removed.
  | forward_delete
  // The selection was removed, or text on both sides of the caret.
  | deletion
  // A word was rewritten, as autocorrection does, or the punctuation by the caret was tidied.
  | correction
  // The selected text was moved. Only this edit inserts somewhere other than where it removes.
  | drag
  // A composing keyboard committed its input.
  | composition
  // The text changed in a way that the selections don't explain, as it does on an undo.
  | other

// To apply an edit, delete `removed` from the old text, and then insert `inserted` at `at`. So `at`
// is also where the inserted text starts in the new text. Positions count UTF-8 bytes.
pub data Edit { label: Label, removed: Span, at: Int, inserted: Text }

// Returns the text after the edit. It fails if the edit's positions don't fit this text.
pub fn Edit.apply(self, text: Str) -> Text fails BadSpan {
  claim every new_text: Text {
    if @turns(text, new_text) { succeeds and result == new_text }
  }

  claim never panics
  claim terminates

  var edited = @after_removal(text)
  edited.insert(@at, @inserted)
  edited
}

// An Edit whose positions count UTF-16 code units.
pub data Utf16Edit { label: Label, removed: Span, at: Int, inserted: Text }

// Takes the text from before the edit. It fails if the edit's positions don't fit that text.
pub fn Edit.to_utf16(self, text: Str) -> Utf16Edit fails BadSpan {
  claim if succeeds { result.label == @label and result.inserted == @inserted }
  claim if succeeds {
    is_same_place(@removed.start, result.removed.start, text)
      and is_same_place(@removed.end, result.removed.end, text)
  }

  claim every new_text: Text {
    if @turns(text, new_text) { succeeds and is_same_place(@at, result.at, new_text) }
  }

  claim never panics
  claim terminates

  rest = @after_removal(text)
  Utf16Edit {
    label: @label,
    removed: in_units(@removed, text),
    at: rest[..@at].utf16_size(),
    inserted: @inserted,
  }
}

// Takes the text from before the edit. It fails if the edit's positions don't fit that text.
internal fn Utf16Edit.to_utf8(self, text: Str) -> Edit fails BadSpan {
  claim if succeeds { result.fits(text) and result.to_utf16(text) == self }

  removed = in_bytes(@removed, text)
  if removed.end < removed.start { fail BadSpan { span: @removed } }
  at = in_bytes(Span.caret(@at), without(text, removed)).start
  Edit { label: @label, removed, at, inserted: @inserted }
}

internal fn Edit.after_removal(self, text: Str) -> Text fails BadSpan {
  if not @removed.is_in(text) { fail BadSpan { span: @removed } }
  rest = without(text, @removed)
  if not rest.is_boundary(@at) { fail BadSpan { span: Span.caret(@at) } }
  rest
}

internal fn without(text: Str, span: Span) -> Text {
  proved require span.is_in(text)

  text[..span.start] + text[span.end..]
}

// Whether the edit's positions are in the text, and between its code points.
pub spec fn Edit.fits(self, text: Str) -> Bool {
  @removed.is_in(text)
    and if @at <= @removed.start {
      text.is_boundary(@at)
    } else {
      @at <= text.size and text.is_boundary(@at + @removed.end - @removed.start)
    }
}

// Whether the edit fits the old text, and makes exactly the new one of it.
pub spec fn Edit.turns(self, old_text: Str, new_text: Str) -> Bool {
  end = @at + @inserted.size
  @removed.is_in(old_text)
    and 0 <= @at
    and end <= new_text.size
    and new_text.is_boundary(@at)
    and new_text.is_boundary(end)
    and new_text.bytes[@at..end] == @inserted.bytes
    and old_text.bytes[..@removed.start] + old_text.bytes[@removed.end..]
      == new_text.bytes[..@at] + new_text.bytes[end..]
}

// Whether the edit only cuts the two texts between characters. A drag also cuts the old text where
// it lands, and the new text where it left.
pub spec fn Edit.keeps_characters_whole(self, old_text: Str, new_text: Str) -> Bool {
  landing = if @at <= @removed.start { @at } else { @at + @removed.end - @removed.start }
  gap = if @at <= @removed.start { @removed.start + @inserted.size } else { @removed.start }
  is_character_edge(old_text, @removed.start)
    and is_character_edge(old_text, @removed.end)
    and is_character_edge(old_text, landing)
    and is_character_edge(new_text, @at)
    and is_character_edge(new_text, @at + @inserted.size)
    and is_character_edge(new_text, gap)
}

spec fn is_character_edge(text: Str, at: Int) -> Bool {
  0 <= at <= text.size and unicode.grapheme_start(text, at) == at
}
