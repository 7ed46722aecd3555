// Helpers for reports in which a correction comes with a key. Each test picks its own corrections
// and layouts, since README.md's limits rule some of them out for some words.

import typist { Field, Span, Tracker }

import ./samples { has_in_order }

pub table Correction | wrong: Str   | right: Str {
  swap               | "teh"        | "the"
  typo               | "tge"        | "the"
  longer             | "helo"       | "hello"
  shorter            | "helllo"     | "hello"
  capital            | "i"          | "I"
  apostrophe         | "dont"       | "don’t"
  split              | "alot"       | "a lot"
  join               | "some thing" | "something"
  on_my_way          | "omw"        | "on my way"
  thank_you          | "thx"        | "thank you"
  i_am               | "im"         | "I am"
  french             | "stp"        | "s'il te plaît"
  vietnamese         | "ko"         | "không"
  korean             | "ㄱㅅ"       | "감사합니다"
  korean_split       | "않돼"       | "안 돼"
  japanese           | "母"         | "はいはは"
}

// What's on each side of my words. `*` is the correction, and `~` is a second one, of `teh`.
pub table Layout  | head: Str | tail: Str {
  before          | "* "      | ""
  after           | ""        | " *"
  far_before      | "* so "   | " so"
  far_after       | "so "     | " so *"
  before_comma    | "*, so "  | " so"
  twice           | "* "      | " *"
  before_and_typo | "* "      | " ~"
  typo_and_after  | "~ "      | " *"
}

// What's on each side of my words, before the report and after it.
pub data Sides { old_head: Text, old_tail: Text, head: Text, tail: Text }

pub fn sides_of(correction: Correction, layout: Layout) -> Sides {
  Sides {
    old_head: layout.head.replace("*", correction.wrong).replace("~", "teh"),
    old_tail: layout.tail.replace("*", correction.wrong).replace("~", "teh"),
    head: layout.head.replace("*", correction.right).replace("~", "the"),
    tail: layout.tail.replace("*", correction.right).replace("~", "the"),
  }
}

// How much of the caret's word the keyboard underlines.
pub type Style = nothing | whole_word | up_to_caret

// The caret counts from the start of the phrase.
pub fn Style.field(self, head: Str, phrase: Str, caret: Int, tail: Str) -> Field {
  text = head + phrase + tail
  at = head.size + caret
  start = (text[..at].find_last(' ') else -1) + 1
  end = if self == :whole_word { at + text[at..].find_or_end(' ') } else { at }
  Field(
    text,
    Span.caret(at),
    if self == :nothing or start == end { none } else { Span(start, end) },
  )
}

// Expects the editor to keep the phrase's other letters, whatever is underlined. The key replaces
// `removed`, which is a part of the phrase at the caret.
pub fn expect_kept(sides: Sides, phrase: Str, caret: Int, removed: Span, inserted: Str) {
  keyed = phrase[..removed.start] + inserted + phrase[removed.end..]
  old_letters = phrase[..removed.start] + phrase[removed.end..]
  my_word = Style.whole_word.field(sides.old_head, phrase, caret, sides.old_tail)
  for style in [Style.whole_word, :up_to_caret] {
    both = style.field(sides.head, keyed, removed.start + inserted.size, sides.tail)
    if is_after_repeated_word(both, my_word) { continue }

    for old_style in Style.all {
      var tracker = Tracker(old_style.field(sides.old_head, phrase, caret, sides.old_tail))
      _ = tracker.update(both)
      expect tracker.committed.text.strip_prefix(sides.head)?.strip_suffix(sides.tail) is some(kept)
        and has_in_order(kept, old_letters)
    }
  }
}

// This is README.md's limit: one letter is taken for new after a word that's the same as mine.
fn is_after_repeated_word(both: Field, before: Field) -> Bool {
  mine = before.composing else return false
  underline = both.composing else return false
  underline.end - underline.start == 1
    and " {both.text[..underline.start]}".ends_with(" {before.text[mine.start..mine.end]} ")
}
