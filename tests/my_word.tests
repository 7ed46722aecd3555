// Reports that change another word while I'm working in mine, and can't be taken apart.

import typist { Field, Span, Tracker }

import ./notation { committed_after, field, reported, tracked, waiting }
import ./samples { code_point_breaks, has_in_order }

test "a report is all committed if its underlined text shares a letter with my word" {
  (start, both) = each(
    ("ko <ngu|>", "không <ngủ|>"),
    ("ko <ha|>", "không <hà|>"),
    ("stp <le|>", "s'il te plaît <lé|>"),
    ("않돼 <안녕|>", "안 돼 <안녀|>"),
    ("ㄱㅅ 다음|", "감사합니다 <다|>"),
    ("thx you <you|>", "thank you you <yo|>"),
    ("omw and|", "on my way <a|>"),
    ("ur <you|>", "your <y|>"),
  )
  var tracker = waiting([start])
  expect reported(edit tracker, both) != "nothing"
  expect tracker.cancel() == field(both.replace("<", "").replace(">", ""))
}

test "one underlined character after my word and a space goes on waiting" {
  (start, both, kept) = each(
    ("tge to|", "the to <t|>", "the to |"),
    ("thx or|", "thank you or <o|>", "thank you or |"),
    ("wanna to|", "want to <t|>", "want to |"),
    ("teh|", "the <h|>", "the |"),
  )
  var tracker = waiting([start])
  expect reported(edit tracker, both) != "nothing"
  expect tracker.cancel() == field(kept)
}

test "a no-break space is a space for that exception, and a line end isn't" {
  expect tracked(["tge to|", "the to\u{a0}<t|>"]) == ["other: t(ge to→he to\u{a0})"]
  expect committed_after(["tge to|", "the to\n<t|>"]) == "the to\nt"
}

test "my word takes in the rest of a Korean word that's partly underlined" {
  expect tracked(["ㄱㅅ 다<음|>", "감사합니다 <다으|>"]) == ["other: (ㄱㅅ 다음→감사합니다 다으)"]
}

test "my word may be partly underlined or selected, or be outside the underline" {
  expect committed_after([each("ko ng<u|>", "ko ng[u]"), "không <ngủ|>"]) == "không ngủ"
  expect committed_after(["| ko ngu", "<hi|> ko ngu", "<hi> ko ngu|", "hi không <ngủ|>"])
    == "hi không ngủ"
}

test "the exception doesn't take an old letter for new input" {
  (start, both) = each(
    ("thx u|", "thank you <u|>"),
    ("i <I|>", "I <I|>"),
    ("tge to| the", "the to <t|>he"),
    ("teh t|he", "the <t|>e"),
    ("an| a alot", "an <a|> a lot"),
  )
  expect committed_after([start, both]) == field(both).text
}

test "a key over a selection corrects nothing, though it changes another word" {
  expect tracked(["oo[o  <o]o>", "oo <|o>", "oo |o"]) == ["typing: oo(o  o→ )o"]
  expect tracked(["[to <o]>", "a <o|>", "a |"]) == ["replacement: (to o→a )"]
}

table Correction | wrong: Str | right: Str {
  typo           | "tge"      | "the"
  shorter        | "helllo"   | "hello"
  english        | "omw"      | "on my way"
  french         | "stp"      | "s'il te plaît"
  vietnamese     | "ko"       | "không"
  korean         | "ㄱㅅ"     | "감사합니다"
  korean_split   | "않돼"     | "안 돼"
  japanese       | "母"       | "はいはは"
}

// The corrections supply their letters, and none ends in one of them, which is README.md's limit.
const words: List<Text> = ["to", "and", "my", "le", "ngu", "ha", "다음", "안녕", "はい"]

// What's on each side of my word, before the report and after it.
data Sides { old_head: Text = "", old_tail: Text = "", head: Text = "", tail: Text = "" }

fn sides_of(correction: Correction) -> List<Sides> {
  wrong = correction.wrong
  right = correction.right
  [
    Sides { old_head: "{wrong} ", head: "{right} " },
    Sides { old_tail: " {wrong}", tail: " {right}" },
    Sides { old_head: "{wrong}, so ", old_tail: " so", head: "{right}, so ", tail: " so" },
    Sides { old_head: "{wrong} ", old_tail: " {wrong}", head: "{right} ", tail: " {right}" },
  ]
}

// How much of the caret's word the keyboard underlines.
type Style = nothing | whole_word | up_to_caret

fn Style.field(self, head: Str, word: Str, caret: Int, tail: Str) -> Field {
  underline = Span(head.size, head.size + if self == :whole_word { word.size } else { caret })
  is_underlined = self != :nothing and not underline.is_empty()
  Field(
    head + word + tail,
    Span.caret(head.size + caret),
    if is_underlined { underline } else { none },
  )
}

// The key replaces `removed`, which is a part of the word at the caret.
fn expect_kept(sides: Sides, word: Str, caret: Int, removed: Span, inserted: Str) {
  keyed = word[..removed.start] + inserted + word[removed.end..]
  for old_style in Style.all {
    for style in [Style.whole_word, :up_to_caret] {
      var tracker = Tracker(old_style.field(sides.old_head, word, caret, sides.old_tail))
      _ = tracker.update(style.field(sides.head, keyed, removed.start + inserted.size, sides.tail))
      expect tracker.committed.text.strip_prefix(sides.head)?.strip_suffix(sides.tail) is some(kept)
        and has_in_order(kept, word[..removed.start] + word[removed.end..])
    }
  }
}

test "the editor keeps my word's old letters, in any script, even if the key rewrites one" {
  set_time_limit(120s)
  sides = each(sides_of(each(Correction.all)))
  for word in words {
    stops = code_point_breaks(word)
    for index, caret in stops {
      before = Span(stops.get(index - 1) else caret, caret)
      after = Span(caret, stops.get(index + 1) else caret)
      for removed in [before, Span.caret(caret), after] {
        for inserted in ["", "ủ", "녀"] { expect_kept(sides, word, caret, removed, inserted) }
      }
    }
  }
}

fn expect_joined(start: Field, sides: Sides, left: Str, right: Str) {
  var tracker = Tracker(start)
  _ = tracker.update(Style.whole_word.field(sides.head, left + right, left.size, sides.tail))
  expect tracker.committed.text == sides.head + left + right + sides.tail
}

test "the editor keeps the old letters of two words that a key joins, in any script" {
  sides = each(sides_of(each(Correction.all)))
  for word in words {
    after_mine = Style.whole_word.field(sides.old_head, "it", 2, " {word}{sides.old_tail}")
    expect_joined(after_mine, sides, "it", word)
    before_mine = Style.whole_word.field("{sides.old_head}{word} ", "it", 0, sides.old_tail)
    expect_joined(before_mine, sides, word, "it")
  }
}

test "any character after my word and a space goes on waiting, whatever correction comes with it" {
  set_time_limit(120s)
  sides = each(sides_of(each(Correction.all)))
  for word in words {
    for input in (word + "tlx").char_list().map(char => "{char}") {
      for style in Style.all {
        // This may be taken apart, as a deletion in the underlined word and a longer correction.
        if style != :nothing and word.starts_with(input) { continue }

        var tracker = Tracker(style.field(sides.old_head, word, word.size, sides.old_tail))
        head = "{sides.head}{word} "
        _ = tracker.update(Style.whole_word.field(head, input, input.size, sides.tail))
        expect tracker.cancel() == Field(head + sides.tail, Span.caret(head.size))
      }
    }
  }
}
