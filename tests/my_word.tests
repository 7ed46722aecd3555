// Reports that change another word while I'm working in mine, and can't be taken apart.

import typist { Field, Span, Tracker }

import ./correcting { Correction, Layout, Sides, Style, expect_kept, sides_of }
import ./notation { committed_after, field, reported, tracked, waiting }
import ./samples { code_point_breaks }

test "a report is all committed if its underlined text shares a letter with my word" {
  (start, both) = each(
    ("ko <ngu|>", "không <ngủ|>"),
    ("ko <ha|>", "không <hà|>"),
    ("stp <le|>", "s'il te plaît <lé|>"),
    ("않돼 <안녕|>", "안 돼 <안녀|>"),
    ("ㄱㅅ 다음|", "감사합니다 <다|>"),
    ("thx you <you|>", "thank you you <yo|>"),
    ("omw and|", "on my way <a|>"),
    ("ur <you|>", "your <y|>"),
  )
  var tracker = waiting([start])
  expect reported(edit tracker, both) != "nothing"
  expect tracker.cancel() == field(both.replace("<", "").replace(">", ""))
}

test "one underlined character after my word and a space goes on waiting" {
  (start, both, kept) = each(
    ("tge to|", "the to <t|>", "the to |"),
    ("thx or|", "thank you or <o|>", "thank you or |"),
    ("wanna to|", "want to <t|>", "want to |"),
    ("teh|", "the <h|>", "the |"),
  )
  var tracker = waiting([start])
  expect reported(edit tracker, both) != "nothing"
  expect tracker.cancel() == field(kept)
}

test "a no-break space is a space for that exception, and a line end isn't" {
  expect tracked(["tge to|", "the to\u{a0}<t|>"]) == ["other: t(ge to→he to\u{a0})"]
  expect committed_after(["tge to|", "the to\n<t|>"]) == "the to\nt"
}

test "my word takes in the rest of a Korean word that's partly underlined" {
  expect tracked(["ㄱㅅ 다<음|>", "감사합니다 <다으|>"]) == ["other: (ㄱㅅ 다음→감사합니다 다으)"]
}

test "my word may be partly underlined or selected, or be outside the underline" {
  expect committed_after([each("ko ng<u|>", "ko ng[u]"), "không <ngủ|>"]) == "không ngủ"
  expect committed_after(["| ko ngu", "<hi|> ko ngu", "<hi> ko ngu|", "hi không <ngủ|>"])
    == "hi không ngủ"
}

test "the exception doesn't take an old letter for new input" {
  (start, both) = each(
    ("thx u|", "thank you <u|>"),
    ("i <I|>", "I <I|>"),
    ("tge to| the", "the to <t|>he"),
    ("teh t|he", "the <t|>e"),
    ("an| a alot", "an <a|> a lot"),
  )
  expect committed_after([start, both]) == field(both).text
}

test "a key over a selection corrects nothing, though it changes another word" {
  expect tracked(["oo[o  <o]o>", "oo <|o>", "oo |o"]) == ["typing: oo(o  o→ )o"]
  expect tracked(["[to <o]>", "a <o|>", "a |"]) == ["replacement: (to o→a )"]
}

const corrections: List<Correction> = [
  :typo,
  :shorter,
  :on_my_way,
  :french,
  :vietnamese,
  :korean,
  :korean_split,
  :japanese,
]

const layouts: List<Layout> = [:before, :after, :before_comma, :twice]

// The corrections supply their letters, and none ends in one of them, which is README.md's limit.
const words: List<Text> = ["to", "and", "my", "le", "ngu", "ha", "다음", "안녕", "はい"]

test "the editor keeps my word's old letters, in any script, even if the key rewrites one" {
  set_time_limit(120s)
  sides = sides_of(each(corrections), each(layouts))
  for word in words {
    stops = code_point_breaks(word)
    for index, caret in stops {
      before = Span(stops.get(index - 1) else caret, caret)
      after = Span(caret, stops.get(index + 1) else caret)
      for removed in [before, Span.caret(caret), after] {
        for inserted in ["", "ủ", "녀"] { expect_kept(sides, word, caret, removed, inserted) }
      }
    }
  }
}

fn expect_joined(start: Field, sides: Sides, left: Str, right: Str) {
  var tracker = Tracker(start)
  _ = tracker.update(Style.whole_word.field(sides.head, left + right, left.size, sides.tail))
  expect tracker.committed.text == sides.head + left + right + sides.tail
}

test "the editor keeps the old letters of two words that a key joins, in any script" {
  sides = sides_of(each(corrections), each(layouts))
  for word in words {
    after_mine = Style.whole_word.field(sides.old_head, "it", 2, " {word}{sides.old_tail}")
    expect_joined(after_mine, sides, "it", word)
    before_mine = Style.whole_word.field("{sides.old_head}{word} ", "it", 0, sides.old_tail)
    expect_joined(before_mine, sides, word, "it")
  }
}

test "any character after my word and a space goes on waiting, whatever correction comes with it" {
  set_time_limit(120s)
  sides = sides_of(each(corrections), each(layouts))
  for word in words {
    for input in (word + "tlx").char_list().map(char => "{char}") {
      for style in Style.all {
        // This may be taken apart, as a deletion in the underlined word and a longer correction.
        if style != :nothing and word.starts_with(input) { continue }

        var tracker = Tracker(style.field(sides.old_head, word, word.size, sides.old_tail))
        head = "{sides.head}{word} "
        _ = tracker.update(Style.whole_word.field(head, input, input.size, sides.tail))
        expect tracker.cancel() == Field(head + sides.tail, Span.caret(head.size))
      }
    }
  }
}
