// Reports in which a correction supplies the letters of the underlined word, or spells it again.

import typist { Span, Tracker }

import ./correcting { Correction, Layout, Style, expect_kept, sides_of }
import ./notation { committed_after, field, tracked }

test "a report is all committed if its correction spells the underlined word again" {
  expect tracked(["o|n omw", "<ot|n> in my way"]) == ["other: o(n omw→tn in my way)"]
  expect tracked(["o|n omw", "<ot|n> on my way"]) == ["other: o(n omw→tn on my way)"]
  expect tracked(["o|n omw", "<ot|n> on my way", "ot|n on my way"])
    == ["other: o(n omw→tn on my way)"]
}

test "old letters stay though a correction supplies the same ones" {
  states: List<Str> = each(
    // The correction may be on either side or on both, and needn't spell the whole word.
    ["omw y|ou", "on my way <yt|>ou"],
    ["wa|y so omw", "<w|y> so on my way"],
    ["im a| alot", "I am <axyz|> a lot"],
    ["thx you|", "thank you <yous|>"],
    // The selection was somewhere else, or covered part of the word.
    ["on omw|", "<ot|n> on my way"],
    ["so| on omw", "so <ot|n> on my way"],
    ["[w]ay omw", "<t|ay> on my way"],
    // Keys were waiting, or came together.
    ["omw <the|>", "omw <thet|>", "on my way <t|>het"],
    ["<a|> you thx", "<at|> you thx", "at <|you> thank you"],
    ["<a|> you thx", "<a|>you thx", "<ayo|>u thank you"],
    ["thx <a|> a", "thx <ao|> a", "thank you <ao|a>"],
    ["ty an|d", "thank you <a|>"],
    // The key split the word, or joined it to the next.
    ["<wa|y> omw", "wa <|y> on my way"],
    ["thx you |", "thank you <you|>"],
    ["<so|> on omw", "<so|on> on my way"],
    ["<an|> a alot", "<an|a> a lot"],
    ["ty an <|a>", "thank you <an|a>"],
    // The text has no spaces.
    ["は|い、母", "<はあ|い>、はいはは"],
  )
  expect committed_after(states) == field(states[states.size - 1]).text
}

test "new input goes on waiting beside a correction that has the same letters" {
  expect committed_after([each("omw|", "omw |"), each("on my way <o|>", "on my way <on|>")])
    == "on my way "
  expect committed_after(["| omw", "<on|> on my way"]) == " on my way"
  expect committed_after(["omw | on", "on my way <on|> on"]) == "on my way  on"
  expect committed_after(["o|n omw", "o<t|>n on my way"]) == "on on my way"
  expect committed_after(["teh | you", "teh <to|> you", "the <to|>you"]) == "the you"
}

test "new input goes on waiting after a word that's like it" {
  expect committed_after(["teh it|", "the it <i|>"]) == "the it "
  expect committed_after(["teh |", "teh <it|>", "the it <i|>"]) == "the it "
  expect committed_after(["helllo to|", "hello to <t|>"]) == "hello to "
  expect committed_after(["thx so on|", "thank you so on <o|>"]) == "thank you so on "
  expect committed_after(["teh a <|n>", "the a <a|n>"]) == "the a n"
  expect committed_after(["so i <|t>", "so I <i|t>"]) == "so I t"
  expect committed_after(["wanna to|", "want to <t|>"]) == "want to "
}

const corrections: List<Correction> = [
  :swap,
  :longer,
  :shorter,
  :split,
  :on_my_way,
  :thank_you,
  :i_am,
]

const one_side: List<Layout> = [:before, :after, :far_before, :far_after]
const both_sides: List<Layout> = [:before_and_typo, :typo_and_after]

// They're in the corrections, or made of their letters. A key may join the two in the last ones.
const phrases: List<Text> = [
  "on", "my", "way", "the", "a", "lot", "you", "am", "no", "ooo", "hello", "a you", "so on", "an a",
]

test "the editor keeps every old letter, whatever key comes with whatever correction" {
  set_time_limit(120s)
  sides = sides_of(each(corrections), each(one_side + both_sides))
  for phrase in phrases {
    for caret in 0..=phrase.size {
      for key in ["", "t", "o", "n", " ", "xyz"] {
        expect_kept(sides, phrase, caret, Span.caret(caret), key)
      }

      if caret > 0 {
        expect_kept(sides, phrase, caret, Span(caret - 1, caret), "")
      }

      if caret < phrase.size {
        expect_kept(sides, phrase, caret, Span(caret, caret + 1), "")
      }
    }
  }
}

test "input between spaces goes on waiting, whatever correction comes with it" {
  sides = sides_of(each(corrections), each(one_side))
  for input in ["o", "a", "on", "my", "you", "way"] {
    var tracker = Tracker(Style.nothing.field(sides.old_head, "", 0, sides.old_tail))
    _ = tracker.update(Style.whole_word.field(sides.head, input, input.size, sides.tail))
    expect tracker.committed.text == sides.head + sides.tail
  }
}
