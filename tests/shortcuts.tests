// Reports in which a correction supplies the letters of the underlined word, or spells it again.

import typist { Field, Span, Tracker }

import ./notation { committed_after, field, tracked }
import ./samples { has_in_order }

test "a report is all committed if its correction spells the underlined word again" {
  expect tracked(["o|n omw", "<ot|n> in my way"]) == ["other: o(n omw→tn in my way)"]
  expect tracked(["o|n omw", "<ot|n> on my way"]) == ["other: o(n omw→tn on my way)"]
  expect tracked(["o|n omw", "<ot|n> on my way", "ot|n on my way"])
    == ["other: o(n omw→tn on my way)"]
}

test "old letters stay though a correction supplies the same ones" {
  states: List<Str> = each(
    // The correction may be on either side or on both, and needn't spell the whole word.
    ["omw y|ou", "on my way <yt|>ou"],
    ["wa|y so omw", "<w|y> so on my way"],
    ["im a| alot", "I am <axyz|> a lot"],
    ["thx you|", "thank you <yous|>"],
    // The selection was somewhere else, or covered part of the word.
    ["on omw|", "<ot|n> on my way"],
    ["so| on omw", "so <ot|n> on my way"],
    ["[w]ay omw", "<t|ay> on my way"],
    // Keys were waiting, or came together.
    ["omw <the|>", "omw <thet|>", "on my way <t|>het"],
    ["<a|> you thx", "<at|> you thx", "at <|you> thank you"],
    ["<a|> you thx", "<a|>you thx", "<ayo|>u thank you"],
    ["thx <a|> a", "thx <ao|> a", "thank you <ao|a>"],
    ["ty an|d", "thank you <a|>"],
    // The key split the word, or joined it to the next.
    ["<wa|y> omw", "wa <|y> on my way"],
    ["thx you |", "thank you <you|>"],
    ["<so|> on omw", "<so|on> on my way"],
    ["<an|> a alot", "<an|a> a lot"],
    ["ty an <|a>", "thank you <an|a>"],
    // The text has no spaces.
    ["は|い、母", "<はあ|い>、はいはは"],
  )
  expect committed_after(states) == field(states[states.size - 1]).text
}

test "new input goes on waiting beside a correction that has the same letters" {
  expect committed_after([each("omw|", "omw |"), each("on my way <o|>", "on my way <on|>")])
    == "on my way "
  expect committed_after(["| omw", "<on|> on my way"]) == " on my way"
  expect committed_after(["omw | on", "on my way <on|> on"]) == "on my way  on"
  expect committed_after(["o|n omw", "o<t|>n on my way"]) == "on on my way"
  expect committed_after(["teh | you", "teh <to|> you", "the <to|>you"]) == "the you"
}

test "new input goes on waiting after a word that's like it" {
  expect committed_after(["teh it|", "the it <i|>"]) == "the it "
  expect committed_after(["teh |", "teh <it|>", "the it <i|>"]) == "the it "
  expect committed_after(["helllo to|", "hello to <t|>"]) == "hello to "
  expect committed_after(["thx so on|", "thank you so on <o|>"]) == "thank you so on "
  expect committed_after(["teh a <|n>", "the a <a|n>"]) == "the a n"
  expect committed_after(["so i <|t>", "so I <i|t>"]) == "so I t"
  expect committed_after(["wanna to|", "want to <t|>"]) == "want to "
}

table Correction | wrong: Str | right: Str {
  swap           | "teh"      | "the"
  longer         | "helo"     | "hello"
  shorter        | "helllo"   | "hello"
  split          | "alot"     | "a lot"
  on_my_way      | "omw"      | "on my way"
  thank_you      | "thx"      | "thank you"
  i_am           | "im"       | "I am"
}

// They're in the corrections, or made of their letters. A key may join the two in the last ones.
const phrases: List<Text> = [
  "on", "my", "way", "the", "a", "lot", "you", "am", "no", "ooo", "hello", "a you", "so on", "an a",
]

// What's on each side of the phrase, before the report and after it.
data Sides { old_head: Text = "", old_tail: Text = "", head: Text = "", tail: Text = "" }

fn sides_of(correction: Correction) -> List<Sides> {
  wrong = correction.wrong
  right = correction.right
  [
    Sides { old_head: "{wrong} ", head: "{right} " },
    Sides { old_tail: " {wrong}", tail: " {right}" },
    Sides { old_head: "{wrong} so ", old_tail: " so", head: "{right} so ", tail: " so" },
    Sides { old_head: "so ", old_tail: " so {wrong}", head: "so ", tail: " so {right}" },
    Sides { old_head: "{wrong} ", old_tail: " teh", head: "{right} ", tail: " the" },
    Sides { old_head: "teh ", old_tail: " {wrong}", head: "the ", tail: " {right}" },
  ]
}

// How much of the caret's word the keyboard underlines.
type Style = nothing | whole_word | up_to_caret

fn Style.field(self, text: Str, caret: Int) -> Field {
  start = (text[..caret].find_last(' ') else -1) + 1
  end = if self == :whole_word { caret + text[caret..].find_or_end(' ') } else { caret }
  Field(
    text,
    Span.caret(caret),
    if self == :nothing or start == end { none } else { Span(start, end) },
  )
}

// This is README.md's limit: one letter is taken for new after a word that's the same as mine.
fn is_after_repeated_word(both: Field, before: Field) -> Bool {
  mine = before.composing else return false
  underline = both.composing else return false
  underline.end - underline.start == 1
    and " {both.text[..underline.start]}".ends_with(" {before.text[mine.start..mine.end]} ")
}

// The key replaces `removed`, which is a part of the phrase at the caret.
fn expect_kept(sides: Sides, phrase: Str, caret: Int, removed: Span, inserted: Str) {
  old_text = sides.old_head + phrase + sides.old_tail
  text = sides.head + phrase[..removed.start] + inserted + phrase[removed.end..] + sides.tail
  old_caret = sides.old_head.size + caret
  old_letters = phrase[..removed.start] + phrase[removed.end..]
  for old_style in Style.all {
    for style in [Style.whole_word, :up_to_caret] {
      both = style.field(text, sides.head.size + removed.start + inserted.size)
      if is_after_repeated_word(both, Style.whole_word.field(old_text, old_caret)) { continue }

      var tracker = Tracker(old_style.field(old_text, old_caret))
      _ = tracker.update(both)
      document = tracker.committed.text
      expect document.strip_prefix(sides.head)?.strip_suffix(sides.tail) is some(between)
        and has_in_order(between, old_letters)
    }
  }
}

test "the editor keeps every old letter, whatever key comes with whatever correction" {
  set_time_limit(120s)
  sides = each(sides_of(each(Correction.all)))
  for phrase in phrases {
    for caret in 0..=phrase.size {
      for key in ["", "t", "o", "n", " ", "xyz"] {
        expect_kept(sides, phrase, caret, Span.caret(caret), key)
      }

      if caret > 0 {
        expect_kept(sides, phrase, caret, Span(caret - 1, caret), "")
      }

      if caret < phrase.size {
        expect_kept(sides, phrase, caret, Span(caret, caret + 1), "")
      }
    }
  }
}

test "input between spaces goes on waiting, whatever correction comes with it" {
  sides = each(sides_of(each(Correction.all))[..4])
  for input in ["o", "a", "on", "my", "you", "way"] {
    var tracker = Tracker(Style.nothing.field(sides.old_head + sides.old_tail, sides.old_head.size))
    _ = tracker.update(
      Style.whole_word.field(sides.head + input + sides.tail, sides.head.size + input.size)
    )
    expect tracker.committed.text == sides.head + sides.tail
  }
}
