// The examples that the code gives for its guesses about old and new letters. Each shows the text
// that the editor has after the last report, so what's missing from it is waiting.

import ./notation { committed_after }

test "a composition goes on beside a correction, unless its underline may have moved" {
  expect committed_after(["teh <cat|>", each("the <cat|>", "the <c|ats>")]) == "the cat"
  expect committed_after(["im <a|>", "im <|>", "I am <t|>"]) == "I am "
  expect committed_after(["<hel|>o teh", "<hell|o> the"]) == "hello the"
  expect committed_after(["teh am <a|>", "the <am|>"]) == "the am"
  expect committed_after(["|", "<k|>", "っ<k|>"]) == "っ"
}

test "a report isn't taken apart if letters may have crossed the underline's edge" {
  expect committed_after(["teh <a|lot>", "the a <|lot>"]) == "the a lot"
  expect committed_after(["<t[o]>", "<t|>k"]) == "tk"
  expect committed_after(["some <thing|>", "something <t|>"]) == "something "
  expect committed_after(["i <so|>", "I so <s|>"]) == "I so "
  expect committed_after(["今日、<いい|>", "京、い<い|>"]) == "京、いい"
}

test "a word that a key joins to mine isn't input" {
  expect committed_after(["<so|> is im", "<so|is> I am"]) == "sois I am"
  expect committed_after(["<so|> i", "<soi|> I"]) == "so I"
  expect committed_after(["<lot|> a alot", "<lot|a> a lot"]) == "lota a lot"
  expect committed_after(["<on|> on tge", "<onon|> on the"]) == "onon on the"
  expect committed_after(["ko ông <|ông>", "không <ông|ông>"]) == "không ôngông"
}
