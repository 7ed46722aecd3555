// The examples that the code gives for its guesses about old and new letters. Each shows the text
// that the editor has after the last report, so what's missing from it is waiting.

import ./notation { committed_after }

test "a composition goes on beside a correction, unless its underline may have moved" {
  expect committed_after(["teh <cat|>", each("the <cat|>", "the <c|ats>")]) == "the cat"
  expect committed_after(["im <a|>", "im <|>", "I am <t|>"]) == "I am "
  expect committed_after(["<hel|>o teh", "<hell|o> the"]) == "hello the"
  expect committed_after(["teh am <a|>", "the <am|>"]) == "the am"
  expect committed_after(["|", "<k|>", "っ<k|>"]) == "っ"
}

test "a report isn't taken apart if letters may have crossed the underline's edge" {
  expect committed_after(["teh <a|lot>", "the a <|lot>"]) == "the a lot"
  expect committed_after(["<t[o]>", "<t|>k"]) == "tk"
  expect committed_after(["some <thing|>", "something <t|>"]) == "something "
  expect committed_after(["i <so|>", "I so <s|>"]) == "I so "
  expect committed_after(["今日、<いい|>", "京、い<い|>"]) == "京、いい"
}

test "a word that a key joins to mine isn't input" {
  expect committed_after(["<so|> is im", "<so|is> I am"]) == "sois I am"
  expect committed_after(["<so|> i", "<soi|> I"]) == "so I"
  expect committed_after(["<lot|> a alot", "<lot|a> a lot"]) == "lota a lot"
  expect committed_after(["<on|> on tge", "<onon|> on the"]) == "onon on the"
  expect committed_after(["ko ông <|ông>", "không <ông|ông>"]) == "không ôngông"
}

test "dragged text is old, wherever the underline is" {
  expect committed_after(["[one] two", "two <[one]>"]) == "two one"
  expect committed_after(["te[h]", "t<h|>e"]) == "the"
}

test "letters are new if the edit removes none like them, apart from selected ones" {
  expect committed_after(["teh |", "the <c|>"]) == "the "
  expect committed_after(["[cat]", "a <t|>"]) == "a "
  expect committed_after(["[to] ty", "[to] <thank> you"]) == "to thank you"
}

test "letters are old if they were shown already" {
  expect committed_after(["<alot|>", "a <lot|>"]) == "a lot"
  expect committed_after(["teh|", "the <h|>"]) == "the "
}

test "letters are old if the editor would miss them" {
  expect committed_after(["im|", "I <am|>"]) == "I am"
  expect committed_after(["<helo|>", "<hel|>", "hel <on|>"]) == "hel "
  expect committed_after(["| i", "<i|> I"]) == " I"
  expect committed_after(["omw any  |", "on my way <any|>"]) == "on my way any"
  expect committed_after(["im| a isat", "I <a|> a is at"]) == "I a a is at"
  expect committed_after(["whiat|", "what <i|>"]) == "what "
  expect committed_after(["alot |", "a <lot|>"]) == "a lot"
}

test "letters are old if the word that they may have come from needs them" {
  expect committed_after(["<く|>は、母", "<|は>、はは"]) == "は、はは"
  expect committed_after(["hi| on omw", "hi <ot|n> on my way"]) == "hi otn on my way"
  expect committed_after(["thx you |", "thank you <you|>"]) == "thank you you"
  expect committed_after(["i |", "I <i|>"]) == "I "
  expect committed_after(["teh so |", "the so <so|>"]) == "the so "
}
