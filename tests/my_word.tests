// Reports that change another word while I'm working in mine, and can't be taken apart.

import ./notation { field, reported, waiting }

test "a report is all committed if its underlined text shares a letter with my word" {
  (start, both) = each(
    ("ko <ngu|>", "không <ngủ|>"),
    ("ko <ha|>", "không <hà|>"),
    ("stp <le|>", "s'il te plaît <lé|>"),
    ("않돼 <안녕|>", "안 돼 <안녀|>"),
    ("ㄱㅅ 다음|", "감사합니다 <다|>"),
    ("thx you <you|>", "thank you you <yo|>"),
    ("omw and|", "on my way <a|>"),
    ("ur <you|>", "your <y|>"),
  )
  var tracker = waiting([start])
  expect reported(edit tracker, both) != "nothing"
  expect tracker.cancel() == field(both.replace("<", "").replace(">", ""))
}

test "one underlined character after my word and a space goes on waiting" {
  (start, both, kept) = each(
    ("tge to|", "the to <t|>", "the to |"),
    ("thx or|", "thank you or <o|>", "thank you or |"),
    ("wanna to|", "want to <t|>", "want to |"),
    ("teh|", "the <h|>", "the |"),
  )
  var tracker = waiting([start])
  expect reported(edit tracker, both) != "nothing"
  expect tracker.cancel() == field(kept)
}
