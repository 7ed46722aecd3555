import ./notation { inferred }

test "autocorrection replaces the whole word" {
  expect inferred("I recieve|", "I receive|") == "correction: I (recieve→receive)"
  expect inferred("say helo |", "say hello |") == "correction: say (helo→hello) "
  expect inferred("helllo|", "hello|") == "correction: (helllo→hello)"
  expect inferred("I dont |", "I don’t |") == "correction: I (dont→don’t) "
  expect inferred("првиет |", "привет |") == "correction: (првиет→привет) "
  expect inferred("cafe\u{301}z |", "cafe\u{301}s |") == "correction: (cafe\u{301}z→cafe\u{301}s) "
  expect inferred("किताप |", "किताब |") == "correction: (किताप→किताब) "
}

test "the key that set off a correction is part of it" {
  expect inferred("teh|", "the |") == "correction: (teh→the )"
  expect inferred("so i| am", "so I | am") == "correction: so (i→I ) am"
  expect inferred("teh|cat", "the |cat") == "correction: (teh→the )cat"
  expect inferred("teh |", "the.|") == "correction: (teh →the.)"
}

test "a correction may split, join or expand words" {
  expect inferred("alot|", "a lot |") == "correction: (alot→a lot )"
  expect inferred("some thing |", "something |") == "correction: (some thing→something) "
  expect inferred("omw|", "On my way! |") == "correction: (omw→On my way! )"
}

test "a word away from the caret may be corrected" {
  expect inferred("teh cat|", "the cat|") == "correction: (teh→the) cat"
  expect inferred("teh cat|", "the| cat") == "correction: (teh→the) cat"
  expect inferred("he|lo cat", "hello| cat") == "correction: (helo→hello) cat"
}

test "tidied punctuation is a correction" {
  expect inferred("hi |", "hi. |") == "correction: hi(→.) "
  expect inferred("hi ,|", "hi,|") == "correction: hi( →),"
  expect inferred("so--|", "so—|") == "correction: so(--→—)"
}

test "text without spaces isn't one long word" {
  expect inferred("今日は晴れ|", "今日は雨|") == "correction: 今日は(晴れ→雨)"
  expect inferred("안녕ㅎ|", "안녕하|") == "correction: 안녕(ㅎ→하)"
}

test "a Korean correction covers only the syllables that changed" {
  expect inferred("안녕하새요 |", "안녕하세요 |") == "correction: 안녕하(새→세)요 "
}

test "an apostrophe is part of a word, even as a quotation mark" {
  expect inferred("I said 'teh' |", "I said 'the' |") == "correction: I said ('teh'→'the') "
}

test "an emoji beside a word isn't part of it" {
  expect inferred("❤️teh |", "❤️the |") == "correction: ❤️(teh→the) "
  expect inferred("teh1️⃣ |", "the1️⃣ |") == "correction: (teh→the)1️⃣ "
  expect inferred("ok ♡love|", "ok ❤️love|") == "correction: ok (♡→❤️)love"
}

test "a long vowel mark is as Japanese as the kana before it" {
  expect inferred("すごーーーあ|", "すごーーい|") == "correction: すごーー(ーあ→い)"
  expect inferred("コーヒーteh |", "コーヒーthe |") == "correction: コーヒー(teh→the) "
}

test "other changes aren't corrections, and aren't widened" {
  expect inferred("the top|", "the tin top|") == "other: the(→ tin) top"
  expect inferred("alot|", "a whole lot|") == "other: a(→ whole )lot"
  expect inferred("one two three|", "one 2 3|") == "other: one (two three→2 3)"
  expect inferred("helllo cat|", "hel|lo cat") == "other: hel(l→)lo cat"
  expect inferred("hi there|", "hi, there|") == "other: hi(→,) there"
}

test "a correction covers its word and nothing beside it" {
  neighbor = each(
    "😀",
    "☺️",
    "ℹ️",
    "#️⃣",
    "7️⃣",
    "🏳️‍🌈",
    "👍🏽",
    "🇩🇪",
    "葛\u{e0100}",
    "か\u{3099}",
    "ー",
    "ｰ",
    "ｶﾞ",
    "〆",
    "한",
    "น้",
    "-\u{301}",
    "\r\n",
  )
  (wrong, right) = each(
    ("xat", "cat"),
    ("cxt", "cat"),
    ("cax", "cat"),
    ("e\u{301}xe\u{301}", "e\u{301}te\u{301}"),
    ("ශ්\u{200d}රීක", "ශ්\u{200d}රීල"),
  )

  expect inferred("{neighbor}{wrong}{neighbor} |", "{neighbor}{right}{neighbor} |")
    == "correction: {neighbor}({wrong}→{right}){neighbor} "
}
