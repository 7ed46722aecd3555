test "the three tests of a letter differ in Korean, and in text without spaces" {
  text = "cat다음今日 too"
  expect leading_word(text, is_any_letter) == "cat다음今日"
  expect leading_word(text, is_spaced_letter) == "cat다음"
  expect leading_word(text, is_spaced_except_korean) == "cat"
}
