import ./test_helpers/english

test "numbers are spelled in English" {
  expect word(0) == "zero" and word(12) == "twelve" and word(19) == "nineteen"
  expect word(20) == "twenty" and word(44) == "forty-four" and word(99) == "ninety-nine"
}

test "no number is misspelled" {
  expect english.numbers.size == largest + 1
  for number in 0..=largest { expect word(number) == english.numbers[number] }
}

test "every word reads back as its own number" {
  for number in 0..=largest { expect complete(word(number)) == number }
}

test "the start of a word is completed to the smallest number" {
  expect complete("f") == 4 and complete("fi") == 5 and complete("fif") == 15
  expect complete("twenty-") == 21
}

test "text that begins no number word is no number" {
  expect complete(each("", "5", "fourty", "fivee", "-", "hundred", "é")) is none
}
