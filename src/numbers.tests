// Written out in full, so that it shares neither a table nor a rule with `word`.
const english = """
  zero one two three four five six seven eight nine
  ten eleven twelve thirteen fourteen fifteen sixteen seventeen eighteen nineteen
  twenty twenty-one twenty-two twenty-three twenty-four
  twenty-five twenty-six twenty-seven twenty-eight twenty-nine
  thirty thirty-one thirty-two thirty-three thirty-four
  thirty-five thirty-six thirty-seven thirty-eight thirty-nine
  forty forty-one forty-two forty-three forty-four
  forty-five forty-six forty-seven forty-eight forty-nine
  fifty fifty-one fifty-two fifty-three fifty-four
  fifty-five fifty-six fifty-seven fifty-eight fifty-nine
  sixty sixty-one sixty-two sixty-three sixty-four
  sixty-five sixty-six sixty-seven sixty-eight sixty-nine
  seventy seventy-one seventy-two seventy-three seventy-four
  seventy-five seventy-six seventy-seven seventy-eight seventy-nine
  eighty eighty-one eighty-two eighty-three eighty-four
  eighty-five eighty-six eighty-seven eighty-eight eighty-nine
  ninety ninety-one ninety-two ninety-three ninety-four
  ninety-five ninety-six ninety-seven ninety-eight ninety-nine
  """

test "numbers are spelled in English" {
  expect word(0) == "zero" and word(12) == "twelve" and word(19) == "nineteen"
  expect word(20) == "twenty" and word(44) == "forty-four" and word(99) == "ninety-nine"
}

test "no number is misspelled" {
  spellings = english.words().list()
  expect spellings.size == largest + 1
  for number in 0..=largest { expect word(number) == spellings[number] }
}

test "every word reads back as its own number" {
  for number in 0..=largest { expect complete(word(number)) == number }
}

test "the start of a word is completed to the smallest number" {
  expect complete("f") == 4 and complete("fi") == 5 and complete("fif") == 15
  expect complete("twenty-") == 21
}

test "anything else is no number" {
  expect complete(each("", "5", "fourty", "fivee", "-", "hundred", "é")) is none
}
