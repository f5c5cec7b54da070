import ./numbers
import ./wording { Version, count_letter }

test "the first sign claims five e's and three t's" {
  first = issue(0)
  expect first.wording.sentence(first.start, 0) == "This notice contains five e's and three t's."
}

test "every puzzle is issued, and needs padding if it offers any" {
  made = issue(each(0..designs.size))
  expect made.wording.is_true(made.solution)
  expect (made.solution.padding_count() > 0) == (made.wording.max_padding > 0)
}

test "no count can pass the largest number that can be typed" {
  text = designs[each(0..designs.size)].wording
  for blank in text.blanks {
    every_number = List.filled_by(numbers.largest + 1, number => numbers.Number(number))
    richest = every_number.max_by(number => count_letter(numbers.word(number), blank.letter))
    fullest = Version {
      numbers: List.filled(text.blanks.size, richest else panic("there are no numbers")),
      padding: List.filled(text.padding_words.size, blank.about),
    }

    expect text.count(fullest, blank) <= numbers.largest
  }
}
