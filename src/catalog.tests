import ./numbers
import ./wording { Version, count_letter }

test "the first sign claims five e's and three t's" {
  first = issue(0)
  expect first.wording.sentence(first.start, 0) == "This notice contains five e's and three t's."
}

test "every puzzle is issued, and needs padding if it offers any" {
  made = issue(each(0..designs.size))
  expect made.wording.is_true(made.solution)
  expect (made.solution.padding_count() > 0) == (made.wording.max_padding > 0)
}

test "a puzzle's total counts each of its true versions once, and nothing else" {
  level = each(0..designs.size)
  text = designs[level].wording
  versions = solver.true_versions(text)
  expect versions.all(version => text.allows(version) and text.is_true(version))
  expect true_version_counts[level] == Set.of(versions).size
}

test "the puzzles have 1,031 true versions between them" {
  expect true_version_counts.sum() == 1031
  expect true_version_counts[0] == 23 and true_version_counts[2] == 2
}

test "two puzzles offer no padding" {
  expect designs.count(design => design.wording.padding_words.is_empty()) == 2
}

// A loop between two such versions wouldn't be announced, though the player would see one.
test "no two ways to pad a sign read the same" {
  words = designs[each(0..designs.size)].wording.padding_words
  expect Set.of(words).size == words.size
  expect words.all(word => not word.is_empty() and word.bytes.all(byte => byte.is_letter()))
}

test "the keys can put any padding word on any sign" {
  text = designs[each(0..designs.size)].wording
  expect text.padding_words.size <= 6
  for sign in 0..text.signs.size { expect text.blanks.any(blank => blank.sign == sign) }
}

test "no sign has an accented letter, which a count would miss" {
  text = designs[each(0..designs.size)].wording
  expect text.signs.all(sign => sign.opening.is_ascii() and sign.closing.is_ascii())
  expect text.blanks.all(blank => blank.lead.is_ascii())
  expect text.padding_words.all(word => word.is_ascii())
}

test "no count can pass the largest number that can be typed" {
  text = designs[each(0..designs.size)].wording
  for blank in text.blanks {
    every_number = List.filled_by(numbers.largest + 1, number => numbers.Number(number))
    richest = every_number.max_by(number => count_letter(numbers.word(number), blank.letter))
    fullest = Version {
      numbers: List.filled(text.blanks.size, richest else panic("there are no numbers")),
      padding: List.filled(text.padding_words.size, blank.about),
    }

    expect text.count(fullest, blank) <= numbers.largest
  }
}
