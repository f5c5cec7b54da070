import ./test_helpers/samples { notice, pair }

test "a sign is written with its padding, and one letter has no plural" {
  version = Version { numbers: [21, 1], padding: [0, none, 0] }
  expect notice().sentence(version, 0) == "This little green sign has twenty-one e's and one t."
}

test "a count includes capitals, padding, number words and the letter's own name" {
  // This little sign has five e's and three t's.
  version = Version { numbers: [5, 3], padding: [0, none, none] }
  expect notice().blanks.map(blank => notice().count(version, blank)) == [5, 5]
}

test "the s of a plural counts" { expect count_letter("Six s's", 's') == 3 }

test "signs that describe each other count the other's letters" {
  version = Version { numbers: [5, 2], padding: [1, none] }
  expect pair().sentence(version, 0) == "You have five o's."
  expect pair().sentence(version, 1) == "Oh, you only have two e's too!"
  expect pair().blanks.map(blank => pair().count(version, blank)) == [6, 2]
}

test "a version is true only if every blank is" {
  expect pair().is_true(Version { numbers: [6, 1], padding: [1, none] })
  expect not pair().is_true(Version { numbers: [5, 2], padding: [1, none] })
  expect not pair().is_true(Version { numbers: [6, 2], padding: [1, none] })
}

test "Lee Sallows's published pangram is true" {
  counts: List<Number> = [
    4, 1, 2, 1, 30, 6, 5, 7, 11, 1, 1, 2, 2, 18, 15, 2, 1, 5, 27, 18, 2, 7, 8, 2, 3, 1,
  ]
  pangram = Wording {
    signs: [Sign { opening: "This pangram contains" }],
    blanks: List.filled_by(26, index => Blank { lead: ", ", letter: 'a' + u8(index) }),
  }

  expect pangram.is_true(Version { numbers: counts })
}

test "a version has to fit its wording" {
  expect notice().allows(Version { numbers: [5, 3], padding: [0, none, 0] })
  expect not notice().allows(Version { numbers: [5, 3], padding: [0, 0, 0] })
  expect not notice().allows(Version { numbers: [5, 3], padding: [1, none, none] })
  expect not notice().allows(Version { numbers: [5, 3], padding: [none] })
  expect not notice().allows(Version { numbers: [5], padding: [none, none, none] })
}
