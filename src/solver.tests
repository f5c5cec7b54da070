import ./catalog
import ./test_helpers/samples { notice, pair }

type LetterChoice = Int where 0 <= it < 10

// Tries every two numbers. The samples are too short to hold thirty of a letter.
fn try_every_number(text: Wording, padding: [Size?]) -> Set<Version> {
  var found = Set<Version>()
  for first in 0..30 {
    for second in 0..30 {
      version = Version { numbers: [first, second], padding }
      if text.is_true(version) { found.add(version) }
    }
  }

  found
}

test "the solver agrees with trying every number" (
  first: LetterChoice,
  second: LetterChoice,
  is_pair: Bool,
  choice: u8,
) {
  var text = if is_pair { pair() } else { notice() }
  text.blanks[0].letter = "etnoishrfz"[first]
  text.blanks[1].letter = "etnoishrfz"[second]
  paddings = every_padding(text)
  padding = paddings[choice % paddings.size]
  expect Set.of(true_versions_with(text, additions(text), padding))
    == try_every_number(text, padding)
}

// Six blanks are too many to try every number, so this adds letters until a version is true.
test "the solver finds a true version on full-size signs that are known to have one" (
  drawn: [Number; 6],
) {
  for design in catalog.designs {
    var text = design.wording
    var planted = Version {
      numbers: drawn[..text.blanks.size],
      padding: List.filled(text.padding_words.size, none),
    }

    while find_understated(text, planted) is some(blank) { planted.numbers[blank] += 1 }
    for index, blank in design.wording.blanks {
      missing = planted.numbers[index] - text.count(planted, blank)
      text.signs[blank.about].closing += "{Char(blank.letter)}".repeat(missing)
    }

    expect text.is_true(planted)
    found = true_versions_with(text, additions(text), planted.padding)
    expect found.has(planted) and found.all(version => text.is_true(version))
  }
}

fn find_understated(text: Wording, version: Version) -> Size? {
  for index, blank in text.blanks {
    if version.numbers[index] < text.count(version, blank) { return index }
  }

  none
}

test "the solver finds the true versions of every padding" {
  text = each(notice(), pair())
  expected = every_padding(text).flat_map(padding => try_every_number(text, padding).keys())
  expect Set.of(true_versions(text)) == Set.of(expected)
}

test "the solver pads no more than it has to" {
  expect try_every_number(notice(), [none, none, none]).is_empty()
  expect solve(notice()) is some(found) and notice().is_true(found) and found.padding_count() == 1
}

test "the solver finds nothing if there's nothing to find" {
  expect solve(Wording { ..notice(), max_padding: 0 }) is none
}

test "every way to pad is tried, up to the limit" {
  expect every_padding(notice()).size == 1 + 3 + 3
  expect every_padding(pair()).size == 3 * 3
}
