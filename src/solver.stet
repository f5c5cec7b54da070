// Searches for true versions. It's proved to miss none, and its callers check the one that they
// use.
part proofs/solver

import ./numbers { Number }
import ./wording { Version, Wording, count_letter, letter_name }

// A blank's true count is `fixed[blank]`, which depends on the padding, plus
// `added[blank][other][number]` for the number in each blank, which doesn't.
type Additions = List<List<List<Size>>>

// The numbers that each blank may still hold.
type Candidates = List<List<Number>>

// Returns a true version that has as few padding words as any.
pub fn solve(text: Wording) -> Version? {
  added = additions(text)
  var paddings = every_padding(text)
  paddings.sort_by(padding => padding.count(place => place is not none))
  for padding in paddings {
    if true_versions_with(text, added, padding).first() is some(version) { return version }
  }

  none
}

// Returns every true version that keeps to the rules for padding.
pub fn true_versions(text: Wording) -> List<Version> {
  claim every version: Version {
    if text.allows(version) and text.tells_truth(version) { result.has(version) }
  }

  added = additions(text)
  paddings = every_padding(text)
  var found = List<Version>()
  for at, padding in paddings {
    invariant every version: Version {
      if text.fits(version) and text.tells_truth(version) and paddings[..at].has(version.padding) {
        found.has(version)
      }
    }

    found.append(true_versions_with(text, added, padding))
  }

  found
}

// Returns every true version that has exactly this padding.
fn true_versions_with(text: Wording, added: Additions, padding: [Size?]) -> List<Version> {
  proved require describes(added, text) and padding.size == text.padding_words.size
  claim every version: Version {
    if version.padding == padding and text.fits(version) and text.tells_truth(version) {
      result.has(version)
    }
  }

  every_number = List.filled_by(numbers.largest + 1, number => Number(number))
  fixed = fixed_counts(text, added, padding)
  candidates = List.filled(text.blanks.size, every_number)
  prove every number: Number { every_number[number] == number and every_number.has(number) }

  solutions = search(fixed, added, candidates)
  solutions.map(found => Version { numbers: found, padding })
}

fn every_padding(text: Wording) -> List<List<Size?>> {
  claim every padding in result { padding.size == text.padding_words.size }
  claim every version: Version {
    if text.allows(version) { result.has(version.padding) }
  }

  var paddings: List<List<Size?>> = [[]]
  for word in 0..text.padding_words.size {
    invariant every padding in paddings { padding.size == word }
    invariant every version: Version {
      if text.allows(version) { paddings.has(version.padding[..word]) }
    }

    prove every version: Version {
      if text.fits(version) {
        version.padding[..word + 1] == version.padding[..word] + [version.padding[word]]
      }
    }

    paddings =
      paddings.flat_map(padding => next_places(text, padding).map(place => padding + [place]))
  }

  paddings
}

// Where the next word can go, once the earlier ones have these places.
fn next_places(text: Wording, padding: [Size?]) -> List<Size?> {
  claim every version: Version {
    if text.allows(version)
        and padding.size < version.padding.size
        and padding.is_prefix_of(version.padding) {
      result.has(version.padding[padding.size])
    }
  } by {
    if version.padding[padding.size] is some(sign) {
      // An allowed version puts the word on a real sign, and the earlier words leave room for it.
      prove sign < text.signs.size and padding.size - padding.count_of(none) < text.max_padding
      prove result[sign + 1] == version.padding[padding.size]
    }
  }

  var places: List<Size?> = [none]
  if padding.count(place => place is not none) == text.max_padding { return places }
  for sign in 0..text.signs.size { places.push(sign) }
  places
}

fn additions(text: Wording) -> Additions {
  claim describes(result, text)

  text.blanks.map(blank => text.blanks.map(other => List.filled_by(numbers.largest + 1, number => {
    if other.sign != blank.about { return 0 }
    count_letter(numbers.word(number) + letter_name(other.letter, number), blank.letter)
  })))
}

fn fixed_counts(text: Wording, added: Additions, padding: [Size?]) -> List<Int> {
  proved require describes(added, text) and padding.size == text.padding_words.size
  claim result.size == text.blanks.size
  claim every version: Version {
    if version.padding == padding and text.fits(version) and text.tells_truth(version) {
      solves(result, added, version.numbers)
    }
  }

  all_zero = Version { numbers: List.filled(text.blanks.size, 0), padding }
  prove every version: Version {
    if version.padding == padding and text.fits(version) {
      every index, blank in text.blanks {
        text.true_count(version, blank) - total_added(added, version.numbers, index, added.size)
          == text.true_count(all_zero, blank) - added[index].sum(by_number => by_number[0])
      }
    }
  } by {
    counts_follow_the_table(text, added, version, all_zero)
  }

  List.filled_by(text.blanks.size, blank => {
    text.count(all_zero, text.blanks[blank]) - added[blank].sum(by_number => by_number[0])
  })
}

// Returns every solution that's among the candidates.
fn search(fixed: [Int], added: Additions, take candidates: Candidates) -> List<List<Number>> {
  proved require has_shape(added, fixed.size) and candidates.size == fixed.size
  claim every written: List<Number> {
    if solves(fixed, added, written) and is_among(written, old candidates) { result.has(written) }
  }

  if not narrow(fixed, added, edit candidates) { return [] }
  open = candidates.find_where(left => left.size > 1) else return [candidates.map(left => left[0])]
  var found = List<List<Number>>()
  for at, number in candidates[open] {
    invariant every written: List<Number> {
      if solves(fixed, added, written)
          and is_among(written, candidates)
          and candidates[open][..at].has(written[open]) {
        found.has(written)
      }
    }

    var guess = candidates
    guess[open] = [number]
    found.append(search(fixed, added, guess))
  }

  found
}

// Drops each number that's too small or too large whatever the other blanks hold, until there's
// none to drop. Returns false if that leaves a blank with nothing.
fn narrow(fixed: [Int], added: Additions, edit candidates: Candidates) -> Bool {
  proved require has_shape(added, fixed.size) and candidates.size == fixed.size
  claim candidates.size == fixed.size
  claim every written: List<Number> {
    if solves(fixed, added, written) and is_among(written, old candidates) {
      result and is_among(written, candidates)
    }
  }

  loop {
    invariant keeps_solutions(fixed, added, old candidates, candidates)

    size_before = candidates.sum(left => left.size)
    for blank in 0..candidates.size {
      (low, high) = added_by_others(added, candidates, blank) else return false
      candidates[blank].retain(number => {
        low <= number - fixed[blank] - added[blank][blank][number] <= high
      })

      if candidates[blank].is_empty() { return false }
    }

    if candidates.sum(left => left.size) == size_before { return true }
  }
}

// The least and the most that the other blanks can add to this one's count, or none if one of them
// has no candidates.
fn added_by_others(added: Additions, candidates: Candidates, blank: Size) -> (Int, Int)? {
  proved require has_shape(added, candidates.size) and blank < candidates.size
  claim every written: List<Number> {
    if is_among(written, candidates) {
      result is some((low, high))
        and low
          <= total_added(added, written, blank, written.size) - added[blank][blank][written[blank]]
          <= high
    }
  }

  var low = 0, high = 0
  for other, left in candidates {
    invariant every written: List<Number> {
      if is_among(written, candidates) {
        own = if blank < other { added[blank][blank][written[blank]] } else { 0 }
        low <= total_added(added, written, blank, other) - own <= high
      }
    }

    if other == blank { continue }
    amounts = left.map(number => added[blank][other][number])
    low += try amounts.min()
    high += try amounts.max()
  }

  (low, high)
}
