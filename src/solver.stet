// Searches for true versions. It only proposes: `puzzle.issue` checks what it finds.
import ./numbers { Number }
import ./wording { Version, Wording, count_letter, letter_name }

// A blank's true count is `fixed[blank]`, which depends on the padding, plus
// `added[blank][other][number]` for the number in each blank, which doesn't.
type Additions = List<List<List<Size>>>

// The numbers that each blank may still hold.
type Candidates = List<List<Number>>

// Returns a true version that has as few padding words as any.
pub fn solve(text: Wording) -> Version? {
  added = additions(text)
  var paddings = every_padding(text)
  paddings.sort_by(padding => padding.count(place => place is not none))
  for padding in paddings {
    if true_versions_with(text, added, padding).first() is some(version) { return version }
  }

  none
}

// Returns every true version that keeps to the rules for padding.
pub fn true_versions(text: Wording) -> List<Version> {
  added = additions(text)
  every_padding(text).flat_map(padding => true_versions_with(text, added, padding))
}

// Returns every true version that has exactly this padding.
fn true_versions_with(text: Wording, added: Additions, padding: [Size?]) -> List<Version> {
  every_number = List.filled_by(numbers.largest + 1, number => Number(number))
  fixed = fixed_counts(text, added, padding)
  solutions = search(fixed, added, List.filled(text.blanks.size, every_number))
  solutions.map(found => Version { numbers: found, padding })
}

fn every_padding(text: Wording) -> List<List<Size?>> {
  var paddings: List<List<Size?>> = [[]]
  for _ in text.padding_words {
    var longer = List<List<Size?>>()
    for padding in paddings {
      longer.push(padding + [none])
      if padding.count(place => place is not none) == text.max_padding { continue }
      for sign in 0..text.signs.size { longer.push(padding + [sign]) }
    }

    paddings = longer
  }

  paddings
}

fn additions(text: Wording) -> Additions {
  text.blanks.map(blank => text.blanks.map(other => List.filled_by(numbers.largest + 1, number => {
    if other.sign != blank.about { return 0 }
    count_letter(numbers.word(number) + letter_name(other.letter, number), blank.letter)
  })))
}

fn fixed_counts(text: Wording, added: Additions, padding: [Size?]) -> List<Int> {
  all_zero = Version { numbers: List.filled(text.blanks.size, 0), padding }
  List.filled_by(text.blanks.size, blank => {
    text.count(all_zero, text.blanks[blank]) - added[blank].sum(by_number => by_number[0])
  })
}

fn search(fixed: [Int], added: Additions, take candidates: Candidates) -> List<List<Number>> {
  if not narrow(fixed, added, edit candidates) { return [] }
  open = candidates.find_where(left => left.size > 1) else return [candidates.map(left => left[0])]
  candidates[open].flat_map(number => {
    var guess = candidates
    guess[open] = [number]
    search(fixed, added, guess)
  })
}

// Drops each number that's too small or too large whatever the other blanks hold, until there's
// none to drop. Returns false if that leaves a blank with nothing.
fn narrow(fixed: [Int], added: Additions, edit candidates: Candidates) -> Bool {
  loop {
    size_before = candidates.sum(left => left.size)
    for blank in 0..candidates.size {
      var low = fixed[blank], high = fixed[blank]
      for other, left in candidates {
        if other == blank { continue }
        amounts = left.map(number => added[blank][other][number])
        low += amounts.min() else return false
        high += amounts.max() else return false
      }

      candidates[blank].retain(number => low <= number - added[blank][blank][number] <= high)
      if candidates[blank].is_empty() { return false }
    }

    if candidates.sum(left => left.size) == size_before { return true }
  }
}
