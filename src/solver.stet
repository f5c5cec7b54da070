// Searches for true versions. It only proposes: `puzzle.issue` checks what it finds.
import ./numbers { Number }
import ./wording { Version, Wording, count_letter, letter_name }

// A blank's true count is `fixed`, plus `added[other][number]` for the number in each blank.
type Equation { fixed: Int, added: List<List<Int>> }

// The numbers that each blank may still hold.
type Candidates = List<List<Number>>

// Returns a true version that has as few padding words as any.
pub fn solve(text: Wording) -> Version? {
  var paddings = every_padding(text)
  paddings.sort_by(padding => padding.count(place => place is not none))
  for padding in paddings {
    if true_versions_with(text, padding).first() is some(version) { return version }
  }

  none
}

// Returns every true version that keeps to the rules for padding.
pub fn true_versions(text: Wording) -> List<Version> {
  every_padding(text).flat_map(padding => true_versions_with(text, padding))
}

// Returns every true version that has exactly this padding.
pub fn true_versions_with(text: Wording, padding: [Size?]) -> List<Version> {
  every_number = List.filled_by(numbers.largest + 1, number => Number(number))
  solutions = search(equations_for(text, padding), List.filled(text.blanks.size, every_number))
  solutions.map(found => Version { numbers: found, padding })
}

fn every_padding(text: Wording) -> List<List<Size?>> {
  var paddings: List<List<Size?>> = [[]]
  for _ in text.padding_words {
    var longer = List<List<Size?>>()
    for padding in paddings {
      longer.push(padding + [none])
      if padding.count(place => place is not none) == text.max_padding { continue }
      for sign in 0..text.signs.size { longer.push(padding + [sign]) }
    }

    paddings = longer
  }

  paddings
}

fn equations_for(text: Wording, padding: [Size?]) -> List<Equation> {
  all_zero = Version { numbers: List.filled(text.blanks.size, 0), padding }
  phrases = text.blanks.map(blank => List.filled_by(numbers.largest + 1, number => {
    numbers.word(number) + letter_name(blank.letter, number)
  }))

  text.blanks.map(blank => {
    added = List.filled_by(text.blanks.size, other => phrases[other].map(phrase => {
      if text.blanks[other].sign == blank.about {
        Int(count_letter(phrase, blank.letter))
      } else {
        0
      }
    }))

    Equation { fixed: text.count(all_zero, blank) - added.sum(by_number => by_number[0]), added }
  })
}

fn search(equations: [Equation], take candidates: Candidates) -> List<List<Number>> {
  if not narrow(equations, edit candidates) { return [] }
  open = candidates.find_where(left => left.size > 1) else return [candidates.map(left => left[0])]
  candidates[open].flat_map(number => {
    var guess = candidates
    guess[open] = [number]
    search(equations, guess)
  })
}

// Drops each number that's too small or too large whatever the other blanks hold, until there's
// none to drop. Returns false if that leaves a blank with nothing.
fn narrow(equations: [Equation], edit candidates: Candidates) -> Bool {
  loop {
    size_before = candidates.sum(left => left.size)
    for blank, equation in equations {
      var low = equation.fixed, high = equation.fixed
      for other, left in candidates {
        if other == blank { continue }
        added = left.map(number => equation.added[other][number])
        low += added.min() else return false
        high += added.max() else return false
      }

      candidates[blank].retain(number => low <= number - equation.added[blank][number] <= high)
      if candidates[blank].is_empty() { return false }
    }

    if candidates.sum(left => left.size) == size_before { return true }
  }
}
