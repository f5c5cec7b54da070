// A puzzle can only be made here, and only together with a solution.
import ./numbers { Number }
import ./solver
import ./wording { Version, Wording }

// What a puzzle's author writes.
pub data Design { title: Text, advice: Text, wording: Wording, first_numbers: List<Number> }

pub type Puzzle {
  pub readonly title: Text,
  pub readonly advice: Text,
  pub readonly wording: Wording,
  pub readonly start: Version,
  pub readonly solution: Version,
}
  // Every puzzle has a solution that keeps to its rules, and none begins solved.
  claim @wording.allows(@solution) and @wording.tells_truth(@solution)
  claim @wording.allows(@start) and not @wording.tells_truth(@start)

// Returns none for a design that leaves a blank empty, can't be solved, or needs no solving.
pub fn issue(design: Design) -> Puzzle? {
  claim if result is some(made) {
    made.wording == design.wording
      and made.start.numbers == design.first_numbers
      and every place in made.start.padding { place is none }
  }

  text = design.wording
  start = Version {
    numbers: design.first_numbers,
    padding: List.filled(text.padding_words.size, none),
  }

  if not text.allows(start) or text.is_true(start) { return none }

  solution = try solver.solve(text)
  if not (text.allows(solution) and text.is_true(solution)) { panic("the solver was wrong") }
  Puzzle { title: design.title, advice: design.advice, wording: text, start, solution }
}
