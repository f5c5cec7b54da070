// One step toward the nearest true version that the player hasn't found yet.
part proofs/hints

import ./game { Game }
import ./numbers { Number }
import ./solver
import ./wording { Version, Wording, are_alike, attempts_between, distance }

// A word is added or moved to `sign`, or removed from it.
pub type Step =
  | write(blank: Size, number: Number)
  | add(word: Size, sign: Size)
  | move(word: Size, sign: Size)
  | remove(word: Size, sign: Size)

pub data Hint {
  step: Step,
  // Whether it leads to a version that's already in the book.
  is_found: Bool,
}

// Returns an attempt that begins a shortest way to a version that isn't in the book, or to any win
// if the book is full. Returns none once the game is won.
pub fn next_hint(game: Game) -> Hint? {
  claim (result is none) == game.is_won()
  claim if result is some(hint) {
    any goal: Version {
      is_nearest_win(game, goal) and leads_toward(hint.step, game.current, goal)
    }
  }

  // The player is never told to add a word that would be refused.
  claim if result is some(hint) and hint.step is :add(_, _) {
    game.current.padding.size - game.current.padding.count_of(none)
      < game.puzzle.wording.max_padding
  }

  if game.is_won() { return none }
  text = game.puzzle.wording
  versions = solver.true_versions(text)
  found = Set.of(game.past_wins.entries)
  missing = versions.filter(version => not found.has(version))

  // Every version is within reach, so only a full book leads to one that's been found.
  is_found = missing.is_empty()
  goals = if is_found { versions } else { missing }
  Hint { step: step_toward_nearest(text, game.current, goals), is_found }
}

// If several goals take the fewest attempts, this heads for the first of them.
fn step_toward_nearest(text: Wording, from: Version, goals: [Version]) -> Step {
  require not goals.is_empty()

  // No goal takes more than two attempts beyond its distance, since a number that's far too large
  // keeps the signs false until everything else is in place.
  var attempts = 1
  loop {
    for goal in goals {
      step = step_toward(text, from, goal, attempts) else continue
      if not (text.allows(goal) and text.is_true(goal)) { panic("the solver was wrong") }
      return step
    }

    attempts += 1
  }
}

// Returns the first step of a way to the goal, or none if every way takes more than `attempts`. A
// way can't pass through another true version, since the game would end there.
fn step_toward(text: Wording, from: Version, goal: Version, attempts: Int) -> Step? {
  if distance(from, goal) > attempts or text.is_true(from) { return none }
  for step in possible_steps(text, from) {
    next = after(from, step)
    if next == goal or step_toward(text, next, goal, attempts - 1) is not none { return step }
  }

  none
}

// Every attempt that can be made, in the order that hints prefer them.
fn possible_steps(text: Wording, from: Version) -> List<Step> {
  var steps = List<Step>()
  for word, place in from.padding {
    if place is some(sign) { steps.push(:remove(word, sign)) }
  }

  has_room = from.padding_count() < text.max_padding
  for word, place in from.padding {
    for sign in 0..text.signs.size {
      if place is none and has_room { steps.push(:add(word, sign)) }
      if place is not none and place != sign { steps.push(:move(word, sign)) }
    }
  }

  for blank, written in from.numbers {
    for number in 0..numbers.largest + 1 {
      if number != written { steps.push(:write(blank, number)) }
    }
  }

  steps
}

fn after(from: Version, step: Step) -> Version {
  var next = copy from
  match step {
    :write(blank, number) => next.numbers[blank] = number
    :add(word, sign) | :move(word, sign) => next.padding[word] = sign
    :remove(word, _) => next.padding[word] = none
  }

  next
}
