// One step toward the nearest true version that the player hasn't found yet.
part proofs/hints, proofs/ways

import ./game { Game }
import ./numbers { Number }
import ./solver
import ./wording { Version, Wording, are_alike, attempts_between, distance }

// A word is added or moved to `sign`, or removed from it.
pub type Step =
  | write(blank: Size, number: Number)
  | add(word: Size, sign: Size)
  | move(word: Size, sign: Size)
  | remove(word: Size, sign: Size)

pub data Hint {
  step: Step,
  // Whether it leads to a version that's already in the book.
  is_found: Bool,
}

// Returns an attempt that begins a shortest way to a version that isn't in the book, or to any win
// if the book is full. Returns none once the game is won.
pub fn next_hint(game: Game) -> Hint? {
  claim (result is none) == game.is_won()
  claim if result is some(hint) { begins_shortest_way(game, hint.step) }
  claim if result is some(hint) { hint.is_found == has_full_book(game) }

  // A hint never wins with a found version without saying so, or says so of a new one.
  claim if result is some(hint) {
    next = after(game.current, hint.step)
    if game.puzzle.wording.tells_truth(next) { hint.is_found == game.past_wins.entries.has(next) }
  }

  // Whatever the book holds, there's never a detour.
  claim if result is some(hint) {
    any goal: Version {
      is_nearest_win(game.puzzle.wording, game.current, goal)
        and leads_toward(hint.step, game.current, goal)
    }
  }

  // The player is never told to add a word that would be refused.
  claim if result is some(hint) and hint.step is :add(_, _) {
    game.current.padding.size - game.current.padding.count_of(none)
      < game.puzzle.wording.max_padding
  }

  if game.is_won() { return none }
  text = game.puzzle.wording
  versions = solver.true_versions(text)
  found = Set.of(game.past_wins.entries)
  missing = versions.filter(version => not found.has(version))

  // Every version is within reach, so only a full book leads to one that's been found.
  is_found = missing.is_empty()
  goals = if is_found { versions } else { missing }
  step = step_toward_nearest(text, game.current, goals)
  prove is_found == has_full_book(game)

  proof best_for_the_goals_is_shortest(game, goals, step)
  proof any_win_is_approached_directly(game, step)
  Hint { step, is_found }
}

// If several goals take the fewest attempts, this heads for the first of them.
fn step_toward_nearest(text: Wording, from: Version, goals: [Version]) -> Step {
  require not goals.is_empty()
  proved require text.allows(from) and not text.tells_truth(from)
  claim is_best_step(text, from, goals, result)

  // No goal takes more than two attempts beyond its distance, since a number that's far too large
  // keeps the signs false until everything else is in place.
  var attempts = 1
  loop {
    invariant every goal in goals {
      if is_win(text, goal) { not can_reach(text, from, goal, attempts - 1) }
    }

    for at, goal in goals {
      invariant every tried in goals[..at] {
        if is_win(text, tried) { not can_reach(text, from, tried, attempts) }
      }

      step = step_toward(text, from, goal, attempts) else continue
      if not (text.allows(goal) and text.is_true(goal)) { panic("the solver was wrong") }
      return step
    }

    attempts += 1
  }
}

// Returns the first step of a way to the goal, or none if every way takes more than `attempts`. A
// way can't pass through another true version, since the game would end there.
fn step_toward(text: Wording, from: Version, goal: Version, attempts: Int) -> Step? {
  proved require text.allows(from) and (from != goal or attempts > 0)
  claim if from != goal {
    (result is not none) == can_reach(text, from, goal, attempts)
  }

  claim if result is some(step) {
    is_possible(text, from, step) and can_reach(text, after(from, step), goal, attempts - 1)
  }

  proof every_way_begins_with_a_step(text, from, goal, attempts)

  if distance(from, goal) > attempts or text.is_true(from) { return none }
  steps = possible_steps(text, from)
  for at, step in steps {
    invariant every tried: Step {
      if steps[..at].has(tried) { not can_reach(text, after(from, tried), goal, attempts - 1) }
    }

    next = after(from, step)
    proof every_step_is_an_attempt(text, from, step)
    if next == goal or step_toward(text, next, goal, attempts - 1) is not none { return step }
  }

  none
}

// Every attempt that can be made, in the order that hints prefer them.
fn possible_steps(text: Wording, from: Version) -> List<Step> {
  proved require text.allows(from)
  claim every step: Step { result.has(step) == is_possible(text, from, step) }

  var steps = List<Step>()
  for word, place in from.padding {
    invariant lists_steps_before(text, from, steps, (0, word, 0))

    if place is some(sign) { steps.push(:remove(word, sign)) }
  }

  has_room = from.padding_count() < text.max_padding
  for word, place in from.padding {
    for sign in 0..text.signs.size {
      invariant lists_steps_before(text, from, steps, (1, word, sign))

      if place is none and has_room { steps.push(:add(word, sign)) }
      if place is not none and place != sign { steps.push(:move(word, sign)) }
    }
  }

  for blank, written in from.numbers {
    for number in 0..numbers.largest + 1 {
      invariant lists_steps_before(text, from, steps, (2, blank, number))

      if number != written { steps.push(:write(blank, number)) }
    }
  }

  steps
}

fn after(from: Version, step: Step) -> Version {
  var next = copy from
  match step {
    :write(blank, number) => next.numbers[blank] = number
    :add(word, sign) | :move(word, sign) => next.padding[word] = sign
    :remove(word, _) => next.padding[word] = none
  }

  next
}
