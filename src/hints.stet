// One step toward a nearest true version, and if there's a choice, toward one that's new.
part proofs/hints, proofs/ways

import ./game { Game }
import ./numbers { Number }
import ./solver
import ./wording { Version, Wording, are_alike, attempts_between, distance }

// A word is added or moved to `sign`, or removed from it.
pub type Step =
  | write(blank: Size, number: Number)
  | add(word: Size, sign: Size)
  | move(word: Size, sign: Size)
  | remove(word: Size, sign: Size)

pub data Hint {
  step: Step,
  // Whether it leads to a version that's already in the book.
  is_found: Bool,
}

// Returns an attempt that begins a shortest way to a win, or none once the game is won.
pub fn next_hint(game: Game) -> Hint? {
  claim (result is none) == game.is_won()
  claim if result is some(hint) {
    begins_shortest_way(game.puzzle.wording, game.current, hint.step)
  }

  // Whatever the book holds, there's never a detour.
  claim if result is some(hint) {
    any goal: Version {
      is_nearest_win(game.puzzle.wording, game.current, goal)
        and leads_toward(hint.step, game.current, goal)
    }
  }

  // A hint settles for a found version only if no new one is as near, and the next hint agrees.
  claim if result is some(hint) {
    hint.is_found == has_found_every_nearest_win(game, game.current)
      and hint.is_found == has_found_every_nearest_win(game, after(game.current, hint.step))
  }

  // A hint never wins with a found version without saying so, or says so of a new one.
  claim if result is some(hint) {
    next = after(game.current, hint.step)
    if game.puzzle.wording.tells_truth(next) { hint.is_found == game.past_wins.entries.has(next) }
  }

  // The player is never told to add a word that would be refused.
  claim if result is some(hint) and hint.step is :add(_, _) {
    game.current.padding.size - game.current.padding.count_of(none)
      < game.puzzle.wording.max_padding
  }

  if game.is_won() { return none }
  goal = nearest_win(game)
  step = try step_toward(game.current, goal)

  proof going_straight_is_shortest(game.puzzle.wording, game.current, goal, step)
  proof nearest_wins_narrow(game.puzzle.wording, game.current, goal, step)
  Hint { step, is_found: game.past_wins.entries.has(goal) }
}

// Of the nearest wins, this is the first that isn't in the book, or else the first.
fn nearest_win(game: Game) -> Version {
  claim is_nearest_win(game.puzzle.wording, game.current, result)
  claim game.past_wins.entries.has(result) == has_found_every_nearest_win(game, game.current)

  text = game.puzzle.wording
  versions = solver.true_versions(text)
  found = Set.of(game.past_wins.entries)
  nearest = versions.min_by(version => (distance(game.current, version), found.has(version)))
    else panic("the solver missed the issued solution")
  if not (text.allows(nearest) and text.is_true(nearest)) { panic("the solver was wrong") }
  nearest
}

// Settles one difference. Words come off first, so that there's room for those that go on.
fn step_toward(from: Version, to: Version) -> Step? {
  proved require are_alike(from, to)
  claim if result is some(step) { leads_toward(step, from, to) } else { from == to }
  claim if result is some(:add(_, _)) { from.padding.count_of(none) > to.padding.count_of(none) }

  for word, place in from.padding {
    if place is some(sign) and to.padding[word] is none { return :remove(word, sign) }
  }

  for word, place in from.padding {
    if to.padding[word] is some(sign) and place != sign {
      return if place is none { :add(word, sign) } else { :move(word, sign) }
    }
  }

  for blank, number in to.numbers {
    if from.numbers[blank] != number { return :write(blank, number) }
  }

  none
}
