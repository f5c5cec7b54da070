// One step toward the nearest true version, for a player who is stuck.
part proofs/hints

import ./game { Game }
import ./numbers { Number }
import ./solver
import ./wording { Version, are_alike, attempts_between, distance }

// A word is added or moved to `sign`, or removed from it.
pub type Hint =
  | write(blank: Size, number: Number)
  | add(word: Size, sign: Size)
  | move(word: Size, sign: Size)
  | remove(word: Size, sign: Size)

// Returns an attempt that begins a shortest way to a win, or none once the game is won.
pub fn next_step(game: Game) -> Hint? {
  claim (result is none) == game.is_won()
  claim if result is some(hint) {
    any goal: Version {
      is_nearest_win(game, goal) and leads_toward(hint, game.current, goal)
    }
  }

  // The player is never told to add a word that would be refused.
  claim if result is some(:add(_, _)) {
    game.current.padding.size - game.current.padding.count_of(none)
      < game.puzzle.wording.max_padding
  }

  if game.is_won() { return none }
  step_toward(game.current, nearest_win(game))
}

fn nearest_win(game: Game) -> Version {
  claim is_nearest_win(game, result)

  text = game.puzzle.wording
  versions = solver.true_versions(text)
  nearest = versions.min_by(version => distance(game.current, version))
    else panic("the solver missed the issued solution")
  if not (text.allows(nearest) and text.is_true(nearest)) { panic("the solver was wrong") }
  nearest
}

fn step_toward(from: Version, to: Version) -> Hint? {
  proved require are_alike(from, to)
  claim if result is some(hint) { leads_toward(hint, from, to) } else { from == to }
  claim if result is some(:add(_, _)) { from.padding.count_of(none) > to.padding.count_of(none) }

  // Words come off first, so that there's room for those that go on.
  for word, place in from.padding {
    if place is some(sign) and to.padding[word] is none { return :remove(word, sign) }
  }

  for word, place in from.padding {
    if to.padding[word] is some(sign) and place != sign {
      return if place is none { :add(word, sign) } else { :move(word, sign) }
    }
  }

  for blank, number in to.numbers {
    if from.numbers[blank] != number { return :write(blank, number) }
  }

  none
}
