// One step toward the nearest true version, for a player who is stuck.
import ./game { Game }
import ./numbers { Number }
import ./solver
import ./wording { Version }

// A word is added or moved to `sign`, or removed from it.
pub type Hint =
  | write(blank: Size, number: Number)
  | add(word: Size, sign: Size)
  | move(word: Size, sign: Size)
  | remove(word: Size, sign: Size)

// Returns an attempt that begins a shortest way to a win, or none once the game is won.
pub fn next_step(game: Game) -> Hint? {
  if game.is_won() { return none }
  versions = solver.true_versions(game.puzzle.wording)
  nearest = versions.min_by(version => distance(game.current, version))
    else panic("the solver missed the issued solution")
  step_toward(game.current, nearest)
}

// The fewest attempts that turn one version into the other, since each changes one number or one
// word's place.
fn distance(from: Version, to: Version) -> Int {
  differences(from.numbers, to.numbers) + differences(from.padding, to.padding)
}

fn differences<T: Equal>(these: [T], those: [T]) -> Size {
  var count = 0
  for index, item in these {
    if item != those[index] { count += 1 }
  }

  count
}

fn step_toward(from: Version, to: Version) -> Hint? {
  // Words come off first, so that there's room for those that go on.
  for word, place in from.padding {
    if place is some(sign) and to.padding[word] is none { return :remove(word, sign) }
  }

  for word, place in from.padding {
    if to.padding[word] is some(sign) and place != sign {
      return if place is none { :add(word, sign) } else { :move(word, sign) }
    }
  }

  for blank, number in to.numbers {
    if from.numbers[blank] != number { return :write(blank, number) }
  }

  none
}
