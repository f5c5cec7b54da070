// One step toward a true version, for a player who is stuck.
import ./game { Game }
import ./numbers { Number }
import ./solver

pub type Hint =
  | write(blank: Size, number: Number)
  | add(word: Size, sign: Size)
  | remove(word: Size, sign: Size)

// Keeps the player's padding if it can be made to work, and otherwise leads toward the issued
// solution's. Returns none once the game is won.
pub fn next_step(game: Game) -> Hint? {
  if game.is_won() { return none }
  versions = solver.true_versions(game.puzzle.wording)
  if versions.first_where(version => version.padding == game.current.padding) is some(target) {
    for blank, number in target.numbers {
      if game.current.numbers[blank] != number { return :write(blank, number) }
    }
  }

  // Words come off first, so that there's room for those that go on.
  wanted = game.puzzle.solution.padding
  for word, place in game.current.padding {
    if place is some(sign) and wanted[word] != sign { return :remove(word, sign) }
  }

  for word, place in wanted {
    if place is some(sign) and game.current.padding[word] != sign { return :add(word, sign) }
  }

  panic("the solver found nothing for the issued solution's padding")
}
