// What a history has to be like, and that every game can be saved and resumed.
part of game

// It begins as the puzzle was issued, each attempt makes one change, and none follows a win.
pub spec fn is_fair_history(puzzle: Puzzle, versions: [Version]) -> Bool {
  text = puzzle.wording
  versions.size > 0
    and versions[0] == puzzle.start
    and (every version in versions { text.allows(version) })
    and every attempt in 1..versions.size {
      not text.tells_truth(versions[attempt - 1])
        and attempts_between(versions[attempt - 1], versions[attempt]) == 1
    }
}

proof fn no_shortcut(puzzle: Puzzle, versions: [Version], attempt: Int) {
  require is_fair_history(puzzle, versions) and 0 <= attempt < versions.size
  claim attempts_between(puzzle.start, versions[attempt]) <= attempt

  if attempt > 0 {
    no_shortcut(puzzle, versions, attempt - 1)
    wording.no_detour_is_shorter(puzzle.start, versions[attempt - 1], versions[attempt])
  }
}

// No game that can be played is refused as damaged, or comes back changed.
pub proof fn resuming_changes_nothing(game: Game) {
  claim if Game.resume(game.puzzle, game.saved()) returns answer {
    answer is some(resumed) and identical(resumed, game)
  }
}
