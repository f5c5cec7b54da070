// The record of one puzzle's wins.
import ./puzzle { Puzzle }
import ./wording { Version, attempts_between, distance }

pub data Book {
  // The versions that have won, in the order that they were first found.
  entries: List<Version> = [],
  // The fewest attempts that an unaided win has taken.
  best: Size? = none,
}

pub fn Book.with_win(self, version: Version, attempts: Size, is_aided: Bool) -> Book {
  claim result.entries == if @entries.has(version) { @entries } else { @entries + [version] }
  claim result.best
    == if is_aided or (@best is some(best) and best <= attempts) { @best } else { attempts }

  var book = copy self
  book.entries.push_unique(version)
  if not is_aided { book.best = min(@best else attempts, attempts) }
  book
}

// The entries are true and all differ, and the best is enough attempts to reach one of them.
pub spec fn Book.keeps_rules(self, puzzle: Puzzle) -> Bool {
  text = puzzle.wording
  (every entry in @entries { text.allows(entry) and text.tells_truth(entry) })
    and (every later, entry in @entries { not @entries[..later].has(entry) })
    and if @best is some(best) {
      any entry in @entries { attempts_between(puzzle.start, entry) <= best }
    }
}

// Whether wins on this puzzle could have filled the book.
pub fn Book.is_possible(self, puzzle: Puzzle) -> Bool {
  claim result == @keeps_rules(puzzle)

  text = puzzle.wording
  if not @entries.all(entry => text.allows(entry) and text.is_true(entry)) { return false }
  if Set.of(@entries).size != @entries.size { return false }
  best = @best else return true
  @entries.any(entry => distance(puzzle.start, entry) <= best)
}
