// The record of one puzzle's wins.
import ./puzzle { Puzzle }
import ./wording { Version, distance }

pub data Book {
  // The versions that have won, in the order that they were first found.
  entries: List<Version> = [],
  // The fewest attempts that an unaided win has taken.
  best: Size? = none,
}

pub fn Book.with_win(self, version: Version, attempts: Size, is_aided: Bool) -> Book {
  claim result.entries == if @entries.has(version) { @entries } else { @entries + [version] }
  claim result.best
    == if is_aided or (@best is some(best) and best <= attempts) { @best } else { attempts }

  var book = copy self
  book.entries.push_unique(version)
  if not is_aided { book.best = min(@best else attempts, attempts) }
  book
}

// Whether wins on this puzzle could have filled the book.
pub fn Book.is_possible(self, puzzle: Puzzle) -> Bool {
  text = puzzle.wording
  if not @entries.all(entry => text.allows(entry) and text.is_true(entry)) { return false }
  if Set.of(@entries).size != @entries.size { return false }
  best = @best else return true
  @entries.any(entry => distance(puzzle.start, entry) <= best)
}
