// The record of one puzzle's wins.
import ./wording { Version }

pub data Book {
  // The versions that have won, in the order that they were first found.
  entries: List<Version> = [],
  // The fewest attempts that an unaided win has taken.
  best: Size? = none,
}

pub fn Book.with_win(self, version: Version, attempts: Size, is_aided: Bool) -> Book {
  claim result.entries == if @entries.has(version) { @entries } else { @entries + [version] }
  claim result.best
    == if is_aided or (@best is some(best) and best <= attempts) { @best } else { attempts }

  var book = copy self
  book.entries.push_unique(version)
  if not is_aided { book.best = min(@best else attempts, attempts) }
  book
}
