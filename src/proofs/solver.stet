// The solver's equations, and why every true version solves them.
part of solver

spec fn has_shape(added: Additions, blanks: Int) -> Bool {
  added.size == blanks and every row in added {
    row.size == blanks and every by_number in row { by_number.size == numbers.largest + 1 }
  }
}

// What the numbers before `end` add to a blank's count.
spec fn total_added(added: Additions, written: [Number], blank: Int, end: Int) -> Int {
  require has_shape(added, written.size) and 0 <= blank < written.size and 0 <= end <= written.size

  if end == 0 { return 0 }
  total_added(added, written, blank, end - 1) + added[blank][end - 1][written[end - 1]]
}

spec fn balances(fixed: [Int], added: Additions, written: [Number], blank: Int) -> Bool {
  require has_shape(added, fixed.size) and written.size == fixed.size and 0 <= blank < fixed.size

  written[blank] == fixed[blank] + total_added(added, written, blank, written.size)
}

spec fn solves(fixed: [Int], added: Additions, written: [Number]) -> Bool {
  require has_shape(added, fixed.size)

  written.size == fixed.size
    and every blank in 0..fixed.size { balances(fixed, added, written, blank) }
}

spec fn is_among(written: [Number], candidates: Candidates) -> Bool {
  written.size == candidates.size and every blank, left in candidates { left.has(written[blank]) }
}

spec fn keeps_solutions(
  fixed: [Int],
  added: Additions,
  before: Candidates,
  after: Candidates,
) -> Bool {
  require has_shape(added, fixed.size)

  every written: List<Number> {
    if solves(fixed, added, written) and is_among(written, before) { is_among(written, after) }
  }
}

// Whether the table has what each number in each blank adds to each count.
spec fn describes(added: Additions, text: Wording) -> Bool {
  has_shape(added, text.blanks.size) and every index, blank in text.blanks {
    every position, other in text.blanks {
      every number in 0..=numbers.largest {
        added[index][position][number] == addition(blank, other, number)
      }
    }
  }
}

spec fn addition(blank: wording.Blank, other: wording.Blank, number: Number) -> Int {
  if other.sign != blank.about { return 0 }
  wording.occurrences(numbers.word(number).bytes, blank.letter)
    + Int(blank.letter == other.letter)
    + Int(blank.letter == 's' and number != 1)
}

// Without what its numbers add, a count is the same for all versions that have the same padding.
proof fn counts_follow_the_table(
  text: Wording,
  added: Additions,
  version: Version,
  all_zero: Version,
) {
  require describes(added, text) and text.fits(version) and text.fits(all_zero)
  require version.padding == all_zero.padding and every number in all_zero.numbers { number == 0 }
  claim every index, blank in text.blanks {
    text.true_count(version, blank) - total_added(added, version.numbers, index, added.size)
      == text.true_count(all_zero, blank) - added[index].sum(by_number => by_number[0])
  } by {
    wording.every_word_counts(text, version, blank.about, blank.letter)
    wording.every_word_counts(text, all_zero, blank.about, blank.letter)
    blanks_follow_the_table(text, added, version, all_zero, index, added.size)
  }
}

proof fn blanks_follow_the_table(
  text: Wording,
  added: Additions,
  version: Version,
  all_zero: Version,
  index: Int,
  end: Int,
) {
  require describes(added, text) and text.fits(version) and text.fits(all_zero)
  require 0 <= index < added.size
    and 0 <= end <= added.size
    and every number in all_zero.numbers { number == 0 }

  spec blank = text.blanks[index]
  claim text.count_in_blanks(version, blank.about, blank.letter, end)
      - total_added(added, version.numbers, index, end)
    == text.count_in_blanks(all_zero, blank.about, blank.letter, end)
      - added[index][..end].sum(by_number => by_number[0])

  if end > 0 {
    blanks_follow_the_table(text, added, version, all_zero, index, end - 1)
  }
}
