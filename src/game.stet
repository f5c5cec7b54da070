// One puzzle being played: the versions that have been tried, the moves, the loops and the win.
part proofs/game

import ./book { Book }
import ./numbers { Number }
import ./puzzle { Puzzle }
import ./wording { Version, attempts_between, distance }

pub type Refusal = already_won | unchanged | too_much_padding

// `earlier` has the versions before the current one, oldest first. A version's position there is
// its attempt number, so the sign as it was issued is attempt 0.
pub type Game {
  pub readonly puzzle: Puzzle,
  pub readonly current: Version,
  pub readonly earlier: List<Version> = [],
  // Whether a hint has been given since the last restart.
  pub readonly is_aided: Bool = false,
  // The book as it was at the last restart. `book` adds the win that's on the signs, if there is
  // one.
  pub readonly past_wins: Book = Book {},
}
  claim @puzzle.wording.allows(@current)
  claim is_fair_history(@puzzle, @earlier + [@current]) and @past_wins.keeps_rules(@puzzle)

  // Standing still is never taken for a loop.
  claim @earlier.last() != @current

  // These hold of every move, including any that's added later. The history gains the old version
  // exactly when the signs change, and loses nothing, so no loop is missed or made up.
  claim every method {
    @earlier == if @current == old @current { old @earlier } else { old @earlier + [old @current] }
  }

  claim every method {
    identical(@puzzle, old @puzzle) and @past_wins == old @past_wins
  }
  claim every method except [note_hint] { @is_aided == old @is_aided }
  claim every method {
    if fails or (old self).is_won() { identical(self, old self) }
  }

// All of a game but its puzzle. One that's read from a file may break any rule.
pub data SavedGame { earlier: List<Version>, current: Version, is_aided: Bool, past_wins: Book }

pub fn Game.new(take puzzle: Puzzle) -> Game {
  claim result.current == puzzle.start and result.earlier.is_empty()
  claim identical(result.puzzle, puzzle) and not result.is_won()
  claim result.past_wins == Book {} and not result.is_aided

  Game { current: puzzle.start, puzzle }
}

pub fn Game.saved(self) -> SavedGame {
  SavedGame { earlier: @earlier, current: @current, is_aided: @is_aided, past_wins: @past_wins }
}

// Returns none if playing by the rules couldn't have led to this.
pub fn Game.resume(take puzzle: Puzzle, take saved: SavedGame) -> Game? {
  claim (result is not none)
    == (is_fair_history(puzzle, saved.earlier + [saved.current])
      and saved.past_wins.keeps_rules(puzzle))
  claim if result is some(game) { identical(game.puzzle, puzzle) and game.saved() == saved }

  SavedGame { earlier, current, is_aided, past_wins } = take saved
  if not (is_possible_history(puzzle, earlier + [current]) and past_wins.is_possible(puzzle)) {
    return none
  }

  Game { puzzle, current, earlier, is_aided, past_wins }
}

fn is_possible_history(puzzle: Puzzle, versions: [Version]) -> Bool {
  claim result == is_fair_history(puzzle, versions)

  text = puzzle.wording
  if versions.first() != puzzle.start or not versions.all(version => text.allows(version)) {
    return false
  }

  for attempt in 1..versions.size {
    before = versions[attempt - 1]
    if text.is_true(before) or distance(before, versions[attempt]) != 1 { return false }
  }

  true
}

// Forgets the attempts and the hints, and keeps the book.
pub fn Game.restarted(self) -> Game {
  claim result.current == @puzzle.start and result.earlier.is_empty()
  claim identical(result.puzzle, @puzzle) and not result.is_won()
  claim result.past_wins == @book() and not result.is_aided

  Game { puzzle: @puzzle, current: @puzzle.start, past_wins: @book() }
}

pub fn Game.book(self) -> Book {
  claim result.keeps_rules(@puzzle)
  claim if not @puzzle.wording.tells_truth(@current) { result == @past_wins }

  proof no_shortcut(@puzzle, @earlier + [@current], @earlier.size)
  if @is_won() { @past_wins.with_win(@current, @earlier.size, @is_aided) } else { @past_wins }
}

pub fn Game.is_solved(self) -> Bool {
  claim result == @has_been_won() and result == not @book().entries.is_empty()

  not @past_wins.entries.is_empty() or @is_won()
}

pub spec fn Game.has_been_won(self) -> Bool {
  @past_wins.entries.size > 0 or @puzzle.wording.tells_truth(@current)
}

// A win that's already on the signs stays unaided.
pub fn Game.note_hint(edit self) {
  claim @current == old @current and @is_aided == (old @is_aided or not @is_won())

  if not @is_won() { @is_aided = true }
}

pub fn Game.is_won(self) -> Bool {
  claim result == @puzzle.wording.tells_truth(@current)

  // The player never has every tick without a win, or a win beside a cross.
  claim result == every blank, number in @current.numbers { number == @true_count(blank) }

  @puzzle.wording.is_true(@current)
}

// What the blank would have to say to be true of the signs as they stand.
pub fn Game.count(self, blank: Size) -> Size {
  require blank < @current.numbers.size
  claim result == @true_count(blank)

  @puzzle.wording.count(@current, @puzzle.wording.blanks[blank])
}

pub fn Game.is_right(self, blank: Size) -> Bool {
  require blank < @current.numbers.size
  claim result == (@current.numbers[blank] == @true_count(blank))

  @current.numbers[blank] == @count(blank)
}

pub spec fn Game.true_count(self, blank: Int) -> Int {
  require 0 <= blank < @current.numbers.size

  @puzzle.wording.true_count(@current, @puzzle.wording.blanks[blank])
}

// Looks from `first` onward, and then from the top.
pub fn Game.next_wrong_blank(self, first: Size) -> Size? {
  require first <= @current.numbers.size
  claim (result is none) == @is_won()
  claim if result is some(blank) { blank < @current.numbers.size and not @is_right(blank) }

  size = @current.numbers.size
  for blank in first..first + size {
    invariant every seen in 0..size {
      if first <= seen < blank or seen + size < blank {
        @current.numbers[seen] == @true_count(seen)
      }
    }

    if not @is_right(blank % size) { return blank % size }
  }

  none
}

// Returns the latest earlier attempt that the current one repeats.
pub fn Game.loop_start(self) -> Size? {
  claim (result is not none) == @earlier.has(@current)
  claim if result is some(start) {
    start < @earlier.size
      and @earlier[start].numbers == @current.numbers
      and @earlier[start].padding == @current.padding
      and every later in start + 1..@earlier.size { @earlier[later] != @current }
  }

  @earlier.find_last_where(version => version == @current)
}

pub fn Game.write_number(edit self, blank: Size, number: Number) {
  require blank < @current.numbers.size

  // Any number can be written in any blank, so every true version is within reach.
  claim succeeds == (not (old self).is_won() and old @current.numbers[blank] != number)
  claim if succeeds {
    @current.numbers == (old @current.numbers).with_item_at(blank, number)
      and @current.padding == old @current.padding
      and @earlier == old @earlier + [old @current]
  }

  claim if fails {
    if (old self).is_won() { fails :already_won } else { fails :unchanged }
  }

  var next = @current
  next.numbers[blank] = number
  @attempt(next)
}

// Takes the word off this sign if it's there. Otherwise puts it there, from wherever it was.
pub fn Game.toggle_padding(edit self, word: Size, sign: Size) {
  require word < @current.padding.size and sign < @puzzle.wording.signs.size

  // Until the win, a word can always be moved or dropped, and can be added while there's room.
  spec before = old @current.padding
  spec is_full = before.size - before.count_of(none) == old @puzzle.wording.max_padding
  claim if (old self).is_won() {
    fails :already_won
  } else if before[word] is none and is_full {
    fails :too_much_padding
  } else {
    succeeds
  }

  claim if succeeds {
    @current.padding == before.with_item_at(word, if before[word] == sign { none } else { sign })
      and @current.numbers == old @current.numbers
      and @earlier == old @earlier + [old @current]
  }

  if @is_won() { fail Refusal.already_won }
  var next = @current
  next.padding[word] = if next.padding[word] == sign { none } else { sign }
  if next.padding_count() > @puzzle.wording.max_padding { fail Refusal.too_much_padding }
  @attempt(next)
}

fn Game.attempt(edit self, take next: Version) {
  proved require @puzzle.wording.allows(next)
  proved require next == @current or attempts_between(@current, next) == 1

  // The history has just the versions that the sign has shown, and a win is never undone.
  claim if succeeds {
    @earlier == old @earlier + [old @current] and @current == next
  }

  claim if fails { identical(self, old self) }
  claim fails == ((old self).is_won() or next == old @current)

  if @is_won() { fail Refusal.already_won }

  // Standing still isn't a loop.
  if next == @current { fail Refusal.unchanged }
  @earlier.push(replace(edit @current, next))
}
