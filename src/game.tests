import ./test_helpers/samples { game_of, notice, pair }
import ./wording { Wording }

test "a loop is found when an earlier version returns, and not before" {
  var game = game_of(notice(), [5, 3])
  game.write_number(0, 4)
  game.write_number(0, 3)
  expect game.loop_start() is none
  game.write_number(0, 5)
  expect game.loop_start() == 0
  game.write_number(0, 3)
  game.write_number(0, 5)
  expect game.loop_start() == 3
  game.write_number(0, 6)
  expect game.loop_start() is none
}

test "the same numbers and counts with other padding are no loop" {
  var game = game_of(notice(), [5, 3])
  game.toggle_padding(1, 0)  // "old" has no e and no t.
  expect game.loop_start() is none
  game.toggle_padding(1, 0)
  expect game.loop_start() == 0
}

test "the same padding word on another sign is no loop" {
  var game = game_of(pair(), [9, 9])
  game.toggle_padding(0, 0)
  game.toggle_padding(0, 1)
  expect game.current.padding == [1, none] and game.loop_start() is none
}

test "the order in which padding was added doesn't matter" {
  var game = game_of(pair(), [9, 9])
  for word in [0, 1, 0, 0] { game.toggle_padding(word, 0) }
  expect game.loop_start() == 2
}

test "writing the number that's there is no attempt" {
  var game = game_of(notice(), [5, 3])
  expect game.write_number(0, 5) fails :unchanged
  expect game.earlier.is_empty()
}

test "padding stops at the limit, but a word can still be moved or taken off" {
  var game = game_of(Wording { ..pair(), max_padding: 1 }, [9, 9])
  game.toggle_padding(0, 0)
  expect game.toggle_padding(1, each(0, 1)) fails :too_much_padding
  game.toggle_padding(0, 1)
  game.toggle_padding(0, 1)
  game.toggle_padding(1, 0)
  expect game.current.padding == [none, 0]
}

test "a true version wins though it isn't the issued one, and then stays" {
  var game = game_of(pair(), [9, 9])
  game.toggle_padding(0, 1)
  game.write_number(0, 6)
  expect not game.is_won()
  game.write_number(1, 1)
  expect game.is_won() and game.current != game.puzzle.solution
  expect game.write_number(0, 7) fails :already_won
  expect game.toggle_padding(0, 1) fails :already_won
}

// Wins in three attempts, after some that go nowhere.
fn Game.win_with(edit self, detours: Int) {
  for detour in 0..detours { @write_number(0, Number(20 + detour)) }
  @toggle_padding(0, 1)
  @write_number(0, 6)
  @write_number(1, 1)
}

test "the best is the fewest attempts of any unaided win" {
  var game = game_of(pair(), [9, 9])
  for (detours, best) in [(4, 7), (5, 7), (4, 7), (1, 4)] {
    game.win_with(detours)
    expect game.book() == Book { entries: [game.current], best }
    game = game.restarted()
    expect game.book().best == best and game.is_solved()
  }
}

test "a hint keeps a win out of the best but not out of the book, until a restart" {
  var game = game_of(pair(), [9, 9])
  game.note_hint()
  game.win_with(0)
  expect game.book() == Book { entries: [game.current], best: none }
  game = game.restarted()
  game.win_with(2)
  game.note_hint()
  expect game.book().best == 5
}
