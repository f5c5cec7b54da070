// What a win says, what the keys do after one, and which puzzles count as solved.
import ../catalog
import ../test_helpers/keys { restart }
import ../test_helpers/player { Player, view_after }
import ../test_helpers/referee { Referee, Step }
import ../test_helpers/screens { signs_on }

test "the first win in README.md goes as it says" {
  screen = view_after("four\r5")
  expect signs_on(screen) == ["This green notice contains five e's and four t's."]
  expect screen.contains("Every word is true, after 2 attempts!")
}

test "a win says whether its version is new, and the dot outlasts a restart" {
  var player = Player()
  expect player.press("four\r5").contains("New! 1 of 23 found.")
  expect player.press(restart).contains("[●] ○")
  expect player.press("5four\r").contains("Found before. 1 of 23 found.")
  expect player.press(restart + "five\r1").contains("New! 2 of 23 found.")
}

test "a win outlasts every key but a restart, and can then be won again" {
  var referee = Referee(each(0..catalog.designs.size))
  referee.win()
  won = referee.model.signs()
  steps: List<Step> = [
    :begin_word(7),
    :copy_counts(1),
    :pad(0),
    :down,
    :pad(1),
    :hint,
    :next_puzzle,
    :restart,
    :previous_puzzle,
    :write(7),
    :previous_puzzle,
  ]
  for step in steps { referee.take_step(step) }
  expect signs_on(referee.player.press("")) == won

  referee.play(:restart)
  screen = referee.player.press("")
  expect not screen.contains("Every word is true") and screen.count("●") == 1
  referee.win()
}

test "a player who has won with no room left isn't told to drop a word" {
  screen = view_after("five\rfour\r31" + "2")
  expect screen.contains("2 of 2 used") and screen.contains("Every word is true")
  expect screen.contains("It's true already")
}

test "a player who has won isn't told to spell a number out" {
  screen = view_after("five\rfour\r1" + "7")
  expect screen.contains("Every word is true") and screen.contains("It's true already")
}

test "no key asks a player who has won to make a move" {
  var player = Player.at(each(0..catalog.designs.size))
  player.solve()
  won = player.app
  for key in ' '..='~' {
    player.app = won
    _ = player.press("{Char(u8(key))}")
    expect player.app.notice is "" | "It's true already, so leave it be."
  }
}

test "every puzzle can be won from the keyboard, and Enter finds one that was skipped" {
  var player = Player()
  _ = player.press("]")
  for level in 1..player.app.games.size {
    expect player.app.level == level
    player.solve()
    expect player.press("").contains("Every word is true")
    _ = player.press("\r")
  }

  player.solve()
  expect player.press("\r").contains("last lie") and player.app.level == 0
}

test "Enter after a win passes over a solved puzzle that was restarted" {
  var player = Player()
  expect player.press("]4").contains("Every word is true")
  screen = player.press(restart + "[four\r5\r")
  expect screen.contains("3. No frills") and screen.contains("●  ● [○]")
}

test "the closing message counts puzzles that were solved and restarted" {
  var player = Player()
  for _ in 1..catalog.designs.size {
    player.solve()
    expect player.press("").contains("Press Enter for another puzzle.")
    _ = player.press(restart + "]")
  }

  player.solve()
  expect player.press("\r").contains("last lie") and player.app.level == catalog.designs.size - 1
}
