// Loops, and the side pane's eddy and list of attempts.
import ../catalog
import ../numbers
import ../test_helpers/keys { up }
import ../test_helpers/player { Player, view_after }
import ../test_helpers/referee { Referee }

test "honest corrections go around in a circle" {
  var player = Player()
  for word in ["five", "four", "four", "two", "five", "three"] {
    expect not player.press(word + "\r").contains("A loop!")
  }

  expect player.press("five\r").contains("A loop! This is the same as attempt 1.")
  expect not player.press("3").contains("A loop!")
}

test "copying the counts with = goes around in a circle" {
  expect view_after("=======").contains("as attempt 1.")
}

test "a loop's advice depends on whether the puzzle has padding" {
  (keys, way_out) = each(
    ("]]ten\r{up}six\r", "To break out, try a number that isn't the count."),
    ("33", "Press a padding word's digit to break out."),
  )

  screen = view_after(keys)
  expect screen.contains("A loop! This is the same as the start.") and screen.contains(way_out)
}

test "a loop is announced however long ago its state was seen" {
  var referee = Referee(0)
  for number in 20..=numbers.largest {
    for _blank in 0..2 { referee.play(:write(number)) }
  }

  referee.take_step(:go_back(0))
  expect referee.player.press("").contains("An eddy of 162 attempts")
}

test "the side pane shows an eddy only while an attempt repeats" {
  var player = Player()
  expect not player.press("======").contains("eddy")
  screen = player.press("=")
  expect screen.contains("An eddy of 6 attempts") and screen.contains("1=7")
  expect screen.contains("╭▸1: 5 5") and screen.contains("│ 2: 4 5") and screen.contains("╰─7: 5 5")
  escaped = player.press("3")
  expect not escaped.contains("eddy") and escaped.contains("8: 5 5 +3")
}

test "an eddy turns, and nothing else keeps a timer running" {
  var player = Player()
  _ = player.press("======")
  expect player.session.next_timeout() is none
  before = player.press("=")
  player.session.advance(500ms)
  expect player.press("") != before
}

test "copying the counts leads into an eddy in every puzzle" {
  var player = Player.at(each(0..catalog.designs.size))
  while player.app.game().loop_start() is none {
    expect not player.app.game().is_won()
    player.app.copy_count()
  }

  expect player.press("").contains("An eddy of")
}

test "attempts that differ only in their padding are told apart in the list" {
  screen = view_after("[[123" + "twenty\r".repeat(3) + "3")
  expect screen.contains("That secret twin")
  expect screen.contains("+1A2A3A") and screen.contains("+1A2A3B")
}

test "the screen agrees with the model on the widest attempts" {
  var referee = Referee(each(0..catalog.designs.size))
  for blank in 0..referee.model.wording().blanks.size {
    referee.select(blank)
    referee.play(:write(77))
  }

  for word in 0..3 { referee.play(:pad(word)) }
  expect referee.model.state().numbers.all(number => number == 77)
}

test "an attempt of any width is listed in full" {
  var referee = Referee(each(0..catalog.designs.size))
  text = referee.model.wording()
  for word in 0..each(0..=text.max_padding) { referee.play(:pad(word)) }

  // The first pass widens each column in turn, and the second widens the attempts' own numbers.
  for number in [77, 20] {
    for blank in 0..text.blanks.size {
      referee.select(blank)
      referee.play(:write(number))
    }
  }

  referee.take_step(:go_back(0))
  expect referee.model.repeated_attempt() == 0
}
