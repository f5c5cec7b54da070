// Esc and the offer to quit. src/keyboard.tests has how a stray Esc is told from a code.
import ../numbers
import ../test_helpers/keys { escape, keys_except }
import ../test_helpers/player { Player, view_after }
import ../test_helpers/referee { Referee }
import ../test_helpers/screens { signs_on }

test "Esc drops a word, and then asks before quitting" {
  var player = Player()
  expect not player.press("fi" + escape).contains("Quit?") and player.app.typed.is_empty()
  expect player.press(escape).contains("Quit?")
  expect player.press("").contains("Your progress isn't saved.")
  expect player.press("").contains("q quit  Esc keep playing")
  expect not player.press(escape).contains("Quit?") and not player.session.has_quit()
  _ = player.press(escape + each("q", "Q"))
  expect player.session.has_quit()
}

test "a second Esc closes the offer and does nothing else" {
  var player = Player()
  expect player.press(escape + escape) == view_after("")
  screen = player.press("q")
  expect screen.contains("› q") and not screen.contains("Quit?") and not player.session.has_quit()
}

test "neither a paste nor a resize answers the offer" {
  var player = Player()
  offer = player.press(escape)
  expect player.press("\x1b[200~{each("q", "six\r")}\x1b[201~") == offer
  player.session.resize((100, 30))
  expect player.press("").contains("Quit?") and not player.session.has_quit()
}

test "any key but q and Esc closes the offer, and does what it would have done" {
  // A fresh sign, one that's showing a hint, one that's won, and a pair of signs.
  before = each("", "=?", "five\rfour\r1", "]]]]]]1")
  var start = Player()
  _ = start.press(before)
  for key in keys_except(["q", "Q", escape]) {
    var plain = Player.of(start.app)
    var stray = Player.of(start.app)
    expect stray.press(escape).contains("Quit?")
    expect stray.press(key) == plain.press(key) and not stray.session.has_quit()
    expect stray.app == plain.app
  }
}

test "a digit after a stray Esc pads the sign" {
  screen = view_after(escape + "5")
  expect signs_on(screen) == ["This green notice contains five e's and three t's."]
  expect screen.contains("1: 5 3 +5") and not screen.contains("Quit?")
}

test "a number word after a stray Esc goes on the sign" {
  (word, phrase) = each(("forty", "forty t's"), ("one", "one t"))
  var player = Player()
  screen = player.press("{escape}{word}\r")
  expect not player.session.has_quit() and not screen.contains("Quit?")
  expect signs_on(screen) == ["This notice contains five e's and {phrase}."]
}

test "no number word quits or is changed by a stray Esc" {
  var referee = Referee(0)
  for number in 0..=numbers.largest {
    referee.play(:escape)
    referee.play(:write(number))
    expect referee.model.state().numbers.has(number)
  }
}
