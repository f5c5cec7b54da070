// Padding a sign, and the moves that are refused.
import ../test_helpers/keys { down }
import ../test_helpers/player { Player, view_after }
import ../test_helpers/screens { signs_on }

test "padding breaks out, and a true sign wins" {
  screen = view_after("five\rfour\r1")
  expect screen.contains("This honest notice contains four e's")
  expect screen.contains("Every word is true, after 3 attempts!")
}

test "padding goes on the sign that's being corrected" {
  screen = view_after("]]]]]]1" + down + down + "2")
  expect screen.contains("The smug sign") and screen.contains("My tiresome rival")
}

test "padding a sign drops a half-typed word" {
  var player = Player()
  screen = player.press("fi3")
  expect player.press("\r") == screen and player.app.game().earlier.size == 1
  expect signs_on(screen) == ["This old notice contains five e's and three t's."]
}

test "a digit that names no padding word keeps a half-typed word" {
  var player = Player()
  expect player.press("fi7").contains("There's no padding word 7. Spell numbers out.")
  expect signs_on(player.press("\r")) == ["This notice contains five e's and five t's."]
}

test "a move that's refused says why" {
  expect view_after("three\r").contains("already says that")
  expect view_after("234").contains("no room for more padding")
  expect view_after("7").contains("no padding word 7")
}
