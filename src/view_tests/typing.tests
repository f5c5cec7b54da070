// Choosing a number, typing its word, and the prompt.
import ../catalog
import ../numbers
import ../test_helpers/keys { down, left, right, shift_tab, up }
import ../test_helpers/player { Player, view_after }
import ../test_helpers/referee { Referee }
import ../test_helpers/screens { signs_on, table_lines }

test "the first screen shows a false sign and its counts" {
  screen = view_after("")
  expect screen.contains("This notice contains five e's and three t's.")
  expect screen.contains("e's          5   5 ✓") and screen.contains("t's          3   5 ✗")
}

test "the arrows choose a blank, and wrap around" {
  expect view_after(each(up, down, "\t") + "one\r").contains("one e and three t's")
}

test "Shift-Tab and Left choose the previous number, and Right the next" {
  var player = Player()
  expect player.press("]]]").contains("› f's")
  expect player.press(shift_tab).contains("› s's")
  expect player.press(left).contains("› n's")
  expect player.press(right).contains("› s's")

  screen = player.press("one\r")
  expect signs_on(screen) == ["Today's alphabet soup is served with nine f's, six n's and one s."]
  for index, row in ["› f's 9 1 ✗", "n's 6 5 ✗", "s's 1 8 ✗"] {
    expect table_lines(screen)[1 + index].starts_with(row)
  }
}

test "a word isn't on the sign until Enter, and then its own letters count" {
  expect view_after("fi").contains("three t's") and view_after("fi").contains("› five")
  screen = view_after("fi\r")
  expect screen.contains("five e's and five t's")
  expect screen.contains("› e's          5   4 ✗") and screen.contains("t's          5   4 ✗")
}

test "a word may be typed with capitals, spaces and corrections" {
  var player = Player()
  _ = player.press(each("Twenty One\r", " twenty-one \r", "twex\x7fnty  o\r"))
  expect player.app.game().current.numbers == [5, 21]
  expect view_after("twenty \r").contains("twenty t's")
}

test "what isn't a number word leaves the sign alone" {
  screen = view_after(each("fourty\r", "one hundred\r", "q\r"))
  expect screen.contains("three t's") and screen.contains("isn't a number word")
}

// Generated games are too short to write them all.
test "every number word is written and counted, in every puzzle" {
  var referee = Referee(each(0..catalog.designs.size))
  for number in 0..=numbers.largest {
    referee.play(:write(number))
    expect referee.model.state().numbers.has(number)
  }
}

test "the words near a large count aren't cut short" {
  screen = view_after("[34" + "seventeen\r".repeat(3) + down)
  expect screen.contains("› e's         17  21") and not screen.contains("twenty-t ")
}

test "the end of a long word is shown as it's typed" {
  expect view_after("a".repeat(60) + "xyz").contains("xyz")
}

test "a word of any length can be seen as it's typed and erased" {
  var referee = Referee(0)
  for char in "seventeen".repeat(10).chars { referee.play(:type_letters("{char}")) }
  while referee.model.typed != "seven" { referee.play(:erase) }
  referee.play(:enter)
  expect referee.model.state().numbers == [5, 7]
}
