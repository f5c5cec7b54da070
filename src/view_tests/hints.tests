// What hints say on the screen, and where following them leads. src/hints.tests has how they're
// chosen.
import ../catalog
import ../numbers
import ../solver
import ../test_helpers/keys { down, restart, up }
import ../test_helpers/player { Player }
import ../test_helpers/referee { PaddingKey }
import ../test_helpers/samples { LikelyNumber }
import ../test_helpers/screens { book_lines, pane_lines, signs_on, single_spaced, table_lines }
import ../test_helpers/winning { win_with }

test "a hint writes the one number that wins" {
  var player = Player()
  screen = player.press("]]]]]twenty\rthree\rfour\r?")
  expect screen.contains(`Hint: write "ten" here.`) and screen.contains("› e's")
  expect player.press("ten\r").contains("Every word is true, after 4 attempts!")
}

test "a hint moves a word to another sign in one attempt" {
  var player = Player.at(6, [(5, 0), (6, 1)], [7, 3, 10, 3])
  screen = player.press("?")
  expect signs_on(screen) == [
    "The green sign across the road has seven e's and three h's.",
    "My neon rival over there has ten e's and three t's.",
  ]
  expect screen.contains(`Hint: press 6 to move "neon" here.`) and player.app.blank().sign == 0
  expect player.press("6").contains("Every word is true")
}

test "hints make room before they add a word" {
  var player = Player.at(0, [(3, 0), (6, 0)], [7, 4])
  expect signs_on(player.press("")) == ["This old wooden notice contains seven e's and four t's."]
  expect player.press("?").contains(`Hint: press 3 to drop "old".`)
  expect player.press("3?").contains(`Hint: press 5 to add "green".`)
  expect signs_on(player.press("5"))
    == ["This green wooden notice contains seven e's and four t's."]
  expect player.app.game().is_won()
}

test "hints add padding if that's shorter than keeping it as it is" {
  var player = Player.at(6, [(4, 0)], [4, 2, 3, 4])
  attempts = player.app.game().earlier.size
  player.follow_hints()
  expect player.app.game().is_won() and player.app.game().earlier.size == attempts + 2
  expect signs_on(player.press("")) == [
    "The rusty neon sign across the road has four e's and two h's.",
    "My rival over there has four e's and four t's.",
  ]
}

test "the same signs get the same hint, whatever was tried, selected or typed before" {
  var player = Player.at(each(0..catalog.designs.size))
  _ = player.press("?")
  first = (player.app.notice, player.app.selected)
  for number in [50, player.app.game().current.numbers[0]] { player.write(0, number) }
  _ = player.press(down + "tw?")
  expect (player.app.notice, player.app.selected) == first and player.app.typed.is_empty()
}

test "doing what each hint says on the screen wins" {
  var player = Player.at(each(0..catalog.designs.size))
  _ = player.press("3" + up + "4")
  player.follow_hints()
  expect player.app.game().is_won()
}

test "hints win with any padding word on any sign" {
  var player = Player.at(each(0..catalog.designs.size))
  sign = each(0..player.app.game().puzzle.wording.signs.size)
  player.select_sign(sign)
  key = "{each(1..=6)}"

  // From another sign, the key would move the word and not drop it.
  if player.press("{key}?").contains("to drop") { expect player.app.blank().sign == sign }
  player.follow_hints()
  expect player.app.game().is_won()
}

test "the hints on the screen win in the fewest attempts, from anywhere in any puzzle" (
  level: u8,
  words: [(PaddingKey, u8); 3],
  written: [LikelyNumber; 6],
) {
  text = catalog.designs[level % catalog.designs.size].wording
  var player = Player.at(
    level % catalog.designs.size,
    words.map(((word, sign)) => (word + 1, sign % text.signs.size)),
    written[..text.blanks.size].map(number => numbers.Number(number)),
  )

  start = copy player.app.game()
  fewest = solver.true_versions(text)
    .map(goal => {
      var changes = 0
      for blank, number in goal.numbers { changes += Int(number != start.current.numbers[blank]) }
      for word, place in goal.padding { changes += Int(place != start.current.padding[word]) }
      changes
    })
    .min()

  player.follow_hints()
  expect player.app.game().is_won()
  expect player.app.game().earlier.size - start.earlier.size == fewest
}

// The attempts are counted from where the player stands.
fn expect_new_win_by_hints(edit player: Player, attempts: Int, tally: Str) {
  said = player.read_and_follow_hints()
  expect said.size == attempts and said.all(hint => hint.ends_with("."))
  expect player.press("").contains("New! {tally} found.")
}

test "hints pass over a version that's in the book, and another puzzle's take no notice" {
  var player = Player()
  _ = player.press("four\r5{restart}")
  expect_new_win_by_hints(edit player, 2, "2 of 23")
  expect signs_on(player.press("")) == ["This honest notice contains five e's and five t's."]

  for keys in ["]?", "?"] {
    screen = player.press(keys)
    expect table_lines(screen).has(`Hint: press 4 to add "little".`)
    expect pane_lines(screen).filter(line => line.contains(":")).map(single_spaced) == ["0: 3 4"]
  }
}

test "hints pass over a version from an earlier run" {
  var player = Player()
  _ = player.press("five\r1{restart}")
  player.come_back()
  expect_new_win_by_hints(edit player, 2, "2 of 23")
  expect signs_on(player.press("")) == ["This green notice contains five e's and four t's."]
}

test "hints pass over a version that was won with their aid, until the book is full" {
  var player = Player()
  _ = player.press("]]]]]")
  expect_new_win_by_hints(edit player, 3, "1 of 2")
  _ = player.press(restart)
  player.come_back()
  expect_new_win_by_hints(edit player, 3, "2 of 2")

  lines = book_lines(player.press("/")).filter(line => not line.is_empty())
  expect lines[..2] == ["2 of 2 found", "Best: none yet"]
  expect lines[2..].sorted() == [
    "Here lies a proofreader, survived by nine e's, five i's and four o's.",
    "Here lies a proofreader, survived by ten e's, three i's and four o's.",
  ]

  _ = player.press(restart)
  said = player.read_and_follow_hints()
  expect said.size == 3 and said.all(hint => hint.ends_with(". (found)"))
}

test "hints find another version after each restart" {
  var player = Player()
  _ = player.press("]]]]]]")
  for wins in 1..=6 {
    expect_new_win_by_hints(edit player, 4, "{wins} of 51")
    _ = player.press(restart)
  }
}

test "hints make no detour around found versions, even for the last one" {
  last = "This old green notice contains {each("five", "four")} e's and four t's."
  var player = Player()
  text = player.app.game().puzzle.wording
  for version in solver.true_versions(text) {
    if text.sentence(version, 0) != last { win_with(edit player.app, version) }
  }

  // There's no room for "old", and with either number of e's, dropping "honest" would win.
  expect signs_on(player.press("{restart}15four\rfour\r"))
    == ["This honest green notice contains four e's and four t's."]
  said = player.read_and_follow_hints()
  expect said.size == 1 and said[0].ends_with(". (found)")
  expect player.press("").contains("Found before. 22 of 23 found.")
}

test "a hint takes the nearest win, though it's in the book and another isn't" {
  (level, winning_keys, hint, tally) = each(
    ("]", "4", `Hint: press 4 to add "little". (found)`, "1 of"),
    ("]]", "four\r", `Hint: write "four" here. (found)`, "1 of 2 found."),
  )

  var player = Player()
  expect table_lines(player.press("{level}{winning_keys}{restart}?")).has(hint)
  won = player.press(winning_keys)
  expect won.contains("after 1 attempt!") and won.contains("Found before. {tally}")
}

test "the same attempt is marked (found) only when it wins with a version in the book" {
  var player = Player()
  screen = player.press("]]four\r{restart}{down}one\r{each("", down)}?")
  expect table_lines(screen).has(`Hint: write "four" here.`) and screen.contains("› r's")
  expect player.press("four\r").contains("New! 2 of 2 found.")

  expect table_lines(player.press("{restart}?")).has(`Hint: write "four" here. (found)`)
  won = player.press("four\r")
  expect won.contains("after 1 attempt!") and won.contains("Found before. 2 of 2 found.")
  expect not player.press("?").contains("(found)")
}

test "a full book only adds (found) to a hint, and changes no loop or win" {
  var solved = Player(), fresh = Player()
  _ = solved.press("]]four\r{restart}{down}one\rfour\r")
  expect solved.press("").contains("2 of 2 found")
  _ = solved.press(restart)
  _ = fresh.press("]]")
  for keys in ["?", "ten\r", "{up}?", "========", "?", restart] {
    var expected = fresh.press(keys)
    hint = fresh.app.notice
    if keys.ends_with("?") {
      expected = expected.replace("{hint}        ", "{hint} (found)")
    }

    expect solved.press(keys).lines()[1..] == expected.lines()[1..]
  }
}
