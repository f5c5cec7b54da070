// The book's page: what it lists, and the keys that scroll and close it.
import ../catalog
import ../solver
import ../test_helpers/keys { down, escape, keys_except, restart, up }
import ../test_helpers/player { Player, view_after }
import ../test_helpers/screens { book_lines, signs_on, unwrapped }
import ../test_helpers/winning { win_with }

test "the book lists each version once, oldest first" {
  screen = view_after("four\r5{restart}5four\r{restart}five\r1/")
  expect book_lines(screen).filter(line => not line.is_empty()) == [
    "2 of 23 found",
    "Best: 2 attempts",
    "This green notice contains five e's and four t's.",
    "This honest notice contains five e's and five t's.",
  ]
}

test "an aided win enters the book, and only an unaided one sets the best" {
  var player = Player()
  expect book_lines(player.press("]]?four\r/"))[..2] == ["1 of 2 found", "Best: none yet"]
  expect book_lines(player.press("{restart}four\r/"))[..2] == ["1 of 2 found", "Best: 1 attempt"]
  expect player.press("{restart}{down}one\rfour\r").contains("true, after 2 attempts")
  expect book_lines(player.press("/"))[..2] == ["2 of 2 found", "Best: 1 attempt"]
}

test "an empty book shows no version, and a word typed into it goes on the sign" {
  var player = Player()
  lines = book_lines(player.press("]4{restart}[four\r5\r/"))
  expect lines.filter(line => not line.is_empty()) == ["0 of 2 found", "Best: none yet"]
  expect signs_on(player.press("four\r")) == ["No frills here: only four r's and two t's."]
}

test "every win fits in 80 by 24, and scrolling a full book shows each entry whole" {
  set_time_limit(120s)
  var player = Player.at(each(0..catalog.designs.size))
  text = player.app.game().puzzle.wording
  versions = solver.true_versions(text)
  var entries = List<Text>()
  for version in versions {
    win_with(edit player.app, version)
    screen = player.press("")
    signs = List.filled_by(text.signs.size, sign => text.sentence(version, sign))
    entries.push(signs.join(" "))
    expect signs_on(screen) == signs and not screen.contains("…")
    expect screen.contains("New! {entries.size} of {versions.size} found.")
    expect screen.contains("Press Enter for another puzzle.")
  }

  first_page = player.press("/")
  var page = copy first_page, steps = 0
  for entry in entries {
    while not unwrapped(book_lines(page)).contains(entry) {
      expect replace(edit page, player.press(down)) != page
      steps += 1
    }
  }

  // It stops at each end, and opens at the top again.
  last_page = player.press(down)
  expect player.press(down) == last_page and player.press(up.repeat(steps + 2)) == first_page
  _ = player.press("{down}/")
  expect player.press("/") == first_page
}

test "Esc or / closes the book and does nothing else" {
  var player = Player()
  before = player.press(each("", "tw"))
  _ = player.press("/{down}{down}{up}")
  expect player.press(each(escape, "/")) == before
}

test "any key but Up, Down, Esc and / closes the book, and does what it would have done" {
  var start = Player()
  _ = start.press(each("", "tw", "five\rfour\r1", "]]]]]]1"))
  for key in keys_except([up, down, escape, "/"]) {
    var plain = Player.of(start.app)
    var reading = Player.of(start.app)
    expect reading.press("/").contains("Best:")
    expect reading.press(key) == plain.press(key) and reading.app == plain.app
  }
}

test "neither a paste nor a resize closes the book" {
  var player = Player()
  book = player.press("/")
  expect player.press("\x1b[200~six\r\x1b[201~") == book
  player.session.resize((100, 30))
  expect player.press("").contains("Best:")
}
