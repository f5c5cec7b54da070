// A Session runs the view with no terminal.
import ./catalog
import ./numbers

const up = "\x1b[A"
const down = "\x1b[B"
const escape = "\x1b"

type Player { app: App, session: ui.Session }

fn Player.new(size: (Int, Int) = (80, 24)) -> Player {
  Player { app: App(), session: ui.Session.new(size) }
}

// Returns the text on the screen after these keys.
fn Player.press(edit self, keys: Str) -> Text {
  @session.send_keys(keys, uses_alt: false)
  @session.render((edit provider) => with ui.View = edit provider { show(edit @app) }).text()
}

fn screen_after(keys: Str) -> Text {
  var player = Player()
  player.press(keys)
}

test "the first screen shows a false sign and its counts" {
  screen = screen_after("")
  expect screen.contains("This notice contains five e's and three t's.")
  expect screen.contains("e's          5   5 ✓") and screen.contains("t's          3   5 ✗")
}

test "a word isn't on the sign until Enter, and then its own letters count" {
  expect screen_after("fi").contains("three t's") and screen_after("fi").contains("› five")
  screen = screen_after("fi\r")
  expect screen.contains("five e's and five t's")
  expect screen.contains("› e's          5   4 ✗") and screen.contains("t's          5   4 ✗")
}

test "a word may be typed with capitals, spaces and corrections" {
  var player = Player()
  _ = player.press(each("Twenty One\r", " twenty-one \r", "twex\x7fnty  o\r"))
  expect player.app.game().current.numbers == [5, 21]
  expect screen_after("twenty \r").contains("twenty t's")
}

test "what isn't a number word leaves the sign alone" {
  screen = screen_after(each("fourty\r", "one hundred\r", "q\r"))
  expect screen.contains("three t's") and screen.contains("isn't a number word")
}

test "the arrows choose a blank, and wrap around" {
  expect screen_after(each(up, down, "\t") + "one\r").contains("one e and three t's")
}

test "honest corrections go around in a circle" {
  var player = Player()
  for word in ["five", "four", "four", "two", "five", "three"] {
    expect not player.press(word + "\r").contains("A loop!")
  }

  expect player.press("five\r").contains("A loop! This is the same as attempt 1.")
  expect not player.press("3").contains("A loop!")
}

test "= makes the same corrections" { expect screen_after("=======").contains("as attempt 1.") }

test "padding breaks out, and a true sign wins" {
  screen = screen_after("five\rfour\r1")
  expect screen.contains("This honest notice contains four e's")
  expect screen.contains("Every word is true, after 3 attempts!")
}

test "a move that's refused says why" {
  expect screen_after("three\r").contains("already says that")
  expect screen_after("234").contains("no room for more padding")
  expect screen_after("7").contains("no padding word 7")
}

test "a player who has won with no room left isn't told to drop a word" {
  screen = screen_after("five\rfour\r31" + "2")
  expect screen.contains("2 of 2 used") and screen.contains("Every word is true")
  expect screen.contains("It's true already")
}

test "Esc drops a word, and then asks before quitting" {
  var player = Player()
  expect not player.press("fi" + escape).contains("Quit?") and player.app.typed.is_empty()
  expect player.press(escape).contains("Quit?")
  expect not player.press(each("n", escape)).contains("Quit?") and not player.session.has_quit()
  _ = player.press(escape + "y")
  expect player.session.has_quit()
}

fn Player.write(edit self, blank: Size, number: numbers.Number) {
  while @app.selected != blank { _ = @press(down) }
  _ = @press("{numbers.word(number)}\r")
}

// Types in the issued solution, as a player would.
fn Player.solve(edit self) {
  puzzle = @app.game().puzzle
  for word, place in puzzle.solution.padding {
    sign = place else continue
    while @app.blank().sign != sign { _ = @press(down) }
    _ = @press("{word + 1}")
  }

  for blank, number in puzzle.solution.numbers {
    if @app.game().is_won() { return }
    @write(blank, number)
  }
}

test "every puzzle can be won from the keyboard, and Enter finds one that was skipped" {
  var player = Player()
  _ = player.press("]")
  for level in 1..player.app.games.size {
    expect player.app.level == level
    player.solve()
    expect player.press("").contains("Every word is true")
    _ = player.press("\r")
  }

  player.solve()
  expect player.press("\r").contains("last lie") and player.app.level == 0
}

test "a puzzle waits as it was left, until it's restarted" {
  expect screen_after("five\r][").contains("five t's")
  expect screen_after("[").contains("11. The whirlpool")
  restarted = screen_after("five\r\x12")
  expect restarted.contains("three t's") and not restarted.contains("A loop!")
}

test "padding goes on the sign that's being corrected" {
  screen = screen_after("]]]]]]1" + down + down + "2")
  expect screen.contains("The smug sign") and screen.contains("My tiresome rival")
}

test "the side pane shows an eddy only while an attempt repeats" {
  var player = Player()
  expect not player.press("======").contains("eddy")
  screen = player.press("=")
  expect screen.contains("An eddy of 6 attempts") and screen.contains("1=7")
  expect screen.contains("╭▸1: 5 5") and screen.contains("│ 2: 4 5") and screen.contains("╰─7: 5 5")
  escaped = player.press("3")
  expect not escaped.contains("eddy") and escaped.contains("8: 5 5 +3")
}

test "an eddy turns, and nothing else keeps a timer running" {
  var player = Player()
  _ = player.press("======")
  expect player.session.next_timeout() is none
  before = player.press("=")
  player.session.advance(500ms)
  expect player.press("") != before
}

test "copying the counts leads into an eddy in every puzzle" {
  var player = Player()
  _ = player.press("]".repeat(each(0..catalog.designs.size)))
  while player.app.game().loop_start() is none {
    expect not player.app.game().is_won()
    player.app.copy_count()
  }

  expect player.press("").contains("An eddy of")
}

test "a screen of any size can be drawn" (columns: u8, rows: u8) {
  var player = Player((Int(columns), Int(rows)))
  for keys in ["", "=======", "=1", "[[[1twen"] { _ = player.press(keys) }
}

test "doing what each hint says on the screen wins" {
  var player = Player()
  _ = player.press("]".repeat(each(0..catalog.designs.size)) + "3" + up + "4")
  for _ in 0..12 {
    (_, some(hint)) = player.press("?").cut_text("Hint: ") else break
    [verb, what, ..] = hint.words().list() else panic("the hint is too short")
    _ = player.press(if verb == "write" { "{what.trim_chars("\"")}\r" } else { what })
  }

  expect player.app.game().is_won()
}

// Reads the signs off the screen, as a player does.
fn signs_on(screen: Str) -> List<Text> {
  var signs = List<Text>(), lines = List<Text>()
  for line in screen.lines() {
    if line.strip_prefix(" │") is some(rest) { lines.push(rest.cut_text("│").0.trim()) }
    if line.starts_with(" ╰") {
      signs.push(replace(edit lines, []).join(" ").trim().replace("- ", "-"))
    }
  }

  signs
}

const moves = [
  "=",
  "=",
  "=",
  "=",
  "1",
  "2",
  "4",
  down,
  "one\r",
  "four\r",
  "five\r",
  "six\r",
  "se",
  "?",
]

test "the counts, the win and the loop agree with the signs on the screen" (
  level: u8,
  choices: [u8; 40],
) {
  var player = Player()
  var seen: List<List<Text>> = [signs_on(player.press("]".repeat(level % catalog.designs.size)))]
  for choice in choices {
    screen = player.press(moves[choice % moves.size])
    signs = signs_on(screen)
    if seen.last() != signs { seen.push(signs) }
    is_repeat = seen[..seen.size - 1].has(signs)
    expect screen.contains("A loop!") == is_repeat and screen.contains("An eddy") == is_repeat

    var is_true = true
    for index, blank in player.app.game().puzzle.wording.blanks {
      says = player.app.game().current.numbers[index]
      has = signs[blank.about].lower_ascii().count("{Char(blank.letter)}")
      expect signs[blank.sign].contains(" {numbers.word(says)} {Char(blank.letter)}")
      expect screen.contains("{says}{"{has}".pad_start(4)} {if says == has { "✓" } else { "✗" }}")
      if says != has { is_true = false }
    }

    expect screen.contains("Every word is true") == is_true
    if is_true { return }
  }
}

test "the longest signs fit in 80 by 24, with their counts and a loop's message" {
  var player = Player()
  _ = player.press("]".repeat(each(0..catalog.designs.size)))
  text = player.app.game().puzzle.wording
  between = each("", down + down)
  for blank in 0..text.blanks.size { player.write(blank, 77) }
  _ = player.press("2{between}4{between}5")
  player.write(0, 90)
  player.write(0, 77)
  screen = player.press("")
  expect signs_on(screen)
    == List.filled_by(text.signs.size, sign => text.sentence(player.app.game().current, sign))
  expect screen.count("✗") == text.blanks.size and screen.contains("A loop!")
  expect screen.contains("break out")
}

test "a small window says what size it needs" {
  var player = Player((60, 20))
  expect player.press("").contains("80×24")
}
