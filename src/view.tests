import ./catalog
import ./numbers
import ./solver
import ./test_helpers/keys { down, left, right, shift_tab, up }
import ./test_helpers/player { Player, view_after }
import ./test_helpers/referee { Referee, Step }
import ./test_helpers/screens { signs_on, table_lines }
import ./test_helpers/winning { win_with }

test "the first screen shows a false sign and its counts" {
  screen = view_after("")
  expect screen.contains("This notice contains five e's and three t's.")
  expect screen.contains("e's          5   5 ✓") and screen.contains("t's          3   5 ✗")
}

test "a word isn't on the sign until Enter, and then its own letters count" {
  expect view_after("fi").contains("three t's") and view_after("fi").contains("› five")
  screen = view_after("fi\r")
  expect screen.contains("five e's and five t's")
  expect screen.contains("› e's          5   4 ✗") and screen.contains("t's          5   4 ✗")
}

test "a word may be typed with capitals, spaces and corrections" {
  var player = Player()
  _ = player.press(each("Twenty One\r", " twenty-one \r", "twex\x7fnty  o\r"))
  expect player.app.game().current.numbers == [5, 21]
  expect view_after("twenty \r").contains("twenty t's")
}

test "what isn't a number word leaves the sign alone" {
  screen = view_after(each("fourty\r", "one hundred\r", "q\r"))
  expect screen.contains("three t's") and screen.contains("isn't a number word")
}

test "the arrows choose a blank, and wrap around" {
  expect view_after(each(up, down, "\t") + "one\r").contains("one e and three t's")
}

test "Shift-Tab and Left choose the previous number, and Right the next" {
  var player = Player()
  expect player.press("]]]").contains("› f's")
  expect player.press(shift_tab).contains("› s's")
  expect player.press(left).contains("› n's")
  expect player.press(right).contains("› s's")

  screen = player.press("one\r")
  expect signs_on(screen) == ["Today's alphabet soup is served with nine f's, six n's and one s."]
  for index, row in ["› f's 9 1 ✗", "n's 6 5 ✗", "s's 1 8 ✗"] {
    expect table_lines(screen)[1 + index].starts_with(row)
  }
}

test "a digit that names no padding word keeps a half-typed word" {
  var player = Player()
  expect player.press("fi7").contains("There's no padding word 7. Spell numbers out.")
  expect signs_on(player.press("\r")) == ["This notice contains five e's and five t's."]
}

test "padding a sign drops a half-typed word" {
  var player = Player()
  screen = player.press("fi3")
  expect player.press("\r") == screen and player.app.game().earlier.size == 1
  expect signs_on(screen) == ["This old notice contains five e's and three t's."]
}

test "a loop's advice depends on whether the puzzle has padding" {
  (keys, way_out) = each(
    ("]]ten\r{up}six\r", "To break out, try a number that isn't the count."),
    ("33", "Press a padding word's digit to break out."),
  )

  screen = view_after(keys)
  expect screen.contains("A loop! This is the same as the start.") and screen.contains(way_out)
}

test "honest corrections go around in a circle" {
  var player = Player()
  for word in ["five", "four", "four", "two", "five", "three"] {
    expect not player.press(word + "\r").contains("A loop!")
  }

  expect player.press("five\r").contains("A loop! This is the same as attempt 1.")
  expect not player.press("3").contains("A loop!")
}

test "= makes the same corrections" { expect view_after("=======").contains("as attempt 1.") }

test "padding breaks out, and a true sign wins" {
  screen = view_after("five\rfour\r1")
  expect screen.contains("This honest notice contains four e's")
  expect screen.contains("Every word is true, after 3 attempts!")
}

test "a move that's refused says why" {
  expect view_after("three\r").contains("already says that")
  expect view_after("234").contains("no room for more padding")
  expect view_after("7").contains("no padding word 7")
}

test "a puzzle waits as it was left, until it's restarted" {
  expect view_after("five\r][").contains("five t's")
  expect view_after("[").contains("11. The whirlpool")
  restarted = view_after("five\r\x12")
  expect restarted.contains("three t's") and not restarted.contains("A loop!")
}

test "Page Up and Page Down change puzzle too" {
  expect view_after("=\x1b[5~") == view_after("=[") and view_after("=\x1b[6~") == view_after("=]")
}

test "padding goes on the sign that's being corrected" {
  screen = view_after("]]]]]]1" + down + down + "2")
  expect screen.contains("The smug sign") and screen.contains("My tiresome rival")
}

test "the side pane shows an eddy only while an attempt repeats" {
  var player = Player()
  expect not player.press("======").contains("eddy")
  screen = player.press("=")
  expect screen.contains("An eddy of 6 attempts") and screen.contains("1=7")
  expect screen.contains("╭▸1: 5 5") and screen.contains("│ 2: 4 5") and screen.contains("╰─7: 5 5")
  escaped = player.press("3")
  expect not escaped.contains("eddy") and escaped.contains("8: 5 5 +3")
}

test "an eddy turns, and nothing else keeps a timer running" {
  var player = Player()
  _ = player.press("======")
  expect player.session.next_timeout() is none
  before = player.press("=")
  player.session.advance(500ms)
  expect player.press("") != before
}

test "copying the counts leads into an eddy in every puzzle" {
  var player = Player.at(each(0..catalog.designs.size))
  while player.app.game().loop_start() is none {
    expect not player.app.game().is_won()
    player.app.copy_count()
  }

  expect player.press("").contains("An eddy of")
}

test "a screen of any size can be drawn" (columns: u8, rows: u8) {
  var player = Player((Int(columns), Int(rows)))
  for keys in ["", "=======", "=1", "[[[1twen"] { _ = player.press(keys) }
}

test "the longest signs fit in 80 by 24, with their counts and a loop's message" {
  var player = Player.at(each(0..catalog.designs.size))
  text = player.app.game().puzzle.wording
  between = each("", down + down)
  for blank in 0..text.blanks.size { player.write(blank, 77) }
  _ = player.press("2{between}4{between}5")
  player.write(0, 90)
  player.write(0, 77)
  screen = player.press("")
  expect signs_on(screen)
    == List.filled_by(text.signs.size, sign => text.sentence(player.app.game().current, sign))
  expect screen.count("✗") == text.blanks.size and screen.contains("A loop!")
  expect screen.contains("break out")
}

test "a small window says what size it needs" {
  var player = Player((60, 20))
  expect player.press("").contains("80×24")
}

test "the line of keys gives way to the size that's needed, just below 80 by 24" {
  var small = Player(each((79, 24), (80, 23)))
  expect small.press("").lines().last()?.trim() == "Best at 80×24 or more. Esc quits."
  expect view_after("").lines()[23].trim().ends_with("Esc quit")
}

test "the counts, the win and the loop agree with the signs on the screen" (
  level: u8,
  steps: [Step; 40],
) {
  var referee = Referee(level % catalog.designs.size)
  for step in steps { referee.take_step(step) }
}

// Generated games are short, so the tests below play the long ones.
test "every number word is written and counted, in every puzzle" {
  var referee = Referee(each(0..catalog.designs.size))
  for number in 0..=numbers.largest {
    referee.play(:write(number))
    expect referee.model.state().numbers.has(number)
  }
}

test "a loop is announced however long ago its state was seen" {
  var referee = Referee(0)
  for number in 20..=numbers.largest {
    for _blank in 0..2 { referee.play(:write(number)) }
  }

  referee.take_step(:go_back(0))
  expect referee.player.press("").contains("An eddy of 162 attempts")
}

test "attempts are remembered after a visit to another puzzle, and forgotten at a restart" {
  var referee = Referee(each(0..catalog.designs.size))
  visit: List<Step> = [:write(50), :next_puzzle, :write(50), :restart, :previous_puzzle]
  for step in visit + [:go_back(0)] { referee.take_step(step) }
  expect referee.player.press("").contains("A loop!")

  referee.play(:restart)
  referee.play(:write(50))
  expect not referee.player.press("").contains("A loop!")
}

test "the widest attempts keep to the rules too" {
  var referee = Referee(each(0..catalog.designs.size))
  for blank in 0..referee.model.wording().blanks.size {
    referee.select(blank)
    referee.play(:write(77))
  }

  for word in 0..3 { referee.play(:pad(word)) }
  expect referee.model.state().numbers.all(number => number == 77)
}

test "attempts that differ only in their padding are told apart in the list" {
  screen = view_after("[[123" + "twenty\r".repeat(3) + "3")
  expect screen.contains("That secret twin")
  expect screen.contains("+1A2A3A") and screen.contains("+1A2A3B")
}

test "an attempt of any width is listed in full" {
  var referee = Referee(each(0..catalog.designs.size))
  text = referee.model.wording()
  for word in 0..each(0..=text.max_padding) { referee.play(:pad(word)) }

  // The first pass widens each column in turn, and the second widens the attempts' own numbers.
  for number in [77, 20] {
    for blank in 0..text.blanks.size {
      referee.select(blank)
      referee.play(:write(number))
    }
  }

  referee.take_step(:go_back(0))
  expect referee.model.repeated_attempt() == 0
}

test "a hint is shown in a window that's a little taller than it has to be" {
  var player = Player((80, 28))
  _ = player.press("[[" + up + "2")
  for blank in 0..6 { player.write(blank, 77) }
  screen = player.press("11?")
  expect screen.contains("A loop!") and screen.contains("Hint:")
}

fn Player.make_longest_signs(edit self) {
  text = @app.game().puzzle.wording
  for blank in 0..text.blanks.size { @write(blank, 77) }

  // The longest padding words go on the last sign, on the first, or on several.
  (before, between) = each(("", ""), (down, ""), ("", up + up))
  @select(text.blanks.size - 1)
  longest_first = List
    .filled_by(text.padding_words.size, word => word)
    .sorted_by(word => -text.padding_words[word].size)
  _ = @press(before)
  for word in longest_first.first_items(text.max_padding) { _ = @press("{word + 1}{between}") }
}

test "nothing is cut off in a window of 80 by 24 or more" {
  set_time_limit(120s)
  var player = Player.at(each(0..catalog.designs.size))
  player.make_longest_signs()

  // The puzzle's advice is showing, and then a loop with its own advice, a hint or a refusal.
  player.check_windows()
  for number in [90, 77] { player.write(0, number) }
  for keys in ["", "?", "q\r", "9", "123456"] {
    _ = player.press(keys)
    player.check_windows()
  }
}

fn Player.check_windows(edit self) {
  message = if @app.notice.is_empty() { advice(@app) } else { @app.notice }
  for columns in [80, 83, 132] {
    for rows in 24..=40 {
      @session.resize((columns, rows))
      screen = @press("")
      expect table_lines(screen).join(" ").contains(message)

      // This is how any element ends that has no room for all of its content.
      expect not screen.contains("…")
    }
  }
}

test "the words near a large count aren't cut short" {
  screen = view_after("[34" + "seventeen\r".repeat(3) + down)
  expect screen.contains("› e's         17  21") and not screen.contains("twenty-t ")
}

test "the end of a long word is shown as it's typed" {
  expect view_after("a".repeat(60) + "xyz").contains("xyz")
}

test "a word of any length can be seen as it's typed and erased" {
  var referee = Referee(0)
  for char in "seventeen".repeat(10).chars { referee.play(:type_letters("{char}")) }
  while referee.model.typed != "seven" { referee.play(:erase) }
  referee.play(:enter)
  expect referee.model.state().numbers == [5, 7]
}

test "the line of keys names the book, and is all there" {
  keys = view_after("").lines()[23]
  expect keys.contains("/ book") and keys.trim().ends_with("Esc quit")
}

test "the longest win isn't cut off in a window of 80 by 24 or more" {
  var player = Player.at(each(0..catalog.designs.size))
  text = player.app.game().puzzle.wording
  longest = solver.true_versions(text).max_by(version => {
    List.filled_by(text.signs.size, sign => text.sentence(version, sign).size).sorted().reversed()
  })

  win_with(edit player.app, longest else panic("there's no true version"))
  for keys in ["", "?"] {
    _ = player.press(keys)
    player.check_windows()
  }
}

test "coming back at any point changes no attempt, loop, win, book or best" {
  var referee = Referee(each(0..catalog.designs.size))
  steps: List<Step> = [
    :hint,
    :win,
    :restart,
    :write(50),
    :go_back(0),
    :begin_word(7),
    :win,
    :restart,
    :win,
    :hint,
    :restart,
    :pad(0),
    :win,
    :enter,
  ]
  for step in steps {
    for next in [step, :come_back, :book, :come_back] { referee.take_step(next) }
  }
}

test "a hint with (found) is shown in full below the longest signs and a loop" {
  set_time_limit(120s)
  var player = Player.with_full_book(each(0..catalog.designs.size))
  player.make_longest_signs()
  for number in [90, 77] { player.write(0, number) }
  screen = player.press("?")
  expect screen.contains("A loop!") and screen.contains(". (found)")
  player.check_windows()

  // No hint is longer than one that moves the longest word.
  longest = player.app.game().puzzle.wording.padding_words.max_by(word => word.size) else return
  player.app.notice = "Hint: press 1 to move \"{longest}\" here. (found)"
  player.check_windows()
}
