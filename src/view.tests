// The layout: that everything fits its window. src/view_tests/ has a file for each feature.
import ./catalog
import ./solver
import ./test_helpers/keys { down, up }
import ./test_helpers/player { Player, view_after }
import ./test_helpers/screens { signs_on, table_lines }
import ./test_helpers/winning { win_with }

fn make_longest_signs(edit player: Player) {
  text = player.app.game().puzzle.wording
  for blank in 0..text.blanks.size { player.write(blank, 77) }

  // The longest padding words go on the last sign, on the first, or on several.
  (before, between) = each(("", ""), (down, ""), ("", up + up))
  player.select(text.blanks.size - 1)
  longest_first = List
    .filled_by(text.padding_words.size, word => word)
    .sorted_by(word => -text.padding_words[word].size)
  _ = player.press(before)
  for word in longest_first.first_items(text.max_padding) {
    _ = player.press("{word + 1}{between}")
  }
}

fn check_windows(edit player: Player) {
  message = if player.app.notice.is_empty() { advice(player.app) } else { player.app.notice }
  for columns in [80, 83, 132] {
    for rows in 24..=40 {
      player.session.resize((columns, rows))
      screen = player.press("")
      expect table_lines(screen).join(" ").contains(message)

      // This is how any element ends that has no room for all of its content.
      expect not screen.contains("…")
    }
  }
}

test "a screen of any size can be drawn" (columns: u8, rows: u8) {
  var player = Player((Int(columns), Int(rows)))
  for keys in ["", "=======", "=1", "[[[1twen"] { _ = player.press(keys) }
}

test "a small window says what size it needs" {
  var player = Player((60, 20))
  expect player.press("").contains("80×24")
}

test "the line of keys names the book, and is all there" {
  keys = view_after("").lines()[23]
  expect keys.contains("/ book") and keys.trim().ends_with("Esc quit")
}

test "the line of keys gives way to the size that's needed, just below 80 by 24" {
  var small = Player(each((79, 24), (80, 23)))
  expect small.press("").lines().last()?.trim() == "Best at 80×24 or more. Esc quits."
  expect view_after("").lines()[23].trim().ends_with("Esc quit")
}

test "the longest signs fit in 80 by 24, with their counts and a loop's message" {
  var player = Player.at(each(0..catalog.designs.size))
  text = player.app.game().puzzle.wording
  between = each("", down + down)
  for blank in 0..text.blanks.size { player.write(blank, 77) }
  _ = player.press("2{between}4{between}5")
  player.write(0, 90)
  player.write(0, 77)
  screen = player.press("")
  expect signs_on(screen)
    == List.filled_by(text.signs.size, sign => text.sentence(player.app.game().current, sign))
  expect screen.count("✗") == text.blanks.size and screen.contains("A loop!")
  expect screen.contains("break out")
}

test "nothing is cut off in a window of 80 by 24 or more" {
  set_time_limit(120s)
  var player = Player.at(each(0..catalog.designs.size))
  make_longest_signs(edit player)

  // The puzzle's advice is showing, and then a loop with its own advice, a hint or a refusal.
  check_windows(edit player)
  for number in [90, 77] { player.write(0, number) }
  for keys in ["", "?", "q\r", "9", "123456"] {
    _ = player.press(keys)
    check_windows(edit player)
  }
}

test "a hint is shown in a window that's a little taller than it has to be" {
  var player = Player((80, 28))
  _ = player.press("[[" + up + "2")
  for blank in 0..6 { player.write(blank, 77) }
  screen = player.press("11?")
  expect screen.contains("A loop!") and screen.contains("Hint:")
}

test "a hint with (found) is shown in full below the longest signs and a loop" {
  set_time_limit(120s)
  var player = Player.with_full_book(each(0..catalog.designs.size))
  make_longest_signs(edit player)
  for number in [90, 77] { player.write(0, number) }
  screen = player.press("?")
  expect screen.contains("A loop!") and screen.contains(". (found)")
  check_windows(edit player)

  // No hint is longer than one that moves the longest word.
  longest = player.app.game().puzzle.wording.padding_words.max_by(word => word.size) else return
  player.app.notice = "Hint: press 1 to move \"{longest}\" here. (found)"
  check_windows(edit player)
}

test "the longest win isn't cut off in a window of 80 by 24 or more" {
  var player = Player.at(each(0..catalog.designs.size))
  text = player.app.game().puzzle.wording
  longest = solver.true_versions(text).max_by(version => {
    List.filled_by(text.signs.size, sign => text.sentence(version, sign).size).sorted().reversed()
  })

  win_with(edit player.app, longest else panic("there's no true version"))
  for keys in ["", "?"] {
    _ = player.press(keys)
    check_windows(edit player)
  }
}
