// Holds each part of a screen of 80 by 24 to what the model says that it should show.
import extra/tui
import ../catalog
import ./english
import ./model { Model }
import ./screens { book_lines, pane_lines, signs_on, single_spaced, styled, table_lines, unwrapped }

pub fn check_screen(frame: tui.Frame, expected: Model) {
  screen = frame.text()
  expect screen.contains("Quit?") == expected.is_offering_quit

  // The offer covers part of the screen, so the rest is checked once it has closed.
  if expected.is_offering_quit { return }
  check_dots(screen, expected)
  expect screen.contains("Best:") == expected.is_book_open
  if expected.is_book_open { return check_book(screen, expected) }
  expect signs_on(screen) == expected.signs()
  check_sign_names(screen, expected)
  check_counts(screen, expected)
  check_padding(screen, expected)
  check_win(screen, expected)
  check_loop(screen, expected)
  check_attempt_list(screen, expected)
  check_picture(screen, expected)
  check_marks(frame, expected)
  if not expected.is_won() { check_prompt(frame, expected) }
}

fn check_dots(screen: Str, expected: Model) {
  dots = List.filled_by(catalog.designs.size, level => {
    dot = if expected.is_solved(level) { "●" } else { "○" }
    if level == expected.level { "[{dot}]" } else { "{dot}" }
  })

  expect screen.lines()[0].replace(" ", "").ends_with(dots.join(""))
}

fn found_so_far(expected: Model) -> Text {
  "{expected.book().size} of {catalog.true_version_counts[expected.level]} found"
}

fn check_book(screen: Str, expected: Model) {
  expect screen.lines()[1].contains(catalog.designs[expected.level].title)
  best: Text = match expected.best() {
    none => "none yet"
    some(1) => "1 attempt"
    some(attempts) => "{attempts} attempts"
  }

  lines = book_lines(screen)
  expect lines[..2] == [found_so_far(expected), "Best: {best}"]

  // A longer book may not all be in view.
  (shown, whole) = (unwrapped(lines[2..]), expected.book().map(signs => signs.join(" ")).join(" "))
  expect if expected.book().size <= 3 { shown == whole } else { whole.contains(shown) }
}

// The tables name signs by these letters.
fn check_sign_names(screen: Str, expected: Model) {
  tops = screen.lines().filter(line => line.starts_with(" ╭"))
  for sign, top in tops {
    expect top.starts_with(if tops.size == 1 { " ╭─" } else { " ╭ Sign {Char("ABC"[sign])} ─" })
  }
}

fn check_counts(screen: Str, expected: Model) {
  lines = table_lines(screen)
  (text, state, counts) = (expected.wording(), expected.state(), expected.counts())
  for index, blank in text.blanks {
    (says, has) = (state.numbers[index], counts[index])
    var row = if index == expected.selected and not expected.is_won() { "› " } else { "" }
    row += "{Char(blank.letter)}'s"
    if text.signs.size > 1 { row += " on {Char("ABC"[blank.about])}" }
    row += " {says} {has} {if says == has { "✓" } else { "✗" }}"
    expect lines[1 + index].starts_with(row)
  }
}

fn check_padding(screen: Str, expected: Model) {
  lines = table_lines(screen)
  (text, padding) = (expected.wording(), expected.state().padding)
  used = padding.count(place => place is not none)
  expect lines[0]
    == if padding.is_empty() { "no padding" } else { "padding: {used} of {text.max_padding} used" }

  for index, word in text.padding_words {
    sign = padding[index] else text.blanks[expected.selected].sign
    var row = "{index + 1} ", added = ""
    if padding[index] is not none {
      row += if text.signs.size == 1 { "• " } else { "{Char("ABC"[sign])} " }
    }

    for blank in text.blanks {
      letter = "{Char(blank.letter)}"
      if blank.about == sign { added += letter.repeat(word.count(letter)) }
    }

    expect lines[1 + index].ends_with(row + if added.is_empty() { word } else { "{word} +{added}" })
  }
}

fn check_win(screen: Str, expected: Model) {
  is_won = expected.is_won()
  expect screen.contains("Every word is true") == is_won
    and screen.contains("Still water") == is_won
  if is_won {
    expect screen.contains("true, after {expected.attempts()} attempt")
    news = if expected.is_new_win() { "New!" } else { "Found before." }
    expect screen.contains("{news} {found_so_far(expected)}.")
    is_finished = expected.wins.all(wins => not wins.is_empty())
    expect screen.contains("last lie") == is_finished or screen.contains("It's true already")
  } else {
    expect not screen.contains(" found.")
  }
}

fn check_loop(screen: Str, expected: Model) {
  match expected.repeated_attempt() {
    none => expect not screen.contains("A loop!") and not screen.contains("An eddy")
    some(start) => {
      place = if start == 0 { "the start" } else { "attempt {start}" }
      expect screen.contains("A loop! This is the same as {place}.")
      expect screen.contains("An eddy of {expected.attempts() - start} attempts")
      expect screen.contains("{start}={expected.attempts()}")
    }
  }
}

fn listed_padding(expected: Model, attempt: Int) -> Text {
  var keys = ""
  for word, place in expected.histories[expected.level][attempt].padding {
    sign = place else continue
    keys += "{word + 1}"
    if expected.wording().signs.size > 1 { keys += "{Char("ABC"[sign])}" }
  }

  if keys.is_empty() { "" } else { " +{keys}" }
}

fn check_attempt_list(screen: Str, expected: Model) {
  pane = pane_lines(screen)
  letters = expected.wording().blanks.map(blank => "{Char(blank.letter)}").join(" ")
  heading = pane.find_where(line => single_spaced(line) == letters) else panic("there's no heading")
  rows = pane[heading + 1..].filter(line => not line.is_blank())

  // Every attempt that's listed is there in full, however many lines it takes.
  history = expected.histories[expected.level]
  first = history.size - rows.count(row => row.contains(":"))
  var entries = List<Text>()
  for attempt in first..history.size {
    written = history[attempt].numbers.map(number => "{number}").join(" ")
    entries.push("{attempt}: {written}{listed_padding(expected, attempt)}")
  }

  without_bracket = rows.map(row => row.trim_prefix("╭▸").trim_prefix("│").trim_prefix("╰─"))
  expect single_spaced(without_bracket.join(" ")) == entries.join(" ")

  // The bracket takes in the loop's attempts, and no others.
  start = expected.repeated_attempt() else history.size
  for index, row in rows.filter(line => line.contains(":")) {
    attempt = first + index
    expect row.starts_with("  ") == (attempt < start)
    expect row.starts_with("╭▸") == (attempt == start)
    expect row.starts_with("╰─") == (start < attempt and attempt == expected.attempts())
  }

  // An older one is left out only if it wouldn't fit.
  if first > 0 {
    width = pane[heading].trim_end().size + listed_padding(expected, first - 1).size
    lines_needed = if width <= pane[heading].size { 1 } else { 2 }
    expect heading + 1 + rows.size + lines_needed > pane.size
  }

  // The smallest window has seven lines for the list.
  expect pane.size - heading - 1 >= 7
}

// The height of the side pane's picture, in a window of 80 by 24.
const picture_rows = 11

fn check_picture(screen: Str, expected: Model) {
  picture = pane_lines(screen)[..picture_rows].join(" ")
  digits = picture.char_list().map(char => if char.is_digit() { "{char}" } else { " " }).join("")
  afloat = digits.words().filter_map(label => label.to_int()).sorted()
  latest = expected.attempts()
  first: Int = if expected.is_won() {
    latest
  } else {
    expected.repeated_attempt() else max(latest - 4, 0)
  }

  // An eddy has room for twelve labels, and one of them names both ends of the loop.
  expect afloat.first() == first and afloat.last() == latest
  expect afloat.size == min(latest - first, 12) + 1 and Set.of(afloat).size == afloat.size
}

fn check_marks(frame: tui.Frame, expected: Model) {
  (says, has) = (expected.state().numbers, expected.counts())
  blanks = expected.wording().blanks
  selected = blanks[expected.selected]
  letter = "{Char(selected.letter)}"
  underlines = if expected.is_won() { 0 } else { has[expected.selected] }
  expect styled(frame, style => style.underline).lower_ascii() == letter.repeat(underlines)

  highlighted: Text = if expected.is_won() { "" } else { english.numbers[says[expected.selected]] }
  expect styled(frame, style => style.reverse) == highlighted

  var wrong_words = ""
  for blank, number in says {
    if number == has[blank] { continue }

    // An underlined letter has a color of its own.
    word = english.numbers[number]
    wrong_words += if blanks[blank].sign == selected.about {
      word.replace(letter, "")
    } else {
      word
    }
  }

  expect styled(frame, style => style.color == :red) == wrong_words
}

// The columns between the prompt's mark and the side pane, in a window that has 80.
const prompt_room = 47

fn check_prompt(frame: tui.Frame, expected: Model) {
  (column, row) = frame.cursor else panic("the cursor is hidden")
  line = frame.text().lines()[row].cut_text("│").0.trim()
  if expected.typed.is_empty() {
    count = expected.counts()[expected.selected]
    choices = [2, 1].map(reach => english.numbers[max(count - reach, 0)..=count + reach].join(" "))
    nearby = choices.first_where(words => words.size < prompt_room) else panic("no words fit")
    expect line == "›  {nearby}" and column == 3
    return
  }

  // The cursor needs a column too.
  shown = expected.typed.last_bytes(prompt_room - 1)
  completed = english.numbers.first_where(word => word.starts_with(expected.typed))
  expect line == "› {completed else shown}" and column == 3 + shown.size
}
