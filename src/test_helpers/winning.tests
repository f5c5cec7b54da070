// Wins with a chosen version, for tests that need many wins.
import ../app { App }
import ../numbers
import ../wording { Version }

pub fn win_with(edit app: App, version: Version) {
  app.restart()

  // No sign this short has ninety-nine of a letter, so nothing else wins on the way.
  write(edit app, 0, 99)
  for word, place in version.padding {
    sign = place else continue
    while app.blank().sign != sign { app.move_selection(1) }
    app.toggle_padding(word)
  }

  for blank, number in reverse version.numbers { write(edit app, blank, number) }
  expect app.game().is_won() and app.game().current == version
}

fn write(edit app: App, blank: Size, number: numbers.Number) {
  if app.game().current.numbers[blank] == number { return }
  app.move_selection(blank - app.selected)
  for char in numbers.word(number).chars { app.type_char(char) }
  app.enter()
}
