// Plays the game on the view alone, with no terminal and no save file. The keys skip `Keyboard`, so
// a test of how bytes become keys belongs in src/keyboard.tests or src/main.tests.
import extra/term_ui as ui
import extra/tui
import ../app { App }
import ../catalog
import ../numbers { Number }
import ../progress
import ../solver
import ../view
import ./keys { down }

pub data Player { app: App, session: ui.Session }

// What a new game's view shows after these keys.
pub fn view_after(keys: Str) -> Text {
  var player = Player()
  player.press(keys)
}

pub fn Player.new(size: (Int, Int) = (80, 24)) -> Player {
  Player { app: App(), session: ui.Session.new(size) }
}

pub fn Player.of(take app: App) -> Player { Player { app, session: ui.Session.new((80, 24)) } }

// Goes to this puzzle, presses each padding key on the sign that's given with it, and then writes
// these numbers.
pub fn Player.at(level: Int, padding: [(Int, Int)] = [], written: [Number] = []) -> Player {
  var player = Player()
  _ = player.press("]".repeat(level))
  for (key, sign) in padding {
    player.select_sign(sign)
    _ = player.press("{key}")
  }

  player.write_until_won(written)
  player
}

pub fn Player.with_full_book(level: Size) -> Player {
  var games = App().games.map(game => game.saved())
  games[level].past_wins.entries = solver.true_versions(catalog.designs[level].wording)
  Player.of(App.resume(games, level) else panic("the book breaks a rule"))
}

// Returns the text on the screen after these keys.
pub fn Player.press(edit self, keys: Str) -> Text { @frame_after(keys).text() }

pub fn Player.frame_after(edit self, keys: Str) -> tui.Frame {
  @session.send_keys(keys, uses_alt: false)
  @session.render((edit provider) => with ui.View = edit provider { view.show(edit @app) })
}

// Starts a new run from this one's save.
pub fn Player.come_back(edit self) {
  @app = progress.decode(progress.encode(@app))
  @session = ui.Session.new((80, 24))
}

pub fn Player.select(edit self, blank: Int) {
  while @app.selected != blank { _ = @press(down) }
}

pub fn Player.select_sign(edit self, sign: Int) {
  while @app.blank().sign != sign { _ = @press(down) }
}

pub fn Player.write(edit self, blank: Size, number: Number) {
  @select(blank)
  _ = @press("{numbers.word(number)}\r")
}

fn Player.write_until_won(edit self, written: [Number]) {
  for blank, number in written {
    if @app.game().is_won() { return }
    @write(blank, number)
  }
}

// Types in the issued solution, as a player would.
pub fn Player.solve(edit self) {
  solution = @app.game().puzzle.solution
  for word, place in solution.padding {
    sign = place else continue
    @select_sign(sign)
    _ = @press("{word + 1}")
  }

  @write_until_won(solution.numbers)
}

// Returns what each hint said on the screen.
pub fn Player.read_and_follow_hints(edit self) -> List<Text> {
  var said = List<Text>()
  for _ in 0..12 {
    (_, some(hint)) = @press("?").cut_text("Hint: ") else break
    said.push(hint.cut_text("│").0.trim())
    [verb, what, ..] = hint.words().list() else panic("the hint is too short")
    _ = @press(if verb == "write" { "{what.trim_chars("\"")}\r" } else { what })
  }

  said
}

pub fn Player.follow_hints(edit self) { _ = @read_and_follow_hints() }
