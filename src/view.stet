// How the screen is laid out, and what each key does.
import extra/term_ui as ui
import extra/tui { Run, Style }
import ./app { App }
import ./board
import ./book_page
import ./trail

// Every puzzle fits in this, whatever is written on its signs.
const full_columns = 80
const full_rows = 24

const key_help = [
  ("↑↓", "choose"),
  ("1-6", "pad"),
  ("=", "copy"),
  ("?", "hint"),
  ("/", "book"),
  ("[ ]", "puzzle"),
  ("^R", "restart"),
  ("Esc", "quit"),
]

const book_key_help = [("↑↓", "scroll"), ("/ or Esc", "close")]

pub fn show(edit app: App) {
  ui.with_size((columns, rows) => ui.column(height: :fill, padding: (1, 0), () => {
    header(app)
    if app.overlay is :book {
      book_page.show(app)
      return show_keys(book_key_help)
    }

    ui.row(height: :fill, gap: 1, () => {
      play_area(app, rows)
      trail.show(app.game())
    })

    if columns >= full_columns and rows >= full_rows {
      show_keys(key_help)
    } else {
      ui.label("Best at {full_columns}×{full_rows} or more. Esc quits.", style: Style {
        color: :yellow,
      })
    }
  }))

  if app.overlay is :quit_offer { quit_dialog(app) }
  ui.intercept_keys(event => handle_overlay_key(edit app, event) or handle_key(edit app, event))
}

fn quit_dialog(app: App) {
  verb = if app.saving is :working { "is" } else { "isn't" }
  ui.dialog("quit", "Quit? Your progress {verb} saved.", () => {
    show_keys([("q", "quit"), ("Esc", "keep playing")])
  })
}

// Whatever is on top gets each key first, and returns true if it has used it up. A paste isn't a
// key, so it closes nothing.
fn handle_overlay_key(edit app: App, event: tui.Event) -> Bool {
  if event is not :key(_, _) { return false }
  match app.overlay {
    :nothing => false
    :quit_offer => answer_quit_offer(edit app, event)
    :book => handle_book_key(edit app, event)
  }
}

// Any key closes the offer. Returns false for one that isn't an answer, so that it does its usual
// job.
fn answer_quit_offer(edit app: App, event: tui.Event) -> Bool {
  app.close_overlay()
  match event {
    :key(:char('q' | 'Q'), :plain) => ui.quit()  // No number word has this letter.
    :key(:escape, _) => {}
    else => return false
  }

  true
}

// Returns false for a key that isn't the book's, which closes it and does its usual job.
fn handle_book_key(edit app: App, event: tui.Event) -> Bool {
  match event {
    :key(:up, _) => book_page.scroll(app, -1)
    :key(:down, _) => book_page.scroll(app, 1)
    else => {
      app.close_overlay()
      return event is :key(:escape, _) | :key(:char('/'), :plain)
    }
  }

  true
}

// Letters are for number words, so no command is one. Returns false for a key that isn't ours.
fn handle_key(edit app: App, event: tui.Event) -> Bool {
  app.notice.clear()
  match event {
    :key(:char(char), :plain) if char is 'a'..='z' | 'A'..='Z' | ' ' | '-' => app.type_char(char)
    :key(:char(char), :plain) if char is '1'..='9' => app.toggle_padding(Int(char) - Int('1'))
    :key(:char('='), :plain) => app.copy_count()
    :key(:char('?'), :plain) => app.give_hint()
    :key(:char('/'), :plain) => app.open_book()
    :key(:char('['), :plain) | :key(:page_up, _) => app.move_level(-1)
    :key(:char(']'), :plain) | :key(:page_down, _) => app.move_level(1)
    :key(:char('r'), :ctrl) => app.restart()
    :key(:enter, _) => app.enter()
    :key(:backspace, _) | :key(:char('h'), :ctrl) => app.erase_char()
    :key(:escape, _) => app.back_out()
    :key(:up | :left, _) | :key(:tab, :shift) => app.move_selection(-1)
    :key(:down | :right | :tab, _) => app.move_selection(1)
    else => return false
  }

  true
}

fn header(app: App) {
  ui.row(() => {
    ui.label("{app.level + 1}. {app.game().puzzle.title}", style: Style { bold: true })
    if app.saving is :failing {
      ui.label("  Not saved", style: Style { color: :red, bold: true })
    }

    ui.spacer()
    for level, game in app.games {
      dot = if game.is_solved() { '●' } else { '○' }
      style = Style { color: if game.is_solved() { :green } else { :usual } }
      ui.label(if level == app.level { "[{dot}]" } else { " {dot} " }, style: style)
    }
  })
}

fn play_area(app: App, rows: Size) {
  // With its margins, a sign of three lines takes seven rows, and the rest of the screen fifteen.
  // Only a puzzle with one sign has longer ones, and it has rows to spare.
  is_roomy = rows >= 15 + 7 * app.game().puzzle.wording.signs.size
  ui.column(width: :fill, height: :fill, gap: if is_roomy { 1 } else { 0 }, () => {
    board.signs(app, is_roomy)
    if app.game().is_won() { ui.label("") } else { board.prompt(app) }
    board.tables(app)
    ui.column(() => status(app))
  })
}

fn status(app: App) {
  game = app.game()
  if game.is_won() {
    attempts = game.earlier.size.with_noun("attempt", "attempts")
    ui.text("Every word is true, after {attempts}!", style: Style { color: :green, bold: true })
    news = if game.past_wins.entries.has(game.current) { "Found before." } else { "New!" }
    ui.text("{news} {book_page.tally(app)}.", style: Style { color: :green })
  } else if game.loop_start() is some(start) {
    place = if start == 0 { "the start" } else { "attempt {start}" }
    ui.text("A loop! This is the same as {place}.", style: trail.loop_style)
  }

  if app.notice.is_empty() {
    ui.text(advice(app))
  } else {
    ui.text(app.notice, style: Style { color: :yellow })
  }
}

fn advice(app: App) -> Text {
  game = app.game()
  if game.is_won() {
    if app.next_unsolved() is none { return "That was the last lie in town." }
    return "Press Enter for another puzzle."
  }

  if game.loop_start() is none { return game.puzzle.advice }
  if game.puzzle.wording.max_padding > 0 { return "Press a padding word's digit to break out." }
  "To break out, try a number that isn't the count."
}

fn show_keys(help: [(Str, Str)]) {
  var runs = List<Run>()
  for (keys, action) in help {
    runs.push(Run { text: keys, style: Style { bold: true } })
    runs.push(Run { text: " {action}  ", style: Style { dim: true } })
  }

  ui.styled_text(runs, wraps: false)
}
