// The page that lists the true versions that the player has found.
import extra/term_ui as ui
import extra/tui { Style }
import ./app { App }
import ./catalog
import ./wording { Version, Wording }

const list_name = "entries"

pub fn tally(app: App) -> Text {
  "{app.game().book().entries.size} of {catalog.true_version_counts[app.level]} found"
}

pub fn show(app: App) {
  puzzle = app.game().puzzle
  book = app.game().book()
  best: Text = if book.best is some(attempts) {
    attempts.with_noun("attempt", "attempts")
  } else {
    "none yet"
  }

  ui.panel(puzzle.title, height: :fill, padding: (1, 0), () => {
    ui.label(tally(app), style: Style { bold: true })
    ui.label("Best: {best}")
    ui.scroll_list(list_name, book.entries.size, takes_focus: false, index => {
      entry(puzzle.wording, book.entries[index])
    })
  })
}

fn entry(text: Wording, version: Version) {
  ui.column(() => {
    ui.label("")
    for sign in 0..text.signs.size { ui.text(text.sentence(version, sign)) }
  })
}

// A step is the height of an entry whose signs each take one row.
pub fn scroll(app: App, steps: Int) {
  ui.scroll_by(list_name, steps * (1 + app.game().puzzle.wording.signs.size))
}
