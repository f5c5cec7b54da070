// Connects the view to the terminal and its keys.
import screen_io { ScreenIo }
import extra/term_ui as ui
import ./app { App }
import ./backlog
import ./keyboard { Input, InputQueue, Keyboard }
import ./view

// Runs the view until it ends, on a terminal that has been taken over. `before_pass` sees each
// change.
pub fn run_view(edit app: App, before_pass: concurrent fn(edit App)) -> ui.Ending {
  // Terminals send Alt and a key as Esc and that key. The game has no Alt keys, and a key after a
  // stray Esc has to do its usual job. Keyboard already parts the two, and `uses_alt` is off so
  // that the parser never joins them either.
  options = ui.Options { uses_mouse: false, uses_alt: false, redraw_on: backlog.status_changed }
  with Input = InputQueue(), ScreenIo = Keyboard {} {
    ui.run(edit app, options, (edit draft, edit provider) => with ui.View = edit provider {
      before_pass(edit draft)
      view.show(edit draft)
    })
  }
}
