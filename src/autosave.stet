// When the game is saved. No key waits for the disk, and no save waits for the terminal.
import screen_io { ScreenIo }
import tasks
import extra/term_ui as ui
import ./app { App }
import ./backlog { Autosave, Backlog }
import ./event_loop { run_view }
import ./save_file { SaveFile }

// Runs the view beside a task that saves. The order of events is:
//
// 1. During play, the view offers each change to the backlog, and the saving task writes it.
// 2. Quitting or a signal cancels that task, which makes a last try at whatever is unsaved. It
//    can't leave that to step 3, since the view never returns while a stalled terminal has half of
//    a frame.
// 3. Once both have ended, any move that the view took after a signal is saved too. Usually there's
//    none. Signals are still being caught, so one can't end the program in the middle of this.
// 4. Only then is the terminal sent the text with which the view resets it. If the terminal has
//    stalled, that stops every task.
pub fn run_and_save(edit app: App, edit file: SaveFile) -> ui.Ending {
  with Autosave = Backlog(app), HeldOutput = UnsentText {} {
    ending = tasks.cancel_when_with(
      edit file,
      () => with ScreenIo = SaveFirst {} {
        run_view(edit app, (edit draft) => draft.saving = Autosave.offer(draft))
      },
      (edit lent) => {
        save_until_canceled(edit lent)  // step 1
        Autosave.try_again()
        save_or_warn(edit lent)  // step 2
      },
    )

    _ = Autosave.offer(app)
    save_or_warn(edit file)                // step 3
    ScreenIo.write(HeldOutput.take_all())  // step 4
    ending
  }
}

// A write that's cut short by the cancel counts as failed.
fn save_until_canceled(edit file: SaveFile) {
  while backlog.work_is_due.wait_for_item(() => Autosave.begin_write()) is :ok(app) {
    complete_write(edit file, app) catch _ {}  // The screen says that it failed.
  }
}

// Saves whatever is due, even after a signal, or else says that it couldn't.
fn save_or_warn(edit file: SaveFile) {
  app = Autosave.begin_write() else return
  tasks.uncanceled(forever, () => complete_write(edit file, app)) catch e {
    Log.line("sentence: your latest progress wasn't saved: {e}")
  }
}

// Writes what `begin_write` returned, and tells the backlog how that went.
fn complete_write(edit file: SaveFile, app: App) {
  file.write(app) catch e {
    Autosave.end_write(has_failed: true)
    fail e
  }

  Autosave.end_write(has_failed: false)
}

// Stands between the view and the terminal, and makes the two calls that can stop every task come
// after the save.
data SaveFirst {}

SaveFirst is ScreenIo {
  forward size, palette, is_full_screen, hold, release, draw, read, wait_for_resize

  // The view calls this to reset the terminal as it leaves the screen.
  fn write(self, text: Str) { HeldOutput.add(text) }

  // Ctrl-Z waits until every move is saved, or saving it has failed.
  fn suspend(self) -> ScreenIo.suspend {
    Autosave.try_again()
    if not backlog.write_ended.wait_until(() => Autosave.is_idle()) { return :canceled }

    // Suspending writes too. This waits for the terminal in a way that a signal can end.
    match ScreenIo.draw(HeldOutput.take_all()) {
      :done => ScreenIo.suspend()
      :timed_out | :canceled | :malformed => :canceled
    }
  }
}

// What the view has written for the terminal, which is held back until saving is done.
shared port HeldOutput = UnsentText { add, take_all }

data UnsentText { text: Text = "" }

fn UnsentText.add(edit self, text: Str) { @text.add(text) }

fn UnsentText.take_all(edit self) -> Text { replace(edit @text, "") }
