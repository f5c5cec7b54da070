// Stands between the view and the terminal, so that the terminal can't get in the way of saving.
//
// As the view leaves the screen, it resets the terminal by `write`. If the terminal has stalled,
// that stops every task. So the text is put off until saving is done. Suspending stops every task
// too, so that waits for the save.
import screen_io { ScreenIo }
import ./autosave

pub shared port PutOff = UnsentText { add, take_all }

pub data UnsentText { text: Text = "" }

pub fn UnsentText.add(edit self, text: Str) { @text.add(text) }

pub fn UnsentText.take_all(edit self) -> Text { replace(edit @text, "") }

pub data SaveFirst {}

pub SaveFirst is ScreenIo {
  forward size, palette, is_full_screen, hold, release, draw, read, wait_for_resize

  fn write(self, text: Str) { PutOff.add(text) }

  fn suspend(self) -> ScreenIo.suspend {
    if not autosave.catch_up() { return :canceled }

    // Suspending writes too. This waits for the terminal in a way that a signal can end.
    match ScreenIo.draw(PutOff.take_all()) {
      :done => ScreenIo.suspend()
      :timed_out | :canceled | :malformed => :canceled
    }
  }
}
