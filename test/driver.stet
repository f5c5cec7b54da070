// Runs the built program, PROGRAM, on a terminal of its own, with its save in the script's folder.
import exec
import settings
import tasks
import extra/tui

// `screen` is a terminal emulator.
pub type Run { pub child: exec.Child, screen: tui.Pane }

pub fn start() -> Run {
  program = settings.program("PROGRAM") else panic("PROGRAM isn't set")
  options = exec.Start {
    input: :terminal,
    output: :terminal,
    error: :terminal,
    rows: 24,
    columns: 80,
    settings: [exec.EnvVar { name: "XDG_STATE_HOME", value: "state" }],
    input_permit: exec.any_input(),
  }

  :started(child) = exec.start(program, options) else panic("it didn't start")
  Run { child, screen: tui.Pane.new(80, 24, 0) }
}

// Types the keys, and plays the program's output on the screen until that shows `text`.
pub fn Run.press(edit self, keys: Str, text: Str) {
  terminal = Exec.stream(@child, :input) else panic("it has no terminal")
  terminal.add(keys.bytes)

  // The limit is on the whole wait, since an eddy never stops drawing.
  tasks.limit_waits(
    10s,
    () => while not @screen.frame(0).text().contains(text) {
      output = terminal.next() catch _ { none }
      _ = @screen.push(output else panic("it didn't show {text}, but {@screen.frame(0).text()}"))
    },
  )
}

pub fn Run.quit(edit self) {
  @press("\x1b", "Quit?")
  terminal = Exec.stream(@child, :input) else panic("it has no terminal")
  terminal.add("q".bytes)

  // Read to the end, since it can't end while the terminal's buffer is full.
  while tasks.limit_waits(10s, () => terminal.next()) is not none {}
  if not exec.wait_for_end(@child) is :exited(0) { panic("it didn't end cleanly") }
}
