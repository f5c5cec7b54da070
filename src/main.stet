// sentence
//
// The Sentence That Counts Itself. This takes over the terminal, and runs the game on it.
import cli
import file_changes { Snapshot }
import io
import screen_io { ScreenIo }
import settings
import system { Setting, unquoted_line }
import terminal
import ./app { App }
import ./autosave { run_and_save }
import ./event_loop { run_view }
import ./progress
import ./save_file { SaveFile }

// A word puzzle: make each sign tell the truth about its own letters.
data Options {
  save: cli.File?,  // keep progress in this file, instead of ~/.local/state/sentence/progress
  no_save: Bool,    // start fresh, and read and write nothing
}

Options is cli.Cli { save as "--save PATH" }

// Nothing is written until the lock has been taken and the save has been accepted.
claim before Snapshot.replace_if_unchanged(_, _, _) {
  io.lock returned _ and progress.decode returned _
}

// Nothing is written without a look at what it replaces.
claim never uses files except [files.read, io.lock, io.make_folders, Snapshot.replace_if_unchanged]

// How long the program has to finish after a signal such as SIGTERM.
const time_to_stop = 5s

// Takes over the terminal, plays, and then puts the terminal back. Returns the exit status.
fn play(take app: App, take file: SaveFile?) -> u8 {
  (ending, received) = terminal.full_screen(time_to_stop, screen => with ScreenIo = screen.io() {
    if edit file is some(save) {
      run_and_save(edit app, edit save)
    } else {
      run_view(edit app, _ => {})
    }
  }) catch e {
    return io.report(1, "sentence: can't use the terminal: {e}")
  }

  // If a signal stopped the program, it exits by that signal once main has returned.
  if received is some(signal) { Signals.exit_with_signal(signal) }
  match ending {
    :quit => 0
    :interrupted => 130  // as a shell reports Ctrl-C
  }
}

fn save_place(options: Options) -> Setting? {
  options.save?.setting()
    else settings.text("XDG_STATE_HOME/sentence/progress")
    else settings.text("HOME/.local/state/sentence/progress")
}

fn refuse(path: Str, reason: Str) -> u8 {
  message = "can't use the save {path}: {reason}. To play without it, pass --no-save."
  io.report(1, "sentence: {unquoted_line(message)}")
}

pub fn main() -> u8 {
  // With --no-save, the save is neither read nor written.
  claim before save_file.open(_) {
    any cli.read<Options>(_, _, _, _, _) returned given { not given.no_save }
  }

  options = cli.read<Options>("sentence") catch e { return cli.report(e) }
  if options.no_save { return play(App.new(), none) }

  place =
    save_place(options) else return refuse("~/.local/state/sentence/progress", "HOME isn't set")
  (file, app) = save_file.open(place) catch refusal { return refuse(place, refusal.reason()) }
  play(app, take file)
}
