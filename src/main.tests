// These tests run the real main on a fake terminal. Time is simulated, so waiting takes no time.
import sockets { FakeSignals }
import system { FakeDisk, FakeEnv, FakeLog, FakeStdin, FakeStdout, Stdout }
import tasks
import unix { FakeTerminal, InputMode, Terminal }
import ./test_helpers/english
import ./test_helpers/player { view_after }
import ./test_helpers/screens { drawn_by, leave_full_screen }

with Env = FakeEnv { vars: Map.of_pairs([("HOME", "/home/me")]) },
  Fs, Disk, FileInfo, FileControl = FakeDisk.new(),
  Log = FakeLog.new(),
  Signals = FakeSignals.new(),
  Stdin = FakeStdin { input: [], stays_open: true },
  Stdout, Console = FakeStdout.new(),
  Terminal = FakeTerminal.new()

test "Esc and q quit, and the terminal is put back" {
  // If a key were lost, the program would rightly keep running.
  run_as_written()
  Stdin.after(1s, "five\r")
  Stdin.after(2s, "\x1b")
  Stdin.after(3s, "q")
  expect main() == 0 and Terminal.mode is :normal
  expect Stdout.out.contains("padding")
}

// Sends each burst of bytes `gap` after the last, and returns what main then has on the screen.
// Unlike a Player's keys, these go through `Keyboard`, so they show how the program reads Esc.
fn screen_after(bursts: [Str], gap: Duration = 5ms) -> Text {
  run_as_written()
  for index, burst in bursts { Stdin.after(1s + gap * index, burst) }
  Stdin.after(2s + gap * (bursts.size - 1), "\x03")
  _ = main()
  (while_playing, _) = Stdout.out.cut_bytes(leave_full_screen)
  drawn_by(while_playing)
}

test "Esc and a letter that arrives with it are two keys" {
  expect screen_after(["tw\x1bsix\r"]).contains("This notice contains five e's and six t's.")
}

test "Esc and the capital O of One are two keys, even if they arrive together" {
  expect screen_after(["\x1bOne\r"]).contains("This notice contains five e's and one t.")
}

test "a number word survives a quick Esc, however it's typed and however it arrives" {
  // Every larger number's word begins with the same two letters as one of these.
  word = english.numbers[each(0..=11)]
  letters = each(word, word[..1])
  capitals = each(0, 1, letters.size)
  keys = "\x1b{letters[..capitals].upper_ascii()}{letters[capitals..]}{each("", " ", "-")}\r"
  cut = each(0..3)
  written = english.numbers.first_where(whole => whole.starts_with(letters))
    else panic("no word begins that way")
  expect screen_after([keys[..cut], keys[cut..]]).contains("five e's and {written} t")
}

test "an arrow is still an arrow, in either form that terminals send" {
  arrow = "\x1b{each("[", "O")}{each("A", "B", "C", "D")}"
  expect screen_after([arrow + "six\r"]).contains("six e's and three t's")
}

test "Ctrl-C isn't a success, even during the offer to quit" {
  run_as_written()
  if each(false, true) { Stdin.after(1s, "\x1b") }
  Stdin.after(2s, "\x03")
  expect main() == 130
}

test "the terminal is put back after SIGTERM" {
  run_as_written()  // If the signal were lost, the program would rightly keep running.
  Signals.after(1s, :term)
  _ = main()
  expect Terminal.mode is :normal and Signals.exit_signal == :term
}

test "the game says so if there's no terminal" {
  Terminal.attached = false
  expect main() == 1 and Log.lines.any(line => line.contains("can't use the terminal"))
}

test "Ctrl-H erases a letter, as Backspace does" {
  Env.vars["TERM"] = each("vt220", "xterm-256color")
  expect screen_after(["sixt\x08\r"]).contains("This notice contains five e's and six t's.")
}

test "a bracket that arrives with a stray Esc changes puzzle" {
  bracket = each("[", "]")
  expect screen_after(["\x1b{bracket}"]) == view_after(bracket)
}

test "a stray Esc and a bracket swallow no key, at once or later" {
  screen = screen_after(["\x1b]5", "four\r"], gap: 500ms)
  expect screen.contains("Wet paint! Please keep your bare hands off")
  expect screen.contains("four i's and four o's.") and screen.contains("2: 4 4 +5")
}

test "a stray Esc and a bracket don't swallow a number word that arrives with them" {
  screen = screen_after(["\x1b[one\r"])
  expect screen.contains("11. The whirlpool") and screen.contains("one e")
  expect screen.contains("1:") and not screen.contains("2:")
}

test "a stray Esc and two brackets don't swallow a later Ctrl-C" {
  run_as_written()
  Stdin.after(1s, "\x1b[[")
  Stdin.after(1500ms, "\x03")
  Stdin.after(3s, "\x1bq")
  expect main() == 130
}

test "a paste doesn't time out, and even Ctrl-C is ignored until it ends" {
  screen = screen_after(["\x1b[200~six\r", "\x03", "\x1b[201~", "four\r"], gap: each(2s, 1h))
  expect screen.contains("This notice contains five e's and four t's.")
  expect screen.contains("1: 5 4") and not screen.contains("2:")
}

fn has_saved_win() -> Bool {
  save = Fs.files.get("s") else panic("there's no save")
  saved = progress.decode(save) catch _ { panic("the save is damaged") }
  saved.game().is_won()
}

// Stops taking output at `stalls_at`. A call that a real terminal would then never return from is
// the program's last, so the win has to be saved before that returns.
data StallingOutput { stalls_at: MonotonicTime, is_mid_frame: Bool }

StallingOutput is Stdout {
  forward flush

  fn write(self, data: [u8]) {
    if Clock.monotonic() >= @stalls_at { expect has_saved_win() }
    Stdout.write(data)
  }

  fn write_unbuffered(self, data: [u8], more_ms: Int) -> Stdout.write_unbuffered {
    if Clock.monotonic() >= @stalls_at {
      _ = tasks.sleep(1h)
      if not @is_mid_frame { return :canceled }

      // A cancel doesn't end a write that has begun, though other tasks still run.
      _ = tasks.uncanceled(2s, () => tasks.sleep(1s))
      expect has_saved_win()
    }

    Stdout.write_unbuffered(data, more_ms)
  }
}

// Wins while the disk is full. After two seconds it has room again.
fn play_with_an_unsaved_win() {
  run_as_written()
  Env.arguments = ["--save", "s"]
  Stdin.after(1500ms, "four\r5")
  _ = tasks.all(main, () => {
    _ = tasks.sleep(1s)
    Disk.free_bytes = 0
    _ = tasks.sleep(1s)
    expect not has_saved_win()
    Disk.free_bytes = 1_000_000
  })
}

test "a signal's last try at saving doesn't wait for a stalled terminal" {
  Stdin.after(4s, "/")
  Signals.after(5s, each(:term, :hup))
  with Stdout = StallingOutput { stalls_at: Clock.monotonic() + 3s, is_mid_frame: false } {
    play_with_an_unsaved_win()
  }

  expect has_saved_win()
}

test "no ending's last try at saving waits for the terminal, wherever it stalls" {
  Stdin.after(2500ms, each("", "\x1b"))
  Stdin.after(4s, each("", "/", "q", "\x03", "\x1a"))
  Signals.after(5s, each(:term, :hup, :int, :quit))
  output = StallingOutput { stalls_at: Clock.monotonic() + 3s, is_mid_frame: each(false, true) }
  with Stdout = output { play_with_an_unsaved_win() }
  expect has_saved_win()
}

// Logs what the save holds at the moment that the program is suspended.
data WatchedTerminal {}

WatchedTerminal is Terminal {
  forward is_terminal, size, set_exit_sequence, redirect_output, restore_output

  fn set_input_mode(self, mode: InputMode) -> Terminal.set_input_mode {
    if mode is :stopped { Log.line("suspended, with the win saved: {has_saved_win()}") }
    Terminal.set_input_mode(mode)
  }
}

test "a win just before Ctrl-Z is saved before the game is suspended" {
  run_as_written()
  Env.arguments = ["--save", "s"]
  Stdin.after(1s, "four\r")
  Stdin.after(2s, "5")
  Stdin.after(2s + each(0ms, 1ms), "\x1a")
  Stdin.after(3s, "\x03")
  _ = with Terminal = WatchedTerminal {} { main() }
  expect Log.lines == ["suspended, with the win saved: true"]
}

test "Ctrl-Z suspends the game even if saving fails, and play then goes on" {
  Stdin.after(1600ms, "\x1a")
  Stdin.after(3s, "\x1bq")
  with Terminal = WatchedTerminal {} { play_with_an_unsaved_win() }
  expect Log.lines == ["suspended, with the win saved: false"] and has_saved_win()
}
