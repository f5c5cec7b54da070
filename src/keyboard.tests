// These tests record the events that reach a view, on a fake terminal with simulated time.
import sockets { FakeSignals }
import system { FakeEnv, FakeStdin, FakeStdout }
import terminal
import unix { FakeTerminal }
import extra/term_ui as ui
import extra/tui { Event }

with Env = FakeEnv {},
  Signals = FakeSignals.new(),
  Stdin = FakeStdin { input: [] },
  Stdout, Console = FakeStdout.new(),
  Terminal = FakeTerminal.new()

// Sends each burst of bytes `gap` after the last.
fn events_from(bursts: [Str], gap: Duration) -> List<Event> {
  run_as_written()
  for index, burst in bursts { Stdin.after(1s + gap * index, burst) }
  var events = List<Event>()
  _ = terminal.full_screen(1s, screen => with ScreenIo = screen.io() {
    with Input = InputQueue(), ScreenIo = Keyboard {} {
      ui.run(edit events, ui.Options { uses_alt: false }, (edit seen, edit provider) => {
        with ui.View = edit provider { record(edit seen) }
      })
    }
  })

  events
}

fn record(edit seen: List<Event>) {
  // An eddy's timer keeps interrupting the wait for a key.
  _ = ui.every("eddy", 30ms)
  ui.intercept_keys(event => {
    seen.push(event)
    true
  })
}

// What the bytes of one key or one code mean by themselves.
fn meaning(bytes: Str) -> List<Event> {
  var parser = tui.InputParser.new(bytes.size)
  parser.push(bytes)
  parser.flush()
  event = parser.next() else panic("it means nothing")
  if event is :key(_, _) { [event] } else { [] }
}

fn one_by_one(keys: Str) -> List<Str> { List.filled_by(keys.size, at => keys[at..=at]) }

fn as_keys(keys: Str) -> List<Event> { one_by_one(keys).flat_map(meaning) }

const openings = ["", "[", "[[", "[?", "[<", "]", "O1", "P", "_G", "\x1b["]
const middles = "0125;:?=/- []"
const lasts = ["", "e", "f", "o", "s", "N", "T", "\r", "\x7f", "\x03", "\x1b"]

// The recorded events are copied at each new one, so thousands of them are slow.
type Middle = List<u8> where it.size <= 8

test "keys that make no whole code all arrive, and so does any key half a second later" (
  picks: [(u8, Middle, u8, u8); 8],
) {
  var bursts = List<Text>()
  for (opening, middle, last, later) in picks {
    between = middle.map(pick => "{Char(middles[pick % middles.size])}").join("")
    bursts.push("\x1b{openings[opening % openings.size]}{between}{lasts[last % lasts.size]}")
    bursts.push("{Char(later % 128)}")
  }

  expect events_from(bursts.map(burst => burst[..]), 500ms) == as_keys(bursts.join(""))
}

test "keys that make no whole code all arrive, even more of them than one read returns" {
  keys = "\x1b[{"0".repeat(5888)}e"
  expect events_from([keys], 0s) == as_keys(keys)
}

test "a number word arrives whole behind a stray Esc, a bracket and any of the game's commands" {
  commands = each("", "[", "]", "1", "5", "15", "=", "?", "?5", "/", "\t", "\x12")
  word = each("zero", "one", "two", "four", "six", "eight", "nine")
  keys = "\x1b{each("[", "]")}{commands}{word}\r"
  expect events_from([keys], 0s) == as_keys(keys)
}

// What various terminals send after an Esc: keys, and then reports and replies.
const codes = [
  "[A", "OB", "[1;5C", "[5D", "[a", "Od", "[Z", "[5~", "[6;2~", "[5$", "[24$", "[6^", "[H", "[F",
  "[E", "OM", "Oq", "OP", "O2Q", "O1;2R", "[1;2S", "[[A", "[[E", "[15~", "[224z", "[27;5;104~",
  "[97;1:1u", "[I", "[O", "[<0;12;7M", "[M !!", "[12;40R", "[?62;4c", "[?2026;2$y",
  "]11;rgb:00/00/00\x07", "]10;rgb:ff/ff/ff\x1b\\", "P>|tmux 3.4\x1b\\", "_Gi=1;OK\x1b\\",
]

test "a whole code keeps its meaning, wherever a brief delay cuts it" {
  code = "\x1b{codes[each(0..codes.size)]}"
  cut = each(0..code.size)
  gap = if cut <= 2 { 40ms } else { 200ms }
  expect events_from(["1{code[..cut]}", "{code[cut..]}2"], gap)
    == as_keys("1") + meaning(code) + as_keys("2")
}

test "a code that's typed slowly, or whose end comes half a second late, is just keys" {
  code = "\x1b{each("[200~", codes[each(0..codes.size)])}"
  cut = code.size - 1
  bursts: List<Str> = if each(false, true) { one_by_one(code) } else { [code[..cut], code[cut..]] }
  expect events_from(bursts + ["x"], 500ms) == as_keys("{code}x")
}

test "no pasted text becomes a key, wherever a long delay cuts it" {
  text = "six\r\x1b]5\x1b[A\x1b[20"
  paste = "\x1b[200~{text}\x1b[201~"
  cut = each(1..paste.size)

  // Part of a paste's opening code can't be told from keys.
  before: List<Event> = if cut < 6 { as_keys(paste[..cut]) } else { [] }
  expect events_from([paste[..cut], paste[cut..], "\x1b]5"], 2s)
    == before + [Event.paste(text)] + as_keys("\x1b]5")
}
