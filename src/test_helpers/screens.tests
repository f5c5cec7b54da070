// Reads the screen, as a player does.
import extra/tui { Style }

// What the program sends as it gives the terminal back.
pub const leave_full_screen = "\x1b[?1049l"

// What a terminal of 80 by 24 shows once it has been sent this output.
pub fn drawn_by(output: [u8]) -> Text {
  var pane = tui.Pane.new(80, 24, 0)
  _ = pane.push(output)
  pane.frame(0).text()
}

pub fn signs_on(screen: Str) -> List<Text> {
  var signs = List<Text>(), lines = List<Text>()
  for line in screen.lines() {
    if line.strip_prefix(" │") is some(rest) { lines.push(rest.cut_text("│").0.trim()) }
    if line.starts_with(" ╰") {
      signs.push(replace(edit lines, []).join(" ").trim().replace("- ", "-"))
    }
  }

  signs
}

// The characters on the signs that have such a style.
pub fn styled(frame: tui.Frame, has_style: fn(Style) -> Bool) -> Text {
  lines = frame.text().lines()
  var found = ""
  for row, runs in frame.runs() {
    if not lines[row].starts_with(" │") { continue }
    for run in runs {
      if has_style(run.style) { found += run.text }
    }
  }

  found
}

// The lines from the tables' heading on, as far as the side pane.
pub fn table_lines(screen: Str) -> List<Text> {
  (_, some(tables)) = screen.cut_text("says has") else panic("there are no tables")
  tables.lines().map(line => single_spaced(line.cut_text("│").0))
}

// What's inside the side pane's border, a line at a time.
pub fn pane_lines(screen: Str) -> List<Text> {
  lines = screen.lines().map(line => line.char_list())
  edge = lines[1].find_last_where(char => char == '╭') else panic("there's no side pane")
  lines[2..lines.size - 2].map(line => line[edge + 1..line.size - 1].map(char => "{char}").join(""))
}

// The lines inside the book's border, without its scroll bar.
pub fn book_lines(screen: Str) -> List<Text> {
  inside = screen.lines().filter_map(line => line.strip_prefix(" │"))
  inside.map(line => single_spaced(line.cut_text("│").0.replace("┃", "")))
}

pub fn single_spaced(text: Str) -> Text { text.words().list().join(" ") }

pub fn unwrapped(lines: [Text]) -> Text { single_spaced(lines.join(" ")).replace("- ", "-") }
