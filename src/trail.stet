// The side pane. Attempts float down a stream while they're new, and circle an eddy when they
// repeat.
import extra/term_ui as ui
import extra/tui { Frame, Run, Style }
import ./game { Game }
import ./water { Point }
import ./wording { Version, sign_name }

const frame_time = 100ms
const seconds_per_turn = 4.0

// More attempts than this would overlap around the eddy.
const max_floats = 12

pub const loop_style = Style { color: :magenta, bold: true }

pub fn show(game: Game) {
  title = match game.loop_start() {
    some(start) => "An eddy of {game.earlier.size - start} attempts"
    none => if game.is_won() { "Still water" } else { "Attempts" }
  }

  border = if game.loop_start() is none { Style { dim: true } } else { loop_style }
  ui.panel(title, width: :percent(37), height: :fill, border_style: border, () => {
    ui.with_size((columns, rows) => {
      // A cell is twice as tall as it's wide, so this is a square.
      side = min(columns / 2, (rows + 2) / 2)
      ui.row(height: :fixed(side), () => {
        ui.spacer()
        ui.canvas(
          width: :fixed(2 * side),
          (edit frame) => draw_picture(edit frame, game, ui.elapsed()),
        )
        ui.spacer()
      })

      if rows > side + 2 { attempt_list(game, columns, rows - side - 2) }
    })
  })

  // The timer's only job is to make the view run again.
  if game.loop_start() is not none { _ = ui.every("swirl", frame_time) }
}

fn draw_picture(edit frame: Frame, game: Game, elapsed: Duration) {
  latest = game.earlier.size
  if game.is_won() {
    water.draw_pool(edit frame)
    water.put_label(edit frame, Point { x: 0.0, y: 0.0 }, "{latest}", Style { bold: true })
  } else if game.loop_start() is some(start) {
    water.draw_eddy(edit frame, elapsed.float_seconds() / seconds_per_turn)
    floats = min(latest - start, max_floats)
    for index in 0..floats {
      attempt = start + index * (latest - start) / floats
      label = if index == 0 { "{attempt}={latest}" } else { "{attempt}" }
      water.put_label(
        edit frame,
        water.on_circle(0.92, F64(index) / F64(floats)),
        label,
        loop_style,
      )
    }
  } else {
    // Each attempt moves the stream on by the gap between two of them.
    gap = 0.2
    phase = -gap * F64(latest)
    water.draw_stream(edit frame, phase)
    for age in 0..=min(latest, 4) {
      place = water.midstream(phase, 0.9 - gap * F64(age))
      water.put_label(edit frame, place, "{latest - age}", Style { bold: age == 0 })
    }
  }
}

// Lists as many of the latest attempts as there's room for, with a bracket around a loop.
fn attempt_list(game: Game, columns: Size, rows: Size) {
  latest = game.earlier.size
  versions = game.earlier.last_items(rows - 1) + [game.current]
  blanks = game.puzzle.wording.blanks
  widths = List.filled_by(blanks.size, blank => {
    if versions.any(version => version.numbers[blank] >= 10) { 3 } else { 2 }
  })

  label_width = "{latest}:".size

  var heading = " ".repeat(2 + label_width)
  for index, blank in blanks { heading += "{Char(blank.letter)}".pad_start(widths[index]) }
  ui.label("")
  ui.label(heading, style: Style { dim: true })

  start = game.loop_start()
  var lines = List<Run>()
  for index, version in reverse versions {
    attempt = latest + 1 - versions.size + index
    bracket = if start is some(first) { bracket_at(attempt, first, latest) } else { none }
    var line = (bracket else "  ") + "{attempt}:".pad_start(label_width)
    for blank, number in version.numbers { line += "{number}".pad_start(widths[blank]) }

    // Padding that won't fit beside the numbers goes below them.
    note = padding_note(version, game.puzzle.wording.signs.size)
    margin = if bracket is none or attempt == latest { " " } else { "│" }
    entry: List<Text> = if heading.size + note.size <= columns or note.is_empty() {
      [line + note]
    } else {
      [line, margin + note.pad_start(heading.size - 1)]
    }

    if lines.size + entry.size > rows { break }
    style = if bracket is none { Style { dim: attempt != latest } } else { loop_style }
    lines = entry.map(text => Run { text, style }) + lines
  }

  for line in lines { ui.label(line.text, style: line.style) }
}

fn bracket_at(attempt: Int, first: Int, last: Int) -> Str? {
  if attempt < first { return none }
  if attempt == first { "╭▸" } else if attempt == last { "╰─" } else { "│ " }
}

// Names each padding word by its key, and by its sign if there are several, as in " +1A3B".
fn padding_note(version: Version, sign_count: Size) -> Text {
  var note = ""
  for word, place in version.padding {
    sign = place else continue
    note.add_int(word + 1)
    if sign_count > 1 { note.push_char(sign_name(sign)) }
  }

  if note.is_empty() { note } else { " +{note}" }
}
