// Pictures of water, drawn in Braille dots. A cell has two by four of them, so dots are about as
// far apart across as down.
import math { tau }
import extra/tui { Frame, Style }

const blank_braille = 0x2800
const dot_bits: [[u8; 2]; 4] = [[0x01, 0x08], [0x02, 0x10], [0x04, 0x20], [0x40, 0x80]]

// Enough points to leave no gaps in a curve.
const curve_points = 300

// Both coordinates run from -1 to 1, and y points down.
pub data Point { x: F64, y: F64 }

// The point that's `turn` of the way clockwise around a circle, from its top.
pub fn on_circle(radius: F64, turn: F64) -> Point {
  Point { x: radius * (turn * tau).sin(), y: -radius * (turn * tau).cos() }
}

// Which of `steps` equal parts a coordinate falls in.
fn scale(coordinate: F64, steps: Int) -> Int {
  require steps > 0

  ((coordinate + 1.0) / 2.0 * F64(steps)).floor().to_int_clamped(0, steps - 1)
}

// Draws `count` curves. `curve` is given a curve's index, and how far along it to be, from 0 to 1.
fn draw_curves(edit frame: Frame, count: Int, style: Style, curve: fn(F64, F64) -> Point) {
  if frame.columns == 0 or frame.rows == 0 { return }
  var cells = Map<(Int, Int), u8>()
  for index in 0..count {
    for step in 0..=curve_points {
      point = curve(F64(index), F64(step) / F64(curve_points))
      (x, y) = (scale(point.x, frame.columns * 2), scale(point.y, frame.rows * 4))
      cells.get_or_insert((x / 2, y / 4), 0) |= dot_bits[y % 4][x % 2]
    }
  }

  for (column, row), dots in cells {
    braille = Char.of(blank_braille + u32(dots)) else panic("every pattern of dots is a character")
    frame.put(column, row, "{braille}", style)
  }
}

// Centers the label on the point, or as near as it can be without running off the frame.
pub fn put_label(edit frame: Frame, point: Point, label: Str, style: Style) {
  if frame.columns <= label.size or frame.rows == 0 { return }
  column = (scale(point.x, frame.columns) - label.size / 2).clamp(0, frame.columns - label.size)
  frame.put(column, scale(point.y, frame.rows), label, style)
}

// The middle of a stream that runs down the frame. Its bends repeat when `phase` has grown by 1.
pub fn midstream(phase: F64, along: F64) -> Point {
  Point { x: 0.25 * ((along - phase) * tau).sin(), y: 2.0 * along - 1.0 }
}

pub fn draw_stream(edit frame: Frame, phase: F64) {
  draw_curves(edit frame, 4, Style { color: :blue }, (line, along) => {
    middle = midstream(phase, along)
    Point { ..middle, x: middle.x + 0.48 * (line - 1.5) }
  })
}

// Two arms that wind inward clockwise, and turn once when `phase` has grown by 1.
pub fn draw_eddy(edit frame: Frame, phase: F64) {
  draw_curves(edit frame, 2, Style { color: :cyan }, (arm, along) => {
    on_circle(0.72 * (1.0 - along) + 0.02, phase + arm / 2.0 + 1.6 * along)
  })
}

pub fn draw_pool(edit frame: Frame) {
  draw_curves(edit frame, 3, Style { color: :green }, (ring, along) => {
    point = on_circle(0.3 * (ring + 1.0), along)
    Point { ..point, y: point.y / 2.0 }
  })
}
