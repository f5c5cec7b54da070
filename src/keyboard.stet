// Esc is a key, and is also how a terminal's codes begin. The key parser drops anything that looks
// like the front of a code, along with what's typed next. So this lets only whole codes through,
// and hands it every other Esc in a form that can't begin one.
import screen_io { ScreenIo }
import tasks
import extra/tui
import ./escape_codes

const escape = '\x1b'
const escape_key = "\x1b[27u"  // as kitty's keyboard protocol sends it
const paste_start = "\x1b[200~"
const paste_end = "\x1b[201~"

// How long the rest of a code may take. Its first two bytes could well be a player's keys.
const short_wait = 50ms
const long_wait = 250ms

pub data Keyboard {}

pub Keyboard is ScreenIo {
  forward size, palette, is_full_screen, hold, release, draw, write, wait_for_resize, suspend

  fn read(self, max_bytes: Size) -> ScreenIo.read {
    loop {
      if Input.take_ready(max_bytes) is some(bytes) { return :bytes(bytes) }
      if Input.time_for_rest() is some(time) {
        // If this could be canceled, each frame of an eddy would begin the wait again.
        rest = tasks.uncanceled(time, () => ScreenIo.read(max_bytes))
        if rest is :bytes(bytes) { Input.receive(bytes) } else { Input.give_up() }
      } else {
        match ScreenIo.read(max_bytes) {
          :bytes(bytes) => Input.receive(bytes)
          other => return other
        }
      }
    }
  }
}

pub shared port Input = InputQueue { take_ready, time_for_rest, receive, give_up }

pub type InputQueue {
  // What the parser may have.
  ready: List<u8> = [],
  // What has arrived, and may be the front of a code.
  held: List<u8> = [],
  // What was held when the last wait ran out, until more arrives.
  given_up: List<u8> = [],
  is_pasting: Bool = false,
}

pub fn InputQueue.new() -> InputQueue { InputQueue {} }

pub fn InputQueue.take_ready(edit self, max_bytes: Size) -> List<u8>? {
  if @ready.is_empty() { return none }
  later = @ready.split_off(min(max_bytes, @ready.size))
  replace(edit @ready, later)
}

// How long to wait for the rest of a code, if one has begun. A paste may take any time.
pub fn InputQueue.time_for_rest(self) -> Duration? {
  if @held.is_empty() or @is_pasting { return none }
  if @held.size <= 2 { short_wait } else { long_wait }
}

pub fn InputQueue.receive(edit self, bytes: [u8]) {
  // A paste whose opening code was cut by a delay is still a paste, if its end is here to show it.
  front = replace(edit @given_up, [])
  if concat([front, bytes]).starts_with(paste_start) and bytes.contains(paste_end) {
    @held.extend(front)
  }

  @held.extend(bytes)
  @pass_on()
}

// Stops waiting for the rest of a code.
pub fn InputQueue.give_up(edit self) {
  @given_up = replace(edit @held, [])
  @pass_on_keys(@given_up)
}

// Makes everything ready, up to any code that's unfinished.
fn InputQueue.pass_on(edit self) {
  while @take_piece() is some(piece) {
    @track_paste(piece.bytes)
    if @is_pasting {
      @ready.extend(piece.bytes)
    } else if piece.is_code {
      @pass_on_code(piece.bytes)
    } else {
      @pass_on_keys(piece.bytes)
    }
  }
}

// One whole code, or else keys: a stray Esc, or all that comes before the next Esc.
data Piece { bytes: List<u8>, is_code: Bool }

// Returns none if nothing is held, or only the front of a code.
fn InputQueue.take_piece(edit self) -> Piece? {
  first = try @held.first()
  (size, is_code) = if first != escape {
    (@held.find_or_end(escape), false)
  } else {
    match escape_codes.fit(@held) {
      :whole(code_size) => (code_size, true)
      :no_code => (1, false)
      :unfinished => return none
    }
  }

  piece = Piece { bytes: @held[..size], is_code }
  @held.remove_range(0, size)
  piece
}

fn InputQueue.track_paste(edit self, piece: [u8]) {
  if piece == paste_start.bytes { @is_pasting = true }
  if piece == paste_end.bytes { @is_pasting = false }
}

// Each Esc goes in a form that the parser can't take for the front of a code.
fn InputQueue.pass_on_keys(edit self, keys: [u8]) {
  @ready.extend(keys.replace([escape], escape_key))
}

// The parser doesn't see that a few codes have ended, such as rxvt's Shift-F12, and would take the
// next key as part of them. None of them has a job, so they're dropped.
fn InputQueue.pass_on_code(edit self, code: [u8]) {
  var parser = tui.InputParser.new(code.size)
  parser.push(code)
  if parser.next() is not none { @ready.extend(code) }
}
