// The bytes that a terminal sends for the keys that have no character of their own.

pub const escape = "\x1b"
pub const up = "\x1b[A"
pub const down = "\x1b[B"
pub const right = "\x1b[C"
pub const left = "\x1b[D"
pub const shift_tab = "\x1b[Z"
pub const restart = "\x12"  // Ctrl-R

// Every ASCII key and a few of each other kind, without these or Ctrl-C.
pub fn keys_except(left_out: [Str]) -> List<Text> {
  sequences = ["[A", "[B", "[C", "[D", "[Z", "[5~", "[6~", "[H", "[3~", "OP"]
  ascii = List.filled_by(128, byte => "{Char(u8(byte))}")
  keys = sequences.map(sequence => escape + sequence) + ["é"] + ascii
  keys.filter(key => key != "\x03" and not left_out.has(key))
}
