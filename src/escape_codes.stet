// The codes that terminals send, each of which begins with Esc.

// What can follow the Esc. # stands for a number, % for numbers with ; or : between them, * for
// printable text, and . for one character.
//
// The standard's grammar lets nearly any letter end a code, which would eat into a player's number
// word. So these have just the endings that are in use.
const forms: List<Text> = key_forms + report_forms

// The keypad's "On" is left out, since "One" begins that way.
const key_forms: List<Text> = ending_in("O", "ABCDEFHIMPQRSTUVWXYabcdjklmopqrstuvwxy")
  + ending_in("O#", "ABCDEFHMPQRS")
  + ending_in("O#;#", "ABCDEFHMPQRS")
  + ending_in("[", "ABCDEFGHLPQRSZ@abcd")
  + ending_in("[[", "ABCDE")
  + ending_in("[#", "ABCD~$^@u")
  + ending_in("[#;%", "ABCDEFHMPQRSZ~u")
  + ["[#:%u", "[19#z", "[2#z"]

// The game asks for none of these, but an earlier program may have: the focus, the mouse, and
// answers about the terminal.
const report_forms: List<Text> = [
  "[I", "[O", "[M...", "[<#;#;#M", "[<#;#;#m", "[0n", "[#;#;#t", "[?%c", "[>%c", "[?#u", "[?#;#n",
  "[?#;#$y", "]#;*\x07", "]#;*\x1b\\", "P>|*\x1b\\", "P!|*\x1b\\", "P#$*\x1b\\", "P#+*\x1b\\",
  "_G*\x1b\\",
]

const digits = ascii_set("0123456789")
const digits_and_separators = ascii_set("0123456789;:")
const printable = ascii_set_where(byte => byte is ' '..='~')

pub type Fit = whole(size: Size) | unfinished | no_code

fn ending_in(body: Str, endings: Str) -> List<Text> {
  endings.char_list().map(ending => "{body}{ending}")
}

// Whether the Esc at the front of these bytes begins a code.
pub fn fit(bytes: [u8]) -> Fit {
  var best: Fit = :no_code
  for form in forms {
    match fit_form(form, bytes) {
      :whole(size) => return :whole(size)
      :unfinished => best = :unfinished
      :no_code => {}
    }
  }

  best
}

fn fit_form(form: Str, bytes: [u8]) -> Fit {
  var at: Size = 1
  for symbol in form.bytes {
    byte = bytes.get(at) else return :unfinished
    end = match symbol {
      '#' => bytes.skip(at, digits)
      '%' => bytes.skip(at, digits_and_separators)
      '*' => bytes.skip(at, printable)
      '.' => at + Int(byte >= ' ')
      else => at + Int(byte == symbol)
    }

    if end == at { return :no_code }
    at = end
  }

  :whole(at)
}
