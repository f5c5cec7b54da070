// The codes that terminals send, each of which begins with Esc.

// What can follow the Esc. # stands for a number, % for numbers with ; or : between them, * for
// printable text, and . for one character.
//
// The standard's grammar lets nearly any letter end a code, which would eat into a player's number
// word. So these have just the endings that are in use.
const forms: List<Text> = key_forms + report_forms

// In most rows, A to D are the arrows, E is the keypad's middle key, F is End, H is Home, M is the
// keypad's Enter, P to S are F1 to F4, and Z is Shift-Tab.
//
// Two kinds of code are left out, so that a number word after a stray Esc is still typed. One is
// the keypad's "On", since "One" begins that way. The other is most of the SCO console's function
// keys, which are "[" and nearly any letter. A player types those same keys to go back a puzzle and
// begin a word, as in "[one".
const key_forms: List<Text> =
  // The VT100 and xterm in application mode. I, X and j to y are the rest of the keypad, T to Y are
  // F5 to F10 in PuTTY's VT100+ mode, and a to d are rxvt's arrows with Ctrl.
  ending_in("O", "ABCDEFHIMPQRSTUVWXYabcdjklmopqrstuvwxy")
    // Older xterms and Konsole, where the number stands for modifiers such as Shift.
    + ending_in("O#", "ABCDEFHMPQRS")
    // Older GNOME terminals, where the second number does.
    + ending_in("O#;#", "ABCDEFHMPQRS")
    // Most terminals in their usual mode. G is the keypad's middle key on the Linux console, L and
    // @ are Insert on the SCO and Mach consoles, and a to d are rxvt's arrows with Shift.
    + ending_in("[", "ABCDEFGHLPQRSZ@abcd")
    // F1 to F5 on the Linux console.
    + ending_in("[[", "ABCDE")
    // Arrows with modifiers on older terminals, and keys that go by number. ~ ends the VT220's
    // editing and function keys, such as Page Up. For those, rxvt sends $ with Shift, ^ with Ctrl
    // and @ with both. u ends any key in kitty's protocol.
    + ending_in("[#", "ABCD~$^@u")
    // Keys with modifiers in xterm and kitty.
    + ending_in("[#;%", "ABCDEFHMPQRSZ~u")
    // A key in kitty's protocol, along with its shifted form.
    + ["[#:%u"]
    // The Sun console's editing and function keys.
    + ["[19#z", "[2#z"]

// The game asks for none of these, but an earlier program may have: the focus, the mouse, and
// answers about the terminal.
const report_forms: List<Text> = [
  "[I", "[O", "[M...", "[<#;#;#M", "[<#;#;#m", "[0n", "[#;#;#t", "[?%c", "[>%c", "[?#u", "[?#;#n",
  "[?#;#$y", "]#;*\x07", "]#;*\x1b\\", "P>|*\x1b\\", "P!|*\x1b\\", "P#$*\x1b\\", "P#+*\x1b\\",
  "_G*\x1b\\",
]

const digits = ascii_set("0123456789")
const digits_and_separators = ascii_set("0123456789;:")
const printable = ascii_set_where(byte => byte is ' '..='~')

pub type Fit = whole(size: Size) | unfinished | no_code

fn ending_in(body: Str, endings: Str) -> List<Text> {
  endings.char_list().map(ending => "{body}{ending}")
}

// Whether the Esc at the front of these bytes begins a code.
pub fn fit(bytes: [u8]) -> Fit {
  var best: Fit = :no_code
  for form in forms {
    match fit_form(form, bytes) {
      :whole(size) => return :whole(size)
      :unfinished => best = :unfinished
      :no_code => {}
    }
  }

  best
}

fn fit_form(form: Str, bytes: [u8]) -> Fit {
  var at: Size = 1
  for symbol in form.bytes {
    byte = bytes.get(at) else return :unfinished
    end = match symbol {
      '#' => bytes.skip(at, digits)
      '%' => bytes.skip(at, digits_and_separators)
      '*' => bytes.skip(at, printable)
      '.' => at + Int(byte >= ' ')
      else => at + Int(byte == symbol)
    }

    if end == at { return :no_code }
    at = end
  }

  :whole(at)
}
