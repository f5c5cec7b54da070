// The main part of the screen: the signs, the word being typed, the counts and the padding words.
import extra/term_ui as ui
import extra/tui { Run, Style }
import ./app { App }
import ./game { Game }
import ./numbers { Number }
import ./wording { Letter, letter_name, sign_name }

const muted = Style { dim: true }
const padding_style = Style { color: :cyan }

fn verdict_style(is_right: Bool) -> Style {
  Style { color: if is_right { :green } else { :red }, bold: true }
}

// Picks out each `letter` in the text, so that the player can check a count by eye.
fn marked(text: Str, letter: Letter?, style: Style) -> List<Run> {
  text.char_list().map(char => {
    is_counted = letter is some(wanted) and char.lower_ascii() == Char(wanted)
    Run {
      text: "{char}",
      style: if is_counted {
        Style { ..style, color: :yellow, dim: false, underline: true }
      } else {
        style
      },
    }
  })
}

pub fn signs(app: App, is_roomy: Bool) {
  ui.column(() => {
    for sign in 0..app.game().puzzle.wording.signs.size { sign_panel(app, sign, is_roomy) }
  })
}

fn sign_panel(app: App, sign: Size, is_roomy: Bool) {
  game = app.game()
  text = game.puzzle.wording
  is_won = game.is_won()
  letter: Letter? = if app.blank().about == sign and not is_won { app.blank().letter } else { none }
  runs = text.pieces(game.current, sign).flat_map(piece => {
    style = match piece.role {
      :fixed => Style {}
      :padding => padding_style
      :number(blank) => Style {
        ..verdict_style(game.is_right(blank)),
        reverse: blank == app.selected and not is_won,
      }
    }

    marked(piece.text, letter, style)
  })

  title = if text.signs.size == 1 { "" } else { "Sign {sign_name(sign)}" }
  border = if is_won { verdict_style(true) } else { Style { dim: app.blank().sign != sign } }
  margin = if is_roomy { 1 } else { 0 }
  ui.panel(
    title,
    padding: (1, margin),
    border_style: border,
    () => ui.styled_text(runs, align: :center),
  )
}

// Shows what has been typed and how Enter would finish it. Until then, it shows the words for the
// numbers near the count.
pub fn prompt(app: App) {
  ui.canvas(height: :fixed(1), (edit frame) => {
    // The mark takes two columns, and the cursor one.
    room = max(frame.columns - 3, 0)
    shown = app.typed.last_bytes(room)
    var runs: List<Run> = [Run { text: "› ", style: Style { bold: true } }]
    if app.typed.is_empty() {
      nearby = nearby_words(app.game().count(app.selected), room)
      runs += marked(" {nearby}", app.blank().letter, muted)
    } else if app.typed_number() is some(number) {
      runs.push(Run { text: shown, style: Style { bold: true } })
      if numbers.word(number).strip_prefix(app.typed) is some(rest) {
        runs.push(Run { text: rest, style: muted })
      }
    } else {
      runs.push(Run { text: shown, style: verdict_style(false) })
    }

    frame.put_row(0, 0, runs)
    frame.cursor = (2 + shown.size, 0)
  })
}

// The count's word with two on each side of it, or with one if there isn't room for two.
fn nearby_words(count: Size, room: Int) -> Text {
  words = words_between(count - 2, count + 2)
  if words.size <= room { words } else { words_between(count - 1, count + 1) }
}

fn words_between(low: Int, high: Int) -> Text {
  var words = List<Text>()
  for nearby in low..=high {
    if Number.of(nearby) is some(number) { words.push(numbers.word(number)) }
  }

  words.join(" ")
}

pub fn tables(app: App) {
  ui.row(gap: 1, () => {
    ui.column(width: :fixed(24), () => counts(app))
    ui.column(width: :fill, () => padding_words(app))
  })
}

fn counts(app: App) {
  game = app.game()
  text = game.puzzle.wording
  ui.label("            says has", style: muted)
  for index, blank in text.blanks {
    is_selected = index == app.selected and not game.is_won()
    var name = "{if is_selected { "›" } else { " " }} {letter_name(blank.letter, 2)}"
    if text.signs.size > 1 { name += " on {sign_name(blank.about)}" }
    says = "{game.current.numbers[index]}".pad_start(4)
    has = "{game.count(index)}".pad_start(4)
    is_right = game.is_right(index)
    ui.styled_text(
      [
        Run { text: name.pad_end(12) + says + has, style: Style { bold: is_selected } },
        Run { text: if is_right { " ✓" } else { " ✗" }, style: verdict_style(is_right) },
      ],
      wraps: false,
    )
  }
}

fn padding_words(app: App) {
  game = app.game()
  text = game.puzzle.wording
  if text.padding_words.is_empty() { return ui.label("no padding", style: muted) }

  ui.label("padding: {game.current.padding_count()} of {text.max_padding} used", style: muted)
  for index, word in text.padding_words {
    place = game.current.padding[index]
    mark = match place {
      none => ' '
      some(sign) => if text.signs.size == 1 { '•' } else { sign_name(sign) }
    }

    added = counted_letters(game, word, place else app.blank().sign)
    ui.styled_text(
      [
        Run { text: "{index + 1} ", style: Style { bold: true } },
        Run {
          text: "{mark} {word.pad_end(10)}",
          style: if place is none { Style {} } else { padding_style },
        },
        Run { text: if added.is_empty() { "" } else { "+{added}" }, style: muted },
      ],
      wraps: false,
    )
  }
}

// The letters of `word` that some blank would count if it were on `sign`.
fn counted_letters(game: Game, word: Str, sign: Size) -> Text {
  var letters = ""
  for blank in game.puzzle.wording.blanks {
    if blank.about == sign {
      letters += "{Char(blank.letter)}".repeat(wording.count_letter(word, blank.letter))
    }
  }

  letters
}
