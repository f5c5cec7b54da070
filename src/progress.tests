import ./book { Book }
import ./numbers { Number }
import ./test_helpers/winning { win_with }
import ./wording { Version }

fn notice(numbers: [Number], padding_keys: [Int] = []) -> Version {
  Version {
    numbers,
    padding: List.filled_by(6, word => if padding_keys.has(word + 1) { 0 } else { none }),
  }
}

// The first puzzle has been won and restarted, and has then had a hint and two attempts.
fn played() -> App {
  var app = App()
  win_with(edit app, notice([5, 4], [5]))
  app.restart()
  app.give_hint()
  for word in [1, 2] { app.toggle_padding(word) }
  app.move_level(2)
  app
}

test "a save reads back as the same games, on the same puzzle" {
  app = each(App(), played())
  resumed = decode(encode(app))
  expect resumed.games == app.games and resumed.level == app.level
}

test "an empty save is a fresh start" { expect decode([]) == App() }

test "a save that's cut short or added to is damaged" {
  save = encode(played())
  for size in 1..save.size { expect decode(save[..size]) fails :garbled }
  expect decode(each(save + [0], save + save, copy "hello".bytes, [0, 0, 0, 0])) fails :garbled
}

test "a save with any bit flipped is damaged" {
  var save = encode(played())
  bit: u8 = 1 << each(0..8)
  for at in 0..save.size {
    save[at] ^= bit
    expect decode(save) fails :garbled
    save[at] ^= bit
  }
}

// Changes a good save, and gives it the right checksum again.
fn forged(change: fn(edit Progress)) -> List<u8> {
  var progress = unseal(encode(played())) else panic("the save is garbled")
  change(edit progress)
  seal(progress)
}

fn with_history(versions: [Version]) -> List<u8> {
  forged((edit progress) => {
    progress.games[0].earlier = versions[..versions.size - 1]
    progress.games[0].current = versions[versions.size - 1]
  })
}

fn with_book(entries: [Version], best: Size? = none) -> List<u8> {
  forged((edit progress) => progress.games[0].past_wins = Book { entries, best })
}

test "a save needs a game for each puzzle, and one of them open" {
  save = each(
    forged((edit progress) => progress.level = progress.games.size),
    forged((edit progress) => progress.games.truncate(10)),
    forged((edit progress) => progress.games.push(progress.games[0])),
    forged((edit progress) => progress.games.swap(1, 3)),
  )

  expect decode(save) fails :against_the_rules
}

test "attempts that the rules forbid are damage" {
  start = notice([5, 3])
  padded: List<Version> = [start, notice([5, 3], [2]), notice([5, 3], [2, 3])]
  won: List<Version> = [start, notice([5, 4]), notice([5, 4], [5])]
  expect decode(with_history(padded)).games[0].earlier.size == 2
  expect decode(with_history(won)).games[0].is_won()

  save = each(
    with_history(padded + [notice([5, 3], [2, 3, 4])]),             // too much padding
    with_history(padded + [notice([5, 3], [2, 3, 4]), padded[2]]),  // even if it's been dropped
    with_history(won + [notice([6, 4], [5])]),                      // a move after the win
    with_history([notice([5, 4])]),                                 // another start
    with_history([start, start]),                                   // standing still
    with_history([start, notice([6, 6])]),                          // two changes at once
    with_history([start, notice([5])]),                             // an empty blank
    with_history([start, Version { ..start, padding: [1, none, none, none, none, none] }]),
    with_history([start, Version { ..start, padding: start.padding + [0] }]),
  )

  expect decode(save) fails :against_the_rules
}

test "a book that no wins could have filled is damage" {
  green = notice([5, 4], [5])
  expect decode(with_book([green], 2)).games[0].book() == Book { entries: [green], best: 2 }

  save = each(
    with_book([green, notice([5, 5], [5])]),  // a false version
    with_book([green, notice([5, 5], [1]), green]),
    with_book([notice([7, 4], [3, 5, 6])]),  // true, with too much padding
    with_book([notice([5])]),
    with_book([], 2),
    with_book([green], 1),  // quicker than is possible
  )

  expect decode(save) fails :against_the_rules
}

test "no bytes with the right checksum make reading a save panic" (at: u16, byte: u8) {
  var body = encode(played())
  body.truncate(body.size - checksum_size)
  body[at % body.size] = byte
  body.put_be32(crc.crc32(0, body))
  app = decode(body) catch _ { return }
  expect decode(encode(app)) == app
}
