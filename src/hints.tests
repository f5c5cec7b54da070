import ./catalog

test "hints lead to a win from wherever the player has got to" (
  level: u8,
  toggles: List<(u8, u8)>,
  number: Number,
) {
  var game = Game(catalog.issue(level % catalog.designs.size))
  text = game.puzzle.wording

  // A player's move may be refused, which changes nothing.
  game.write_number(0, number) catch _ {}
  for (word, sign) in toggles {
    if text.padding_words.is_empty() { break }
    game.toggle_padding(word % text.padding_words.size, sign % text.signs.size) catch _ {}
  }

  for _ in 0..2 * text.max_padding + text.blanks.size {
    match next_step(game) else break {
      :write(blank, wanted) => game.write_number(blank, wanted)
      :add(word, sign) | :remove(word, sign) => game.toggle_padding(word, sign)
    }
  }

  expect game.is_won() and next_step(game) is none
}

test "padding that can work is kept, though it isn't the issued solution's" {
  var game = Game(catalog.issue(0))
  game.toggle_padding(0, 0)
  expect game.current.padding != game.puzzle.solution.padding
  expect next_step(game) is some(:write(_, _))
}
