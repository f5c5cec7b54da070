// What it means for a win to be the nearest, and for a hint to lead toward it.
part of hints

spec fn is_nearest_win(game: Game, goal: Version) -> Bool {
  text = game.puzzle.wording
  text.allows(goal) and text.tells_truth(goal) and every other: Version {
    if text.allows(other) and text.tells_truth(other) {
      attempts_between(game.current, goal) <= attempts_between(game.current, other)
    }
  }
}

// Whether the hint settles one of the differences, and is what its wording says it is.
spec fn leads_toward(hint: Step, from: Version, to: Version) -> Bool {
  require are_alike(from, to)

  words = from.padding.size
  match hint {
    :write(blank, number) =>
      blank < from.numbers.size and from.numbers[blank] != number and to.numbers[blank] == number
    :add(word, sign) => word < words and from.padding[word] is none and to.padding[word] == sign
    :move(word, sign) => word < words
      and from.padding[word] is some(place)
      and place != sign
      and to.padding[word] == sign
    :remove(word, sign) => word < words and from.padding[word] == sign and to.padding[word] is none
  }
}
