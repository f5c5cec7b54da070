// What it means for a win to be the nearest, and for a hint to lead toward it.
part of hints

spec fn unequal_places<T: Exact + Equal>(these: [T], those: [T]) -> Int {
  require these.size == those.size

  range_list(0, these.size).sum(index => Int(these[index] != those[index]))
}

// Each attempt changes one number or one word's place, so no way from one to the other is shorter.
spec fn attempts_between(from: Version, to: Version) -> Int {
  require are_alike(from, to)

  unequal_places(from.numbers, to.numbers) + unequal_places(from.padding, to.padding)
}

spec fn are_alike(one: Version, other: Version) -> Bool {
  one.numbers.size == other.numbers.size and one.padding.size == other.padding.size
}

spec fn is_nearest_win(game: Game, goal: Version) -> Bool {
  text = game.puzzle.wording
  text.allows(goal) and text.tells_truth(goal) and every other: Version {
    if text.allows(other) and text.tells_truth(other) {
      attempts_between(game.current, goal) <= attempts_between(game.current, other)
    }
  }
}

// Whether the hint settles one of the differences, and is what its wording says it is.
spec fn leads_toward(hint: Hint, from: Version, to: Version) -> Bool {
  require are_alike(from, to)

  words = from.padding.size
  match hint {
    :write(blank, number) =>
      blank < from.numbers.size and from.numbers[blank] != number and to.numbers[blank] == number
    :add(word, sign) => word < words and from.padding[word] is none and to.padding[word] == sign
    :move(word, sign) => word < words
      and from.padding[word] is some(place)
      and place != sign
      and to.padding[word] == sign
    :remove(word, sign) => word < words and from.padding[word] == sign and to.padding[word] is none
  }
}
