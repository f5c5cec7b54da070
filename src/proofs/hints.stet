// Which wins a hint may lead to, and what it means for it to begin a shortest way to one.
part of hints

spec fn is_win(text: Wording, version: Version) -> Bool {
  text.allows(version) and text.tells_truth(version)
}

pub spec fn has_full_book(game: Game) -> Bool {
  every version: Version {
    if is_win(game.puzzle.wording, version) { game.past_wins.entries.has(version) }
  }
}

// A version that hints may lead to.
spec fn is_wanted(game: Game, version: Version) -> Bool {
  is_win(game.puzzle.wording, version)
    and (has_full_book(game) or not game.past_wins.entries.has(version))
}

// An attempt makes one allowed change, and none follows a win.
spec fn is_attempt(text: Wording, from: Version, to: Version) -> Bool {
  text.allows(from)
    and text.allows(to)
    and not text.tells_truth(from)
    and attempts_between(from, to) == 1
}

// Whether a player could get there in this many attempts or fewer.
spec fn can_reach(text: Wording, from: Version, goal: Version, attempts: Int) -> Bool {
  if attempts < 0 { return false }
  from == goal or any next: Version {
    is_attempt(text, from, next) and can_reach(text, next, goal, attempts - 1)
  }
}

// Whether the game would accept the step, and it's what its wording says it is.
spec fn is_possible(text: Wording, from: Version, step: Step) -> Bool {
  words = from.padding.size
  match step {
    :write(blank, number) => blank < from.numbers.size and from.numbers[blank] != number
    :add(word, sign) => word < words
      and sign < text.signs.size
      and from.padding[word] is none
      and words - from.padding.count_of(none) < text.max_padding
    :move(word, sign) => word < words
      and sign < text.signs.size
      and from.padding[word] is some(place)
      and place != sign
    :remove(word, sign) => word < words and from.padding[word] == sign
  }
}

// After the step, a wanted version is nearer than any was before it.
spec fn begins_shortest_way(game: Game, step: Step) -> Bool {
  text = game.puzzle.wording
  is_possible(text, game.current, step) and any goal: Version, attempts: Int {
    is_wanted(game, goal)
      and can_reach(text, after(game.current, step), goal, attempts)
      and every other: Version {
        if is_wanted(game, other) { not can_reach(text, game.current, other, attempts) }
      }
  }
}

// The same, for a list of goals.
spec fn is_best_step(text: Wording, from: Version, goals: [Version], step: Step) -> Bool {
  is_possible(text, from, step) and any goal: Version, attempts: Int {
    goals.has(goal)
      and is_win(text, goal)
      and can_reach(text, after(from, step), goal, attempts)
      and every other in goals {
        if is_win(text, other) { not can_reach(text, from, other, attempts) }
      }
  }
}

spec fn is_nearest_win(text: Wording, from: Version, goal: Version) -> Bool {
  require text.fits(from)

  is_win(text, goal) and every other: Version {
    if is_win(text, other) {
      attempts_between(from, goal) <= attempts_between(from, other)
    }
  }
}

// Whether the step settles one of the differences, and is what its wording says it is.
spec fn leads_toward(step: Step, from: Version, to: Version) -> Bool {
  require are_alike(from, to)

  words = from.padding.size
  match step {
    :write(blank, number) =>
      blank < from.numbers.size and from.numbers[blank] != number and to.numbers[blank] == number
    :add(word, sign) => word < words and from.padding[word] is none and to.padding[word] == sign
    :move(word, sign) => word < words
      and from.padding[word] is some(place)
      and place != sign
      and to.padding[word] == sign
    :remove(word, sign) => word < words and from.padding[word] == sign and to.padding[word] is none
  }
}
