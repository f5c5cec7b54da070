// What it means for a win to be the nearest, and for a hint to begin a shortest way to one.
part of hints

spec fn is_win(text: Wording, version: Version) -> Bool {
  text.allows(version) and text.tells_truth(version)
}

// An attempt makes one allowed change, and none follows a win.
spec fn is_attempt(text: Wording, from: Version, to: Version) -> Bool {
  text.allows(from)
    and text.allows(to)
    and not text.tells_truth(from)
    and attempts_between(from, to) == 1
}

// Whether a player could get there in this many attempts or fewer.
spec fn can_reach(text: Wording, from: Version, goal: Version, attempts: Int) -> Bool {
  if attempts < 0 { return false }
  from == goal or any next: Version {
    is_attempt(text, from, next) and can_reach(text, next, goal, attempts - 1)
  }
}

// Whether the game would accept the step, and it's what its wording says it is.
spec fn is_possible(text: Wording, from: Version, step: Step) -> Bool {
  words = from.padding.size
  match step {
    :write(blank, number) => blank < from.numbers.size and from.numbers[blank] != number
    :add(word, sign) => word < words
      and sign < text.signs.size
      and from.padding[word] is none
      and words - from.padding.count_of(none) < text.max_padding
    :move(word, sign) => word < words
      and sign < text.signs.size
      and from.padding[word] is some(place)
      and place != sign
    :remove(word, sign) => word < words and from.padding[word] == sign
  }
}

fn after(from: Version, step: Step) -> Version {
  var next = copy from
  match step {
    :write(blank, number) => next.numbers[blank] = number
    :add(word, sign) | :move(word, sign) => next.padding[word] = sign
    :remove(word, _) => next.padding[word] = none
  }

  next
}

// After the step, a win takes fewer attempts than any did before it.
spec fn begins_shortest_way(text: Wording, from: Version, step: Step) -> Bool {
  is_possible(text, from, step) and any goal: Version, attempts: Int {
    is_win(text, goal)
      and can_reach(text, after(from, step), goal, attempts)
      and every other: Version {
        if is_win(text, other) { not can_reach(text, from, other, attempts) }
      }
  }
}

spec fn is_nearest_win(text: Wording, from: Version, goal: Version) -> Bool {
  require text.fits(from)

  is_win(text, goal) and every other: Version {
    if is_win(text, other) {
      attempts_between(from, goal) <= attempts_between(from, other)
    }
  }
}

pub spec fn has_found_every_nearest_win(game: Game, from: Version) -> Bool {
  require game.puzzle.wording.fits(from)

  every goal: Version {
    if is_nearest_win(game.puzzle.wording, from, goal) { game.past_wins.entries.has(goal) }
  }
}

// Whether the step settles one of the differences, and is what its wording says it is.
spec fn leads_toward(step: Step, from: Version, to: Version) -> Bool {
  require are_alike(from, to)

  words = from.padding.size
  match step {
    :write(blank, number) =>
      blank < from.numbers.size and from.numbers[blank] != number and to.numbers[blank] == number
    :add(word, sign) => word < words and from.padding[word] is none and to.padding[word] == sign
    :move(word, sign) => word < words
      and from.padding[word] is some(place)
      and place != sign
      and to.padding[word] == sign
    :remove(word, sign) => word < words and from.padding[word] == sign and to.padding[word] is none
  }
}
