// Lemmas about steps, and about the ways from one version to another.
part of hints

// The order in which `possible_steps` lists them.
spec fn rank(step: Step) -> (Int, Int, Int) {
  match step {
    :remove(word, _) => (0, word, 0)
    :add(word, sign) | :move(word, sign) => (1, word, sign)
    :write(blank, number) => (2, blank, number)
  }
}

spec fn lists_steps_before(
  text: Wording,
  from: Version,
  steps: [Step],
  end: (Int, Int, Int),
) -> Bool {
  every step: Step {
    steps.has(step) == (is_possible(text, from, step) and rank(step) < end)
  }
}

// Settles one difference. Words come off first, so that there's room for those that go on.
spec fn straight_step(from: Version, to: Version) -> Step? {
  require are_alike(from, to)
  claim if result is some(step) { leads_toward(step, from, to) } else { from == to }
  claim if result is some(:add(_, _)) { from.padding.count_of(none) > to.padding.count_of(none) }

  for word, place in from.padding {
    if place is some(sign) and to.padding[word] is none { return :remove(word, sign) }
  }

  for word, place in from.padding {
    if to.padding[word] is some(sign) and place != sign {
      return if place is none { :add(word, sign) } else { :move(word, sign) }
    }
  }

  for blank, number in to.numbers {
    if from.numbers[blank] != number { return :write(blank, number) }
  }

  none
}

proof fn every_step_is_an_attempt(text: Wording, from: Version, step: Step) {
  require text.allows(from) and not text.tells_truth(from) and is_possible(text, from, step)
  claim is_attempt(text, from, after(from, step))
}

proof fn settling_is_getting_nearer(text: Wording, from: Version, to: Version, step: Step) {
  require are_alike(from, to) and is_possible(text, from, step)
  claim are_alike(after(from, step), to)
  claim if leads_toward(step, from, to) {
    attempts_between(after(from, step), to) == attempts_between(from, to) - 1
  } else {
    attempts_between(after(from, step), to) >= attempts_between(from, to)
  }

  next = after(from, step)
  match step {
    :write(blank, _) => wording.one_place_changes(from.numbers, next.numbers, to.numbers, blank)
    :add(word, _) | :move(word, _) | :remove(word, _) =>
      wording.one_place_changes(from.padding, next.padding, to.padding, word)
  }
}

proof fn no_distance_is_no_difference(from: Version, to: Version) {
  require are_alike(from, to)
  claim attempts_between(from, to) >= 0 and (attempts_between(from, to) == 0) == (from == to)
}

proof fn straight_step_is_possible(text: Wording, from: Version, to: Version) {
  require text.allows(from) and text.allows(to) and from != to
  claim straight_step(from, to) is some(step)
    and is_possible(text, from, step)
    and attempts_between(after(from, step), to) == attempts_between(from, to) - 1

  if straight_step(from, to) is some(step) { settling_is_getting_nearer(text, from, to, step) }
}

proof fn every_attempt_is_a_step(text: Wording, from: Version, to: Version) {
  require is_attempt(text, from, to)
  claim any step: Step { is_possible(text, from, step) and after(from, step) == to }

  no_distance_is_no_difference(from, to)
  straight_step_is_possible(text, from, to)
  if straight_step(from, to) is some(step) { no_distance_is_no_difference(after(from, step), to) }
}

proof fn no_way_beats_the_distance(text: Wording, from: Version, goal: Version, attempts: Int) {
  require can_reach(text, from, goal, attempts)
  claim are_alike(from, goal) and attempts_between(from, goal) <= attempts

  prove every next: Version {
    if is_attempt(text, from, next) and can_reach(text, next, goal, attempts - 1) {
      are_alike(from, goal) and attempts_between(from, goal) <= attempts
    }
  } by {
    no_way_beats_the_distance(text, next, goal, attempts - 1)
    wording.no_detour_is_shorter(from, next, goal)
  }
}

proof fn every_way_begins_with_a_step(text: Wording, from: Version, goal: Version, attempts: Int) {
  claim if from != goal and can_reach(text, from, goal, attempts) {
    are_alike(from, goal)
      and attempts_between(from, goal) <= attempts
      and not text.tells_truth(from)
      and any step: Step {
        is_possible(text, from, step) and can_reach(text, after(from, step), goal, attempts - 1)
      }
  }

  if can_reach(text, from, goal, attempts) { no_way_beats_the_distance(text, from, goal, attempts) }
  prove every next: Version {
    if is_attempt(text, from, next) {
      any step: Step { is_possible(text, from, step) and after(from, step) == next }
    }
  } by {
    every_attempt_is_a_step(text, from, next)
  }
}

proof fn best_for_the_goals_is_shortest(game: Game, goals: [Version], step: Step) {
  require is_best_step(game.puzzle.wording, game.current, goals, step)
  require every version: Version {
    is_wanted(game, version) == (is_win(game.puzzle.wording, version) and goals.has(version))
  }

  claim begins_shortest_way(game, step)
}

// The win may be with another version, which lies on the way.
proof fn going_straight_wins(text: Wording, from: Version, goal: Version, attempts: Int) {
  require text.allows(from) and is_win(text, goal) and attempts_between(from, goal) <= attempts
  claim any win: Version { is_win(text, win) and can_reach(text, from, win, attempts) }

  if text.tells_truth(from) { return }

  straight_step_is_possible(text, from, goal)
  step = straight_step(from, goal) else return
  every_step_is_an_attempt(text, from, step)
  going_straight_wins(text, after(from, step), goal, attempts - 1)
}

// If any win will do, none is in the way of another.
proof fn soonest_win_is_nearest(
  text: Wording,
  from: Version,
  step: Step,
  goal: Version,
  attempts: Int,
) {
  require text.allows(from) and not text.tells_truth(from) and is_possible(text, from, step)
  require is_win(text, goal) and can_reach(text, after(from, step), goal, attempts)
  require every other: Version {
    if is_win(text, other) { not can_reach(text, from, other, attempts) }
  }

  claim is_nearest_win(text, from, goal) and leads_toward(step, from, goal)

  no_way_beats_the_distance(text, after(from, step), goal, attempts)
  settling_is_getting_nearer(text, from, goal, step)
  prove every other: Version {
    if is_win(text, other) { attempts_between(from, other) > attempts }
  } by {
    if attempts_between(from, other) <= attempts {
      going_straight_wins(text, from, other, attempts)
    }
  }
}

proof fn any_win_is_approached_directly(game: Game, step: Step) {
  require begins_shortest_way(game, step)
  claim if game.past_wins.entries.is_empty() or has_full_book(game) {
    any goal: Version {
      is_nearest_win(game.puzzle.wording, game.current, goal)
        and leads_toward(step, game.current, goal)
    }
  }

  (text, from) = (game.puzzle.wording, game.current)
  prove every goal: Version, attempts: Int {
    if is_win(text, goal)
        and can_reach(text, after(from, step), goal, attempts)
        and every other: Version {
          if is_win(text, other) { not can_reach(text, from, other, attempts) }
        } {
      is_nearest_win(text, from, goal) and leads_toward(step, from, goal)
    }
  } by {
    soonest_win_is_nearest(text, from, step, goal, attempts)
  }
}
