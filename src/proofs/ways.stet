// Lemmas about steps, and about the ways from one version to another.
part of hints

proof fn every_step_is_an_attempt(text: Wording, from: Version, step: Step) {
  require text.allows(from) and not text.tells_truth(from) and is_possible(text, from, step)
  claim is_attempt(text, from, after(from, step))
}

proof fn settling_is_getting_nearer(text: Wording, from: Version, to: Version, step: Step) {
  require are_alike(from, to) and is_possible(text, from, step)
  claim are_alike(after(from, step), to)
  claim if leads_toward(step, from, to) {
    attempts_between(after(from, step), to) == attempts_between(from, to) - 1
  } else {
    attempts_between(after(from, step), to) >= attempts_between(from, to)
  }

  next = after(from, step)
  match step {
    :write(blank, _) => wording.one_place_changes(from.numbers, next.numbers, to.numbers, blank)
    :add(word, _) | :move(word, _) | :remove(word, _) =>
      wording.one_place_changes(from.padding, next.padding, to.padding, word)
  }
}

proof fn no_distance_is_no_difference(from: Version, to: Version) {
  require are_alike(from, to)
  claim attempts_between(from, to) >= 0 and (attempts_between(from, to) == 0) == (from == to)
}

proof fn straight_step_is_possible(text: Wording, from: Version, to: Version) {
  require text.allows(from) and text.allows(to) and from != to
  claim step_toward(from, to) is some(step)
    and is_possible(text, from, step)
    and attempts_between(after(from, step), to) == attempts_between(from, to) - 1

  if step_toward(from, to) is some(step) { settling_is_getting_nearer(text, from, to, step) }
}

proof fn no_way_beats_the_distance(text: Wording, from: Version, goal: Version, attempts: Int) {
  require can_reach(text, from, goal, attempts)
  claim are_alike(from, goal) and attempts_between(from, goal) <= attempts

  prove every next: Version {
    if is_attempt(text, from, next) and can_reach(text, next, goal, attempts - 1) {
      are_alike(from, goal) and attempts_between(from, goal) <= attempts
    }
  } by {
    no_way_beats_the_distance(text, next, goal, attempts - 1)
    wording.no_detour_is_shorter(from, next, goal)
  }
}

// After a step toward a nearest win, that's still a nearest one, and no other has become one.
proof fn nearest_wins_narrow(text: Wording, from: Version, goal: Version, step: Step) {
  require text.allows(from) and not text.tells_truth(from) and is_nearest_win(text, from, goal)
  require is_possible(text, from, step) and leads_toward(step, from, goal)
  claim text.allows(after(from, step)) and is_nearest_win(text, after(from, step), goal)
  claim if text.tells_truth(after(from, step)) { after(from, step) == goal }
  claim every other: Version {
    if is_nearest_win(text, after(from, step), other) { is_nearest_win(text, from, other) }
  }

  next = after(from, step)
  settling_is_getting_nearer(text, from, goal, step)
  no_distance_is_no_difference(next, goal)
  prove every other: Version {
    if is_win(text, other) {
      attempts_between(next, other) >= attempts_between(from, other) - 1
    }
  } by {
    settling_is_getting_nearer(text, from, other, step)
  }
}

// No other win lies on the way, since that would be nearer.
proof fn going_straight_wins(text: Wording, from: Version, goal: Version, attempts: Int) {
  require text.allows(from) and is_nearest_win(text, from, goal)
  require attempts == attempts_between(from, goal) and (from == goal or not text.tells_truth(from))
  claim can_reach(text, from, goal, attempts)

  if from == goal { return }

  straight_step_is_possible(text, from, goal)
  step = step_toward(from, goal) else return
  every_step_is_an_attempt(text, from, step)
  nearest_wins_narrow(text, from, goal, step)
  going_straight_wins(text, after(from, step), goal, attempts - 1)
}

proof fn going_straight_is_shortest(text: Wording, from: Version, goal: Version, step: Step) {
  require text.allows(from) and not text.tells_truth(from) and is_nearest_win(text, from, goal)
  require is_possible(text, from, step) and leads_toward(step, from, goal)
  claim begins_shortest_way(text, from, step)

  attempts = attempts_between(from, goal) - 1
  settling_is_getting_nearer(text, from, goal, step)
  nearest_wins_narrow(text, from, goal, step)
  going_straight_wins(text, after(from, step), goal, attempts)
  prove every other: Version {
    if can_reach(text, from, other, attempts) { not is_win(text, other) }
  } by {
    no_way_beats_the_distance(text, from, other, attempts)
  }
}
