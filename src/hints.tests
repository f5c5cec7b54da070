// Which attempt a hint picks. src/view_tests/hints.tests has what it says on the screen.
import ./book { Book }
import ./catalog
import ./game { SavedGame }
import ./test_helpers/samples { LikelyNumber, game_of, notice, pair }

fn play(edit game: Game, step: Step) {
  match step {
    :write(blank, wanted) => game.write_number(blank, wanted)
    :add(word, sign) | :move(word, sign) | :remove(word, sign) => game.toggle_padding(word, sign)
  }
}

// Fails if a hint is refused. Returns how many it took to win.
fn follow_hints(take game: Game) -> Int {
  text = game.puzzle.wording
  attempts_before = game.earlier.size
  for _ in 0..2 * text.max_padding + text.blanks.size {
    hint = next_hint(game) else break
    play(edit game, hint.step)
  }

  expect game.is_won() and next_hint(game) is none
  game.earlier.size - attempts_before
}

fn with_book(game: Game, entries: [Version]) -> Game {
  Game.resume(game.puzzle, SavedGame { ..game.saved(), past_wins: Book { entries } })
    else panic("the book breaks a rule")
}

// Toggles each padding word on the sign that's given with it, and then writes the numbers. A move
// may be refused, which changes nothing.
fn make_moves(edit game: Game, toggles: [(u8, u8)] = [], written: [Number] = []) {
  text = game.puzzle.wording
  for (word, sign) in toggles {
    if text.padding_words.is_empty() { break }
    game.toggle_padding(word % text.padding_words.size, sign % text.signs.size) catch _ {}
  }

  for blank, number in written.first_items(text.blanks.size) {
    game.write_number(blank, number) catch _ {}
  }
}

data Position { level: u8, toggles: [(u8, u8); 3], written: [LikelyNumber; 6] }

fn game_at(position: Position) -> Game {
  var game = Game(catalog.issue(position.level % catalog.designs.size))
  make_moves(edit game, position.toggles, position.written.map(number => Number(number)))
  game
}

test "padding that can work is kept, though it isn't the issued solution's" {
  var game = Game(catalog.issue(0))
  game.toggle_padding(0, 0)
  expect game.current.padding != game.puzzle.solution.padding
  expect next_hint(game)?.step is some(:write(_, _))
}

test "hints lead to a win from wherever the player has got to" (
  level: u8,
  toggles: List<(u8, u8)>,
  number: Number,
) {
  var game = Game(catalog.issue(level % catalog.designs.size))
  make_moves(edit game, written: [number])
  make_moves(edit game, toggles)
  _ = follow_hints(game)
}

test "hints lead to a nearest win, and a new one if they can, whatever the order of the book" (
  position: Position,
  gaps: [u16; 3],
) {
  start = game_at(position)
  if start.is_won() { return }
  versions = solver.true_versions(start.puzzle.wording)
    .sorted_by(version => distance(start.current, version))
  fewest = distance(start.current, versions[0])
  missing = gaps.map(gap => versions[gap % versions.size])
  can_be_new = missing.any(version => distance(start.current, version) == fewest)
  entries = versions.filter(version => not missing.has(version))
  var game = with_book(start, entries)
  for _ in 0..fewest {
    hint = next_hint(game) else panic("there's no hint")
    expect hint.is_found != can_be_new and next_hint(with_book(game, entries.reversed())) == hint
    play(edit game, hint.step)
  }

  expect game.is_won() and missing.has(game.current) == can_be_new
}

// A model of how hints break ties. It heads for the solver's first nearest version, and drops a
// word, or else adds or moves one, or else writes a number, taking the first of each. It checks
// `nearest_win` and `step_toward`, so it mustn't call them.
fn direct_step(game: Game) -> Step? {
  from = game.current
  versions = solver.true_versions(game.puzzle.wording)
  to = try versions.min_by(version => distance(from, version))
  for word, place in from.padding {
    if place is some(sign) and to.padding[word] is none { return :remove(word, sign) }
  }

  for word, place in from.padding {
    if to.padding[word] is some(sign) and place != sign {
      return if place is none { :add(word, sign) } else { :move(word, sign) }
    }
  }

  for blank, number in to.numbers {
    if from.numbers[blank] != number { return :write(blank, number) }
  }

  none
}

test "with an empty or a full book, ties go to the first nearest win, and padding comes first" (
  position: Position,
) {
  game = game_at(position)
  full = with_book(game, solver.true_versions(game.puzzle.wording).reversed())
  expect next_hint(game) == direct_step(game).map(step => Hint { step, is_found: false })
  expect next_hint(full) == direct_step(game).map(step => Hint { step, is_found: true })
}

// The games that one attempt leads to. No true version of a sample has a number as large as nine.
fn one_attempt_on(game: Game) -> List<Game> {
  var games = List<Game>()
  for blank in 0..game.current.numbers.size {
    for number in 0..9 {
      var next = game
      next.write_number(blank, number) catch _ { continue }
      games.push(next)
    }
  }

  for word in 0..game.current.padding.size {
    for sign in 0..game.puzzle.wording.signs.size {
      var next = game
      next.toggle_padding(word, sign) catch _ { continue }
      games.push(next)
    }
  }

  games
}

// A game that shows some version, and the versions from which one attempt leads to that one.
data Junction { game: Game, reached_from: List<Version> = [] }

// Finds every position that the game's own moves lead to.
fn explore(start: Game) -> Map<Version, Junction> {
  var junctions = Map.of_pairs([(start.current, Junction { game: start })])
  var waiting = Deque<Game>()
  waiting.push_back(start)
  while waiting.pop_front() is some(game) {
    for next in one_attempt_on(game) {
      if not junctions.has(next.current) { waiting.push_back(next) }
      edit junction = junctions.get_or_insert_by(next.current, () => Junction { game: next })
      junction.reached_from.push(game.current)
    }
  }

  junctions
}

// This plays the game's own moves, and knows nothing of the solver or of distances.
test "from every position on small signs, no attempt wins sooner than the hint's" {
  junctions = explore(game_of(each(notice(), pair()), [9, 9]))
  hints_needed =
    Map.of_pairs(junctions.map((version, junction) => (version, follow_hints(junction.game))))
  for to, junction in junctions {
    for from in junction.reached_from { expect hints_needed[from] <= 1 + hints_needed[to] }
  }
}

// Works back from the goals by the game's own moves, and knows nothing of distances.
fn fewest_attempts(junctions: Map<Version, Junction>, goals: [Version]) -> Map<Version, Int> {
  var fewest = Map<Version, Int>(), latest = Set.of(goals).keys(), attempts = 0
  while not latest.is_empty() {
    for version in latest { fewest[version] = attempts }
    sources = latest.flat_map(version => junctions[version].reached_from)
    latest = Set.of(sources.filter(version => not fewest.has(version))).keys()
    attempts += 1
  }

  fewest
}

test "from every position on small signs, with any book, a hint is one attempt nearer to a win" {
  set_time_limit(120s)
  text = each(pair(), catalog.designs[0].wording, catalog.designs[2].wording)
  junctions = explore(game_of(text, [8, 8]))
  versions = solver.true_versions(text)
  fewest = fewest_attempts(junctions, versions)

  // The book lacks each version alone, and then half of them.
  for missing in versions.chunks(1).list() + [versions[versions.size / 2..]] {
    entries = versions.filter(version => not missing.has(version))
    fewest_to_new = fewest_attempts(junctions, missing)
    for from, junction in junctions {
      if junction.game.is_won() { continue }
      var game = with_book(junction.game, entries)
      hint = next_hint(game) else panic("there's no hint")
      play(edit game, hint.step)
      expect fewest[game.current] == fewest[from] - 1

      // It leads to a new version exactly when one is as near as any win.
      for version in [from, game.current] {
        expect hint.is_found == (fewest_to_new.get(version) != fewest[version])
      }
    }
  }
}
