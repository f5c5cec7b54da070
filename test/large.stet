// Times the built program with every book full, and 10,000 attempts on the puzzle with the most
// signs. Hints are also timed with all but one of that puzzle's versions found.
import io
import /src/app { App }
import /src/book { Book }
import /src/catalog
import /src/game { Game, SavedGame }
import /src/numbers { Number }
import /src/progress
import /src/solver
import ./driver

const debts = 8
const attempts = 10_000
const presses = 100

// A quiet machine needs a small part of these.
const time_to_start = 1s
const time_for_a_key = 100ms

fn largest_save(missing_versions: Size) -> List<u8> {
  games = List.filled_by(catalog.designs.size, level => {
    var game = Game(catalog.issue(level))

    // No state comes twice, so the search for a loop goes through them all.
    while level == debts and game.earlier.size < attempts {
      turn = game.earlier.size
      (blank, step) = if turn % 50 == 0 { (1 + turn / 2500, turn / 50) } else { (0, turn) }
      game.write_number(blank, Number(20 + step % 50)) catch _ { panic("a move was refused") }
    }

    var entries = solver.true_versions(game.puzzle.wording)
    if level == debts { entries.truncate(entries.size - missing_versions) }
    SavedGame { ..game.saved(), past_wins: Book { entries } }
  })

  progress.encode(App.resume(games, debts) else panic("the games break a rule"))
}

fn check_time<E>(name: Str, limit: Duration, times: Int, step: fn(Int) fails E) {
  began = Clock.monotonic()
  for index in 0..times { step(index) }
  taken = (Clock.monotonic() - began) / times
  Console.print("{name}: {taken}")
  if taken > limit { panic("{name} took {taken}") }
}

fn time_full_books() {
  io.save("state/sentence/progress", largest_save(missing_versions: 0))

  var run = driver.start()
  check_time("starting", time_to_start, 1, _ => run.press("", "{attempts}:"))
  check_time(
    "an attempt",
    time_for_a_key,
    presses,
    index => run.press("1", "{attempts + index + 1}:"),
  )
  check_time("a hint", time_for_a_key, presses, _ => {
    run.press("?", ". (found)")
    run.press("t", "› two")
  })

  check_time("the book", time_for_a_key, presses, _ => {
    run.press("/", "720 of 720 found")
    run.press("/", "says has")
  })

  run.press("\x7f", "›  ")
  run.quit()
  var next = driver.start()
  next.press("", "{attempts + presses}:")
  next.quit()
}

fn time_hints_with_one_version_left() {
  io.save("state/sentence/progress", largest_save(missing_versions: 1))

  var run = driver.start()
  run.press("/", "719 of 720 found")
  check_time("a hint with one version left", time_for_a_key, presses, _ => {
    run.press("?", "Hint:")
    run.press("t", "› two")
  })

  run.press("\x7f", "›  ")
  run.quit()
}

fn main() {
  io.make_folders("state/sentence")
  time_full_books()
  time_hints_with_one_version_left()
}
