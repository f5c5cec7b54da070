// The state of the interface, and what each command does to it. It knows nothing about the screen.
import ./book { Book }
import ./catalog
import ./game { Game, Refusal, SavedGame }
import ./hints
import ./numbers { Number }
import ./wording { Blank }

pub type Saving = off | working | failing

// What's on top of the puzzle.
pub type Overlay = nothing | book | quit_offer

pub type App {
  // One for each puzzle, so that leaving a puzzle loses nothing.
  pub readonly games: List<Game>,
  pub readonly level: Size = 0,
  // The blank that a typed word goes into.
  pub readonly selected: Size = 0,
  // This isn't on the sign, and isn't counted, until it's entered.
  pub readonly typed: Text = "",
  // The answer to the last key, if it needed one.
  pub notice: Text = "",
  pub readonly overlay: Overlay = :nothing,
  pub saving: Saving = :off,
}
  claim @level < @games.size and @selected < @games[@level].current.numbers.size

  // No command touches a puzzle that isn't on the screen, or swaps the one that is for another.
  claim every method {
    @games.size == old @games.size
      and identical(@games[old @level].puzzle, (old @games)[old @level].puzzle)
      and every level, game in @games {
        level == old @level or identical(game, (old @games)[level])
      }
  }

  claim every method except [restart] {
    is_at_most_one_attempt((old @games)[old @level], @games[old @level])
  }

  // A book changes at a win, and at no other time.
  claim every method {
    if @games[old @level].is_won() and not (old @games)[old @level].is_won() {
      has_recorded_win(
        (old @games)[old @level].book(),
        @games[old @level].book(),
        @games[old @level],
      )
    } else {
      @games[old @level].book() == (old @games)[old @level].book()
    }
  }

  claim every method except [restart, give_hint] {
    @games[old @level].is_aided == (old @games)[old @level].is_aided
  }

  // Typing, choosing a blank and changing puzzle aren't attempts.
  claim every pub method except [restart, enter, copy_count, toggle_padding, give_hint] {
    identical(@games, old @games)
  }

spec fn is_at_most_one_attempt(before: Game, after: Game) -> Bool {
  if after.current == before.current { return after.earlier == before.earlier }
  not before.puzzle.wording.tells_truth(before.current)
    and after.earlier == before.earlier + [before.current]
}

spec fn has_recorded_win(before: Book, after: Book, won: Game) -> Bool {
  attempts = won.earlier.size
  is_best = not won.is_aided and if before.best is some(best) { attempts < best }
  after.entries
      == before.entries + (if before.entries.has(won.current) { [] } else { [won.current] })
    and if is_best { after.best == attempts } else { after.best == before.best }
}

// Whether `after` is `before` with the number in its selected blank, and no other change to the
// signs.
spec fn has_written(before: App, after: App, number: Int) -> Bool {
  was = before.games[before.level].current
  now = after.games[after.level].current
  after.level == before.level
    and now.padding == was.padding
    and now.numbers.size == was.numbers.size
    and every blank, written in now.numbers {
      written == if blank == before.selected { number } else { was.numbers[blank] }
    }
}

pub fn App.new() -> App {
  claim every game in result.games {
    game.current == game.puzzle.start
      and game.earlier.is_empty()
      and game.book() == Book {}
      and not game.is_aided
  }

  var app = App { games: List.filled_by(catalog.designs.size, level => Game(catalog.issue(level))) }
  app.open(0)
  app
}

// Returns none unless there's a game for each puzzle, and each keeps to its puzzle's rules.
pub fn App.resume(saved: [SavedGame], level: Size) -> App? {
  claim if result is some(app) {
    app.level == level
      and app.games.size == saved.size
      and every index, game in app.games { game.saved() == saved[index] }
  }

  if saved.size != catalog.designs.size or level >= saved.size { return none }
  var games = List<Game>()
  for index, game in saved { games.push(try Game.resume(catalog.issue(index), game)) }
  var app = App { games }
  app.open(level)
  app
}

fn App.open(edit self, level: Size) {
  require level < @games.size

  @level = level
  @typed.clear()
  @selected = @games[level].next_wrong_blank(0) else 0
}

pub fn App.move_level(edit self, step: Int) {
  claim @level == (old @level + step).floor_mod(@games.size)

  @open((@level + step).floor_mod(@games.size))
}

pub fn App.restart(edit self) {
  claim @level == old @level and @game().current == @game().puzzle.start
  claim @game().earlier.is_empty() and not @game().is_won() and not @game().is_aided

  @games[@level] = @game().restarted()
  @open(@level)
}

// Looks from this level onward, and then from the first.
pub fn App.next_unsolved(self) -> Size? {
  // The player is never told that they've finished while a puzzle is left.
  claim (result is none) == every game in @games { game.has_been_won() }
  claim if result is some(level) { level < @games.size and not @games[level].has_been_won() }

  for level in @level..@level + @games.size {
    invariant every seen, game in @games {
      if @level <= seen < level or seen + @games.size < level { game.has_been_won() }
    }

    if not @games[level % @games.size].is_solved() { return level % @games.size }
  }

  none
}

pub fn App.game(self) -> read Game {
  claim identical(result, @games[@level])

  @games[@level]
}

pub fn App.blank(self) -> read Blank { @game().puzzle.wording.blanks[@selected] }

// The number that Enter would write.
pub fn App.typed_number(self) -> Number? {
  claim result == numbers.complete(@typed.strip_suffix("-") else @typed)

  numbers.complete(@typed.trim_suffix("-"))
}

pub fn App.type_char(edit self, char: Char) {
  if @game().is_won() { return }
  match char {
    ' ' | '-' => if not (@typed.is_empty() or @typed.ends_with("-")) { @typed.push('-') }
    else => @typed.push_char(char.lower_ascii())
  }
}

pub fn App.erase_char(edit self) { _ = @typed.pop() }

// Drops a half-typed word, or if there's none, offers to quit.
pub fn App.back_out(edit self) {
  if @typed.is_empty() { @overlay = :quit_offer } else { @typed.clear() }
}

// A half-typed word waits behind the book.
pub fn App.open_book(edit self) { @overlay = :book }

pub fn App.close_overlay(edit self) { @overlay = :nothing }

pub fn App.move_selection(edit self, step: Int) {
  claim @level == old @level
  claim @selected == (old @selected + step).floor_mod(@game().current.numbers.size)

  @typed.clear()
  @selected = (@selected + step).floor_mod(@game().current.numbers.size)
}

// Writes the typed word on the sign, or after a win, goes on to another puzzle.
pub fn App.enter(edit self) {
  claim if not (old self).game().is_won() and (old self).typed_number() is some(number) {
    has_written(old self, self, number)
  } else {
    identical(@games, old @games)
  }

  if @game().is_won() and @next_unsolved() is some(level) { return @open(level) }
  if @typed.is_empty() { return }
  if @typed_number() is some(number) { return @write(number) }
  @notice = "That isn't a number word up to {numbers.word(numbers.largest)}."
  @typed.clear()
}

pub fn App.copy_count(edit self) {
  claim has_written(old self, self, (old self).game().true_count(old @selected))

  @write(Number(@game().count(@selected)))
}

pub fn App.toggle_padding(edit self, word: Size) {
  // The word goes on the sign that the selected number is written on, or comes off it. Only a win,
  // a word that isn't listed or a lack of room can stop that.
  spec was = (old @games)[old @level]
  spec before = was.current.padding
  spec wanted = was.puzzle.wording.blanks[old @selected].sign
  spec has_room = before.size - before.count_of(none) < was.puzzle.wording.max_padding
  claim @level == old @level and @selected == old @selected
  claim if not was.is_won() and word < before.size and (before[word] is not none or has_room) {
    @game().current.numbers == was.current.numbers
      and @game().current.padding
        == before.with_item_at(word, if before[word] == wanted { none } else { wanted })
  } else {
    identical(@games, old @games)
  }

  if @game().is_won() { return @explain(:already_won) }
  if word >= @game().current.padding.size {
    @notice = "There's no padding word {word + 1}. Spell numbers out."
    return
  }

  @typed.clear()
  sign = @blank().sign
  @games[@level].toggle_padding(word, sign) catch refusal { @explain(refusal) }
}

// Says what to do next, and selects the blank from which to do it.
pub fn App.give_hint(edit self) {
  // A hint isn't an attempt, and makes the win that follows it an aided one.
  spec was = (old @games)[old @level]
  claim @level == old @level and @game().current == was.current
  claim @game().is_aided == (was.is_aided or not was.is_won())
  claim if not was.is_won() {
    @notice.starts_with("Hint: ")
      and @notice.ends_with(" (found)") == hints.has_found_every_nearest_win(was, was.current)
  }

  hint = hints.next_hint(@game()) else return @explain(:already_won)
  @games[@level].note_hint()
  words = @game().puzzle.wording.padding_words
  @typed.clear()
  (@selected, @notice) = match hint.step {
    :write(blank, number) => (blank, "Hint: write \"{numbers.word(number)}\" here.")
    :add(word, sign) => (@first_blank_on(sign), "Hint: press {word + 1} to add \"{words[word]}\".")
    :move(word, sign) =>
      (@first_blank_on(sign), "Hint: press {word + 1} to move \"{words[word]}\" here.")
    :remove(word, sign) =>
      (@first_blank_on(sign), "Hint: press {word + 1} to drop \"{words[word]}\".")
  }

  if hint.is_found { @notice += " (found)" }
}

fn App.first_blank_on(self, sign: Size) -> Size {
  @game().puzzle.wording.blanks.find_where(blank => blank.sign == sign)
    else panic("every sign has a blank")
}

fn App.write(edit self, number: Number) {
  claim @level == old @level
  claim if not (old self).game().is_won() { has_written(old self, self, number) }

  @typed.clear()
  @games[@level].write_number(@selected, number) catch refusal { return @explain(refusal) }
  if @game().next_wrong_blank(@selected + 1) is some(blank) { @selected = blank }
}

fn App.explain(edit self, refusal: Refusal) {
  @notice = match refusal {
    :already_won => "It's true already, so leave it be."
    :unchanged => "The sign already says that."
    :too_much_padding => "There's no room for more padding. Drop a word."
  }
}
