// A slow, plain model of the whole game, written from SPEC.md, NOTES.md and README.md. It takes the
// puzzles' designs from the catalog, and calls none of the code that it checks.
import ../catalog
import ./english
import ../wording { Wording }

// What the player can do. A `write` is a whole word and then Enter, and `come_back` is quitting and
// starting again.
pub type Command =
  | type_letters(Text)
  | erase
  | ctrl_h
  | write(Int)
  | enter
  | copy_count
  | pad(word: Int)
  | up
  | down
  | previous_puzzle
  | next_puzzle
  | restart
  | escape
  | book
  | come_back

pub data State { numbers: List<Int>, padding: List<Size?> }

pub data Win { state: State, attempts: Int, is_aided: Bool }

// Each history has every state that its puzzle has shown, and ends with the present one.
pub data Model {
  histories: List<List<State>>,
  // Every win that each puzzle has ever had, including repeats.
  wins: List<List<Win>>,
  aided_levels: Set<Int> = Set(),
  level: Int = 0,
  selected: Int = 0,
  typed: Text = "",
  is_offering_quit: Bool = false,
  is_book_open: Bool = false,
}

pub fn Model.new() -> Model {
  var model = Model {
    histories: List.filled_by(catalog.designs.size, level => [first_state(level)]),
    wins: List.filled(catalog.designs.size, []),
  }

  model.select_wrong_blank(0)
  model
}

fn first_state(level: Int) -> State {
  design = catalog.designs[level]
  State {
    numbers: design.first_numbers.map(number => Int(number)),
    padding: List.filled(design.wording.padding_words.size, none),
  }
}

fn signs_of(text: Wording, state: State) -> List<Text> {
  var signs = text.signs.map(sign => sign.opening)
  for word, place in state.padding {
    if place is some(sign) { signs[sign] += " {text.padding_words[word]}" }
  }

  for index, blank in text.blanks {
    number = state.numbers[index]
    signs[blank.sign] += "{blank.lead}{english.numbers[number]} {Char(blank.letter)}"
    if number != 1 { signs[blank.sign] += "'s" }
  }

  for index, sign in text.signs { signs[index] += sign.closing }
  signs
}

fn counts_of(text: Wording, state: State) -> List<Int> {
  signs = signs_of(text, state)
  text.blanks.map(blank => Int(signs[blank.about].lower_ascii().count("{Char(blank.letter)}")))
}

pub fn Model.wording(self) -> Wording { catalog.designs[@level].wording }

pub fn Model.attempts(self) -> Int { @histories[@level].size - 1 }

pub fn Model.state(self) -> State { @histories[@level][@attempts()] }

pub fn Model.signs(self) -> List<Text> { signs_of(@wording(), @state()) }

pub fn Model.counts(self) -> List<Int> { counts_of(@wording(), @state()) }

pub fn Model.is_solved(self, level: Int) -> Bool { not @wins[level].is_empty() }

pub fn Model.is_won(self) -> Bool { @state().numbers == @counts() }

// What the signs read for each entry in the open puzzle's book.
pub fn Model.book(self) -> List<List<Text>> {
  Set.of(@wins[@level].map(win => signs_of(@wording(), win.state))).keys()
}

pub fn Model.best(self) -> Int? {
  @wins[@level].filter(win => not win.is_aided).map(win => win.attempts).min()
}

pub fn Model.is_new_win(self) -> Bool { @wins[@level].count(win => win.state == @state()) == 1 }

// The model can't solve a puzzle, so it's told which blank the hint chose.
pub fn Model.take_hint(edit self, blank: Int) {
  @selected = blank
  @typed.clear()
  (@is_offering_quit, @is_book_open) = (false, false)
  if not @is_won() { @aided_levels.add(@level) }
}

// This compares what the signs read, as the player does.
pub fn Model.repeated_attempt(self) -> Size? {
  (text, signs) = (@wording(), @signs())
  @histories[@level][..@attempts()].find_last_where(state => signs_of(text, state) == signs)
}

pub fn Model.apply(edit self, command: Command) {
  if @is_book_open {
    @is_book_open = command is :up | :down
    if command is :up | :down | :escape | :book { return }
  }

  typed = replace(edit @typed, "")
  @is_offering_quit = command is :escape and typed.is_empty() and not @is_offering_quit
  match command {
    :escape => {}
    :come_back => @open(@level)
    :book => (@is_book_open, @typed) = (true, typed)
    :type_letters(letters) => if not @is_won() { @typed = typed + letters }
    :erase | :ctrl_h => if not typed.is_empty() { @typed = typed[..typed.size - 1] }
    :write(number) => @enter(typed + english.numbers[number])
    :enter => @enter(typed)
    :copy_count => @write(@counts()[@selected])
    :pad(word) => if word < @state().padding.size { @pad(word) } else { @typed = typed }
    :up => @selected = (@selected - 1).floor_mod(@state().numbers.size)
    :down => @selected = (@selected + 1) % @state().numbers.size
    :previous_puzzle => @open(@level - 1)
    :next_puzzle => @open(@level + 1)
    :restart => {
      @histories[@level] = [first_state(@level)]
      @aided_levels.swap_remove(@level)
      @open(@level)
    }
  }
}

fn Model.enter(edit self, typed: Str) {
  if @is_won() {
    for level in @level..@level + @histories.size {
      if not @is_solved(level % @histories.size) { return @open(level) }
    }
  } else if not typed.is_empty() {
    if english.numbers.find_where(word => word.starts_with(typed)) is some(number) {
      @write(number)
    }
  }
}

fn Model.write(edit self, number: Int) {
  var state = @state()
  if @is_won() or state.numbers[@selected] == number { return }
  state.numbers[@selected] = number
  @attempt(state)
  @select_wrong_blank(@selected + 1)
}

fn Model.pad(edit self, word: Int) {
  var state = @state()
  sign = @wording().blanks[@selected].sign
  state.padding[word] = if state.padding[word] == sign { none } else { sign }
  has_room = state.padding.count(place => place is not none) <= @wording().max_padding
  if has_room and not @is_won() { @attempt(state) }
}

fn Model.attempt(edit self, state: State) {
  @histories[@level].push(state)
  if not @is_won() { return }
  @wins[@level].push(Win { state, attempts: @attempts(), is_aided: @aided_levels.has(@level) })
}

fn Model.open(edit self, level: Int) {
  @level = level.floor_mod(@histories.size)
  @selected = 0
  @select_wrong_blank(0)
}

fn Model.select_wrong_blank(edit self, first: Int) {
  (says, has) = (@state().numbers, @counts())
  for step in 0..says.size {
    blank = (first + step) % says.size
    if says[blank] == has[blank] { continue }
    @selected = blank
    return
  }
}
