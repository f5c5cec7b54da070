// Gives each command to both the program and the model, and holds the screen to the model.
import ../numbers
import ../solver
import ./english
import ./keys { down, escape, restart, up }
import ./model { Command, Model }
import ./player { Player }
import ./screen_checks { check_screen }

pub data Referee { player: Player, model: Model }

pub type PaddingKey = Int where 0 <= it < 7
pub type Presses = Int where 1 <= it <= 8

// What generated games are made of. A step may take several commands.
pub type Step =
  | write(numbers.Number)
  | begin_word(numbers.Number)
  | erase(has_typed: Bool, is_ctrl_h: Bool)
  | enter
  | copy_counts(Presses)
  | pad(PaddingKey)
  | up
  | down
  | hint
  | go_back(attempt: u8)
  | win
  | restart
  | previous_puzzle
  | next_puzzle
  | escape
  | book
  | come_back

pub fn Referee.new(level: Int) -> Referee {
  var referee = Referee { player: Player(), model: Model() }
  for _ in 0..level { referee.model.apply(:next_puzzle) }
  check_screen(referee.player.frame_after("]".repeat(level)), referee.model)
  referee
}

pub fn Referee.play(edit self, command: Command) {
  @model.apply(command)
  if command is :come_back { @player.come_back() }
  check_screen(@player.frame_after(keys_for(command)), @model)
  expect not @player.session.has_quit()
}

fn keys_for(command: Command) -> Text {
  match command {
    :type_letters(letters) => letters
    :erase => "\x7f"
    :ctrl_h => "\x08"
    :write(number) => "{english.numbers[number]}\r"
    :enter => "\r"
    :copy_count => "="
    :pad(word) => "{word + 1}"
    :up => up
    :down => down
    :previous_puzzle => "["
    :next_puzzle => "]"
    :restart => restart
    :escape => escape
    :book => "/"
    :come_back => ""
  }
}

pub fn Referee.take_step(edit self, step: Step) {
  match step {
    :write(number) => @play(:write(number))
    :begin_word(number) => @play(:type_letters(english.numbers[number].first_bytes(2)))
    :erase(has_typed, is_ctrl_h) => {
      if has_typed { @play(:type_letters("sixt")) }
      @play(if is_ctrl_h { :ctrl_h } else { :erase })
    }
    :enter => @play(:enter)
    :copy_counts(presses) => for _ in 0..presses { @play(:copy_count) }
    :pad(word) => @play(:pad(word))
    :up => @play(:up)
    :down => @play(:down)
    :hint => @take_hint()
    :go_back(attempt) => @go_to(@model.histories[@model.level][attempt % (@model.attempts() + 1)])
    :win => @win()
    :restart => @play(:restart)
    :previous_puzzle => @play(:previous_puzzle)
    :next_puzzle => @play(:next_puzzle)
    :escape => @play(:escape)
    :book => @play(:book)
    :come_back => @play(:come_back)
  }
}

pub fn Referee.select(edit self, blank: Int) {
  while @model.selected != blank { @play(:down) }
}

// Keeps the padding if it can work, so the win is often not the issued solution.
pub fn Referee.win(edit self) {
  versions = solver.true_versions(@model.wording())
  solution = versions.first_where(version => version.padding == @model.state().padding)
    else @player.app.game().puzzle.solution
  @go_to(model.State {
    numbers: solution.numbers.map(number => Int(number)),
    padding: solution.padding,
  })

  expect @model.is_won()
}

// Changes the signs to this state, unless they come true on the way.
fn Referee.go_to(edit self, target: model.State) {
  @close_book()
  while not @model.typed.is_empty() { @play(:erase) }
  for word, place in target.padding {
    if @model.state().padding[word] is some(sign) and place != sign { @pad_sign(word, sign) }
  }

  for word, place in target.padding {
    if place is some(sign) and @model.state().padding[word] != sign { @pad_sign(word, sign) }
  }

  for blank, number in target.numbers {
    if @model.is_won() or @model.state().numbers[blank] == number { continue }
    @select(blank)
    @play(:write(number))
  }
}

fn Referee.pad_sign(edit self, word: Int, sign: Size) {
  while @model.wording().blanks[@model.selected].sign != sign { @play(:down) }
  @play(:pad(word))
}

fn Referee.close_book(edit self) {
  if @model.is_book_open { @play(:book) }
}

fn Referee.take_hint(edit self) {
  frame = @player.frame_after("?")
  @model.take_hint(@player.app.selected)
  check_screen(frame, @model)
}
