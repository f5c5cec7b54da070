// Games that mix all of the commands, with the screen held to the model after each one.
import ../catalog
import ../test_helpers/referee { Referee, Step }

test "the counts, the win and the loop agree with the signs on the screen" (
  level: u8,
  steps: [Step; 40],
) {
  var referee = Referee(level % catalog.designs.size)
  for step in steps { referee.take_step(step) }
}

test "coming back at any point changes no attempt, loop, win, book or best" {
  var referee = Referee(each(0..catalog.designs.size))
  steps: List<Step> = [
    :hint,
    :win,
    :restart,
    :write(50),
    :go_back(0),
    :begin_word(7),
    :win,
    :restart,
    :win,
    :hint,
    :restart,
    :pad(0),
    :win,
    :enter,
  ]
  for step in steps {
    for next in [step, :come_back, :book, :come_back] { referee.take_step(next) }
  }
}
