import ./test_helpers/samples { issued, notice, pair }

test "a puzzle starts without padding, and comes with a true version" {
  made = issued(notice(), [5, 3]) else panic("it wasn't issued")
  expect notice().sentence(made.start, 0) == "This sign has five e's and three t's."
  expect notice().is_true(made.solution)
}

test "a design with no solution isn't issued" {
  expect issued(Wording { ..notice(), max_padding: 0 }, [5, 3]) is none
}

test "a design that's true already, or that leaves a blank empty, isn't issued" {
  expect issued(pair(), [5, 2]) is none
  expect issued(pair(), [5]) is none
}
