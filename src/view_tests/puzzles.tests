// Changing puzzle, and restarting one.
import ../catalog
import ../test_helpers/player { view_after }
import ../test_helpers/referee { Referee, Step }

test "a puzzle waits as it was left, until it's restarted" {
  expect view_after("five\r][").contains("five t's")
  expect view_after("[").contains("11. The whirlpool")
  restarted = view_after("five\r\x12")
  expect restarted.contains("three t's") and not restarted.contains("A loop!")
}

test "Page Up and Page Down change puzzle, as the brackets do" {
  expect view_after("=\x1b[5~") == view_after("=[") and view_after("=\x1b[6~") == view_after("=]")
}

test "attempts are remembered after a visit to another puzzle, and forgotten at a restart" {
  var referee = Referee(each(0..catalog.designs.size))
  visit: List<Step> = [:write(50), :next_puzzle, :write(50), :restart, :previous_puzzle]
  for step in visit + [:go_back(0)] { referee.take_step(step) }
  expect referee.player.press("").contains("A loop!")

  referee.play(:restart)
  referee.play(:write(50))
  expect not referee.player.press("").contains("A loop!")
}
