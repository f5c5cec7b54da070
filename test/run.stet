// Types into the built program, and checks what it draws and what it keeps.
import exec
import tasks
import ./driver

fn main() {
  var first = driver.start()
  first.press("", "five e's and three t's")
  first.press("five\rfour\r1", "Every word is true")
  first.quit()

  var second = driver.start()
  second.press("", "New! 1 of 23 found.")
  var rival = driver.start()
  rival.press("", "in use")
  if not exec.wait_for_end(rival.child) is :exited(1) { panic("a save in use wasn't refused") }

  second.press("]]]]]]6twenty\rthi", "› thirteen")
  _ = tasks.sleep(2s)
  _ = Exec.signal(second.child, :kill, group: false)
  _ = exec.wait_for_end(second.child)

  var third = driver.start()
  third.press("", "twenty h's.")
  third.quit()
}
