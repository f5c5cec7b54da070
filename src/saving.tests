// These tests run whole games on a simulated machine, each on a terminal of its own.
import file_details
import io
import unix
import server/scenarios {
  HostProcess, main_host, power_loss, read_file_bytes, run_command, set_disk_fault, start_command,
  wait, wait_for, write_file,
}
import ./main
import ./test_helpers/keys { down, restart }
import ./test_helpers/screens { drawn_by, leave_full_screen }

const usual_save = "/home/me/.local/state/sentence/progress"
const fresh_sign = "This notice contains five e's and three t's."

fn on_a_machine(variables: [Str] = ["HOME=/home/me"], scene: fn()) {
  scenarios.run(main.main, autostart: false, settings: variables, scene)
}

fn screen(game: HostProcess) -> Text { drawn_by(game.terminal_output()) }

// Types the keys, and waits for the screen to show the text.
fn press(game: HostProcess, keys: Str, expected: Str) {
  game.type_text(keys)
  wait(400ms)
  expect screen(game).contains(expected)
}

fn start_game(expected: Str, arguments: Str = "") -> HostProcess {
  game = start_command(arguments, has_terminal: true)
  press(game, "", expected)
  game
}

fn quit(game: HostProcess) {
  game.type_text("\x1bq")
  expect game.wait_for_exit(1s) == 0
}

fn expect_refusal(reason: Str, path: Str = usual_save, arguments: Str = "") {
  before = read_file_bytes(path)
  ended = run_command(arguments)
  expect ended.exit_code == 1 and ended.stdout == "" and ended.stderr.lines().size == 1
  expect [path, reason, "--no-save"].all(part => ended.stderr.contains(part))
  expect read_file_bytes(path) == before
}

test "attempts and loops outlast quitting and Ctrl-C" with scenarios {
  on_a_machine(() => {
    first = start_game(fresh_sign)
    press(first, "===\x1b", "Quit? Your progress is saved.")
    first.type_text("q")
    expect first.wait_for_exit(1s) == 0

    second = start_game("This notice contains four e's and four t's.")
    expect ["0: 5 3", "1: 5 5", "2: 4 5", "3: 4 4"].all(line => screen(second).contains(line))
    press(second, "====", "A loop! This is the same as attempt 1.")
    expect screen(second).contains("An eddy of 6 attempts")
    second.type_text("\x03")
    expect second.wait_for_exit(1s) == 130

    third = start_game("A loop! This is the same as attempt 1.")
    expect screen(third).contains("An eddy of 6 attempts")
  })
}

fn win_three_times() {
  game = start_game(fresh_sign)
  press(game, "four\r5", "New! 1 of 23 found.")
  press(game, restart, "[●]")
  press(game, "5four\r", "Found before. 1 of 23 found.")
  press(game, "{restart}five\r1", "New! 2 of 23 found.")
  quit(game)
}

test "a win's message, the book and the best outlast quitting" with scenarios {
  on_a_machine(() => {
    win_three_times()
    game = start_game("New! 2 of 23 found.")
    press(game, "/", "Best: 2 attempts")
    (before, after) = screen(game).cut_text("This green notice contains five e's and four t's.")
    expect before.contains("2 of 23 found")
    expect (after else "").contains("This honest notice contains five e's and five t's.")
  })
}

test "a hint in an earlier run aids a win" with scenarios {
  on_a_machine(() => {
    first = start_game(fresh_sign)
    press(first, "]]?", "Hint:")
    quit(first)

    game = start_game("3. No frills")
    press(game, "four\r", "true, after 1 attempt!")
    for (keys, found, best) in [
      ("", 1, "none yet"),
      ("{restart}four\r", 1, "1 attempt"),
      ("{restart}{down}one\rfour\r", 2, "1 attempt"),
    ] {
      press(game, "{keys}/", "Best: {best}")
      expect screen(game).contains("{found} of 2 found")
    }
  })
}

test "SIGTERM and a hangup lose nothing" with scenarios {
  signal: unix.SignalKind = each(:term, :hup)
  on_a_machine(() => {
    game = start_game(fresh_sign)
    press(game, "===", "3: 4 4")
    game.signal(signal)
    expect game.wait_for_exit(1s) is not none
    _ = start_game("3: 4 4")
  })
}

test "the save is where the option or the variables say, and missing folders are made"
    with scenarios {
  (variable, arguments, path) = each(
    ("XDG_STATE_HOME=", "", usual_save),
    ("XDG_STATE_HOME=/var/state", "", "/var/state/sentence/progress"),
    ("XDG_STATE_HOME=/var/state", "--save /new/folder/mine", "/new/folder/mine"),
    ("XDG_STATE_HOME=", "--save mine", "mine"),
    ("XDG_STATE_HOME=", "--save=~/mine", "/here/~/mine"),
    ("XDG_STATE_HOME=~/state", "", "/here/~/state/sentence/progress"),
  )

  on_a_machine(["HOME=/home/me", variable], () => {
    game = start_game(fresh_sign, arguments)
    press(game, "=", "1: 5 5")
    quit(game)
    expect read_file_bytes(path) is not none
    expect (read_file_bytes(usual_save) is not none) == (path == usual_save)
    _ = start_game("1: 5 5", arguments)
  })
}

test "an empty save is a fresh start" with scenarios {
  on_a_machine(() => {
    write_file(usual_save, "")
    _ = start_game(fresh_sign)
  })
}

test "a damaged save is refused, and --no-save leaves it alone too" with scenarios {
  is_cut = each(true, false)
  arguments = each("--no-save", "--no-save --save {usual_save}")
  on_a_machine(() => {
    win_three_times()
    whole = saved_bytes()
    damaged = if is_cut { whole[..whole.size / 2] } else { "hello".bytes }
    write_file(usual_save, damaged)
    expect_refusal("damaged")

    game = start_game(fresh_sign, arguments)
    press(game, "=\x1b", "Quit? Your progress isn't saved.")
    game.type_text("q")
    expect game.wait_for_exit(1s) == 0 and read_file_bytes(usual_save) == damaged
  })
}

test "--no-save makes no file or folder" with scenarios {
  on_a_machine(() => {
    game = start_game(fresh_sign, "--no-save --save new/mine")
    press(game, "=", "1: 5 5")
    quit(game)
    expect main_host().edit_disk(disk => disk.files.is_empty() and not disk.is_folder("new"))
  })
}

test "a save that can't be read or written is refused" with scenarios {
  (mode, reason) = each((0o200, "can't be read"), (0o400, "can't be written"))
  on_a_machine(() => {
    win_three_times()
    main_host().run_function(() => file_details.chmod(usual_save, mode) catch e { panic("{e}") })
    expect_refusal(reason)
  })
}

test "a save that's on a full disk, is a folder or has nowhere to be is refused" with scenarios {
  on_a_machine(["HOME="], () => {
    expect_refusal("HOME isn't set", ".local/state/sentence/progress")
    write_file("folder/file", "")
    expect_refusal("can't be read (it's a folder", "folder", "--save folder")
    expect_refusal("can't be written", "folder/file/mine", "--save folder/file/mine")
    set_disk_fault(:full)
    expect_refusal("can't be written", "mine", "--save mine")
  })
}

fn make_link(target: Path, link: Path) {
  main_host().run_function(() => file_details.make_symlink(target, link) catch e { panic("{e}") })
}

test "a save that's named by a link is written through it, and the link stays" with scenarios {
  on_a_machine(() => {
    first = start_game(fresh_sign, "--save real")
    press(first, "=", "1: 5 5")
    quit(first)

    make_link("real", "link")
    second = start_game("1: 5 5", "--save link")
    press(second, "=", "2: 4 5")
    quit(second)
    expect main_host().run_function(() => file_details.link_target("link") catch e { panic("{e}") })
      == "real"

    shown = screen(start_game("This notice contains four e's and five t's.", "--save real"))
    expect shown.contains("2: 4 5") and not shown.contains("3:")
  })
}

test "a save that's in use is refused by any name, and the first game plays on" with scenarios {
  on_a_machine(() => {
    first = start_game(fresh_sign)
    press(first, "=", "1: 5 5")
    expect_refusal("in use")
    make_link(usual_save, "link")
    expect_refusal("in use", "link", "--save link")

    third = start_game(fresh_sign, "--save {usual_save}2")
    press(third, "]", "2. Wet paint")
    press(first, "==", "3: 4 4")
    for game in [first, third] { quit(game) }
    _ = start_game("3: 4 4")
    _ = start_game("2. Wet paint", "--save {usual_save}2")
  })
}

test "of several games that start together, just one gets the save" with scenarios {
  on_a_machine(() => {
    games = List.filled_by(3, _ => start_command("", has_terminal: true))
    wait(1s)
    expect games.count(game => game.exit_code() == 1 and game.stderr().contains("in use")) == 2
    expect games.count(game => screen(game).contains(fresh_sign)) == 1
  })
}

test "a kill or a power cut loses nothing that's a second old, but a half-typed word"
    with scenarios {
  is_power_cut = each(false, true)
  on_a_machine(() => {
    first = start_game(fresh_sign)
    press(first, "]]]]]]6twenty\rthi", "› thirteen")
    wait(600ms)
    if is_power_cut { power_loss() } else { first.signal(:kill) }

    shown = screen(start_game("7. Rivals"))
    expect shown.contains("The neon sign across the road has five e's")
      and shown.contains("twenty h's.")
    expect shown.contains("My rival over there has six e's and nine t's.")
    expect ["0:", "1:", "2:"].all(line => shown.contains(line)) and not shown.contains("3:")
    expect not shown.contains("› thi")
  })
}

test "a power cut at any step of a write leaves the old save or the new" with scenarios {
  (changes, losses) = (each(0..8), each(0..4))
  on_a_machine(() => {
    first = start_game(fresh_sign)
    press(first, "=", "1: 5 5")
    main_host().edit_disk(disk => disk.power_loss_after = changes)
    press(first, "=", "2: 4 5")
    first.signal(:kill)
    wait(400ms)
    main_host().edit_disk(disk => disk.restart(losses))
    _ = start_game("1: 5 5")
  })
}

test "play goes on while saving fails, and the next change tries again" with scenarios {
  on_a_machine(() => {
    game = start_game(fresh_sign)
    press(game, "=", "1: 5 5")
    expect not screen(game).contains("Not saved")
    set_disk_fault(:full)
    press(game, "=", "Not saved")
    press(game, "/", "Not saved")
    press(game, "/\x1b", "Quit? Your progress isn't saved.")
    press(game, "\x1b", "2: 4 5")
    set_disk_fault(:ok)
    press(game, down + down, "Not saved")
    press(game, "=", "3: 4 4")
    expect not screen(game).contains("Not saved")
    press(game, "\x1b", "Quit? Your progress is saved.")
    game.signal(:kill)

    next = start_game("This notice contains four e's and four t's.")
    expect ["0: 5 3", "1: 5 5", "2: 4 5", "3: 4 4"].all(line => screen(next).contains(line))
  })
}

test "every way of quitting tries a failed save again" with scenarios {
  keys: Str? = each("\x1bq", "\x03", none)
  on_a_machine(() => {
    game = start_game(fresh_sign)
    set_disk_fault(:full)
    press(game, "=", "Not saved")
    set_disk_fault(:ok)
    if keys is some(typed) { game.type_text(typed) } else { game.signal(:term) }
    expect game.wait_for_exit(1s) is not none and game.stderr() == ""
    _ = start_game("1: 5 5")
  })
}

test "if the last try at saving fails, the game says so, and the last good save stays"
    with scenarios {
  on_a_machine(() => {
    game = start_game(fresh_sign)
    press(game, "=", "1: 5 5")
    set_disk_fault(:full)
    press(game, "=", "Not saved")
    quit(game)
    expect game.stderr().contains("wasn't saved")
    set_disk_fault(:ok)
    expect not screen(start_game("1: 5 5")).contains("2: 4 5")
  })
}

test "quitting waits for the last try, however slow the disk is" with scenarios {
  on_a_machine(() => {
    game = start_game(fresh_sign)
    set_disk_fault(:full)
    press(game, "=", "Not saved")
    set_disk_fault(:slow(10s))
    game.type_text("\x1bq")
    expect game.wait_for_exit(1m) == 0 and game.stderr() == ""
    set_disk_fault(:ok)
    _ = start_game("1: 5 5")
  })
}

test "changes that come during a slow write are saved, however the game ends" with scenarios {
  ending = each("\x1bq", "\x03", "SIGTERM", "SIGKILL")
  pause = 50ms * each(0..8)
  on_a_machine(() => {
    game = start_game(fresh_sign)
    set_disk_fault(:slow(100ms))
    for _ in 0..3 {
      game.type_text("=")
      wait(pause)
    }

    match ending {
      "SIGTERM" | "SIGKILL" => {
        wait_for(1s, () => screen(game).contains("3: 4 4"))
        if ending == "SIGKILL" { wait(1s) }
        game.signal(if ending == "SIGKILL" { :kill } else { :term })
      }
      else => game.type_text(ending)
    }

    expect game.wait_for_exit(2s) is not none
    set_disk_fault(:ok)
    _ = start_game("3: 4 4")
  })
}

fn remove(path: Path) {
  main_host().run_function(() => io.remove_tree(path) catch e { panic("{e}") })
}

fn saved_bytes(path: Str = usual_save) -> List<u8> {
  read_file_bytes(path) else panic("there's no save")
}

test "a forgotten game doesn't write over another game's win" with scenarios {
  removed: Path = each("d", "d/s.lock")
  on_a_machine(() => {
    forgotten = start_game(fresh_sign, "--save d/s")
    remove(removed)
    second = start_game(fresh_sign, "--save d/s")
    press(second, "four\r5", "New!")
    quit(second)

    press(forgotten, "=", "Not saved")
    press(forgotten, "\x1b", "Quit? Your progress isn't saved.")
    forgotten.type_text("q")
    expect forgotten.wait_for_exit(1s) == 0
    press(start_game("", "--save d/s"), "/", "1 of 23 found")
  })
}

test "a game doesn't write over a backup that's restored while it runs" with scenarios {
  on_a_machine(() => {
    first = start_game(fresh_sign, "--save backup")
    press(first, "four\r5", "New!")
    quit(first)

    game = start_game(fresh_sign)
    write_file(usual_save, saved_bytes("backup"))
    press(game, "=", "Not saved")
    quit(game)
    expect game.stderr().lines().size == 1 and game.stderr().contains("progress wasn't saved")
    expect saved_bytes() == saved_bytes("backup")
  })
}

test "a save that's emptied during play stays empty, until it's deleted" with scenarios {
  on_a_machine(() => {
    game = start_game(fresh_sign, "--save s")
    press(game, "=", "1: 5 5")
    wait(1s)
    write_file("s", "")
    press(game, "=", "Not saved")
    expect saved_bytes("s").is_empty()

    remove("s")
    press(game, "=", "3: 4 4")
    expect not screen(game).contains("Not saved")
    quit(game)

    shown = screen(start_game("This notice contains four e's and four t's.", "--save s"))
    expect shown.contains("3: 4 4") and not shown.contains("4:")
  })
}

type Meddling =
  | nothing
  | delete
  | put(List<u8>)
  // One of the saves that this game has written, counting back from the latest.
  | restore(age: u8)
  | move_folder_away_and_back

fn rename(from: Path, to: Path) {
  main_host().run_function(() => io.rename(from, to) catch e { panic("{e}") })
}

test "a change is saved exactly when the save is missing or is as the game last wrote it" (
  meddlings: [Meddling; 5],
) with scenarios {
  set_time_limit(120s)
  on_a_machine(() => {
    game = start_game(fresh_sign, "--save d/s")
    var written: List<List<u8>> = [saved_bytes("d/s")]
    for meddling in meddlings {
      match meddling {
        :nothing => {}
        :delete => remove("d/s")
        :put(contents) => write_file("d/s", contents)
        :restore(age) => write_file("d/s", written.reversed()[age % written.size])
        :move_folder_away_and_back => {
          rename("d", "away")
          press(game, "=", "Not saved")
          rename("away", "d")
        }
      }

      before = read_file_bytes("d/s")
      is_foreign = before is not none and before != written.last()
      press(game, "=", "")
      expect screen(game).contains("Not saved") == is_foreign
      expect (read_file_bytes("d/s") == before) == is_foreign
      if not is_foreign { written.push(saved_bytes("d/s")) }
    }

    last = saved_bytes("d/s")
    quit(game)
    expect saved_bytes("d/s") == last
    expect game.stderr().contains("wasn't saved") == (last != written.last())
  })
}

test "a save that's replaced during a slow write is left alone" with scenarios {
  pause = 25ms + 50ms * each(0..6)
  is_starting = each(false, true)
  on_a_machine(() => {
    quit(start_game(fresh_sign))
    set_disk_fault(:slow(100ms))
    game = start_command("", has_terminal: true)
    if not is_starting {
      wait(1s)
      game.type_text("=")
    }

    wait(pause)
    write_file(usual_save, "a backup")
    wait(1s)
    expect saved_bytes() == "a backup".bytes
  })
}

test "a game knows its own write, even one that failed at its last step" with scenarios {
  good_syncs = each(0, 1)
  on_a_machine(() => {
    game = start_game(fresh_sign)
    set_disk_fault(:error_after(good_syncs))
    for _ in 0..2 { press(game, "=", "Not saved") }
    set_disk_fault(:ok)
    press(game, "=\x1b", "3: 4 4")
    expect screen(game).contains("Quit? Your progress is saved.")
  })
}

test "a deleted save is written again at the next change, and not by quitting" with scenarios {
  keys = each("", "=")
  on_a_machine(() => {
    game = start_game(fresh_sign)
    press(game, "=", "1: 5 5")
    remove(usual_save)
    press(game, keys, "1: 5 5")
    quit(game)
    expect (read_file_bytes(usual_save) is none) == keys.is_empty() and game.stderr() == ""
  })
}

test "every move is saved by the time that Ctrl-Z gives the terminal back" with scenarios {
  pause = 50ms * each(0..8)
  has_failed = each(false, true)
  moves = each(0..3)
  on_a_machine(() => {
    game = start_game(fresh_sign)
    if has_failed { set_disk_fault(:full) }
    press(game, "=", "1: 5 5")
    set_disk_fault(:slow(100ms), optional: true)
    for _ in 0..moves {
      game.type_text("=")
      wait(pause)
    }

    game.type_text("\x1a")
    wait_for(2s, () => game.terminal_output().contains(leave_full_screen))
    game.signal(:kill)
    expect game.wait_for_exit(1s) is not none
    set_disk_fault(:ok)
    _ = start_game(["1: 5 5", "2: 4 5", "3: 4 4"][moves])
  })
}
