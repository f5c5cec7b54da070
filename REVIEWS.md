# Reviews

## 2027-01-08, at 66a0270
Three bugs, each of which needs an uncommon situation. I found none in the counts, wins, loops or
hints.

### What I tried
All of it was on the built program in a pseudo-terminal, except the second item.
- I filled all eleven books by hints, three times: from the issued signs, and twice from random
  positions near true versions, quitting and coming back now and then. That's 12,159 hints, with 8
  detours. A separate solver and search agreed on all 1,031 versions, each win's number of attempts,
  each `(found)` and each tally. No hint took over 21 ms.
- README.md says that the end of the search for a hint is only tested. I called it with each version
  as the last one missing, from every padding, with that version's numbers and with the issued ones.
  All of about a million searches ended, the slowest in 2 ms.
- Saves that were cut, doubled, empty, linked, in use, oddly named, or replaced or removed during
  play. Writes that fail and then work, five signals, a closed terminal, and 10,000 attempts.
- 24,000 random keys in windows from 0 by 0 to 500 by 200, odd spellings, pastes, keys in one burst
  with Esc, and scrolling a full book.

### Bugs, worst first
**1. A game whose save folder was removed writes over another game's wins, without warning.**
- Input: start game A with `--save d/s`, and leave it running. Remove the folder `d`, as a player
  who has forgotten A might do to start over. Start game B with `--save d/s`, write four, press 5,
  which wins, and quit. A new run now shows `1 of 23 found`. Quit that too. In A, press `=` and
  quit. Start again and press `/`.
- Right: `1 of 23 found`, or else B is refused since the save is in use. NOTES.md says that a book
  holds the versions that I've won with (rule 9), and that saving fails if the folder is removed.
- Seen: `0 of 23 found`. B wasn't refused, and A didn't say `Not saved`.

**2. Backspace does nothing on a terminal that sends it as Ctrl-H, so another number is written.**
- Input: on puzzle 1, with `TERM=vt220`, whose Backspace is the byte 0x08, type "sixt", Backspace
  and Enter, at any speed.
- Right: "five e's and six t's", as when Backspace is sent as 0x7f. README.md asks nothing of the
  terminal but its size and font.
- Seen: "five e's and sixteen t's".

**3. A stray Esc that arrives with a bracket and another key loses them, and can lose later keys.**
The three have to arrive together, as over a stalled connection. It happens with 20 ms between them,
and not if the bracket comes 80 ms after the Esc.
- Input: on puzzle 1 send Esc, `]` and `5` together. Half a second later, type "four" and Enter,
  0.3 s apart.
- Right: puzzle 2 opens, "bare" is added and four is written. README.md says that any other key
  closes the offer and does its usual job, and rule 7 that a number word after a stray Esc writes
  what it would have written without one.
- Seen: all eight keys are lost, and puzzle 1 stays at attempt 0.
- Likewise, Esc, `[`, "one" and Enter together write nothing. After Esc, `[` and `[` together, a
  Ctrl-C that comes 0.4 s later is ignored, though README.md says that it quits at once.

### For the owner to decide
- Should a running game notice that its save was replaced? I started a fresh game, copied a save
  with all 1,031 versions over its save, and pressed `=`. The next run had empty books, with no
  warning. A player who restores a backup by moving it would lose it.
- Should quitting write a save that has gone missing? I won, deleted the save and pressed Esc. The
  offer said `Quit? Your progress is saved.`, and after q there was no save. README.md does say to
  quit before deleting it.

## 2027-01-08, a second look, at cebd55b
Two more bugs. Each loses a win, but only when three things go wrong together, so both matter less
than those above. The code hasn't changed since that review, and I didn't repeat its cases.

### What I tried
All of it was on the built program, under bash in tmux or in a bare pseudo-terminal.
- Ctrl-Z, and then `fg`, `bg`, a resize, a second game, `kill`, leaving the shell or closing the
  terminal. Signals while the terminal takes no output.
- A save from before the last ticket (0ed4bf1), with a win on every puzzle. All eleven screens and
  books were the same, and the hints led to a new version on each.
- Thirty ways to start: odd save paths and state folders, repeated options, closed or piped streams,
  and other terminals and locales. Also `NO_COLOR`, and keys typed before the game appears.
- The keypad's Enter, function keys, focus reports, a slow paste, and reopening a scrolled book.
- An eddy of 15 after 1,000 attempts, in six window sizes. Its memory didn't grow in 90 seconds.
- Puzzle 5's advice that one padding word is enough. A separate search agreed.

### Bugs, worst first
**4. A signal skips the last try at saving if the terminal has stalled.**
- Input: start with `--save d/s` and write four. Move `d` away and press 5, which wins and shows
  `Not saved`. Move `d` back. Stop the terminal's output (`tcflow` with `TCOOFF`), to stand for a
  dead connection, and press `/`. Send SIGTERM or SIGHUP, and start again.
- Right: the puzzle is won, as it is after the same steps without the stall. NOTES.md says that
  while saving fails, quitting tries again, and says so if that fails. The ticket for the save
  (5e4fa15) says that SIGTERM loses nothing.
- Seen: the game ends after 6 to 10 seconds, and the win is gone. Standard error, if it's a file,
  says "stopped: the grace period after a signal ran out", and nothing about the save.

**5. A move that arrives together with Ctrl-Z stays unsaved while the game is suspended.**
It happened five times in five with 1 ms between the keys, and never with 3 ms or more.
- Input: on puzzle 1 write four. Send 5, which wins, and Ctrl-Z 1 ms later. Wait two seconds, end
  the suspended game with SIGKILL, and start again.
- Right: the puzzle is won. README.md says that the game saves as you play, and the same ticket that
  a kill or a crash loses the last second at most.
- Seen: the game had drawn `New!`, but the next run is unsolved, at attempt 1. The win is kept after
  `fg`, a plain `kill` or closing the terminal.

### For the owner to decide
- Should a relative `XDG_STATE_HOME` be ignored? With `XDG_STATE_HOME="~/.local/state"`, whose
  quotes keep the tilde, the game makes a folder named `~` wherever it's started. I won in one
  folder, and from another the book showed `0 of 23 found`. `--save=~/s` makes such a folder too.
