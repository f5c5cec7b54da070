# Reviews

## 2027-01-08, at 66a0270
Three bugs, each of which needs an uncommon situation. I found none in the counts, wins, loops or
hints.

### What I tried
All of it was on the built program in a pseudo-terminal, except the second item.
- I filled all eleven books by hints, three times: from the issued signs, and twice from random
  positions near true versions, quitting and coming back now and then. That's 12,159 hints, with 8
  detours. A separate solver and search agreed on all 1,031 versions, each win's number of attempts,
  each `(found)` and each tally. No hint took over 21 ms.
- README.md says that the end of the search for a hint is only tested. I called it with each version
  as the last one missing, from every padding, with that version's numbers and with the issued ones.
  All of about a million searches ended, the slowest in 2 ms.
- Saves that were cut, doubled, empty, linked, in use, oddly named, or replaced or removed during
  play. Writes that fail and then work, five signals, a closed terminal, and 10,000 attempts.
- 24,000 random keys in windows from 0 by 0 to 500 by 200, odd spellings, pastes, keys in one burst
  with Esc, and scrolling a full book.

### Bugs, worst first
**1. A game whose save folder was removed writes over another game's wins, without warning.**
- Input: start game A with `--save d/s`, and leave it running. Remove the folder `d`, as a player
  who has forgotten A might do to start over. Start game B with `--save d/s`, write four, press 5,
  which wins, and quit. A new run now shows `1 of 23 found`. Quit that too. In A, press `=` and
  quit. Start again and press `/`.
- Right: `1 of 23 found`, or else B is refused since the save is in use. NOTES.md says that a book
  holds the versions that I've won with (rule 9), and that saving fails if the folder is removed.
- Seen: `0 of 23 found`. B wasn't refused, and A didn't say `Not saved`.

**2. Backspace does nothing on a terminal that sends it as Ctrl-H, so another number is written.**
- Input: on puzzle 1, with `TERM=vt220`, whose Backspace is the byte 0x08, type "sixt", Backspace
  and Enter, at any speed.
- Right: "five e's and six t's", as when Backspace is sent as 0x7f. README.md asks nothing of the
  terminal but its size and font.
- Seen: "five e's and sixteen t's".

**3. A stray Esc that arrives with a bracket and another key loses them, and can lose later keys.**
The three have to arrive together, as over a stalled connection. It happens with 20 ms between them,
and not if the bracket comes 80 ms after the Esc.
- Input: on puzzle 1 send Esc, `]` and `5` together. Half a second later, type "four" and Enter,
  0.3 s apart.
- Right: puzzle 2 opens, "bare" is added and four is written. README.md says that any other key
  closes the offer and does its usual job, and rule 7 that a number word after a stray Esc writes
  what it would have written without one.
- Seen: all eight keys are lost, and puzzle 1 stays at attempt 0.
- Likewise, Esc, `[`, "one" and Enter together write nothing. After Esc, `[` and `[` together, a
  Ctrl-C that comes 0.4 s later is ignored, though README.md says that it quits at once.

### For the owner to decide
- Should a running game notice that its save was replaced? I started a fresh game, copied a save
  with all 1,031 versions over its save, and pressed `=`. The next run had empty books, with no
  warning. A player who restores a backup by moving it would lose it.
- Should quitting write a save that has gone missing? I won, deleted the save and pressed Esc. The
  offer said `Quit? Your progress is saved.`, and after q there was no save. README.md does say to
  quit before deleting it.
