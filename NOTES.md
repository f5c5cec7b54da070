# Notes

## Rules that must always hold
1. A count includes every letter on the sign: the fixed words, my number words, my padding and the
   letters being named, in either case.
2. I'm never given a puzzle that can't be solved.
3. Any true version wins, whether or not it's the one that the puzzle was issued with, and a false
   one never does.
4. A loop is announced when, and only when, I'm back at exactly an earlier state: the same numbers,
   and the same padding on the same signs. So adding a padding word and dropping it again is a loop.
5. I can only pad with words from the puzzle's list, and with no more of them than it allows, over
   all of its signs.
6. Until I win there's always a hint, however full the book is. If I follow each one, I win in the
   fewest attempts that are possible from where I stood.
7. A hint says `(found)` exactly when following it, and each hint after it, wins with a version
   that's already in my book.
8. A book holds exactly the versions that I've won with, each once.
9. Typing a number word never quits the game. After a stray Esc, it writes what it would have
   written without one, unless it arrives as part of a whole code that terminals send, and any key
   that I type half a second after the one before is never lost.
10. Quitting and coming back changes nothing about my attempts, loops, wins, books or bests.
11. The game never writes over a save that it refused, or over progress that something else has put
    in its save since the game last wrote it.

## Other rules
These are the ones that neither SPEC.md nor README.md gives.

### Signs and attempts
- After "one" the letter has no plural, so that sign has one s fewer.
- A space is typed as a hyphen, and one at the end is ignored, so "twenty-" writes twenty.
- Writing the number that's already there isn't an attempt, and nor is a word that's half typed.
- Each padding word can be on one sign at a time. Padding appears in the list's order, whatever
  order it was added in.
- Two puzzles offer no padding. Each of the others needs some.

### Hints
- A hint selects the place from which to follow it, and can be followed at once. It's shown in full
  at 80 by 24.
- Where several attempts lead to the chosen version equally soon, a hint drops a word if it can, or
  else adds or moves one, or else writes a number. It takes the first such word or number.

### The screen and the keys
- The dots, Enter after a win and the closing message go by which puzzles are solved, including
  those that have been restarted since.
- Until a word is typed, the prompt spells the count and two numbers on each side of it, or one if
  two won't fit. A typed word that's too long for the line shows its end.
- The side pane lists as many of the latest attempts as fit. Padding that won't fit beside an
  attempt's numbers goes on the next line.
- The book opens at its oldest entry, and a half-typed word waits behind it.
- While the offer to quit shows, q or Q quits with status 0.
- Neither a paste nor a resize closes the book or the offer to quit.
- Esc, a capital O and an n are three keys, since "One" begins that way, though a keypad can send
  them too. Esc, `[` and a capital E, F, O or S that arrive together are a code.

### The save
- A new run selects the first wrong number. A half-typed word, a hint's text and an open book aren't
  kept.
- A save is damaged if it's cut short or altered, or holds something that the rules forbid.
- The game writes the save as it starts, to find out whether it can. It also refuses to start if
  the save isn't a plain file, or if nothing says where the save is.
- A refusal is one line on standard error, with the path, the reason and `--no-save`.
- Missing folders are made only at the start. If the save's folder is removed during play, saving
  fails.
- Only the save's bytes decide whether something else has changed it, and emptying it is a change.
  Saving works again once it's deleted, or is put back as the game last wrote it.
- If the last try at saving fails, a line on standard error says so, and the exit status is the
  usual one.
- With 10,000 attempts on a puzzle and every book full, neither starting nor a key has a wait that
  I'd notice.
