# The Sentence That Counts Itself

A word puzzle for the terminal.

> This notice contains five e's and three t's.

It doesn't. Type a new number word to fix it, and that word's own letters change the totals. When
your attempts repeat, the side pane draws them as an eddy, and a padding word or two may break you
out. There are eleven puzzles, and the later signs describe each other.

    stet build
    tmp/main

Use a terminal of 80 by 24 or more, whose font has Braille dots.

| Key | What it does |
|-|-|
| a number word, then Enter | Writes it on the sign, and selects the next wrong number. Its first few letters will do. |
| arrows, Tab | Choose a number. The letters that it counts are underlined. |
| 1 to 6 | Put a padding word on the sign that you're correcting, or take it off. |
| = | Copies the present count onto the sign, to save typing it. |
| ? | Gives a hint. |
| [ and ] | Go to the previous or the next puzzle. |
| Ctrl-R | Restarts the puzzle. |
| Esc | Drops a half-typed word, or offers to quit. |

To see an eddy, press `=` seven times on the first sign.

## What's proved
- A count is the number of times that its letter appears in the sign's text, in either case.
- No puzzle exists without a true version that keeps to its padding rules. That holds because the
  solver's answer is checked each time that a puzzle is issued.
- A puzzle is won exactly when each number equals its count, and until then any number from zero to
  ninety-nine can be written in any blank.
- A loop is found exactly when the numbers and the padding equal those of an earlier attempt.
- The signs never hold more padding words than the puzzle allows.

## What's only tested
- Spelling numbers, reading typed ones, and putting a sign's text together.
- That the screen shows those counts, wins and loops. A test presses generated keys, reads the signs
  off the screen, and works all three out for itself.
- That all eleven puzzles are issued, lead into an eddy, can be won from the keyboard, and never
  need a number above ninety-nine.
- The solver, against trying every number on small signs, and that hints lead to a win.

## The code
The rules are in src/wording.stet (signs and counts), src/puzzle.stet and src/game.stet. The puzzles
are in src/catalog.stet, and src/solver.stet finds their solutions. src/app.stet has the interface's
state, and src/view.stet its keys and layout.
