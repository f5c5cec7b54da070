# The Sentence That Counts Itself

A word puzzle for the terminal.

> This notice contains five e's and three t's.

It doesn't. Type a new number word to fix it, and that word's own letters change the totals. When
your attempts repeat, the side pane draws them as an eddy, and a padding word or two may break you
out. There are eleven puzzles, and the later signs describe each other.

    stet build
    tmp/main

Use a terminal of 80 by 24 or more, whose font has Braille dots.

| Key | What it does |
|-|-|
| a number word, then Enter | Writes it on the sign, and selects the next wrong number. Its first few letters will do. |
| Backspace, Ctrl-H | Erase the last letter that you typed. |
| arrows, Tab | Choose a number. The letters that it counts are underlined. |
| 1 to 6 | Put a padding word on the sign that you're correcting, or take it off. |
| = | Copies the present count onto the sign, to save typing it. |
| ? | Gives a hint: one attempt on a shortest way to a win. |
| / | Shows the puzzle's book. Up and Down scroll it, and Esc or / closes it. Any other key closes it and does its usual job. |
| [ and ] | Go to the previous or the next puzzle. |
| Ctrl-R | Restarts the puzzle. Its book and its best stay. |
| Esc | Drops a half-typed word, or offers to quit. |
| Esc, then q | Quits. A second Esc closes the offer, and any other key closes it and does its usual job. |
| Ctrl-C | Quits at once. |
| Ctrl-Z | Saves any unsaved moves, and then suspends the game, even if that save failed. |

To see an eddy, press `=` seven times on the first sign.

After a stray Esc, each key does its usual job. The exception is keys that arrive together and make
up a whole code that terminals send, such as Esc, `[` and `A` for Up. Together means that each comes
within 50 ms of the one before, or 250 ms from the fourth on.

Pasted text is ignored, and a paste doesn't time out. Once its opening code (Esc and `[200~`) has
arrived whole, every key is ignored until its closing code (Esc and `[201~`), even Ctrl-C. The Esc
of that opening code isn't a stray one.

## The book
The puzzles have 1,031 true versions between them. Each win enters its version in that puzzle's
book, once, and says how many you've found. A puzzle counts as solved once its book has an entry, so
restart it and look for another.

The book also has your best: the fewest attempts in which you've won that puzzle unaided. A win is
aided if you were given a hint since the puzzle was last restarted, even in an earlier run, and
whether or not you followed it.

## Hints
Hints win in the fewest attempts that are possible from the signs as they stand. Among the nearest
wins, they prefer a version that isn't in the open puzzle's book. Every entry counts, aided or not,
from this run or an earlier one.

They never go further for a new version. If all of the nearest wins are in the book, hints lead to
one of those and say so, even if the book isn't full:

> Hint: write "four" here. (found)

`(found)` means that following the hints will win with a version that's already in your book. To be
led to another, change some numbers or padding first.

## The save
The game saves as you play: the books, the bests, every puzzle's attempts and which puzzle is open.
The save is `sentence/progress` under `$XDG_STATE_HOME`, or under `~/.local/state` if that's unset
or empty. An empty `progress.lock` beside it keeps a second game out while one is running.

| Option | What it does |
|-|-|
| `--save PATH` | Uses another save. Missing folders are made. |
| `--no-save` | Starts fresh, and reads and writes nothing, even with `--save`. |

`XDG_STATE_HOME` and `--save` are taken as written. A relative path starts from the current folder,
and the game doesn't expand `~`.

**To start over,** quit the game, and delete the save or move it away:

    rm "${XDG_STATE_HOME:-$HOME/.local/state}/sentence/progress"

If the save can't be read or written, is in use or is damaged, the game says so, leaves it untouched
and exits with status 1. If saving fails during play, the screen says `Not saved` until a save
succeeds. Each change tries again, and so does quitting or a signal that ends the game, even if the
terminal has stalled.

If something else changes the save's contents during play, such as another game or a restored
backup, the game leaves it untouched. That counts as a failed save: from your next change the screen
says `Not saved`, and quitting warns you. Start again to play on from what the save now holds. The
game looks just before it replaces the file, so it can't notice a change at that very moment.

Saving goes on if the folder is moved away and back. A save that you delete during play is written
again at the next change, and not by quitting alone.

## What's proved
- A sign reads as its opening, the padding words that are on it, a phrase for each of its numbers,
  and its closing. The pieces that are handed to the screen spell exactly that.
- A count is the number of times that its letter appears in that text, in either case. It adds up
  the fixed words, the padding, the number words, the letters being named and each plural's s.
- A number is judged right exactly when it equals its count, and a puzzle is won exactly when all
  of its numbers are right.
- Until the win, any number from zero to ninety-nine can replace a different one, and the other
  numbers and the padding stay as they were. Entering a word writes the smallest number whose word
  begins that way, leaving aside a final space or hyphen. Copying a count writes that count. Both go
  in the selected blank.
- Until the win, a padding word can always be moved or dropped, and can be added exactly when
  there's room. It goes on the sign that has the selected number, and the numbers and the other
  words stay as they were. The signs only ever hold padding from the puzzle's list, and no more of
  it than the puzzle allows.
- A move that changes the signs adds exactly one attempt to the history, and a refused move changes
  nothing. Only a restart forgets attempts or undoes a win, and it goes back to the signs as issued.
- A loop is found exactly when the numbers and the padding equal those of an earlier attempt, and
  it's measured from the latest of those.
- No command changes a puzzle other than the open one. Typing, choosing a number and going to
  another puzzle change none, and a hint only marks the open one as aided, until it's restarted.
- A book begins empty, and changes only at a win. That adds the winning version at the end, unless
  it's there already. An unaided win becomes the best if there's none, or if it took fewer attempts.
  Every entry is true and keeps to the padding rules, and no two are the same.
- Every game that can be played can be resumed, with the same attempts, aid, book and best.
  Gathering all eleven into a file and reading that back is only tested.
- A puzzle's saved game is accepted exactly when it keeps to the rules. Its attempts have to begin
  at the issued signs, make one allowed change each, and stop at any win. Its book can hold only
  winning versions, once each, and no best that's too few attempts to reach any of them.
- Nothing is written to a save until its lock has been taken and its contents have been accepted,
  and with `--no-save` it isn't opened. That the lock keeps other games out, and that those contents
  are the file's, is only tested.
- During play, a save is only written over if it was found to be missing, or to hold the game's own
  last write or its last try at one. That a change after that look is noticed is only tested.
 through them in order, and wraps around. The search for an
  unsolved puzzle finds one unless every book has an entry. That Enter opens it is only tested.
- The solver misses no true version that keeps to the padding rules.
- Until the win, there's always a hint.
- A hint picks an attempt that's allowed, so it never adds a word when there's no room.
- Whatever the book holds, that attempt begins a shortest way to a win, and goes straight toward a
  nearest true version.
- A hint ends with `(found)` exactly when the book has all of the nearest wins, and following it
  doesn't change whether that's so. If its attempt wins, it says `(found)` exactly when that version
  is in the book.

It's only tested that a hint's words name the attempt that it picked, and that it selects the right
place. That the version it leads to is a true one is checked on every hint.

The proofs take the spelling of a number word as given. They begin at the commands, after a key has
been read and a word has been typed, and stop before anything is drawn. They're about calls that
return, so they don't rule out a panic.

## What's checked as it runs
- Every puzzle has a true version that keeps to its padding rules, and none begins won. Both are
  checked each time that a puzzle is issued, and it's proved that no puzzle can exist without them.
  If a puzzle can't be issued, the game doesn't start.
- A hint's goal is a true version that keeps to the padding rules. That's checked for each hint.

## What's only tested
- The spelling of all hundred number words, against a list that's written out in full.
- The keys and the screen, at 80 by 24. Generated games are played on both the program and a plain
  model, with restarts, changes of puzzle, Esc, the book, coming back from a save and play after a
  win. After each command they have to agree on the signs, counts, ticks, underlines, selection,
  prompt, padding, listed and drawn attempts, loops, wins and dots, or else on the open book, or
  that the offer to quit is showing. Longer games write every number in every puzzle, and close a
  loop of 162 attempts.
- Each puzzle's total, and that all 1,031 versions can be won, and then read in full in the book.
- Saving, on a simulated machine: where the save is, each refusal, several games at once, a save
  that's replaced, deleted or moved during play, a full or slow disk, a stalled terminal, Ctrl-Z,
  signals, kills and power cuts. A save is refused if it's cut anywhere, or has any bit flipped. The
  built program is also killed and restarted, and is timed with 10,000 attempts on a puzzle and
  every book full.
- Quitting, and that every number word and every other key does the same after a stray Esc as
  without one. Keys that look like the front of a code are tried with and without delays, and so are
  codes and pastes that are cut at every byte.
- That the longest signs and their messages aren't cut off, at 24 to 40 rows and three widths.
- That all eleven puzzles are issued, lead into an eddy, can be won from the keyboard, and never
  need a number above ninety-nine. None has an accented letter or a repeated padding word.
- The solver, against trying every number on small signs, and on full-size ones that are known to
  have a true version.
- A hint's wording and the place that it selects, and that the same signs and book get the same
  hint. Following the hints on the screen has to win in the fewest attempts, from generated
  positions. On small puzzles, the hints from every position are compared with every other attempt,
  for numbers up to eight, with an empty book and with each version as the last one missing.
- That a full book gets the same attempts as an empty one, and which of several equally good ones
  they are.

## The code
The rules are in src/wording.stet (signs and counts), src/puzzle.stet, src/game.stet and
src/book.stet. The puzzles are in src/catalog.stet, src/solver.stet finds their true versions, and
src/hints.stet leads to one. src/app.stet has the interface's state, and src/view.stet its keys and
layout. src/keyboard.stet tells a stray Esc from the codes in src/escape_codes.stet.
src/progress.stet has the save's format, src/save_file.stet opens and writes it, and
src/autosave.stet decides when. src/backlog.stet has what's waiting to be saved.
src/proofs/ has lemmas, and src/test_helpers/ the model that the screen is tested against.

A save holds the puzzles by their places in the catalog, and is checked against them. So a change
that adds, reorders or rewords puzzles has to convert the old saves, or they'll be refused.
