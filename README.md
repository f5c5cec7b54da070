# The Sentence That Counts Itself

This is a word puzzle for the terminal. You're shown a sign that lies about its own letters, and
your job is to make it tell the truth.

> This notice contains five e's and three t's.

That sign really has five t's. But every letter on it counts, including those in the number words,
so each correction changes the totals that you're correcting. There are eleven puzzles, and the
later signs describe each other.

## A first win
You need Stet, and a terminal of 80 by 24 or more whose font has Braille dots. In this folder, run:

    stet build
    tmp/main --no-save

1. The sign above appears, with the number of t's selected. Type `four` and press Enter. The t's are
   now right, but "three" took two e's away with it.
2. Press `5` to add the padding word "green", which brings two e's back.

> This green notice contains five e's and four t's.

The game says `Every word is true, after 2 attempts!` Press Enter for the next puzzle, or Esc and
then `q` to quit. Leave out `--no-save` when you want your progress to be kept.

## How to play
Below the sign, a table shows how many of each letter the sign says that it has, and how many it
really has. You win when they all agree, and any true version of the sign will do.

You can write any number from zero to ninety-nine in words, and most puzzles let you add a few
padding words from a list. Each number that you change is one attempt, and so is each padding word
that you add, move or drop.

Copying the counts onto the sign tends to send you around in a circle. When you come back to exactly
an earlier version, the game announces a loop, and the side pane draws it as an eddy. A padding word
or two may break you out. To see an eddy, press `=` seven times on the first sign.

| Key | What it does |
|-|-|
| a number word, then Enter | Writes it on the sign, and selects the next wrong number. Its first few letters will do. |
| Backspace or Ctrl-H | Erases the last letter that you typed. |
| Down, Right or Tab | Selects the next number. The letters that it counts are underlined. |
| Up, Left or Shift-Tab | Selects the previous number. |
| 1 to 6 | Puts a padding word on the sign that you're correcting, or takes it off. |
| = | Copies the present count onto the sign, to save typing it. |
| ? | Gives a hint, which is one attempt on a shortest way to a win. |
| / | Shows the puzzle's book. Up and Down scroll it, and Esc or / closes it. Any other key closes it and does its usual job. |
| ] or Page Down | Goes to the next puzzle. |
| [ or Page Up | Goes to the previous puzzle. |
| Ctrl-R | Restarts the puzzle. Its book and its best stay. |
| Esc | Drops a half-typed word, or offers to quit. |
| Esc, then q | Quits. A second Esc closes the offer, and any other key closes it and does its usual job. |
| Ctrl-C | Quits at once. |
| Ctrl-Z | Saves any unsaved moves, and then suspends the game, even if that save failed. |

If you press a stray Esc, the keys after it still do their usual jobs. The exception is keys that
arrive together and make up a whole code that terminals send, such as Esc, `[` and `A` for Up.
Together means that each comes within 50 ms of the one before, or 250 ms from the fourth on.

Pasted text is ignored, and a paste doesn't time out. Once its opening code (Esc and `[200~`) has
arrived whole, every key is ignored until its closing code (Esc and `[201~`), even Ctrl-C. The Esc
of that opening code isn't a stray one.

## The book
The puzzles have 1,031 true versions between them, and each puzzle has a book of the ones that
you've found. A win enters its version there, once, and says how many you have. A puzzle counts as
solved once its book has an entry, so you lose nothing by restarting it to look for another.

The book also has your best: the fewest attempts in which you've won that puzzle unaided. A win is
aided if you were given a hint since the puzzle was last restarted, even in an earlier run, and
whether or not you followed it.

## Hints
Hints win in the fewest attempts that are possible from the signs as they stand. Among the nearest
wins, they prefer a version that isn't in the open puzzle's book. Every entry counts, aided or not,
from this run or an earlier one.

They never go further for a new version. If all of the nearest wins are in the book, hints lead to
one of those and say so, even if the book isn't full:

> Hint: write "four" here. (found)

`(found)` means that following the hints will win with a version that's already in your book. To be
led to another, change some numbers or padding first.

## The save
The game saves as you play: the books, the bests, every puzzle's attempts and which puzzle is open.
The save is `sentence/progress` under `$XDG_STATE_HOME`, or under `~/.local/state` if that's unset
or empty. An empty `progress.lock` beside it keeps a second game out while one is running.

| Option | What it does |
|-|-|
| `--save PATH` | Uses another save. Missing folders are made. |
| `--no-save` | Starts fresh, and reads and writes nothing, even with `--save`. |

`XDG_STATE_HOME` and `--save` are taken as written. A relative path starts from the current folder,
and the game doesn't expand `~`.

**To start over,** quit the game, and delete the save or move it away:

    rm "${XDG_STATE_HOME:-$HOME/.local/state}/sentence/progress"

If the save can't be read or written, is in use or is damaged, the game says so, leaves it untouched
and exits with status 1. If saving fails during play, the screen says `Not saved` until a save
succeeds. Each change tries again, and so does quitting or a signal that ends the game, even if the
terminal has stalled.

If something else changes the save's contents during play, such as another game or a restored
backup, the game leaves it untouched. That counts as a failed save: from your next change the screen
says `Not saved`, and quitting warns you. Start again to play on from what the save now holds.

Each time that it saves, the game looks at the old file, writes a new one beside it, looks again,
and then puts the new file in the old one's place. It notices any change to the contents that's made
before that second look. Only a change in the instant between that look and the replacement goes
unnoticed, and is lost.

Saving goes on if the folder is moved away and back. A save that you delete during play is written
again at the next change, and not by quitting alone.

## What's proved
`stet prove` proves these rules for every input. The proofs begin at the commands, after a key has
been read and a word has been typed, and stop before anything is drawn. They take the spelling of a
number word as given. They're about calls that return, so they don't rule out a panic.

### Signs and wins
- A sign reads as its opening, the padding words that are on it, a phrase for each of its numbers,
  and its closing. The text that's handed to the screen is exactly that.
- A count is the number of times that its letter appears anywhere in that text, in either case.
- A number is judged right exactly when it equals its count, and a puzzle is won exactly when all
  of its numbers are right.

### Moves and loops
- Until the win, any number from zero to ninety-nine can replace a different one. The other numbers
  and the padding stay as they were.
- Entering a word replaces the selected number with the smallest one whose word begins that way,
  leaving aside a final space or hyphen. Copying a count replaces it with that count.
- Until the win, a padding word can always be moved or dropped, and can be added exactly when
  there's room. It goes on the sign that has the selected number, and the other words and the
  numbers stay as they were.
- The signs only ever hold padding from the puzzle's list, and no more than the puzzle allows.
- A move that changes the signs adds exactly one attempt, and a refused move changes nothing.
- Only a restart forgets attempts or undoes a win, and it goes back to the signs as they began.
- A loop is found exactly when the numbers and the padding equal those of an earlier attempt, and
  it's measured from the latest of those.

### Choosing a number or a puzzle
- Choosing a number or a puzzle steps through them in order, and wraps around. The search for an
  unsolved puzzle finds one unless every book has an entry.
- No command changes a puzzle other than the open one. Typing, choosing a number and going to
  another puzzle change none.

### Books
- A book begins empty, and changes only at a win. That adds the winning version at the end, unless
  it's there already.
- Every entry is true and keeps to the padding rules, and no two are the same.
- An unaided win becomes the best if there's none yet, or if it took fewer attempts.

### Hints
- The solver that hints use misses no true version that keeps to the padding rules.
- Until the win, there's always a hint. Asking for one isn't an attempt, and only marks the puzzle
  as aided until it's restarted.
- A hint picks an attempt that's allowed, so it never adds a word when there's no room.
- Whatever the book holds, that attempt begins a shortest way to a win, and goes straight toward a
  nearest true version.
- A hint ends with `(found)` exactly when the book has all of the nearest wins, and following it
  doesn't change whether that's so. If its attempt wins, it says `(found)` exactly when that version
  is in the book.

### Saves
- Any game that can be played on a puzzle can be resumed, with the same attempts, aid, book and
  best.
- A puzzle's saved game is accepted exactly when it keeps to the rules. Its attempts have to start
  from the puzzle's first signs, make one allowed change each, and stop at any win. Its book can
  hold only winning versions, once each, and its best has to be enough attempts to reach one.
- Nothing is written to a save until its lock has been taken and its contents have been accepted.
  With `--no-save`, it isn't opened.
- During play, a save is only written over if it was found to be missing, or to hold the game's own
  last write or its last try at one.

## What's checked as it runs
- Each time that a puzzle is set up, the game checks that it has a true version that keeps to its
  padding rules, and that it doesn't begin won. If either check fails, the game doesn't start. It's
  proved that no puzzle can exist without passing both.
- On every hint, the game checks that the version it leads to is true and keeps to the padding
  rules.

## What's only tested
`stet test --scripts` tests these on examples and on generated inputs. None of them is proved.

### Words and puzzles
- All hundred number words are spelled as they are in a list that's written out in full.
- All eleven puzzles can be set up, lead into an eddy, can be won from the keyboard, and never need
  a number above ninety-nine. None has an accented letter or a repeated padding word.
- Each puzzle's total is right, and all 1,031 versions can be won and then read in full in the book.
- The solver agrees with trying every number on small signs, and finds a true version on full-size
  ones that are known to have one.

### The keys and the screen
- At 80 by 24, the screen agrees with a plain model of the game after each command. That covers the
  signs, counts, ticks, underlines, selection, prompt, padding, attempts, loops, wins and dots, and
  also the open book and the offer to quit.
- The generated games for that include restarts, changes of puzzle, Esc, the book, coming back from
  a save and play after a win. Longer ones write every number in every puzzle, and close a loop of
  162 attempts.
- After a win, Enter opens the unsolved puzzle that the search finds.
- The longest signs and their messages aren't cut off, at 24 to 40 rows and three widths.
- Quitting works, and number words and other keys do the same after a stray Esc as without one. Keys
  that look like the front of a code are tried with and without delays, and so are codes and pastes
  that are cut at every byte. A paste is also left open for hours.

### Hints
- A hint's words name the attempt that it picked, and it selects the right place. The same signs and
  book get the same hint.
- Following the hints on the screen wins in the fewest attempts, from generated positions.
- On small puzzles, the hint from every position is compared with every other attempt, for numbers
  up to eight. That's done with an empty book, and with each version as the last one missing.
- A full book gets the same attempts as an empty one, and ties between equally good attempts are
  broken in a fixed order.

### Saves
- All eleven puzzles' games are gathered into one file, and read back from it. A save is refused if
  it's cut anywhere, or has any bit flipped.
- The lock keeps other games out, and the contents that the game accepts are really the file's.
- The game's second look notices a save that was changed while the new one was being written.
- A simulated machine tries each place for the save, each refusal, several games at once, and a save
  that's linked, or is replaced, emptied, deleted or moved during play. It also tries a full or slow
  disk, a stalled terminal, Ctrl-Z, signals, kills and power cuts.
- The built program is killed and restarted, and is timed with 10,000 attempts on a puzzle and every
  book full.

## The code
- **The rules** are in src/wording.stet (signs and counts), src/puzzle.stet, src/game.stet and
  src/book.stet. src/proofs/ has the lemmas.
- **The puzzles** are in src/catalog.stet. src/solver.stet finds their true versions, and
  src/hints.stet leads to one.
- **The interface** has its state and commands in src/app.stet, and its keys and layout in
  src/view.stet. src/event_loop.stet connects it to the terminal, and src/keyboard.stet tells a
  stray Esc from the codes in src/escape_codes.stet.
- **The save** has its format in src/progress.stet, and src/save_file.stet opens and writes it.
  src/autosave.stet decides when, and gives the order of events at the last save. src/backlog.stet
  keeps what's waiting to be saved.

A save holds the puzzles by their places in the catalog, and is checked against them. So a change
that adds, reorders or rewords puzzles has to convert the old saves, or they'll be refused.

A module's tests are beside it. src/view.tests has just the layout's, and src/view_tests/ has a file
for each feature that a player sees. src/main.tests runs the whole program on a fake terminal,
src/saving.tests runs it on a simulated machine, and the scripts in test/ run the built program.

The helpers that tests share are in src/test_helpers/.

| File | What it does |
|-|-|
| player.tests | Has `Player`, which presses keys on the view. |
| referee.tests | Has `Referee`, which plays each command on both a `Player` and the model. |
| model.tests | Models the whole game, slowly and plainly. |
| screen_checks.tests | Compares a screen with the model. |
| screens.tests | Reads the signs, the tables, the side pane or the book off a screen. |
| keys.tests | Names the bytes that keys send. |
| samples.tests | Makes small puzzles and games. |
| winning.tests | Wins with a chosen version. |
| english.tests | Spells out every number word. |
