# Notes

## Open questions
- Should progress be kept between runs? SPEC.md doesn't ask for it, so the game touches no files,
  and every puzzle is open from the start.

## Rules that must always hold
1. A count includes every letter on the sign: the fixed words, my number words, my padding and the
   letters being named, in either case.
2. I'm never given a puzzle that can't be solved.
3. Any true version wins, whether or not it's the one that the puzzle was issued with, and a false
   one never does.
4. A loop is announced when, and only when, I'm back at exactly an earlier state: the same numbers,
   and the same padding on the same signs.
5. I can only pad with words from the puzzle's list, and with no more of them than it allows.
