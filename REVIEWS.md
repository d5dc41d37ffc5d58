# Reviews

## 2027-01-09, at 4c3b409: no bug found

**What I tried**, all in the built program, on a terminal:
- 335 games of every size, mixing hints, moves, undo and starting over, in 24-bit, 256, 16 and no
  colors. A separate copy of the rules, which read only the screen, agreed after every step about
  the plan, the ticks, which faces are drawn, the count of hints and "only for now". Every game
  reached a perfect portrait by hints. No hint missed a way of one move, and for up to 14 people,
  none said 3 where two would do.
- 5,140 families of 18, some muddled by random keys, each through a hint, its prints, the shot, the
  assistant's portrait and the answer. Nothing panicked, and no hint or new family took 0.1 s.
- r twice, among hints, for a later family, and across Ctrl-Z and a resize. Bursts of keys, pasted
  text, function keys and broken UTF-8. Windows from 1 by 1 to 1000 by 500. The lowest seed, the
  highest family, bad options, no terminal, Ctrl-C and SIGTERM.

**For the owner to decide.** I count none of these as a bug.
1. Should leaving ask first when it loses the day's tally, or when it's by Ctrl-C? With `--seed 9`,
   press i, Space, i, Space, s, n and q: the game exits at once, and "1 of 1" is gone. Ctrl-C exits
   at once even with moves to undo. Rule 8 covers only q, and only moves.
2. Should the developed photograph have colors of its own on a 16-color terminal? README.md names
   this gap. With `TERM=xterm`, after s and y, skin, the mat and many clothes are all one yellow.
   With `--seed 21`, the top of a hidden head's cap has skin's color, and with `--seed 13`, a hidden
   head's gray hair vanishes into the clothes behind it. Eyes and mouths stay clear.
3. Does rule 8 have to hold in the instant of a resize? With "Take the picture?" open, a y that was
   sent together with the shrinking took the shot 2 times in 6. Sent 1 ms later or more, it never
   did, so I doubt that a player could meet this.
