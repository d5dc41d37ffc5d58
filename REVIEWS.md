# Reviews

The owner has since decided all four of the points that are raised below. NOTES.md has the rules.

## 2027-01-09, at 4c3b409: no bug found

**What I tried**, all in the built program, on a terminal:
- 335 games of every size, mixing hints, moves, undo and starting over, in 24-bit, 256, 16 and no
  colors. A separate copy of the rules, which read only the screen, agreed after every step about
  the plan, the ticks, which faces are drawn, the count of hints and "only for now". Every game
  reached a perfect portrait by hints. No hint missed a way of one move, and for up to 14 people,
  none said 3 where two would do.
- 5,140 families of 18, some muddled by random keys, each through a hint, its prints, the shot, the
  assistant's portrait and the answer. Nothing panicked, and no hint or new family took 0.1 s.
- r twice, among hints, for a later family, and across Ctrl-Z and a resize. Bursts of keys, pasted
  text, function keys and broken UTF-8. Windows from 1 by 1 to 1000 by 500. The lowest seed, the
  highest family, bad options, no terminal, Ctrl-C and SIGTERM.

**For the owner to decide.** I count none of these as a bug.
1. Should leaving ask first when it loses the day's tally, or when it's by Ctrl-C? With `--seed 9`,
   press i, Space, i, Space, s, n and q: the game exits at once, and "1 of 1" is gone. Ctrl-C exits
   at once even with moves to undo. Rule 8 covers only q, and only moves.
2. Should the developed photograph have colors of its own on a 16-color terminal? README.md names
   this gap. With `TERM=xterm`, after s and y, skin, the mat and many clothes are all one yellow.
   With `--seed 21`, the top of a hidden head's cap has skin's color, and with `--seed 13`, a hidden
   head's gray hair vanishes into the clothes behind it. Eyes and mouths stay clear.
3. Does rule 8 have to hold in the instant of a resize? With "Take the picture?" open, a y that was
   sent together with the shrinking took the shot 2 times in 6. Sent 1 ms later or more, it never
   did, so I doubt that a player could meet this.

## 2027-01-09, at 3dece6e: no bug found

**What I tried**, where the review above didn't look, in the built program unless it says otherwise:
- The prints, the words and the screens after the shot, for 588 families of every size, in 24-bit,
  256, 16 and no colors, against a separate copy of the rules that read only the screen. Each of
  10,973 prints had the right verdict and blamed the right person, and those that counted showed
  just the faces that were ordered. Titles fitted the family tree. The smiles, what Tab says of each
  wish, the tally, the stars and "You were N moves away" all agreed.
- The hint's number for 16 and 18 people, in a test that I didn't commit: 2,400 arrangements near an
  answer, reached by hinted moves and others, against trying every two moves. It was 1 or 2 exactly
  when so few would do, and never more than the way to the family's own answer.
- Rule 10, beside a build of 8f47b29, the first whole game. 665 families had the same names, places,
  wishes and answers. Only the newlyweds' titles differ, as rule 9 asks.
- Long sessions: 10,000 moves and then r and y, and 501 families in a row. Memory stayed under 5 MB,
  and keys didn't slow down.
- A terminal that's closed, stopped, of size 0 or of an odd TERM. Redirected input and output, SIGHUP
  and SIGQUIT. Two quick Escs, the keypad, and the highest seed. Nothing that resembles y, such as
  Ctrl-Y, Alt-Y, a paste or a terminal's report, answered "Start over?" with a yes.

**For the owner to decide**, beside the three points above. I don't count it as a bug.
1. Should a hidden head stay visible in 16 colors while a print is selected? Outside the crop, the
   backdrop dims to black, and black hair vanishes into it. With `TERM=xterm` and
   `--seed 3 --family 6`, press Tab twice: the dome of Sekou's head, in the third column, is gone
   until the print is no longer selected. Faces that show stay clear.
