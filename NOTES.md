# Notes

## Rules that must always hold
The points under a rule give the details of how the game keeps it today.

1. Every family that arrives can be given all that it wishes for, in one arrangement.
2. A small print counts exactly when one rectangle holds all the faces that were asked for, and no
   others. Any part of a stranger's face that shows spoils it, even just the forehead or the chin,
   and a baby's face is as tall as anyone's.
3. A face that's hidden by someone in front never counts: it can't fill an order, and it doesn't
   spoil another print. A face that's partly covered is hidden, so anything in front that passes the
   chin hides it.
4. A move exchanges whoever is in two places, and undo reverses it. Moving people never loses
   anyone, never puts two people in one place, and never takes anyone outside the family's columns.
5. There's film for one shot, which takes what's on the screen. It counts once, and as perfect
   exactly when every wish is granted. Once it's taken, nothing changes the picture or its score.
6. The drawing never lies, with or without colors: I can see a face exactly when the game says that
   it shows. A print that counts shows just the faces that were ordered, and one that's refused
   shows why.
7. A family stays, and its answer is a secret, until its shot is taken. Until then, asking the
   assistant gives away only one move and how many remain, though those moves may lead to the answer.
8. No two prints of one family have the same title.
9. A seed brings the same people, places, wishes and answer as it always has.
10. From any arrangement, following the hints reaches a perfect portrait in no more moves than the
    assistant said. Asking never moves anyone by itself.
11. A portrait that had a hint never passes for one that had none.
12. q never throws away my moves or my tally without asking, whatever the size of the window.
    - It asks "Close the studio?" if there are moves to undo, and warns of those. Otherwise it asks
      once any shot has been taken, perfect or not, and warns "Today's portraits won't be kept."
      With neither, it quits at once.
    - It asks in the studio, even from the help or the prints. n or Esc keeps whichever portrait was
      showing, and that n doesn't call the next family.
13. r never throws my moves away without asking, and starting over puts every person back exactly
    where they arrived.
    - It asks "Start over?" exactly when there are moves to undo, even if they cancel out. A move
      that's only being tried isn't one, and n or Esc leaves it being tried.
    - Afterward the cursor is on the grandmother, no move is being tried, no wish is selected, and
      there's nothing to undo. The tally and the family's count of hints stay. To the assistant,
      it's as if each move had been undone.
    - It works as often as I like until the shot. It does nothing after that, on the help or the
      prints, or during a question.
14. No shot is taken that I can't see, whatever the size of the window. A key that arrives in the
    very instant of a resize may act on the screen as it was last drawn.
    - In a window smaller than 80 by 24, only q works, and y, n or Esc to answer it. Its question
      stays through a resize, and can be read whole at 20 by 6.
    - "Take the picture?" and "Start over?" wait for the window to grow, unless q's question takes
      their place.
15. In 16 colors, only skin has skin's color, in every view of the family. That's about the pictures:
    the words beside them use red for who is hidden and what's refused.
    - No clothes or headwear have the backdrop's color, and hair never has the color of the backdrop
      or of the clothes behind it. So the backdrop is gray, the bench is yellow, and nobody wears red.
    - The photograph and its prints keep the studio's colors. Selecting a print dims nothing, and its
      crop is marked in white on black.

## Other rules that a player would notice

### Families and moves
- Every family wants the grandparents on the bench and the baby on the mat. The baby takes a place
  of its own, and the grandmother always wears a tall headwrap.
- Smaller families get fewer columns.
- Any arrangement that grants every wish is perfect, whether or not it's the family's own.
- A couple without children orders "The newlyweds". If a family orders more than one such print,
  each is titled by its couple, with the grandparents' own child first: "Fanta and Karim".
- A move is previewed, wishes and all, before it's made. Pressing s in the middle of one makes it.
- Families keep coming until the player quits.

### The picture
- Where a hidden head rises above the person in front, it's drawn as a dome of hair, or as headwear
  that comes down over the brow. It has no eyes, no skin, and nothing shaped like a forehead.
- People smile when every wish that names them is granted.
- A print takes in headwear and shoulders where it can do so without letting another face in.
- The photograph and its prints are sepia in 24-bit color, and plain gray in 256 colors.

### The assistant
- i calls off any move that's being tried, and previews a hint as a move that's being tried. Whenever
  that person is led to that place, until a move is made or undone, the status lines give the hint,
  even if a wish is selected. If it loses any wish that's granted, they say that it's only for now.
- A hint's number falls when the hinted move is made, even by hand. After other moves or an undo, the
  assistant starts from where everyone then is.
- A hint counts when it's shown, even if it's declined or undone. Asking again before a move is made
  or undone repeats it, and doesn't count. The studio screen shows the family's count only once it
  has one, and the tally speaks of help only if some perfect portrait had any.
- If every wish is granted, i only says that nobody needs to move, or after the shot that nobody
  needed to. That isn't a hint, and it's said until the next key, even if a wish is selected.
- After an imperfect shot, i shows in color the perfect portrait that the hints would have led to,
  and how many moves away it was. A star follows the name of everyone whose place differs from the
  photograph, so the cursor has no brackets there. i again returns to the photograph, and a and i
  each work from the other's view. None of that is a hint.
- i does nothing on the help or the prints, or during a question.
