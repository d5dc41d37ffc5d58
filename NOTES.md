# Notes

## Open questions about the spec
None.

## Rules that must always hold
1. Every family that arrives can be given all that it wishes for, in one arrangement.
2. A small print counts exactly when one rectangle holds all the faces that were asked for, and no
   others. Any part of a stranger's face that shows spoils it, even just the forehead or the chin,
   and a baby's face is as tall as anyone's.
3. A face that's hidden by someone in front never counts: it can't fill an order, and it doesn't
   spoil another print. A face that's partly covered is hidden, so anything in front that passes the
   chin hides it.
4. A move exchanges whoever is in two places, and undo reverses it. Moving people never loses
   anyone, never puts two people in one place, and never takes anyone outside the family's columns.
5. There's film for one shot, which takes what's on the screen. It counts once, and as perfect
   exactly when every wish is granted. Once it's taken, nothing changes the picture or its score.
6. The drawing never lies, with or without colors: I can see a face exactly when the game says that
   it shows. A print that counts shows just the faces that were ordered, and one that's refused
   shows why.
7. A family stays, and its answer is a secret, until its shot is taken.
8. Whatever the size of the window, q never throws moves away without asking, and no shot is taken
   that I can't see.
9. No two prints of one family have the same title.
10. A seed brings the same people, places, wishes and answer as it always has.

## Other rules that a player would notice
- The rows from the camera back are the mat, the bench, the floor and the step. Anyone may be put in
  any of them, and people only hide those in their own column.
- "Beside" is the next place in the same row. "Right behind" is the same column, one row back.
  "Away from" rules out all eight places around someone.
- Every family wants the grandparents on the bench and the baby on the mat. The baby takes a place
  of its own, and the grandmother always wears a tall headwrap.
- A family arrives with no more than a third of its wishes granted. Smaller ones get fewer columns.
- Any arrangement that grants every wish is perfect, whether or not it's the family's own.
- A couple without children orders "The newlyweds". If a family orders more than one such print,
  each is titled by its couple, with the grandparents' own child first: "Fanta and Karim".
- Where a hidden head rises above the person in front, it's drawn as a dome of hair, or as headwear
  that comes down over the brow. It has no eyes, no skin, and nothing shaped like a forehead.
- In 16 colors, until the shot, nobody's clothes or headwear have the backdrop's color, and neither
  they, the backdrop nor the bench have skin's. So the backdrop is gray there, the bench is yellow,
  and nobody wears red.
- A print takes in headwear and shoulders where it can do so without letting another face in.
- A move is previewed, wishes and all, before it's made. Pressing s in the middle of one makes it.
- The game asks before a shot that leaves a wish ungranted, and before q throws moves away.
- In a window smaller than 80 by 24, only q works, and y, n or Esc to answer it. Its question stays
  through a resize, and can be read whole at 20 by 6. "Take the picture?" waits for the window to
  grow, unless q puts its own question in its place.
- People smile when every wish that names them is granted.
- Families keep coming until the player quits. Nothing is saved.
