# Notes

## Open questions about the spec
- Does a hidden face spoil someone else's print? "Never counts" is taken both ways: a hidden face
  can't fill an order, and it isn't a stranger in another one. A perfect portrait shows every face,
  so this only changes the score of one that's already flawed. To keep a hidden forehead out of a
  print that counts, only hair or headwear is drawn where it would rise above the person in front.
- Is a face that's partly covered hidden? Yes. Anything in front that passes the chin hides it.
- Is part of a face "another face" in a print? Yes, even just the forehead or the chin, and a
  baby's face is as tall as anyone's.
- Should q ask before it throws moves away in a window smaller than 80 by 24? It doesn't: the game
  waits there, says that q quits, and takes no other key. It could take y and n too.
- Should two prints have the same title? About one large family in fifteen orders two of "The
  newlyweds". The list of wishes names each couple, but the cut prints have only their order to
  tell them apart. They could be titled by name, as households are.

## Rules that must always hold
1. Every family that arrives can be given all that it wishes for, in one arrangement.
2. A small print counts exactly when one rectangle holds all the faces that were asked for, and no
   others.
3. A face that's hidden by someone in front never counts.
4. A move exchanges whoever is in two places, and undo reverses it. Moving people never loses
   anyone, never puts two people in one place, and never takes anyone outside the family's columns.
5. There's film for one shot, which takes what's on the screen. It counts once, and as perfect
   exactly when every wish is granted. Once it's taken, nothing changes the picture or its score.
6. The drawing never lies, with or without colors: I can see a face exactly when the game says that
   it shows. A print that counts shows just the faces that were ordered, and one that's refused
   shows why.
7. A family stays, and its answer is a secret, until its shot is taken.

## Other rules that a player would notice
- The rows from the camera back are the mat, the bench, the floor and the step. Anyone may be put in
  any of them, and people only hide those in their own column.
- "Beside" is the next place in the same row. "Right behind" is the same column, one row back.
  "Away from" rules out all eight places around someone.
- Every family wants the grandparents on the bench and the baby on the mat. The baby takes a place
  of its own, and the grandmother always wears a tall headwrap.
- A family arrives with no more than a third of its wishes granted. Smaller ones get fewer columns.
- Any arrangement that grants every wish is perfect, whether or not it's the family's own.
- A print takes in headwear and shoulders where it can do so without letting another face in.
- A move is previewed, wishes and all, before it's made. Pressing s in the middle of one makes it.
- The game asks before a shot that leaves a wish ungranted, and before q throws moves away.
- People smile when every wish that names them is granted.
- Families keep coming until the player quits. Nothing is saved.
