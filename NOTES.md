# Notes

## Open questions about the spec
- Does a hidden face spoil someone else's print? "Never counts" is taken both ways: a hidden face
  can't fill an order, and it isn't a stranger in another one. A perfect portrait shows every face,
  so this only changes the score of one that's already flawed.
- Is a face that's partly covered hidden? Yes. Anything in front that passes the chin hides it.
- Is part of a face "another face" in a print? Yes, even just the forehead or the chin.

## Rules that must always hold
1. Every family that arrives can be given all that it wishes for, in one arrangement.
2. A small print counts exactly when one rectangle holds all the faces that were asked for, and no
   others.
3. A face that's hidden by someone in front never counts.
4. Moving people never loses anyone, and never puts two people in one place.
5. There's film for one shot. Once it's taken, nothing changes the picture or its score.
6. The drawing never lies: I can see a face exactly when the game says that it shows, and a print
   that counts shows just the faces that were ordered.
