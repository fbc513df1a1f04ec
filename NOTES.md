# Notes

## Open questions
The brief leaves these open. Each has the answer that the app uses today.

- **Which way is "straight"?** Without a twist, as when two sheets lie face up and are taped
  together. So a square's opposite edges make a cylinder when glued straight (a … a⁻¹), and a
  Möbius band when reversed (a … a).
- **Who gets the point for a piece?** The student whose target it matches, whoever closed it.
- **When is "the end"?** When no free edge is left, or when a tutor stops the game. Scoring doesn't
  end it, so a game with several polygons can give several points.
- **Is there one tutor?** There may be several, who share one class. Each can review every game.
- **May a student be promoted while they have a game on?** Yes. As a tutor they can then disable
  their opponent. As an admin they can also invite a second account of their own as a tutor, and
  read the opponent's target with it. The alternative is to refuse until their games are over.
- **May two people have the same name?** Yes, and a student who joins chooses their own. So their
  notes can look like a tutor's, and two rows of the standings can look alike. The alternative is
  to keep names unique, or to show each author's role.
- **May a tutor remove a student's note?** No, even a rude one. The alternative is to let any tutor.
- **Should an unfair game be refused?** No, the form only warns. On a single polygon, one reversed
  gluing by the opponent rules out any two-sided target.
- **May two labels look alike?** Yes, as a Latin A and a Greek Α do, and one may even be invisible.
  Only the very same characters count as a repeat. The alternative is a fixed alphabet.
- **Should practice gluings be kept?** No, they go when the screen is left or reloaded.

## Rules that always hold
### Who may see and do what
- A visitor sees no game and nobody's name.
- A student sees only the games that they play in.
- A tutor sees every game, move by move. An admin is a tutor who also gives out roles.
- Only a tutor sets up a game or stops one, and never one that they play in.
- A student is always told their own target, and the end reveals both.
- Nobody is told their opponent's target before the end, even if they're made a tutor meanwhile.
  The opponent's points are hidden too, since a point would give the target away.
- A new game's polygons allow at least three targets, so that a student's own doesn't tell them the
  other.
- Nobody writes a note as another account, or removes someone else's.

### The game
- Each edge is glued at most once, and never to itself.
- The two students take turns. A turn is one gluing, and nobody can take it for them.
- Every legal move is accepted, and is saved as it was asked for.
- A move is never changed or taken back, and a game is never removed.
- A game's polygons, students and targets never change. The students differ, and so do the targets.
- Nothing is glued once a game is over.
- A point is given only for a connected piece with no free edges that is the student's target, and
  every such piece gives one.
- How the polygons are labeled makes no difference to what a piece is, or to the points.

## Other rules
- A game has 1 to 6 polygons of 2 to 10 edges. The edges have to come to an even number, so that
  they can all be glued.
- A label has 1 to 3 characters, with no spaces or commas. No two edges share one, and `a` isn't `A`.
  In the word under a polygon, one that looks like a power is put in quotes, as in “a⁻¹”.
- A target that can't be made from the polygons is refused.
- A game is refused if all its polygons have two edges. Those make only a sphere or a projective
  plane, so each student would know the other's target. The practice board allows them.
- Only students whose accounts aren't disabled, and who have accepted any invitation, can be given
  a game.
- The student with more points wins, and equal points are a draw. A stopped game shows its targets
  and points, but has no winner, and isn't counted in anyone's record.
- A move that's sent from a screen that hasn't seen the latest move is refused.
- While a game is on, its screen can cover the targets and points. A tutor's starts that way, in case
  it's on a projector.
- Polygons that are being set out, for a game or for practice, outlast Back and a reload. A new
  game's targets don't, so that the next person at the computer can't find them.
- A student sees what a gluing would make before they commit to it, and can look back at any move.
- Notes are left only once a game is over, so that none can give a target away. Its students and
  the tutors can all read and write them. Each person may have 200 on a game, of up to 1,000
  characters each.
