# Notes

## Open questions
None.

## Rules that always hold
### Who sees and does what
- A visitor sees no game and nobody's name. A student sees only the games that they play in, and is
  sent nobody else's email address.
- The tutors share one class, so each sees every game, move by move. An admin is a tutor who also
  gives out roles, and can demote or disable any other admin.
- Only a tutor who doesn't play in a game sets it up, stops it or starts its rematch.

### Secret targets
- A player is always told their own target, and the end reveals both. Until then, whatever their
  role, nothing that they're sent or shown depends on their opponent's. So they get no forecast or
  mistake, and don't see the opponent's points.
- A student's own target doesn't tell them the other, since every new game or rematch has at least
  three to choose from.
- Nobody's role rises while they play in a game that's on, even if it has no move yet or their
  account is disabled.

### The game
- The two students take turns. A turn is one gluing, and nobody can take it for them.
- Each edge is glued at most once, and never to itself. Nothing is glued once a game is over.
- Every legal move is accepted and saved as it was asked for, and is never changed or taken back.
- A game is never removed, and its polygons, students, targets and Hints switch never change. The
  students differ, and so do the targets.
- A student gets a point for each connected piece with no free edges that is their target, whoever
  closed it and however its polygons are labeled, and for nothing else.
- A rematch has the earlier game's polygons, students and Hints switch, with nothing glued and the
  other student first. It never changes the earlier game or its notes.
- A target is called out of reach exactly when no further gluings, by anyone, can close one more
  piece that is that target.
- A better move is always legal, and keeps the forecast.

### Notes on a game
- A note is added only once its game is over, so that none can give a target away.
- Nobody writes or alters a note as someone else, or is shown one that its author hasn't added yet.
- A note is removed only by its author, while they can still see the game, or, if its author played
  in that game, by a tutor who didn't. So the note of a tutor who has been made a student stays.

### Names and labels
- Every saved name, label, game and note still opens, unchanged.
- No name or label covers, hides or reorders the text around it, except that very wide labels may
  touch on a crowded board.
- Whatever the script, a polygon's word follows its edges clockwise from left to right. Each ⁻¹ is on
  the right of its label, and so is a glued edge's partner.

## Other rules
### Setting up
- A game has 1 to 6 polygons of 2 to 10 edges. The edges have to come to an even number, so that
  they can all be glued.
- A label has 1 to 3 characters, with no spaces or commas, and `a` isn't `A`. In a typed line, a tab
  or any kind of space separates labels.
- A game is refused if its polygons can't make one of its targets. It's also refused if they all have
  two edges, since those make only two targets, though Practice allows them.
- Only students whose accounts aren't disabled, and who have accepted any invitation, can be given
  a game.
- An unfair game isn't refused. New game shows the opening forecast once the polygons and both
  targets are allowed.
- Polygons that are being set out, for a game or for practice, outlast Back and a reload. A new
  game's targets don't, so that the next person at the computer can't find them.
- An admin who tries to promote a player is told that their games must finish or be stopped first.

### Playing
- Straight means no twist, as when two sheets lie face up and are taped together. So a square's
  opposite edges make a cylinder when glued straight (a … a⁻¹), and a Möbius band when reversed
  (a … a).
- A student sees what a gluing would make before they commit to it, and can look back at any move.
- A move that's sent from a screen that hasn't seen the latest move is refused.
- A game ends when no edge is free, or when a tutor stops it. Scoring doesn't end it.
- The student with more points wins, and equal points are a draw. A stopped game shows its targets
  and points, but has no winner, and isn't counted in anyone's record.
- While a game is on, its screen can cover the targets, points, reach, warnings, forecasts and marks.
  A tutor's starts that way, in case it's on a projector.

### Reach and forecasts
- The scoreboard gives the points at the position shown and, while an edge is free there, whether
  each target is within reach. A preview doesn't change it.
- A move loses a target if it was within reach before, isn't after, and that move didn't score it.
  The list of moves marks each such move, and says whose target it was.
- Hints are on unless the tutor turns them off in New game, and both students see which. With them, a
  player sees their own target's reach and marks during play, and is warned if the edges and twist
  that they've chosen would lose it, which stays allowed. Games saved before there were hints have none.
- A position's forecast is a win for one student or a draw: the result if both knew both targets and
  played their best, counting the points already scored. A board of up to 20 edges always has one. A
  larger board has one once at most 12 edges are free, and until then says "Too early to tell".
- A move is a mistake if there's a forecast before it, and the one after is worse for the mover.
  Winning by less is no mistake. Its better move is the first gluing that keeps the forecast, by first
  edge and then second in the order set out, with straight before reversed.
- Once a game is over, even if it was stopped, everyone who may see it gets forecasts, mistakes and
  both targets' reach. A tutor who isn't playing gets them at any time, hints or not.

### Rematches
- A game that's over, even if it was stopped, can have any number of rematches. Each is set by the
  tutor who asked, and is a game like any other. A lost reply or a double press makes only one.
- Its targets are drawn at random from those that the polygons can make, with each deal equally
  likely, whatever its forecast. The two of the game that it follows are left out, unless fewer than
  three would be left.
- One that New game would refuse is refused with the same reason, and the tutor stays on the earlier
  game.

### Practice
- "Practice from here" opens Practice at the position shown, and "Try it" with a better move made in
  place of its mistake. Undo goes back through the game's moves too. The link has no names or targets.
- Gluings made in Practice aren't kept, so a reload returns to the position that was opened. A link
  with impossible gluings says so, and shows the bare polygons. Changing a polygon or a label clears
  the gluings.
- An old game whose labels Practice would refuse opens there with its edges relabeled a, b, c and so on.

### Writing notes
- A game's students and the tutors can all read and write its notes. Each person may have 200 on it
  at a time, of up to 1,000 characters each. Removing one has to be confirmed.
- Since names may repeat, each note has a badge that stands apart from its author's name and its text.
  It says "Student" if the author played in that game, and otherwise "Tutor", whatever their role is
  today.
- A note that hasn't been added stays in its game's box on that device, through a rematch, a link or
  a reload, until its author adds it, discards it or signs out. It may go when their session ends.

### How names and labels are drawn
- A name has up to 100 characters. A long one wraps wherever it's shown, except in the top bar, where
  it's cut short with "…".
- A name is drawn without its control characters and direction marks, and so is an old game's label.
  Each runs the way that its first letter does, so an Arabic or Hebrew one reads from right to left.
  A line that labels are typed into is left as the browser draws it.
- At most three accents are drawn on one letter, except in the scoreboard, which clips them. A name or
  a label that begins with an accent is drawn with ◌ under it.
- In the word under a polygon, a label that looks like a power is put in quotes, as in “a⁻¹”.
