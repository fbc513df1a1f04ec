# Notes

## Open questions
None.

## Rules that always hold
### Who may see and do what
- A visitor sees no game and nobody's name.
- A student sees only the games that they play in.
- No student is sent anyone else's email address.
- The tutors share one class, so each sees every game, move by move. An admin is a tutor who also
  gives out roles.
- Only a tutor sets up a game or stops one, and never one that they play in.
- A student is always told their own target, and the end reveals both.
- Nobody is told their opponent's target before the end, whatever their role. The opponent's points
  are hidden too, since a point would give the target away.
- Until the end, nothing that a player is sent or shown depends on their opponent's target. So until
  then no player gets a forecast or a mistake, whatever their role.
- Nobody's role rises while they play in a game that's on, even one with no move yet, and even if
  their account is disabled.
- A new game's polygons allow at least three targets, so that a student's own doesn't tell them the
  other. For the same reason, a rematch draws from at least three.
- Nobody writes or alters a note as someone else.
- A note that someone hasn't added yet is never shown to anyone else.
- A note is removed only by its author or, if its author played in that game, by a tutor who didn't.
- Every saved name, label, game and note still opens, unchanged.

### The game
- Each edge is glued at most once, and never to itself.
- The two students take turns. A turn is one gluing, and nobody can take it for them.
- Every legal move is accepted, and is saved as it was asked for.
- A move is never changed or taken back, and a game is never removed.
- A game's polygons, students, targets and Hints switch never change. The students differ, and so do
  the targets.
- Nothing is glued once a game is over.
- A point is given only for a connected piece with no free edges that is the student's target, and
  every such piece gives one.
- How the polygons are labeled makes no difference to what a piece is, or to the points.

### Names and labels
- No name or label covers, hides or reorders the text around it.
- Whatever the script, a polygon's word follows its edges clockwise from left to right. Each ⁻¹ is on
  the right of its label, and so is a glued edge's partner.

### Rematches
- A rematch has the earlier game's polygons, students and Hints switch, and the other student moves
  first.
- Starting a rematch never changes the earlier game or its notes.

### Reach and forecasts
- A target is called out of reach exactly when no further gluings, by anyone, can close one more
  piece that is that target.
- A better move is always legal, and keeps the forecast.

## Other rules
- Straight means no twist, as when two sheets lie face up and are taped together. So a square's
  opposite edges make a cylinder when glued straight (a … a⁻¹), and a Möbius band when reversed
  (a … a).
- A piece scores for the student whose target it is, whoever closed it.
- A game ends when no edge is free, or when a tutor stops it. Scoring doesn't end it, so a game with
  several polygons can give several points.
- A game has 1 to 6 polygons of 2 to 10 edges. The edges have to come to an even number, so that
  they can all be glued.
- A label has 1 to 3 characters, with no spaces or commas. No two edges share one, and `a` isn't `A`.
  In the word under a polygon, one that looks like a power is put in quotes, as in “a⁻¹”.
- In a new game and in Practice, a label is refused if it has a control character or one that
  Unicode calls default-ignorable, and the reason is that it has an invisible character. Two labels
  that are equal in composed form (NFC) are a repeat. Saved games play on, whatever their labels.
- In a typed line, any kind of space separates labels, and so does a tab.
- A target that can't be made from the polygons is refused.
- A game is refused if all its polygons have two edges. Those make only a sphere or a projective
  plane, so each student would know the other's target. The practice board allows them.
- An unfair game isn't refused. New game shows the opening forecast once the polygons and both
  targets are allowed.
- Only students whose accounts aren't disabled, and who have accepted any invitation, can be given
  a game.
- Once a game is over, even if it was stopped, any tutor who didn't play in it can start a rematch,
  as often as they like. It's set by that tutor, has nothing glued, and is a game like any other.
- A rematch's targets are drawn at random from those that the polygons can make, leaving out both of
  the earlier game's unless fewer than three would be left. So on polygons that make only four, it
  draws from all four. Games before that one don't count. Each way of dealing two different targets is
  equally likely, whatever its forecast.
- A rematch that New game would refuse is refused with the same reason, and the tutor stays on the
  earlier game. A lost reply or a double press makes only one.
- An admin who tries to promote a player is told that their games must finish or be stopped first.
  Someone whom saved data shows as already promoted mid-game keeps their role.
- The student with more points wins, and equal points are a draw. A stopped game shows its targets
  and points, but has no winner, and isn't counted in anyone's record.
- A move that's sent from a screen that hasn't seen the latest move is refused.
- While a game is on, its screen can cover the targets, points, reach, warnings, forecasts and marks.
  A tutor's starts that way, in case it's on a projector.
- The scoreboard gives the points at the position shown and, while an edge is free there, whether
  each target is within reach.
- A move loses a target if it was within reach before, isn't after, and that move didn't score it.
  The list of moves marks each such move, and says whose target it was.
- Hints are on unless the tutor turns them off in New game, and both students see which. With them, a
  player sees their own target's reach and marks during play, and the preview warns of a gluing that
  would lose it, which stays allowed. Games saved before there were hints have none.
- The warning is for the twist that's chosen. The scoreboard doesn't change until the move is made.
- A position's forecast is a win for one student or a draw: the result if both knew both targets and
  played their best, counting the points already scored. A board of up to 20 edges always has one. A
  larger board has one once at most 12 edges are free, and until then says "Too early to tell".
- A move is a mistake if there's a forecast before it, and the one after is worse for the mover.
  Winning by less is no mistake. Its better move is the first gluing that keeps the forecast, by first
  edge and then second in the order set out, with straight before reversed.
- Once a game is over, even if it was stopped, everyone who may see it gets forecasts, mistakes and
  both targets' reach. A tutor who isn't playing gets them at any time, hints or not.
- Polygons that are being set out, for a game or for practice, outlast Back and a reload. A new
  game's targets don't, so that the next person at the computer can't find them.
- "Practice from here" opens Practice at the position shown, and "Try it" with a better move made in
  place of its mistake. Undo goes back through the game's moves too. The link has no names or targets.
- Gluings made in Practice aren't kept, so a reload returns to the position that was opened. A link
  with impossible gluings says so, and shows the bare polygons. Changing the polygons clears the
  gluings, and so does changing a label.
- An old game whose labels Practice would refuse opens there with its edges relabeled a, b, c and so on.
- A student sees what a gluing would make before they commit to it, and can look back at any move.
- Notes are left only once a game is over, so that none can give a target away. Its students and
  the tutors can all read and write them. Each person may have 200 on a game, of up to 1,000
  characters each. A note that's been removed doesn't count, and removing one has to be confirmed.
- A note that hasn't been added stays in its game's box on that device, through a rematch, a link or
  a reload, until its author adds it, discards it or signs out. It may go when their session ends.
- Authors can remove their own notes for as long as they can see the game. So a tutor who's been made
  a student can't, and nor can anyone else.
- A long name wraps wherever it's shown, except in the top bar, where it's cut short with "…".
- A name is drawn without its control characters and direction marks, and so is an old game's label.
  Each runs the way that its first letter does, so an Arabic or Hebrew one reads from right to left.
  A line that labels are typed into is left as the browser draws it.
- At most three accents are drawn on one letter, except in the scoreboard, which clips them. A name or
  a label that begins with an accent is drawn with ◌ under it.
- Names may repeat. So each note has a badge, apart from its author's name and its text. It says
  "Student" if the author played in that game, and otherwise "Tutor", whatever their role is today.
- In the tutors' standings, students who have the same name, as README.md explains, are each shown
  with their email address. That's so even if the other has no finished game, and so no row.
