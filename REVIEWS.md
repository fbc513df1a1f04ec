# Reviews

## 2027-01-08, at e90453e
One small bug, and four things for the owner to decide. No wrong score or leaked target was found in
a game that today's server sets up.

### Bug: Rematch throws away a note that's being written
- **Input.** Tess, a tutor, opens a finished game on Three squares at move 2. She types "Bo,
  reversing c and d here would have held the draw." under Notes, and doesn't add it yet. She presses
  Rematch, and then the browser's Back.
- **Right answer.** Her text is still in the box, or else she's warned or shown it before it goes.
  She didn't cancel it, and it does come back if she leaves by "Set these again", "Practice from
  here" or "Games", or reloads.
- **What it did.** The box is empty, with no notice on either screen, and a reload doesn't bring the
  text back. Saved notes are unharmed. Seen three times out of three, in Chromium on the built server.

### For the owner to decide
README.md or NOTES.md names each of these gaps, so none is counted as a bug.
1. **Most rematches on the Square repeat a target,** though the ticket says to leave both out. After
   torus against Klein bottle, 497 of 600 rematches had one of those again, and 247 gave a student
   their own target again. Leaving both out would tell each student the other's, so the other choice
   is to refuse. This is the open question in NOTES.md.
2. **Nobody can remove the note of a tutor who has been made a student.** Uma left a note on Ann and
   Bo's game, and was demoted. She, another tutor and the admin were all refused, so an offensive
   note would stay for both students to read. The admin would have to make her a tutor again, and
   she would have to remove it.
3. **A player whom older data shows as an admin can still learn their opponent's target.** Ann made a
   second account a tutor, and it was sent Bo's target in the middle of their game. She could also
   disable Bo. Today's server refuses the promotion that leads to this.
4. **Labels that look alike are accepted.** A square can have a Latin A, a Greek Α and a Cyrillic А,
   which a student can't tell apart in its word or in the list of moves.

### Tried, and found right
- **The topology, on the page.** 176 random games on 1 to 6 polygons were replayed in Chromium, and
  compared with a separate model that tries every gluing. Sums, sidedness, points and forecasts agreed
  at all 1,537 positions, as did 262 mistakes and their better moves. Reach and lost targets agreed on
  boards of up to 20 edges, and on larger ones once at most 14 were free. The standings added up.
- **Rematches.** 600 each of the Square, Four triangles and the Octagon gave just the allowed deals,
  about evenly. A double click, a second press on a slow line, 16 overlapping copies of one request
  and a lost reply followed by a crash each made one game. Its secrets started covered, even after
  Back and Forward. A visitor, a player, another student, a game that's on and a disabled student
  were each refused.
- **The server.** Three moves at once, impossible edges, notes at and over their length limit, inviting
  or removing someone who has joined, promoting a player, and ADMIN_EMAIL set to a player's address.
  After a kill, all 2,020 games came back unchanged.
- **The page.** One student in two tabs, hints off, Back and reload in New game, bad addresses, and
  six decagons. Labels such as `&`, `%2C`, `<b>`, `א` and emoji came through "Practice from here" and
  "Set these again" unchanged.

## 2027-01-08, at f8075e5
A second review, of what the one above didn't try. Three small bugs, all in how the page draws names
and labels, and all seen in Chromium on the built server. No wrong score, leaked target or loss of
saved data was found. The code is the same as above, so that review's bug is still open.

### Bug: an ordinary full name breaks the list of moves
- **Input.** On Three squares, Alexandra Richardson has the sphere and Bo the torus. They glue a to
  b, e to f, c to d, i to j, g to h and k to l, all straight. A tutor opens the finished game.
- **Right answer.** Each move's number, words and "Point for Alexandra Richardson" can be read, and
  stay in that move's own row. A name may have 100 characters, and this has 20.
- **What it did.** Each move that scores spills out on both sides. At 1280 by 800, move 6 is drawn
  over the end of move 5's badge, and move 4's number over move 3's. On a phone 390 wide, the numbers
  3, 5 and 6 are off the left of the screen, and the badges run off the right. "Emma Johnson" already
  pushes those rows out of line, and longer names are worse.

### Bug: a student's name can turn other people's text backwards
- **Input.** A student creates an account, and pastes "Cy" followed by U+202E (right-to-left
  override) as their name. They're set a game on the Square against Ann, glue a to c straight, and win.
- **Right answer.** Either the name is refused, or Ann reads "Move 1: Cy glued a to c, straight.
  Merges corners 1 = 4 and 2 = 3." One student shouldn't be able to garble what another is told.
- **What it did.** Ann reads "Move 1: Cy.3 = 2 dna 4 = 1 srenroc segreM .thgiarts ,c ot a deulg", and
  the list of moves is backwards too. The tutor's past games say "CynnA sv" and "Cynow". Nobody can
  change a name, so it stays that way. A plain Arabic name does a little of this: with edges labeled
  1 to 4, "NAME: 1 to 3, straight" is drawn as "1 :NAME to 3, straight".

### Bug: right-to-left labels put a polygon's word out of order
- **Input.** A square is labeled a, alef (U+05D0), bet (U+05D1) and d, and alef is glued to d, straight.
- **Right answer.** Its word follows the edges clockwise: a, alef, bet, alef⁻¹. The labels were
  accepted, and the picture has them in that order.
- **What it did.** From left to right it shows a, ¹⁻alef, bet, alef. A square labeled 1, 2, gimel and
  dalet shows 1, 2, dalet, gimel. The pieces are named rightly. Few tutors will mix scripts like this.

### For the owner to decide
1. **Namesakes get no address if one name ends in a space,** as a phone's keyboard may leave it.
   "Ann Lee" and "Ann Lee " had two rows in the standings that looked the same, with no address on
   either. NOTES.md promises one only for "the very same name".
2. **Nobody can correct a name once its owner has joined,** not even an admin. Inviting them again is
   refused. So a misspelt or offensive name stays in their games and in the standings.

### Tried, and found right
- **What the board says.** 120 random games on 1 to 6 polygons were compared with a separate model at
  all 1,397 positions: the names of open and closed pieces, their holes, corner numbers, arrows, words,
  and what each move is said to have done.
- **A real upgrade.** Games and a note saved by a build of 2e87513 came through unchanged, and a tab
  left open on that release could still move. The old build refuses data that has a game with hints.
- **Size.** With 10,000 finished games on six decagons, the tutor's list was 20 MB before compression.
  On one machine it opened in 2 s and ran 2 s behind the moves. A game with 800 notes of full length
  opened in 1 s. The slowest of 616 opening forecasts, over all 88 boards of 20 edges, took 0.1 s.
- **Accounts.** Back after signing out, a tutor demoted while showing secrets, and a second person
  signing in over a half-written note each showed nothing private. A tutor can't take over or withdraw
  an admin's invitation, and an invited address can't join another way.
- **The page.** Double clicks in People and Practice, Back with "Stop it" open, a move made offline in
  a game that's then stopped, a student disabled while New game is open, arrow keys, and where a press
  on each edge lands at a phone's width. Notes keep their order through a restart. A half-written note
  outlasts a closed tab, though it comes back only at the address of the move where it was left.
