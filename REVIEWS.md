# Reviews

## 2027-01-08, at e90453e
One small bug, and four things for the owner to decide. No wrong score or leaked target was found in
a game that today's server sets up.

### Bug: Rematch throws away a note that's being written
- **Input.** Tess, a tutor, opens a finished game on Three squares at move 2. She types "Bo,
  reversing c and d here would have held the draw." under Notes, and doesn't add it yet. She presses
  Rematch, and then the browser's Back.
- **Right answer.** Her text is still in the box, or else she's warned or shown it before it goes.
  She didn't cancel it, and it does come back if she leaves by "Set these again", "Practice from
  here" or "Games", or reloads.
- **What it did.** The box is empty, with no notice on either screen, and a reload doesn't bring the
  text back. Saved notes are unharmed. Seen three times out of three, in Chromium on the built server.

### For the owner to decide
README.md or NOTES.md names each of these gaps, so none is counted as a bug.
1. **Most rematches on the Square repeat a target,** though the ticket says to leave both out. After
   torus against Klein bottle, 497 of 600 rematches had one of those again, and 247 gave a student
   their own target again. Leaving both out would tell each student the other's, so the other choice
   is to refuse. This is the open question in NOTES.md.
2. **Nobody can remove the note of a tutor who has been made a student.** Uma left a note on Ann and
   Bo's game, and was demoted. She, another tutor and the admin were all refused, so an offensive
   note would stay for both students to read. The admin would have to make her a tutor again, and
   she would have to remove it.
3. **A player whom older data shows as an admin can still learn their opponent's target.** Ann made a
   second account a tutor, and it was sent Bo's target in the middle of their game. She could also
   disable Bo. Today's server refuses the promotion that leads to this.
4. **Labels that look alike are accepted.** A square can have a Latin A, a Greek Α and a Cyrillic А,
   which a student can't tell apart in its word or in the list of moves.

### Tried, and found right
- **The topology, on the page.** 176 random games on 1 to 6 polygons were replayed in Chromium, and
  compared with a separate model that tries every gluing. Sums, sidedness, points and forecasts agreed
  at all 1,537 positions, as did 262 mistakes and their better moves. Reach and lost targets agreed on
  boards of up to 20 edges, and on larger ones once at most 14 were free. The standings added up.
- **Rematches.** 600 each of the Square, Four triangles and the Octagon gave just the allowed deals,
  about evenly. A double click, a second press on a slow line, 16 overlapping copies of one request
  and a lost reply followed by a crash each made one game. Its secrets started covered, even after
  Back and Forward. A visitor, a player, another student, a game that's on and a disabled student
  were each refused.
- **The server.** Three moves at once, impossible edges, notes at and over their length limit, inviting
  or removing someone who has joined, promoting a player, and ADMIN_EMAIL set to a player's address.
  After a kill, all 2,020 games came back unchanged.
- **The page.** One student in two tabs, hints off, Back and reload in New game, bad addresses, and
  six decagons. Labels such as `&`, `%2C`, `<b>`, `א` and emoji came through "Practice from here" and
  "Set these again" unchanged.
