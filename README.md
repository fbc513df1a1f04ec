# Glue the Edges

This is a web app for a topology class. A tutor sets out some polygons, and gives two students a secret surface each, such as a sphere or a torus. The students take turns to glue two free edges, and each closed piece is a point for the student whose target it is. Afterward, they and the tutor can go through the game move by move, and see where it was won or lost.

## Running it
You need Stet, and Node 22.15 or later. In this folder, run:

    ADMIN_EMAIL=you@example.com ADMIN_PASSWORD=glue-the-edges stet run

Open http://127.0.0.1:8080, and sign in with that address and password. You're the admin, which is a tutor who can also appoint others. The app saves what you do in data/, and prints its mail in the terminal instead of sending it. That password is only for trying it on your own machine.

## A first game
1. **Invite two students.** Under People, invite Ann at ann@example.com and Bo at bo@example.com. Each is listed as "student, invited", and the terminal prints a link for each.
2. **Sign them in.** Open each link in a browser or a browser profile of its own, choose a password, and sign in with it. With just one browser, sign out and in as each person's turn comes.
3. **Set the game.** Under Games, press New game and then Square. Have Ann move first with the torus, and Bo second with the Klein bottle. The form says "Forecast: A draw", which is what best play would give. Press "Start the game".
4. **Move as Ann.** She opens the game marked "Your turn", and sees her own target, but only "Secret target" for Bo. She picks edges a and c, and is offered a cylinder if she glues them straight, or a Möbius band if reversed. She leaves it at Straight, and presses "Glue a to c". The four corners are now two, and the piece reads "2 corners − 3 edges + 1 face = 0".
5. **Move as Bo.** He picks b and d. Straight makes a torus, and since hints are on, he's warned that it would put his target out of reach. He glues them straight anyway. No edge is free, so the game ends and shows both targets. Ann sees "You won", and Bo sees "Ann won".
6. **Review it.** On your own screen, step through the moves with the arrows under the board. The forecast goes from "A draw" to "Bo wins" to "Ann wins", so both moves are marked "Mistake". Bo's says "Better: b to d, reversed", and "Try it" opens that move in Practice. You can leave a note on any move, or press Rematch to have them play again with Bo first.

Students can also create their own accounts. The app's Guide explains the game, and Practice is a board for trying gluings alone. NOTES.md has the rest of the rules.

## Limits
- A name can't be corrected after joining, even by an admin.
- Names may repeat, so the standings show tutors the email addresses of students who have the same name, even if only one of them has finished a game. To compare names, any kind of space, tab or line break counts as a space, and other invisible characters are left out. Repeated spaces then count as one, those at either end are ignored, and the rest is compared in Unicode's composed form (NFC). Capitals matter, and letters that merely look alike differ.
- New game and Practice refuse a label that has an invisible character, which means a control character or one that Unicode calls default-ignorable. They also refuse two labels that are equal in composed form. Labels that merely look alike, such as a Latin A and a Greek Α, are allowed. Saved games play on with whatever labels they have.
- A right-to-left label that's copied from the word under a polygon carries invisible characters. So it's refused when it's pasted into a line of labels, and has to be typed again.
- The page doesn't measure a label. So on a crowded board, very wide labels, such as three emoji, may touch.
- On polygons that make only four targets, such as the Square, a rematch may repeat the earlier game's. Leaving those out would tell each student the other's.
- Turning hints off only stops the page from showing them. They follow from the board and a student's own target, so a student could still work them out.
- Data from an older release may have someone who was promoted in the middle of a game. They keep their role, though their own account isn't told the opponent's target, and can't stop that game. But they can disable their opponent, and as an admin they can make another account a tutor. To rule that out, lower their role or stop the game.

## What's proved, and what's only tested
Check both with `stet prove --thorough` and `stet test --thorough --scripts`. The proofs hold the code to the definitions in share/definitions.stet and src/promises.stet. They trust Stet's store and sign-in, and say nothing about a call that crashes.

### Proved
- **Moves.** A move is accepted just when the game is on, it's that student's turn, their screen has seen every move, and it joins two different free edges. It's saved as it was asked for and never changes, and no edge is glued twice. A game ends just when it's stopped or no edge is free.
- **Pieces.** Corners merge, and polygons are in one piece, just when a chain of gluings joins them. Each piece's corners, edges, free edges and one-sidedness are right, whatever the labels.
- **Points.** The server gives a student one point for each closed piece that matches their target in one-sidedness and in corners − edges + faces. More points wins, equal points draw, and a stopped game has no winner.
- **Secrets.** A student can open and list just their own games, and a tutor every game. A player is always told their own target. Until the end, they're sent the same game and list of games whatever their opponent's target is, and their role can't be raised.
- **Setting up.** Only a tutor who isn't playing sets up a game, stops it or starts its rematch. A game has the polygons, students, targets and Hints switch that were chosen, and keeps them. A new one has no invisible or repeated label, and its polygons can make both targets and a third.
- **Rematches.** A rematch has the same polygons, students and Hints switch, with the other student first, and changes no other game. It leaves out the earlier targets, unless fewer than three would be left.
- **Notes.** Just those who may see a game can read its notes and, once it's over, add up to 200 each. Nobody writes or alters a note as someone else. A note is removed only by its author or, if they played, by a tutor who didn't.
- **Forecasts.** A position has a forecast just when its board has at most 20 edges, or at most 12 are free. It doesn't depend on which positions were looked at before.

### Checked on every call
A better move is checked to be legal and to keep the forecast before it's shown. Every change is checked for the rule that only a tutor sets someone else's name. The limits on a label, a polygon, a note and a name are checked as a request is read.

### Only tested
- **That the definitions are the textbook's.** A second method, in share/cut_and_paste.tests, finds the same pieces at every position of seven small boards, and in random games of all sizes. The surfaces' names, their holes and each target's own numbers are only tested too.
- **Which targets some polygons can make.** The answer is compared with every ending of eight small boards, and the proofs about setting up and rematches take it on trust.
- **Reach, forecasts and mistakes.** Reach is compared with every ending of seven small boards, and with the next moves on larger ones. Forecasts, mistakes and better moves are compared with trying every gluing over the last four moves of random games.
- **Dealing.** Tests show that each deal of a rematch's targets is equally likely, so that a student's own doesn't tell them the other.
- **The rest of the server.** Tests cover accounts, the order and completeness of a game's notes, and calls that crash, repeat or overlap. They also check that no other reply tells a student their opponent's target, or anyone else's email address.
- **Everything that the page shows.** Tests play whole games in several tabs, and read back the boards, scores, hints, standings and unfinished notes. They measure in Chromium that the ready-made boards fit a laptop, and that long names fit a phone. The order of mixed scripts is tested against a small model of a browser. The sketches of surfaces were only looked at.

## The code
The server is in src/, the page is in site/, and the topology that both use is in share/. Start at share/topology.stet, src/state.stet and src/access.stet. AGENTS.md says what to watch for when you change them. While you do, add `--watch` to the command above, and open http://127.0.0.1:8081 to see each edit at once.

## Stet's parts
The page uses the starter's look, data_table, combobox, dialog, tooltips, shortcuts, relative_time, avatar and icons. It leaves out:
- zoomable, since the polygons wrap to fit the screen, and a press on one has to pick an edge;
- sortable, since the polygons' order makes no difference to a game;
- panes, tabs and menus, since a board, its pieces and its few buttons are meant to be seen together;
- toasts, since each action's result shows where it was made, and Stet's own notice gives a refusal.

## Putting it online
Stet's pages are experimental. A tutor's first screen loads every game, which suits a class or a department, and has been tried with 1,000. At 10,000 the reply is at least 7 MB for the largest boards, and is asked for again as people move. The slowest review that was found takes about 0.3 s in Chromium.

A release from before hints can't open data that this one has saved, so take a backup before you upgrade.

For a hosting service, run `stet release --verify --target x86_64-linux-gnu` and then `stet deploy docker`, which adds a Dockerfile and out/backup. Ship everything in out/, and give it these settings. `stet doc DEPLOY BACKUPS` has the rest.
- HOST=0.0.0.0 serves other machines, and PORT is 8080 by default. HOSTS lists the names that people call it by, separated by commas, such as notes.example.com or a router's nas.lan or nas.fritz.box. The server refuses any other, apart from an address or a local name such as localhost.
- STET_BEHIND_PROXY=https says that a proxy in front of it handles TLS. With no proxy, as on a local network, set it to `none`. Passwords and cookies then travel unencrypted.
- DATA is the folder that it saves in, which has to be on a disk that lasts. After the first start, set DATA_THERE=1, so that it won't start empty if that disk is missing. Back it up with `out/backup --from FOLDER --to NEW_FOLDER`, and never with cp.
- ADMIN_EMAIL and ADMIN_PASSWORD add an admin. Use an address that's yours, since its mail can reset the password. If no admin can sign in, a new address adds another.
- SMTP is the mail relay's HOST:PORT, and SMTP_LOGIN is user:password@HOST if it needs a login. MAIL_FROM is the sender's address, and SITE_URL is where a mail's links lead. Without them nobody can join or be invited. On your own machine, SMTP=log prints the mail instead.
