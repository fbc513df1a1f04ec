# Glue the Edges

A game for two topology students. A tutor sets out some polygons with labeled edges, and gives each student a secret surface. They take turns to glue two free edges, straight or reversed, and each closed piece is a point for the student whose target it is. The board shows which corners have merged, whether each piece is one-sided, and the sum that names it. With hints, each student sees whether their target is still within reach. Any game can be replayed move by move. Once it's over, the replay shows who should have won and which moves were mistakes, and it can be discussed. A tutor can then start a rematch in one press, with the other student first and targets drawn at random. Any position can be taken to the practice board, and there's a guide too.

    ADMIN_EMAIL=you@example.com ADMIN_PASSWORD=… stet run --watch    # needs Node 22.15 or later

Open http://127.0.0.1:8081 and sign in. The admin is a tutor, and can appoint others under People, once any games that they play in are over. Admins can also demote or disable each other. Invite two students there, or let them create accounts, and press New game. `stet run` prints the mail that it would send.

NOTES.md has the rules, and what was decided where the brief is silent. The topology is in share/, which the server (src/) and the page (site/) both use. Start at share/topology.stet, src/state.stet and src/access.stet. Reach and forecasts are in share/reach.stet and share/review.stet. The page works them out from the targets that it's sent, so no query has them.

## Limits
- A new label can't have a control or default-ignorable character, or equal another in Unicode's composed form (NFC). Labels that merely look alike, such as a Latin A and a Greek Α, are allowed. Saved games keep whatever labels they have. New game and Practice both refuse such a label, and say why.
- A right-to-left label that's copied from the word under a polygon carries invisible characters. So it's refused when it's pasted into a line of labels, and has to be typed again.
- The page doesn't measure a label. So on a crowded board, labels that are far wider than letters, such as three emoji, can still touch.
- A name can't be corrected after joining, even by an admin.
- The standings show tutors the email addresses of students who have the same name, even if only one of them has finished a game. To compare names, any kind of space, tab or line break counts as a space, and other control and default-ignorable characters are left out. Repeated spaces then count as one, those at either end are ignored, and the rest is compared in composed form (NFC). Capitals matter, and letters that merely look alike differ.
- Saved data may have someone who was promoted in the middle of a game. They keep their role, though their own account isn't told the opponent's target, and can't stop that game. But they can disable their opponent, and as an admin they can make another account a tutor. To rule that out, lower their role or stop the game.
- On polygons that make only four targets, such as the Square, a rematch may repeat the earlier game's. Leaving those out would tell each student the other's.
- Turning hints off only stops the page from showing them. They follow from the board and a student's own target, so a student could still work them out.

## What's proved, and what's only tested
Check both with `stet prove --thorough` and `stet test --thorough --scripts`. The proofs hold the code to two files of definitions: share/definitions.stet for the topology, and src/promises.stet for what the server says and accepts.

**Playing**

| Proved | Only tested |
|-|-|
| Each edge is glued at most once, and never to itself. A game is over just when it's stopped or no edge is free | |
| A move is accepted just when the game is on, it's that student's turn, their screen has seen every move, and it joins two different free edges. It's saved as it was asked for, and no other game changes | That it's saved once through crashes and retries, and that calls which overlap act as if they came one at a time |
| Students take turns, and no move is ever changed. A game keeps its polygons, people, targets and Hints switch, and one that's over never changes | |
| Corners merge, and polygons are in one piece, just when a chain of gluings joins them. Each polygon is in exactly one piece, whose corners, edges and free edges are counted rightly. A piece is one-sided just when no turning over of its polygons undoes every twist. Renaming edges changes no piece | The names of surfaces, the count of an open piece's holes, and that turning or reordering polygons changes nothing |
| The server gives a student one point for each piece that has no free edges and matches their target, in one-sidedness and in corners − edges + faces. More points wins, equal points draw, and a stopped game has no winner | That each target has the right one-sidedness and sum, and the totals in the standings |

**Secrets and people**

| Proved | Only tested |
|-|-|
| A student can open and list just the games that they play in, and a tutor every game. No list has a game twice | The list's order, and a game's names and date |
| A player is always told their own target, and their opponent's just when the game is over, whatever their role. A tutor who isn't playing is told both | |
| Until the end, a player is sent the same game and the same list of games whatever their opponent's target is | That nothing else the server says gives it away |
| Nobody's role is raised while they play in a game that's on | Joining, signing in, other changes of role, and that a visitor is refused |
| | That no student is sent anyone else's email address, and that the standings show the addresses of students who share a name |

**Setting up a game or a rematch**

Which targets some polygons can make is only tested, against every ending of eight small boards. These proofs take that answer on trust.

| Proved | Only tested |
|-|-|
| Only a tutor who isn't in a game sets it up or stops it, and any such tutor can stop one that's on | |
| A new game is accepted just when its polygons, students and targets are allowed. It has the polygons, targets and Hints switch that were chosen. Its polygons can make a third target too, so a student's own doesn't tell them the other | |
| A new game's labels have no invisible character, and none is repeated, as Limits explains | That New game and Practice say why they refuse a label, and that an old game with such labels plays on |
| A rematch is accepted just when the game is over, a tutor who didn't play asks, and its polygons and students are still allowed. It has the same polygons, students and Hints switch, with nothing glued and the other student first. No other game, target or note changes | That a lost reply or a double press makes one game and opens it |
| A rematch's two targets differ, and its polygons can make both. Neither is one of the earlier game's, unless leaving those out would leave fewer than three | That they're drawn at random with each deal equally likely, and so that a student's own doesn't tell them the other. Dealing is checked on seven boards, for every earlier pair of targets and every possible draw |

**Notes**

| Proved | Only tested |
|-|-|
| Just those who may see a game can read its notes and, once it's over, add up to 200 each. A note is saved as it was written, and nobody writes or alters one as someone else | That all of a game's notes are listed, in order, with their moves and authors |
| A note is removed only by its author or, if they played in that game, by a tutor who didn't. No other note goes with it | |
| The server says rightly whether a note's author played in that game, and whether its reader may remove it | |

**Reach and forecasts**

| Proved | Only tested |
|-|-|
| | That a target is called out of reach just when no gluings can make another, and which moves lose one |
| A position has a forecast just when its board has at most 20 edges, or at most 12 are free. Its forecast is the same whichever positions were looked at before | That a forecast is what best play gives |
| A better move, if one is given, is legal and keeps the forecast. That holds because each is checked before it's shown | Which moves are mistakes, that each has a better move, and that it's the first in order |

**Where the proofs stop.** They trust Stet's store and sign-in. They don't cover a call that crashes, so tests play random games through the whole server, including the largest allowed. Nor can they show that the definitions are the textbook's. For that, share/cut_and_paste.tests works out each piece another way, which never merges a corner. The two agree on every position of seven boards with eight edges, and after each move of random games of all sizes. The 1,680 ways to close an octagon also match the published counts.

**How reach and forecasts are tested.** Both look only at each open piece's surface and the lengths of its rims (share/shapes.stet). What a gluing can do to those is compared with the proved topology, late in random games. Reach is a formula. It's compared with every ending of every position of seven boards with eight edges, and with the gluings that can come next at every position of every board of up to 14 edges, and throughout random games of all sizes. In random games, forecasts are compared with a search that's never cut short. Over the last four moves, they, the mistakes and the better moves are compared with trying every gluing on the board itself.

**Checked as it runs.** Every change is checked for the rule that only a tutor sets someone else's name. The limits on a label, a polygon's edges, a note and a name are checked as a request is read.

**What the page shows is only tested.** That includes its buttons and badges, the points on its scoreboard, who is shown hints and forecasts, and that covering the secrets hides them. Its tests play whole games in several tabs, with lost replies and restarts, and read back the corners, arrows, sums, scores and tables. They also measure, in Chromium, that each ready-made board fits at 1280 by 800. The sketches of surfaces were only looked at.

**Names, labels and unfinished notes are only tested too.** A tour of the places that show a name or a label (src/helpers/tour.tests) checks that nothing runs off a screen 1280 or 390 wide, that accents don't pile up, and that the page's own words keep their order. That order is worked out by a small model of how browsers mix directions, and was only looked at in Chromium. Other tests check that a note which hasn't been added outlasts each control above the board, and isn't shown to the next person who signs in.

## Stet's parts
The page uses the starter's look, data_table, combobox, dialog, tooltips, shortcuts, relative_time, avatar and icons. It leaves out:
- zoomable, since the polygons wrap to fit the screen, and a press on one has to pick an edge;
- sortable, since the polygons' order makes no difference to a game;
- panes, tabs and menus, since a board, its pieces and its few buttons are meant to be seen together;
- toasts, since each action's result shows where it was made, and Stet's own notice gives a refusal.

## Putting it online
Stet's pages are experimental. A tutor's first screen loads every game, which suits a class or a department, and has been tried with 1,000. At 10,000 the reply is at least 7 MB for the largest boards, and is asked for again as people move. The slowest review that was found takes about 0.3 s in Chromium.

A release from before hints can't open data that this one has saved, so take a backup before you upgrade.

For a hosting service, run `stet release --verify --target x86_64-linux-gnu` and then `stet deploy docker`, which adds a Dockerfile and out/backup. Ship everything in out/, and give it these settings. `stet doc DEPLOY BACKUPS` has the rest.
- HOST=0.0.0.0 serves other machines, and PORT is 8080 by default. HOSTS lists the names that people call it by, separated by commas, such as notes.example.com or a router's nas.lan or nas.fritz.box. The server refuses any other, apart from an address or a local name such as localhost.
- STET_BEHIND_PROXY=https says that a proxy in front of it handles TLS. With no proxy, as on a local network, set it to `none`. Passwords and cookies then travel unencrypted.
- DATA is the folder that it saves in, which has to be on a disk that lasts. After the first start, set DATA_THERE=1, so that it won't start empty if that disk is missing. Back it up with `out/backup --from FOLDER --to NEW_FOLDER`, and never with cp.
- ADMIN_EMAIL and ADMIN_PASSWORD add an admin. Use an address that's yours, since its mail can reset the password. If no admin can sign in, a new address adds another.
- SMTP is the mail relay's HOST:PORT, and SMTP_LOGIN is user:password@HOST if it needs a login. MAIL_FROM is the sender's address, and SITE_URL is where a mail's links lead. Without them nobody can join or be invited. On your own machine, SMTP=log prints the mail instead.
