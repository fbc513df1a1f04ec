# Glue the Edges

A game for two topology students. A tutor sets out some polygons with labeled edges, and gives each student a secret surface. They take turns to glue two free edges, straight or reversed, and each closed piece is a point for the student whose target it is. The board shows which corners have merged, whether each piece is one-sided, and the sum that names it. Any game can be replayed move by move, and discussed once it's over. There's a practice board and a guide too.

    ADMIN_EMAIL=you@example.com ADMIN_PASSWORD=… stet run --watch    # needs Node 22.15 or later

Open http://127.0.0.1:8081 and sign in. The admin is a tutor, and can appoint others under People. Admins can also demote or disable each other. Invite two students there, or let them create accounts, and press New game. `stet run` prints the mail that it would send.

NOTES.md has the rules, and what was decided where the brief is silent. The topology is in share/, which the server (src/) and the page (site/) both use. Start at share/topology.stet, src/state.stet and src/access.stet.

## What's proved, and what's only tested
Check both with `stet prove --thorough` and `stet test --thorough --scripts`. The proofs cover calls that return, and trust Stet's store and sign-in.

| Proved | Only tested |
|-|-|
| Each edge is glued at most once, and never to itself. A board accepts any two different free edges | That the server saves the gluing that was asked for, and refuses one from a screen that's behind |
| Whatever the mutation, students take turns, no move is changed, a game keeps its polygons, people and targets, and one that's over never changes | That a tutor's polygons, students and targets are checked, including that each target can be made |
| Only a tutor who isn't in a game sets it up or stops it. Notes wait for the end, and only their author writes or removes one | Joining, signing in and giving out roles |
| Until the end, a student is sent the same game and the same list of games whatever their opponent's target is, even if they've been made a tutor. Only one function can read a saved target | That no other reply or refusal differs, and that the end does reveal both targets |
| The function that finds a game gives it just to its students and to tutors | That each query asks that function, and which games are listed |
| A student's points are the number of pieces that have no free edges, and have their target's one-sidedness and corners − edges + faces. Renaming edges changes no piece | That each student's own target is the one that's scored, who wins, and that turning or reordering polygons changes nothing |
| Things are grouped just when a chain of links joins them. A piece is one such group of polygons, and counts as closed just when no free edge is on it | Turning gluings into those links, and counting corners, edges and holes. All 1,680 ways to close an octagon are compared with the known counts |

Nothing about what the page draws is proved. Its tests play whole games in several tabs, with lost replies and restarts, and read back the corners, arrows, sums, scores and tables. The sketches of surfaces were only looked at.

## Stet's parts
The page uses the starter's look, data_table, combobox, dialog, tooltips, shortcuts, relative_time, avatar and icons. It leaves out:
- zoomable, since the polygons wrap to fit the screen, and a press on one has to pick an edge;
- sortable, since the polygons' order makes no difference to a game;
- panes, tabs and menus, since a board, its pieces and its few buttons are meant to be seen together;
- toasts, since each action's result shows where it was made.

## Putting it online
Stet's pages are experimental. A tutor's first screen loads every game, which suits a class or a department, and has been tried with 1,000.

For a hosting service, run `stet release --verify --target x86_64-linux-gnu` and then `stet deploy docker`, which adds a Dockerfile and out/backup. Ship everything in out/, and give it these settings. `stet doc DEPLOY BACKUPS` has the rest.
- HOST=0.0.0.0 serves other machines, and PORT is 8080 by default. HOSTS lists the names that people call it by, separated by commas, such as notes.example.com or a router's nas.lan or nas.fritz.box. The server refuses any other, apart from an address or a local name such as localhost.
- STET_BEHIND_PROXY=https says that a proxy in front of it handles TLS. With no proxy, as on a local network, set it to `none`. Passwords and cookies then travel unencrypted.
- DATA is the folder that it saves in, which has to be on a disk that lasts. After the first start, set DATA_THERE=1, so that it won't start empty if that disk is missing. Back it up with `out/backup --from FOLDER --to NEW_FOLDER`, and never with cp.
- ADMIN_EMAIL and ADMIN_PASSWORD add an admin. Use an address that's yours, since its mail can reset the password. If no admin can sign in, a new address adds another.
- SMTP is the mail relay's HOST:PORT, and SMTP_LOGIN is user:password@HOST if it needs a login. MAIL_FROM is the sender's address, and SITE_URL is where a mail's links lead. Without them nobody can join or be invited. On your own machine, SMTP=log prints the mail instead.
