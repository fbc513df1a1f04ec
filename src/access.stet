// Who may see and do what. Queries and mutations get their rows from these functions, and don't
// test the user themselves.
import calls
import server/backend { User }
import server/private_rows
import ../share/surface { Target }
import ./promises { are_targets_due, is_visible }
import ./roles { Role }
import ./state { Game, Note, State }

fn is_tutor(user: User) -> Bool { user.role >= Role.tutor.rank() }

// The games that the user may see, with their ids.
pub fn games(db: State, user: User) -> List<(Text, Game)> {
  claim every id: Text {
    (any row in result { row.0 == id }) == is_visible(db, user, id)
  }

  claim every (id, saved) in result { db.games.row(id) == saved }
  claim result.all_distinct(row => row.0)

  if is_tutor(user) { return db.games.all().to_list() }
  db.games.all_with_key(it => it.player, user.id).to_list()
}

// A stranger can't tell a game that isn't theirs from one that doesn't exist.
pub fn game(db: State, user: User, id: Str) -> Game {
  claim succeeds
    == (db.games.row(id) is some(saved)
      and (user.id == saved.first_id
        or user.id == saved.second_id
        or user.role >= Role.tutor.rank()))

  if db.games.get(id) is some(saved) and may_see(user, saved) { return saved }
  fail calls.not_found("There's no such game among yours.")
}

fn may_see(user: User, saved: Game) -> Bool { saved.has_player(user.id) or is_tutor(user) }

pub fn game_to_move_in(db: State, user: User, id: Str) -> Game {
  saved = game(db, user, id)
  if saved.is_over() { fail calls.invalid("This game is over.") }
  if not saved.has_player(user.id) { fail calls.forbidden("Only its two students can move.") }
  if user.id != saved.mover_id() { fail calls.forbidden("It isn't your turn.") }
  saved
}

pub fn has_game_on(db: State, user_id: Str) -> Bool {
  db.games.all_with_key(it => it.player, user_id).values().any(saved => not saved.is_over())
}

// Old data may have a student who was promoted in the middle of a game. In that game they're still
// just a player, since a tutor could read their opponent's target, or stop the game to reveal it.
fn supervises(user: User, saved: Game) -> Bool { is_tutor(user) and not saved.has_player(user.id) }

pub fn may_stop(user: User, saved: Game) -> Bool { supervises(user, saved) and not saved.is_over() }

pub fn game_to_stop(db: State, user: User, id: Str) -> Game {
  saved = game(db, user, id)
  if not supervises(user, saved) {
    fail calls.forbidden("Only a tutor who isn't playing can stop a game.")
  }

  if saved.is_over() { fail calls.invalid("This game is already over.") }
  saved
}

pub fn may_rematch(user: User, saved: Game) -> Bool { supervises(user, saved) and saved.is_over() }

pub fn game_to_rematch(db: State, user: User, id: Str) -> Game {
  saved = game(db, user, id)
  if not supervises(user, saved) {
    fail calls.forbidden("Only a tutor who didn't play can start a rematch.")
  }

  if not saved.is_over() {
    fail calls.invalid("A rematch has to wait until the game is over.")
  }

  saved
}

// The first and the second student's targets, as far as the user may know them.
pub fn known_targets(db: State, user: User, id: Str) -> (Target?, Target?) {
  claim are_targets_due(db, user, id, result)

  // Until the end, neither student is given the other's, whatever their role.
  claim if db.games.row(id) is some(saved) and not saved.is_over() {
    (user.id != saved.second_id or result.0 is none)
      and (user.id != saved.first_id or result.1 is none)
  }

  saved = db.games.get(id) else return (none, none)
  if not may_see(user, saved) { return (none, none) }
  row = db.targets.get(id) else panic("every game has targets")
  targets = row.read(private_rows.read_as(id)) else panic("a game owns its targets")
  if saved.is_over() or supervises(user, saved) { return (targets.first, targets.second) }
  if user.id == saved.first_id { (targets.first, none) } else { (none, targets.second) }
}

// A game, with as much of its targets as one user may know.
pub data KnownGame { id: Text, game: Game, targets: (Target?, Target?) }

pub fn known_game(db: State, user: User, id: Str) -> KnownGame {
  KnownGame { id, game: game(db, user, id), targets: known_targets(db, user, id) }
}

pub fn known_games(db: State, user: User) -> List<KnownGame> {
  claim every id: Text {
    (any known in result { known.id == id }) == is_visible(db, user, id)
  }

  claim result.all_distinct(known => known.id)
  claim every known in result {
    db.games.row(known.id) == known.game and are_targets_due(db, user, known.id, known.targets)
  }

  games(db, user)
    .map(((id, saved)) => KnownGame { id, game: saved, targets: known_targets(db, user, id) })
}

// ## Notes
// Whoever may see a game may read its notes.

pub fn notes(db: State, user: User, game_id: Str) -> List<((Text, Text), Note)> {
  _ = game(db, user, game_id)
  db.notes.all().under(game_id).to_list()
}

pub fn game_to_discuss(db: State, user: User, id: Str) -> Game {
  saved = game(db, user, id)
  if not saved.is_over() {
    fail calls.invalid("Notes have to wait until the game is over.")
  }

  saved
}

pub fn may_remove(user: User, saved: Game, note: Note) -> Bool {
  note.author_id == user.id or (supervises(user, saved) and saved.has_player(note.author_id))
}

pub fn check_may_remove(db: State, user: User, game_id: Str, id: Str) {
  saved = game(db, user, game_id)
  note =
    db.notes.get((game_id, id)) else fail calls.not_found("That note has already been removed.")
  if may_remove(user, saved, note) { return }
  if saved.has_player(note.author_id) {
    fail calls.forbidden(
      "Only its author, or a tutor who didn't play, can remove a student's note."
    )
  }

  fail calls.forbidden("Only its author can remove a tutor's note.")
}
