// Proves that a student's screen doesn't depend on their opponent's target. Nothing calls this.
import server/backend { User }
import server/private_rows { Private }
import ../share/game_view { GameView }
import ./games
import ./state { State, Targets }

// While a game is going on, give it either of two pairs of targets that agree on one student's.
// That student gets the same reply both times, whichever game they open.
pub fn opponents_target_changes_no_reply(
  edit db: State,
  user: User,
  id: Str,
  one: Targets,
  other: Targets,
  asked_id: Str,
) -> ProofOnly<Bool> fails nothing {
  claim result

  game = db.games.get(id) else return proof_only(true)
  if game.is_stopped or 2 * game.board.gluings.size + 2 > game.board.edge_count() {
    return proof_only(true)
  }

  has_same_target = (user.id == game.first_id and one.first == other.first)
    or (user.id == game.second_id and one.second == other.second)
  if not has_same_target { return proof_only(true) }

  db.targets.put(id, Private(id, one))
  before = outcome(() => games.one(user, db, asked_id))
  list_before = outcome(() => games.list(user, db))
  db.targets.put(id, Private(id, other))
  after = outcome(() => games.one(user, db, asked_id))
  list_after = outcome(() => games.list(user, db))
  proof_only(identical(before, after) and identical(list_before, list_after))
}

// A refusal could give a target away too, so those are compared as well.
type Outcome<T, E> = replied(T) | refused(E)

fn outcome<T, E>(ask: fn() -> T fails E) -> Outcome<T, E> {
  :replied(ask() catch refusal { return :refused(refusal) })
}
