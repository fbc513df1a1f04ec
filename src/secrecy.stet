// Proves that a student's screen doesn't depend on their opponent's target. Nothing calls this.
//
// Each proof gives a game that's going on either of two pairs of targets, which agree on one
// student's, and shows that this student gets the same reply both times.
import server/backend { User }
import server/private_rows { Private }
import ./games
import ./state { State, Targets }

pub data Swap { game_id: Text, one: Targets, other: Targets }

pub fn no_game_tells(edit db: State, user: User, swap: Swap, asked_id: Str) -> ProofOnly<Bool>
    fails nothing {
  claim result

  if not should_be_hidden(db, user, swap) { return proof_only(true) }
  db.targets.put(swap.game_id, Private(swap.game_id, swap.one))
  before = outcome(() => games.one(user, db, asked_id))
  db.targets.put(swap.game_id, Private(swap.game_id, swap.other))
  after = outcome(() => games.one(user, db, asked_id))
  proof_only(identical(before, after))
}

pub fn no_list_tells(edit db: State, user: User, swap: Swap) -> ProofOnly<Bool> fails nothing {
  claim result

  if not should_be_hidden(db, user, swap) { return proof_only(true) }
  db.targets.put(swap.game_id, Private(swap.game_id, swap.one))
  before = outcome(() => games.list(user, db))
  db.targets.put(swap.game_id, Private(swap.game_id, swap.other))
  after = outcome(() => games.list(user, db))
  proof_only(identical(before, after))
}

fn should_be_hidden(db: State, user: User, swap: Swap) -> Bool {
  game = db.games.get(swap.game_id) else return false
  keeps_own_target = (user.id == game.first_id and swap.one.first == swap.other.first)
    or (user.id == game.second_id and swap.one.second == swap.other.second)
  keeps_own_target and not game.is_over()
}

// A refusal could give a target away too, so those are compared as well.
type Outcome<T, E> = replied(T) | refused(E)

fn outcome<T, E>(ask: fn() -> T fails E) -> Outcome<T, E> {
  :replied(ask() catch refusal { return :refused(refusal) })
}
