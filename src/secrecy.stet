// Proves that a student's screen doesn't depend on their opponent's target. Nothing calls this.
//
// Each proof gives a game that's going on either of two pairs of targets, which agree on one
// student's, and shows that this student gets the same reply both times.
import server/backend { User }
import server/private_rows { Private }
import ./access
import ./games
import ./state { State, Targets }

pub data Swap { game_id: Text, one: Targets, other: Targets }

pub fn no_game_tells(edit db: State, user: User, swap: Swap, asked_id: Str) -> ProofOnly<Bool>
    fails nothing {
  claim result

  if not should_be_hidden(db, user, swap) { return proof_only(true) }
  db.targets.put(swap.game_id, Private(swap.game_id, swap.one))
  before = outcome(() => games.one(user, db, asked_id))
  spec earlier = db
  db.targets.put(swap.game_id, Private(swap.game_id, swap.other))
  after = outcome(() => games.one(user, db, asked_id))
  proof knows_the_same_targets(earlier, db, user, swap, asked_id)
  proof_only(identical(before, after))
}

pub fn no_list_tells(edit db: State, user: User, swap: Swap) -> ProofOnly<Bool> fails nothing {
  claim result

  if not should_be_hidden(db, user, swap) { return proof_only(true) }
  db.targets.put(swap.game_id, Private(swap.game_id, swap.one))
  before = outcome(() => games.list(user, db))
  spec earlier = db
  db.targets.put(swap.game_id, Private(swap.game_id, swap.other))
  after = outcome(() => games.list(user, db))
  proof lists_the_same_games(earlier, db, user, swap)
  proof_only(identical(before, after))
}

fn should_be_hidden(db: State, user: User, swap: Swap) -> Bool {
  game = db.games.get(swap.game_id) else return false
  keeps_own_target = (user.id == game.first_id and swap.one.first == swap.other.first)
    or (user.id == game.second_id and swap.one.second == swap.other.second)
  keeps_own_target and not game.is_over()
}

// A refusal could give a target away too, so those are compared as well.
type Outcome<T, E> = replied(T) | refused(E)

fn outcome<T, E>(ask: fn() -> T fails E) -> Outcome<T, E> {
  :replied(ask() catch refusal { return :refused(refusal) })
}

// ## Lemmas
// These show that access.stet gives the same answers, which is all that the rest of a query sees.

spec fn are_swapped(one: State, other: State, user: User, swap: Swap) -> Bool {
  should_be_hidden(one, user, swap)
    and identical(one.names, other.names)
    and identical(one.games, other.games)
    and other.targets.differs_only_at(one.targets, swap.game_id)
    and identical(one.targets.row(swap.game_id), some(Private(swap.game_id, swap.one)))
    and identical(other.targets.row(swap.game_id), some(Private(swap.game_id, swap.other)))
}

proof fn knows_the_same_targets(one: State, other: State, user: User, swap: Swap, id: Str) {
  require are_swapped(one, other, user, swap)
  claim if access.known_targets(one, user, id) returns before
      and access.known_targets(other, user, id) returns after {
    before == after
  }
}

proof fn knows_the_same_games(one: State, other: State, user: User, swap: Swap) {
  require are_swapped(one, other, user, swap)
  claim if access.known_games(one, user) returns before
      and access.known_games(other, user) returns after {
    identical(before, after)
  }

  if access.known_games(one, user) returns before
      and access.known_games(other, user) returns after {
    prove every i in 0..before.size { identical(before[i], after[i]) } by {
      knows_the_same_targets(one, other, user, swap, before[i].id)
    }
  }
}

proof fn lists_the_same_games(one: State, other: State, user: User, swap: Swap) {
  require are_swapped(one, other, user, swap)
  claim if games.list(user, one) returns before and games.list(user, other) returns after {
    identical(before, after)
  }

  knows_the_same_games(one, other, user, swap)
}
