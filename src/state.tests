// These tests break each rule in `State.rules` on purpose. The mutations never do, so nothing else
// would notice if a rule were weakened or removed.
import ../share/board { Gluing, board_from, reversed, straight }

// Tess has set Ann and Bo a square, and Ann moves first.
fn new_game() -> Game {
  Game {
    tutor_id: "tess",
    first_id: "ann",
    second_id: "bo",
    board: board_from("a b c d"),
    changed_at: Moment.epoch(),
  }
}

fn stopped_game() -> Game { Game { ..new_game(), is_stopped: true } }

fn state_with(game: Game) -> State {
  var sample = State {}
  sample.games.insert("1", game)
  sample.targets.insert("1", Private("1", Targets { first: :torus, second: :sphere }))
  sample
}

fn is_allowed(user_id: Str, role: Role, before: State, after: State) -> Bool {
  var tx = saved_state.fake_tx(user_id, Moment.epoch(), role.rank())
  saved_state.run_rules(before, after, edit tx)
  tx.broken_rule is none
}

test "only a tutor can set someone else's name" {
  var named = State {}
  named.names.put("ann", "Ann")
  expect is_allowed("ann", :student, State {}, named)
  expect is_allowed("tess", :tutor, State {}, named)
  expect not is_allowed("bo", :student, State {}, named)
}

fn may_add(user_id: Str, role: Role, game: Game) -> Bool {
  is_allowed(user_id, role, State {}, state_with(game))
}

test "a game is set up by a tutor who isn't in it, with nothing glued" {
  expect may_add("tess", :tutor, new_game())
  expect not may_add("tess", :student, new_game())
  expect not may_add("tom", :tutor, new_game())
  expect not may_add("tess", :tutor, Game { ..new_game(), second_id: "tess" })
  begun = Game { ..new_game(), board: board_from("a b c d", [straight(0, 2)]) }
  expect not may_add("tess", :tutor, begun)
}

test "every game has targets, which never change" {
  (before, user_id) = (state_with(new_game()), each("tess", "ann"))
  var changed = copy before
  changed.targets.put("1", Private("1", Targets { first: :klein_bottle, second: :sphere }))
  expect not is_allowed(user_id, :tutor, before, changed)
  changed.targets.remove("1")
  expect not is_allowed(user_id, :tutor, before, changed)
  expect not is_allowed("tess", :tutor, State {}, changed)
}

test "a game's targets belong to that game" {
  var misfiled = state_with(new_game())
  misfiled.targets.put("1", Private("2", Targets { first: :torus, second: :sphere }))
  expect not is_allowed("tess", :tutor, State {}, misfiled)
}

fn may_change(user_id: Str, role: Role, was: Game, game: Game) -> Bool {
  is_allowed(user_id, role, state_with(was), state_with(game))
}

fn played(gluings: [Gluing]) -> Game {
  Game { ..new_game(), board: board_from("a b c d", gluings) }
}

test "a game is never removed, and keeps its polygons, people and hints" {
  game = new_game()
  changed = each(
    Game { ..game, board: board_from("a b, c d") },
    Game { ..game, first_id: "cy" },
    Game { ..game, second_id: "cy" },
    Game { ..game, tutor_id: "tom" },
    Game { ..game, has_hints: true },
  )
  expect not may_change("tess", :tutor, game, changed)

  var removed = state_with(game)
  removed.games.remove("1")
  expect not is_allowed("tess", :tutor, state_with(game), removed)
}

test "a move is one more gluing, by the student whose turn it is" {
  (one, two) = (played([straight(0, 2)]), played([straight(0, 2), straight(1, 3)]))
  expect may_change("ann", :student, new_game(), one) and may_change("bo", :student, one, two)
  expect not may_change(each("bo", "tess"), :tutor, new_game(), one)
  expect not may_change("ann", :student, each(new_game(), one), two)
  expect not may_change(each("ann", "bo"), :student, one, new_game())
  expect not may_change("bo", :student, one, played([reversed(0, 2), straight(1, 3)]))
}

test "only a tutor who isn't playing stops a game, and then it never changes" {
  stopped = stopped_game()
  expect may_change("tom", :tutor, new_game(), stopped)
  expect not may_change("cy", :student, new_game(), stopped)
  expect not may_change(each("ann", "bo"), :tutor, new_game(), stopped)
  expect not may_change("tom", :tutor, stopped, new_game())
  expect not may_change("ann", :student, stopped, Game {
    ..played([straight(0, 2)]),
    is_stopped: true,
  })
}

// A state whose game has `count` notes by this author.
fn noted_by(
  author_id: Str,
  text: NoteText = "Hm",
  count: Int = 1,
  game: Game = stopped_game(),
) -> State {
  var noted = state_with(game)
  for i in 0..count {
    noted.notes.insert(("1", "{i}"), Note { author_id, move: 0, text, written_at: Moment.epoch() })
  }

  noted
}

test "a note waits until its game is over, and only its author writes it" {
  bare = state_with(stopped_game())
  expect is_allowed("ann", :student, bare, noted_by("ann"))
  expect not is_allowed("tess", :tutor, bare, noted_by("ann"))
  expect not is_allowed("ann", :student, state_with(new_game()), noted_by("ann", game: new_game()))
}

test "a note is removed by its author, or a player's by a tutor who didn't play" {
  bare = state_with(stopped_game())
  expect is_allowed("ann", :student, noted_by("ann"), bare)
  expect is_allowed("uma", :tutor, noted_by(each("ann", "bo", "uma")), bare)
  expect not is_allowed("cy", :student, noted_by("ann"), bare)
  for role in Role.all {
    expect not is_allowed("bo", role, noted_by("ann"), bare)
    expect not is_allowed("ann", role, noted_by("uma"), bare)
    expect not is_allowed("tess", role, noted_by("uma"), bare)
  }
}

test "nobody rewrites another's note, takes it over, or puts their own in another's name" {
  expect not is_allowed("tess", :tutor, noted_by("ann"), noted_by("ann", text: "Ha"))
  expect not is_allowed(each("tess", "ann"), :tutor, noted_by("ann"), noted_by("tess"))
}

test "nobody adds a 201st note to a game, though they can remove one that's already there" {
  [under, full, over, buried] =
    [199, 200, 201, 202].map(count => noted_by("ann", count: count)) else never
  expect is_allowed("ann", :student, under, full) and is_allowed("ann", :student, buried, over)
  expect not is_allowed("ann", :student, full, over)
}
