// What the page is told about games.
//
// Only the queries have the State. Their helpers get just the names and what the user may know, so
// they have no secret to give away, and the proofs in secrecy.stet needn't look inside them.
import server/backend { User }
import ../share/game_view { GameView, Player, Secret }
import ../share/scoring { Status }
import ../share/surface { Target }
import ../share/topology { Topology }
import ./access { KnownGame }
import ./account { Names }
import ./promises { is_scored, is_status, is_true_view, is_visible, shows_game, targets_in }
import ./state { Game, State }

// The games that changed most recently come first.
export query list(user: User, db: State) -> List<GameView> {
  // A student's list has just the games that they play in, and a tutor's has every game.
  claim succeeds and every id: Text {
    (any shown in result { shown.id == id }) == is_visible(db, user, id)
  }

  claim succeeds and result.all_distinct(shown => shown.id)
  claim succeeds and every shown in result { is_true_view(db, user, shown) }

  listing(db.names, user, access.known_games(db, user))
}

export query one(user: User, db: State, id: Text) -> GameView {
  claim succeeds == is_visible(db, user, id)
  claim if succeeds { result.id == id and is_true_view(db, user, result) }

  view_of(db.names, user, access.known_game(db, user, id))
}

fn listing(names: Names, user: User, take games: List<KnownGame>) -> List<GameView> {
  claim every shown in result {
    any known in games { shows(shown, user, known) }
  }

  claim every known in games {
    any shown in result { shown.id == known.id }
  }

  claim if games.all_distinct(known => known.id) { result.all_distinct(shown => shown.id) }

  newest_first(games).map(known => view_of(names, user, known))
}

fn newest_first(take games: List<KnownGame>) -> List<KnownGame> {
  claim is_permutation(result, old games)

  games.sort_by(known => known.game.changed_at)
  games.reverse()
  games
}

spec fn shows(shown: GameView, user: User, known: KnownGame) -> Bool {
  shown.id == known.id
    and targets_in(shown) == known.targets
    and shows_game(shown, user, known.game)
}

fn view_of(names: Names, user: User, known: KnownGame) -> GameView {
  claim shows(result, user, known)

  KnownGame { id, game, targets } = known
  (first, second) = with_points(game, targets)
  GameView {
    id,
    tutor: account.name_of(names, game.tutor_id),
    players: [
      player(names, user, game.first_id, first),
      player(names, user, game.second_id, second),
    ],
    board: game.board,
    status: status_of(game, first, second),
    has_hints: game.has_hints,
    changed_at: game.changed_at,
    may_stop: access.may_stop(user, game),
    may_rematch: access.may_rematch(user, game),
  }
}

fn with_points(game: Game, targets: (Target?, Target?)) -> (Secret?, Secret?) {
  claim (result.0?.target, result.1?.target) == targets
  claim is_scored(result.0, game.board) and is_scored(result.1, game.board)

  pieces = Topology(game.board).pieces
  first = targets.0.map(target => Secret { target, points: scoring.points(pieces, target) })
  second = targets.1.map(target => Secret { target, points: scoring.points(pieces, target) })
  (first, second)
}

fn player(names: Names, user: User, id: Str, secret: Secret?) -> Player {
  Player { id, name: account.name_of(names, id), is_me: id == user.id, secret }
}

fn status_of(game: Game, first: Secret?, second: Secret?) -> Status {
  claim is_status(result, game, first, second)

  if game.is_stopped { return :stopped }
  if not game.is_over() { return :to_move(game.board.mover()) }
  (some(firsts), some(seconds)) = (first, second) else panic("the end reveals both targets")
  scoring.outcome(firsts.points, seconds.points)
}
