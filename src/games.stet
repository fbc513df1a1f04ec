// What the page is told about games.
import server/backend { User }
import ../share/game_view { GameView, Player, Secret }
import ../share/scoring { Status }
import ../share/surface { Target }
import ../share/topology { Topology }
import ./access
import ./account
import ./promises { is_visible }
import ./state { Game, State }

// The games that changed most recently come first.
export query list(user: User, db: State) -> List<GameView> {
  // A student's list has just the games that they play in, and a tutor's has every game.
  claim succeeds and every id: Text {
    (any shown in result { shown.id == id }) == is_visible(db, user, id)
  }

  claim succeeds and result.all_distinct(shown => shown.id)

  visible = access.games(db, user).sorted_by(((_, game)) => game.changed_at).reversed()
  visible.map(((id, game)) => view_of(db, user, id, game))
}

export query one(user: User, db: State, id: Text) -> GameView {
  claim succeeds == is_visible(db, user, id)

  view_of(db, user, id, access.game(db, user, id))
}

fn view_of(db: State, user: User, id: Str, game: Game) -> GameView {
  (first, second) = with_points(game, access.known_targets(db, user, id))
  GameView {
    id,
    tutor: account.name_of(db, game.tutor_id),
    players: [player(db, user, game.first_id, first), player(db, user, game.second_id, second)],
    board: game.board,
    status: status_of(game, first, second),
    changed_at: game.changed_at,
    may_stop: access.may_stop(user, game),
  }
}

fn with_points(game: Game, targets: (Target?, Target?)) -> (Secret?, Secret?) {
  pieces = Topology(game.board).pieces
  first = targets.0.map(target => Secret { target, points: scoring.points(pieces, target) })
  second = targets.1.map(target => Secret { target, points: scoring.points(pieces, target) })
  (first, second)
}

fn player(db: State, user: User, id: Str, secret: Secret?) -> Player {
  Player { id, name: account.name_of(db, id), is_me: id == user.id, secret }
}

fn status_of(game: Game, first: Secret?, second: Secret?) -> Status {
  if game.is_stopped { return :stopped }
  if not game.is_over() { return :to_move(game.board.gluings.size % 2) }
  (some(firsts), some(seconds)) = (first, second) else panic("the end reveals both targets")
  scoring.outcome(firsts.points, seconds.points)
}
