// What the page is told about games.
import server/backend { User }
import ../share/board { Board }
import ./access
import ./account
import ./state { Game, State }

pub data Player { name: Text, is_me: Bool }

// The first of `players` moves first.
pub data GameView {
  key id: Text,
  tutor: Text,
  players: List<Player>,
  board: Board,
  changed_at: Moment,
}

// The games that were played in most recently come first.
export query list(user: User, db: State) -> List<GameView> {
  visible = access.games(db, user).sorted_by(((_, game)) => game.changed_at).reversed()
  visible.map(((id, game)) => view_of(db, user, id, game))
}

fn view_of(db: State, user: User, id: Str, game: Game) -> GameView {
  GameView {
    id,
    tutor: account.name_of(db, game.tutor_id),
    players: [player(db, user, game.first_id), player(db, user, game.second_id)],
    board: game.board,
    changed_at: game.changed_at,
  }
}

fn player(db: State, user: User, id: Str) -> Player {
  Player { name: account.name_of(db, id), is_me: id == user.id }
}
