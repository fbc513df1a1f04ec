// The two things that change a game: a student's move, and a tutor's stopping it.
import calls
import server/backend { Tx, User }
import ../share/board { Gluing }
import ./access
import ./state { State }

// `moves_seen` is how many moves the student's screen showed. Without it, a tab that had fallen two
// moves behind could play on a board that its student had never seen.
export mutation glue(
  user: User,
  edit db: State,
  edit tx: Tx,
  id: Text,
  moves_seen: Int,
  gluing: Gluing,
) {
  var game = access.game_to_move_in(db, user, id)
  if moves_seen != game.board.gluings.size {
    fail calls.invalid("The game has moved on since you chose. Look at the board again.")
  }

  game.board = game.board.glued(gluing) else fail calls.invalid("Choose two different free edges.")
  game.changed_at = tx.now
  db.games.put(id, game)
}

export mutation stop(user: User, edit db: State, edit tx: Tx, id: Text) {
  var game = access.game_to_stop(db, user, id)
  game.is_stopped = true
  game.changed_at = tx.now
  db.games.put(id, game)
}
