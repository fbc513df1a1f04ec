// The two things that change a game: a student's move, and a tutor's stopping it.
import calls
import server/backend { Tx, User }
import ../share/board { Gluing }
import ./access
import ./promises { is_legal_move }
import ./roles { Role }
import ./state { State }

// `moves_seen` is how many moves the student's screen showed. Without it, a tab that had fallen two
// moves behind could play on a board that its student had never seen.
export mutation glue(
  user: User,
  edit db: State,
  edit tx: Tx,
  id: Text,
  moves_seen: Int,
  gluing: Gluing,
) {
  // Every legal move is accepted, and no other.
  claim succeeds
    == ((old db).games.row(id) is some(was) and is_legal_move(was, user, moves_seen, gluing))

  // What's saved is the gluing that was asked for, with its twist, and in that game alone.
  claim if succeeds {
    (old db).games.row(id) is some(was)
      and db.games.row(id) is some(saved)
      and saved.board.gluings == was.board.gluings + [gluing]
      and not saved.is_stopped
  }

  claim db.games.differs_only_at((old db).games, id)

  var game = access.game_to_move_in(db, user, id)
  if moves_seen != game.board.gluings.size {
    fail calls.invalid("The game has moved on since you chose. Look at the board again.")
  }

  game.board = game.board.glued(gluing) else fail calls.invalid("Choose two different free edges.")
  game.changed_at = tx.now
  db.games.put(id, game)
}

export mutation stop(user: User, edit db: State, edit tx: Tx, id: Text) {
  // Any tutor who isn't playing can stop a game that's going on. Its board stays as it was.
  claim succeeds
    == ((old db).games.row(id) is some(was)
      and not was.is_over()
      and user.role >= Role.tutor.rank()
      and user.id != was.first_id
      and user.id != was.second_id)
  claim if succeeds {
    db.games.row(id) is some(saved)
      and saved.is_stopped
      and (old db).games.row(id)?.board == saved.board
  }

  claim db.games.differs_only_at((old db).games, id)

  var game = access.game_to_stop(db, user, id)
  game.is_stopped = true
  game.changed_at = tx.now
  db.games.put(id, game)
}
