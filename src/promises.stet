// What the server's replies have to say, in terms of the saved rows. The queries and mutations are
// proved to keep to this. It calls nothing in access.stet, so a slip there can't change it too.
import server/backend { User }
import server/private_rows
import ../share/board { Board, Gluing, Polygon }
import ../share/game_view { GameView, Player, Secret }
import ../share/scoring { Status }
import ../share/setting_out
import ../share/surface { Target }
import ../share/topology { Topology }
import ./roles { Role }
import ./state { Game, State, Targets }

// A game is for its two students and the tutors.
pub spec fn is_visible(db: State, user: User, id: Str) -> Bool {
  db.games.row(id) is some(game)
    and (user.id == game.first_id or user.id == game.second_id or user.role >= Role.tutor.rank())
}

// ## Targets

pub spec fn saved_targets(db: State, id: Str) -> Targets? {
  row = try db.targets.row(id)
  row.read(private_rows.read_as(id))
}

// Whoever may see a game is told both of its targets, except their opponent's before the end.
pub spec fn are_targets_due(db: State, user: User, id: Str, told: (Target?, Target?)) -> Bool {
  if not is_visible(db, user, id) { return told.0 is none and told.1 is none }
  (some(game), some(saved)) = (db.games.row(id), saved_targets(db, id)) else return false
  if game.is_over() or (user.id != game.first_id and user.id != game.second_id) {
    told.0 == saved.first and told.1 == saved.second
  } else if user.id == game.first_id {
    told.0 == saved.first and told.1 is none
  } else {
    told.0 is none and told.1 == saved.second
  }
}

// A rematch's target is one that the polygons can make. It's new, unless too few new ones are left
// to keep a secret.
pub spec fn may_be_dealt(polygons: [Polygon], earlier: Targets, target: Target) -> Bool {
  is_new_target(polygons, earlier, target)
    or (setting_out.can_make(polygons, target)
      and Target.all.count(other => is_new_target(polygons, earlier, other)) < 3)
}

spec fn is_new_target(polygons: [Polygon], earlier: Targets, target: Target) -> Bool {
  setting_out.can_make(polygons, target) and target != earlier.first and target != earlier.second
}

// ## A game in a reply

// It has its own saved board, hints and students. Each student's target is their own saved one,
// their points are for that target on that board, and the winner is whoever has more.
pub spec fn is_true_view(db: State, user: User, shown: GameView) -> Bool {
  db.games.row(shown.id) is some(game)
    and are_targets_due(db, user, shown.id, targets_in(shown))
    and shows_game(shown, user, game)
}

pub spec fn targets_in(shown: GameView) -> (Target?, Target?) {
  (shown.players[0].secret?.target, shown.players[1].secret?.target)
}

pub spec fn shows_game(shown: GameView, user: User, game: Game) -> Bool {
  opaque

  (first, second) = (shown.players[0], shown.players[1])
  shown.board == game.board
    and shown.has_hints == game.has_hints
    and shows_student(first, user, game.first_id, game.board)
    and shows_student(second, user, game.second_id, game.board)
    and is_status(shown.status, game, first.secret, second.secret)
}

spec fn shows_student(player: Player, user: User, id: Str, board: Board) -> Bool {
  player.id == id and player.is_me == (user.id == id) and is_scored(player.secret, board)
}

// share/definitions.stet says what a board's pieces and their numbers are.
pub spec fn is_scored(secret: Secret?, board: Board) -> Bool {
  Secret { target, points } = secret else return true
  points == Topology(board).pieces.count(piece => {
    piece.free_edges == 0
      and piece.is_one_sided == target.is_one_sided
      and piece.corners - piece.edges + piece.polygons.size == target.euler
  })
}

pub spec fn is_status(status: Status, game: Game, first: Secret?, second: Secret?) -> Bool {
  if game.is_stopped { return status is :stopped }
  if not game.is_over() {
    return status is :to_move(seat) and seat == game.board.gluings.size % 2
  }

  (some(firsts), some(seconds)) = (first?.points, second?.points) else return false
  match status {
    :won(0) => firsts > seconds
    :won(_) => seconds > firsts
    :drawn => firsts == seconds
    else => false
  }
}

// ## Notes

pub spec fn is_players_note(db: State, game_id: Str, id: Str) -> Bool {
  (some(game), some(note)) = (db.games.row(game_id), db.notes.row((game_id, id))) else return false
  note.author_id == game.first_id or note.author_id == game.second_id
}

// Its author may remove a note, and a tutor who didn't play may remove either player's.
pub spec fn is_removable(db: State, user: User, game_id: Str, id: Str) -> Bool {
  (some(game), some(note)) = (db.games.row(game_id), db.notes.row((game_id, id))) else return false
  if note.author_id == user.id { return is_visible(db, user, game_id) }
  is_players_note(db, game_id, id)
    and user.role >= Role.tutor.rank()
    and user.id != game.first_id
    and user.id != game.second_id
}

// ## Changes

pub spec fn is_playing(db: State, user_id: Str) -> Bool {
  any id: Text {
    db.games.row(id) is some(game)
      and (user_id == game.first_id or user_id == game.second_id)
      and not game.is_over()
  }
}

pub spec fn is_legal_move(game: Game, user: User, moves_seen: Int, gluing: Gluing) -> Bool {
  made = game.board.gluings.size
  not game.is_stopped
    and (if made % 2 == 0 { user.id == game.first_id } else { user.id == game.second_id })
    and moves_seen == made
    and gluing.first != gluing.second
    and game.board.is_free(gluing.first)
    and game.board.is_free(gluing.second)
}
