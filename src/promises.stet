// What the server's replies have to say, in terms of the saved rows. The queries and mutations are
// proved to keep to this. It calls nothing in access.stet, so a slip there can't change it too.
import server/backend { User }
import ./roles { Role }
import ./state { State }

// A game is for its two students and the tutors.
pub spec fn is_visible(db: State, user: User, id: Str) -> Bool {
  db.games.row(id) is some(game)
    and (user.id == game.first_id or user.id == game.second_id or user.role >= Role.tutor.rank())
}
