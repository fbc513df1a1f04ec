// Who may see and do what. Queries and mutations get their rows from these functions, and don't
// test the user themselves.
import server/backend { User }
import ./roles { Role }
import ./state { Game, State }

fn is_tutor(user: User) -> Bool { user.role >= Role.tutor.rank() }

// The games that the user may see, with their ids.
pub fn games(db: State, user: User) -> List<(Text, Game)> {
  if is_tutor(user) { return db.games.all().to_list() }
  db.games.all_with_key(it => it.player, user.id).to_list()
}
