// Saved data may have things in it that the server would refuse today. These scenes begin on a
// stand-in for an older release, which saves them, and go on with the real server.
import json { Json }
import server/backend
import server/http
import server/members
import server/private_rows { Private }
import server/saved_state
import server/scenarios { start }
import server/verbs { Verbs }
import ../../share/board { board_from }
import ../../share/surface { Target }
import ../main { play_on }
import ../people
import ../roles { Role }
import ../routes
import ../state { Game, Targets, database }
import ./accounts { signed_in }
import ./classroom { Classroom }

pub fn play_from_old_release(scene: fn()) { play_on(either_release, scene) }

pub fn upgrade() { start(["RELEASE=new"]) }

pub fn promote_unchecked(id: Str, role: Role) {
  expect signed_in("admin").post("/old/roles/{id}/{role.rank()}", "").status() == 204
}

// Saves a game whatever its labels, and with no word about hints. Returns its id.
pub fn game_unchecked(
  room: Classroom,
  polygons: Str,
  first: Target = :torus,
  second: Target = :klein_bottle,
) -> Text {
  body =
    json.encode(SetUp { polygons, first_id: room.ann_id, second_id: room.bo_id, first, second })
  expect room.tess.post("/old/games/1", body).status() == 204
  "1"
}

fn either_release() -> u8 {
  if Env.get("RELEASE") == "new" { return main.main() }
  old_main() catch e { panic("the old release failed: {e}") }
  0
}

fn old_main() {
  with saved_state.Store = database.open(state.store_options) {
    people.add_first_admin()
    http.serve(
      "127.0.0.1",
      scenarios.port,
      routes.config(),
      routes.identify,
      backend.error_response,
      store: database.upkeep(),
      router => {
        routes.add(edit router)
        router.write("POST /old/roles/:id/:rank", save_role)
        router.write("POST /old/games/:id", save_game)
      },
    )
  }
}

fn save_role(staff: http.Staff<Text>, id: Text, rank: Int) {
  database.change(staff, (_, tx) => {
    members.set_role(edit tx, id, rank, members.as_staff(staff), database)
  })
}

data SetUp is Json {
  polygons: Text,
  first_id: Text,
  second_id: Text,
  first: Target,
  second: Target,
}

fn save_game(staff: http.Staff<Text>, id: Text, set_up: SetUp) {
  database.change(staff, (db, tx) => {
    db.games.insert(id, Game {
      tutor_id: tx.user_id,
      first_id: set_up.first_id,
      second_id: set_up.second_id,
      board: board_from(set_up.polygons),
      changed_at: tx.now,
    })

    db.targets.insert(id, Private(id, Targets { first: set_up.first, second: set_up.second }))
  })
}
