// The people that most scenes need, and a short way to set them a game.
import calls { ExportCall }
import server/scenarios { TestClient }
import ../../share/board { Gluing, polygons_from, straight }
import ../../share/surface { Target }
import ../games
import ../moves
import ../people
import ../setup { Assignment }
import ./accounts { id_of, invited, joined, signed_in }
import ./boards { three_spheres, three_squares }

// Tess is a tutor, and Ann and Bo are students.
pub data Classroom {
  tess: TestClient,
  ann: TestClient,
  bo: TestClient,
  tess_id: Text,
  ann_id: Text,
  bo_id: Text,
}

pub fn Classroom.new() -> Classroom {
  ((tess, tess_id), (ann, ann_id), (bo, bo_id)) =
    (invited("Tess", :tutor), invited("Ann"), invited("Bo"))
  Classroom { tess, ann, bo, tess_id, ann_id, bo_id }
}

// The same three, under other names. Their addresses are still ann@, bo@ and tess@example.com.
pub fn Classroom.named(anns: Str, bos: Str, tutors: Str = "Tess") -> Classroom {
  (tess, ann, bo) =
    (joined(tutors, mailbox: "tess"), joined(anns, mailbox: "ann"), joined(bos, mailbox: "bo"))
  admin = signed_in("admin")
  (tess_id, ann_id, bo_id) = (id_of("tess", admin), id_of("ann", admin), id_of("bo", admin))
  admin.send(Server.people.set_role(tess_id, :tutor))
  Classroom { tess, ann, bo, tess_id, ann_id, bo_id }
}

// The same room, with a new student in Ann's place.
pub fn Classroom.with_first_student(self, name: Str, mailbox: Str) -> Classroom {
  ann = joined(name, mailbox: mailbox)
  Classroom { ..self, ann, ann_id: id_of(mailbox, @tess) }
}

// The call that sets up a game in which Ann moves first.
pub fn Classroom.setting_up(
  self,
  polygons: Str,
  anns: Target,
  bos: Target,
  has_hints: Bool = true,
) -> ExportCall<Text> {
  Server.setup.start(
    polygons_from(polygons),
    Assignment { student_id: @ann_id, target: anns },
    Assignment { student_id: @bo_id, target: bos },
    has_hints,
  )
}

// Has Tess set up that game, and returns its id.
pub fn Classroom.game(
  self,
  polygons: Str,
  anns: Target = :torus,
  bos: Target = :sphere,
  has_hints: Bool = true,
) -> Text {
  @tess.send(@setting_up(polygons, anns, bos, has_hints))
}

// Plays a game's first moves, with Ann and Bo taking turns.
pub fn Classroom.make_moves(self, id: Str, gluings: [Gluing]) {
  for made, gluing in gluings {
    mover = if made % 2 == 0 { @ann } else { @bo }
    mover.send(Server.moves.glue(id, made, gluing))
  }
}

// Ann has the torus, and Bo the Klein bottle.
pub fn Classroom.square_game(self) -> Text { @game("a b c d", :torus, :klein_bottle) }

// Ann wins it 1–0.
pub fn Classroom.finished_square_game(self) -> Text {
  id = @square_game()
  @make_moves(id, [straight(0, 2), straight(1, 3)])
  id
}

// Ann has the sphere and Bo the torus. She wins 3–0, and the second move is a mistake.
pub fn Classroom.won_game(self) -> Text {
  id = @game(three_squares, :sphere, :torus)
  @make_moves(id, three_spheres)
  id
}

// It has no hints, and Tess stops it before any move.
pub fn Classroom.stopped_game(self, polygons: Str, anns: Target, bos: Target) -> Text {
  id = @game(polygons, anns, bos, has_hints: false)
  @tess.send(Server.moves.stop(id))
  id
}

pub fn Classroom.game_count(self) -> Int { @tess.send(Server.games.list()).size }

// Each student's target and points, as this person is told them by both queries.
pub fn secrets(person: TestClient, id: Str) -> List<Text> {
  game = person.send(Server.games.one(id))
  expect person.send(Server.games.list()).has(game)
  game.players.map(it => match it.secret {
    some(secret) => "{secret.target.name} {secret.points}"
    none => "hidden"
  })
}
