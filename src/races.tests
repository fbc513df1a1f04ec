// Several people play one game at the same time. All that they're told has to fit some order of
// their calls, made one at a time on a plain model of the game.
import concurrency_check { Call, Timing }
import sim
import tasks
import server/scenarios { TestClient }
import ../share/board { Gluing, Twist }
import ./games
import ./helpers/classroom { Classroom }
import ./main { play }
import ./moves

const edge_count = 6

data Model { gluings: List<Gluing> = [], is_stopped: Bool = false }

type Request = look | glue(seat: Int, moves_seen: Int, gluing: Gluing) | stop
type Answer = saw(Model) | accepted | refused

fn Model.free_edges(self) -> List<Size> {
  edges = List.filled_by(edge_count, edge => Size(edge))
  edges.filter(edge => @gluings.all(gluing => gluing.first != edge and gluing.second != edge))
}

fn Model.answer(edit self, request: Request) -> Answer {
  free = @free_edges()
  if request is :look { return :saw(copy self) }
  if @is_stopped or free.is_empty() { return :refused }
  if request is :glue(seat, moves_seen, gluing) {
    if seat != @gluings.size % 2 or moves_seen != @gluings.size { return :refused }
    if not (free.has(gluing.first) and free.has(gluing.second)) { return :refused }
    @gluings.push(gluing)
  } else {
    @is_stopped = true
  }

  :accepted
}

fn ask(person: TestClient, id: Str, request: Request) -> Answer {
  change = match request {
    :look => {
      game = person.send(Server.games.one(id)) catch _ { return :refused }
      return :saw(Model { gluings: game.board.gluings, is_stopped: game.status is :stopped })
    }
    :glue(_, moves_seen, gluing) => Server.moves.glue(id, moves_seen, gluing)
    :stop => Server.moves.stop(id)
  }

  person.send(change) catch e {
    expect e.kind is :invalid | :forbidden
    return :refused
  }

  :accepted
}

fn record(person: TestClient, id: Str, request: Request) -> Call<Request, Answer> {
  concurrency_check.call(request, Timing {}, it => ask(person, id, it))
}

// A student sends a move whoever's turn it is. The tutor, who has no seat, sometimes stops the
// game.
fn join_in(person: TestClient, id: Str, seat: Int?) -> List<Call<Request, Answer>> {
  var made = List<Call<Request, Answer>>()
  for _ in 0..4 {
    look = record(person, id, :look)
    made.push(look)
    some(:saw(seen)) = look.result else continue
    var free = seen.free_edges()
    if seat is some(own) and not free.is_empty() {
      first = free.remove(Sim.below(free.size))
      gluing = Gluing { first, second: sim.one_of(free), twist: sim.one_of(Twist.all) }
      made.push(record(person, id, :glue(own, seen.gluings.size, gluing)))
    } else if seat is none and Sim.below(4) == 3 {
      made.push(record(person, id, :stop))
    }
  }

  made
}

test "moves, stops and reads that overlap act as if they came one at a time" (_seed: sim.Seed)
    with scenarios {
  set_time_limit(2m)
  play(() => {
    room = Classroom()
    id = room.game("a b c, d e f")

    // Ann has two tabs open.
    people: List<(TestClient, Int?)> = [
      (room.ann, 0),
      (room.ann, 0),
      (room.bo, 1),
      (room.tess, none),
    ]
    var calls =
      simulate(only: [], () => tasks.map(people, ((person, seat)) => join_in(person, id, seat)))
    calls.push([record(room.tess, id, :look)])

    history = concurrency_check.merge(calls)
    expect history.all(call => call.result is not none)
    expect concurrency_check.find_violation(Model {}, history, (edit model, call) => {
      call.result == model.answer(call.request)
    }) is none
  })
}
