// How a game would end if both students knew both targets, and played their best.
import ./board { Board }
import ./scoring { Seat, points }
import ./shapes { Sequel, Shape, open_shapes, sequels }
import ./surface { Target }
import ./topology { Topology }

pub const max_small_board = 20  // in edges
pub const max_free_on_large_board = 12

pub type Forecast = win(Seat) | draw

// Can the student in `mover`, whose turn it is, be sure to get `lead` more points than the other
// from these pieces?
data Question { open: List<Shape>, mover: Seat, lead: Int }

// The positions of one game have most of their futures in common, so this keeps its answers.
pub type Forecaster { pub readonly targets: [Target; 2], answers: Map<Question, Bool> }

// The targets are by seat.
pub fn Forecaster.new(targets: [Target; 2]) -> Forecaster { Forecaster { targets, answers: Map() } }

// Returns none if it's too early to tell.
pub fn Forecaster.forecast(edit self, board: Board) -> Forecast? {
  free = board.edge_count() - 2 * board.gluings.size
  if board.edge_count() > max_small_board and free > max_free_on_large_board { return none }

  (open, pieces, mover) = (open_shapes(board), Topology(board).pieces, board.gluings.size % 2)
  behind = points(pieces, @targets[1 - mover]) - points(pieces, @targets[mover])
  if @answer(Question { open, mover, lead: behind + 1 }) { return :win(mover) }
  if @answer(Question { open, mover, lead: behind }) { :draw } else { :win(1 - mover) }
}

fn Forecaster.answer(edit self, question: Question) -> Bool {
  // Each piece gives at most one point.
  if question.lead > question.open.size { return false }
  if question.lead <= -question.open.size { return true }
  if @answers.get(question) is some(known) { return known }

  var is_sure = false
  for sequel in sequels(question.open) {
    if not @answer(reply_to(question, sequel, @targets)) {
      is_sure = true
      break
    }
  }

  @answers[question] = is_sure
  is_sure
}

// What the other student has to do after this move, to keep the mover short of their lead.
fn reply_to(question: Question, sequel: Sequel, targets: [Target; 2]) -> Question {
  (mover, other) = (question.mover, 1 - question.mover)
  gain =
    Int(sequel.closed == targets[mover].surface()) - Int(sequel.closed == targets[other].surface())
  Question { open: sequel.open, mover: other, lead: gain - question.lead + 1 }
}
