// How a game would end if both students knew both targets, and played their best.
import ./board { Board, Seat }
import ./scoring { points }
import ./shapes { Sequel, Shape, open_shapes, sequels }
import ./surface { Target }
import ./topology { Topology }

pub const max_small_board = 20  // in edges
pub const max_free_on_large_board = 12

pub type Forecast = win(Seat) | draw

// Can the student in `mover`, whose turn it is, be sure to get `lead` more points than the other
// from these pieces?
data Question { open: List<Shape>, moves_left: Int, mover: Seat, lead: Int }

// The positions of one game have most of their futures in common, so this keeps its answers.
pub type Forecaster { pub readonly targets: [Target; 2], answers: Map<Question, Bool> }
  claim every asked, answer in @answers {
    answer == can_force(asked.open, asked.moves_left, asked.mover, asked.lead, @targets)
  }

// The targets are by seat.
pub fn Forecaster.new(targets: [Target; 2]) -> Forecaster { Forecaster { targets, answers: Map() } }

// Returns none if it's too early to tell.
pub fn Forecaster.forecast(edit self, board: Board) -> Forecast? {
  claim is_forecast(result, board, @targets) and @targets == old @targets

  free = board.edge_count() - 2 * board.gluings.size
  if board.edge_count() > max_small_board and free > max_free_on_large_board { return none }

  to_draw = question_of_draw(board, @targets)
  if not @answer(to_draw) { return :win(1 - to_draw.mover) }
  if @answer(Question { ..to_draw, lead: to_draw.lead + 1 }) { :win(to_draw.mover) } else { :draw }
}

fn question_of_draw(board: Board, targets: [Target; 2]) -> Question {
  (pieces, mover) = (Topology(board).pieces, board.mover())
  Question {
    open: open_shapes(board),
    moves_left: board.edge_count() / 2 - board.gluings.size,
    mover,
    lead: points(pieces, targets[1 - mover]) - points(pieces, targets[mover]),
  }
}

fn Forecaster.answer(edit self, question: Question) -> Bool {
  claim result
    == can_force(question.open, question.moves_left, question.mover, question.lead, @targets)
  claim @targets == old @targets

  // Each point takes a piece and a move.
  points_left = min(question.open.size, question.moves_left)
  if question.lead > points_left { return false }
  if question.lead <= -points_left { return true }
  if @answers.get(question) is some(known) { return known }

  var is_sure = false
  for sequel in sequels(question.open) {
    if not @answer(reply_to(question, sequel, @targets)) {
      is_sure = true
      break
    }
  }

  @answers[question] = is_sure
  is_sure
}

// What the other student has to do after this move, to keep the mover short of their lead.
fn reply_to(question: Question, sequel: Sequel, targets: [Target; 2]) -> Question {
  Question {
    open: sequel.open,
    moves_left: question.moves_left - 1,
    mover: 1 - question.mover,
    lead: gain(sequel, question.mover, targets) - question.lead + 1,
  }
}

fn gain(sequel: Sequel, mover: Seat, targets: [Target; 2]) -> Int {
  Int(sequel.closed == targets[mover].surface())
    - Int(sequel.closed == targets[1 - mover].surface())
}

// ## The same search, with nothing kept
// So a position has one forecast, whatever was asked before it. That this is what best play gives
// is tested in forecasts.tests.

pub spec fn is_forecast(forecast: Forecast?, board: Board, targets: [Target; 2]) -> Bool {
  opaque

  edges = board.polygons.sum(polygon => polygon.size)
  if edges > 20 and edges - 2 * board.gluings.size > 12 { return forecast is none }
  if question_of_draw(board, targets) returns to_draw {
    Question { open, moves_left, mover, lead } = to_draw
    if not can_force(open, moves_left, mover, lead, targets) {
      forecast == :win(1 - mover)
    } else if can_force(open, moves_left, mover, lead + 1, targets) {
      forecast == :win(mover)
    } else {
      forecast == :draw
    }
  }
}

spec fn can_force(
  open: [Shape],
  moves_left: Int,
  mover: Seat,
  lead: Int,
  targets: [Target; 2],
) -> Bool {
  decreases max(moves_left, 0)

  if lead > min(open.size, moves_left) { return false }
  if lead <= -min(open.size, moves_left) { return true }
  if sequels(open) returns next {
    any sequel in next {
      not can_force(
        sequel.open,
        moves_left - 1,
        1 - mover,
        gain(sequel, mover, targets) - lead + 1,
        targets,
      )
    }
  }
}
