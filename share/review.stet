// A game's forecasts, its mistakes, and a better move for each of those.
import ./board { Board, Gluing }
import ./forecasts { Forecast, Forecaster }
import ./scoring { Seat }
import ./surface { Target }

// `forecasts` goes by position, and has none where it's too early to tell. `better_moves` goes by
// move, and has none for each that wasn't a mistake.
pub data Review { forecasts: List<Forecast?>, better_moves: List<Gluing?> }

pub fn Review.new(board: Board, targets: [Target; 2]) -> Review {
  var forecaster = Forecaster(targets)
  moves = board.gluings.size
  Review {
    forecasts: List.filled_by(moves + 1, made => forecaster.forecast(board.after(made))),
    better_moves: List.filled_by(moves, made => {
      better_move(edit forecaster, board.after(made), board.after(made + 1))
    }),
  }
}

// Returns none unless the move from `before` to `after` was a mistake.
fn better_move(edit forecaster: Forecaster, before: Board, after: Board) -> Gluing? {
  forecast = try forecaster.forecast(before)
  mover = before.gluings.size % 2
  if worth(try forecaster.forecast(after), mover) >= worth(forecast, mover) { return none }

  for gluing in before.legal_gluings() {
    instead = before.glued(gluing) else panic("it's legal")
    if forecaster.forecast(instead) == forecast { return gluing }
  }

  panic("a forecast is that of the best move")
}

fn worth(forecast: Forecast, seat: Seat) -> Int {
  match forecast {
    :win(winner) => if winner == seat { 1 } else { -1 }
    :draw => 0
  }
}
