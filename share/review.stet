// A game's forecasts, its mistakes, and a better move for each of those.
import ./board { Board, Gluing, Seat }
import ./forecasts { Forecast, Forecaster, is_forecast }
import ./surface { Target }

// `forecasts` goes by position, and has none where it's too early to tell. `better_moves` goes by
// move, and has none for each that wasn't a mistake.
pub data Review { forecasts: List<Forecast?>, better_moves: List<Gluing?> }

pub fn Review.new(board: Board, targets: [Target; 2]) -> Review {
  claim result.forecasts.size == board.gluings.size + 1
    and result.better_moves.size == board.gluings.size
  claim every made in 0..=board.gluings.size {
    is_forecast(result.forecasts[made], board.after(made), targets)
  }

  // A better move is always legal, and keeps the forecast.
  claim every made in 0..board.gluings.size {
    if result.better_moves[made] is some(better) {
      keeps_forecast(board.after(made), better, targets)
    }
  }

  var forecaster = Forecaster(targets)
  var found = Review { forecasts: [forecaster.forecast(board.after(0))], better_moves: [] }
  for made in 0..board.gluings.size {
    (before, after) = (board.after(made), board.after(made + 1))
    found.forecasts.push(forecaster.forecast(after))
    found.better_moves.push(better_move(edit forecaster, before, after))
  }

  found
}

// Returns none unless the move from `before` to `after` was a mistake.
fn better_move(edit forecaster: Forecaster, before: Board, after: Board) -> Gluing? {
  claim if result is some(better) { keeps_forecast(before, better, forecaster.targets) }
  claim forecaster.targets == old forecaster.targets

  forecast = try forecaster.forecast(before)
  mover = before.mover()
  if worth(try forecaster.forecast(after), mover) >= worth(forecast, mover) { return none }

  for gluing in before.legal_gluings() {
    instead = before.glued(gluing) else panic("it's legal")
    if forecaster.forecast(instead) == forecast { return gluing }
  }

  panic("a forecast is that of the best move")
}

fn worth(forecast: Forecast, seat: Seat) -> Int {
  match forecast {
    :win(winner) => if winner == seat { 1 } else { -1 }
    :draw => 0
  }
}

spec fn keeps_forecast(before: Board, gluing: Gluing, targets: [Target; 2]) -> Bool {
  opaque

  before.glued(gluing) is some(after) and any forecast: Forecast {
    is_forecast(forecast, before, targets) and is_forecast(forecast, after, targets)
  }
}
