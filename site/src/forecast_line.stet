// A forecast in words, for a game's screen and for New game.
import ../../share/forecasts { Forecast }

// `wins` has, by seat, what to say if that student should win.
pub view ForecastLine(forecast: Forecast?, wins: [Text], ...p) {
  <p ...>
    "Forecast: "
    <strong>
      match forecast {
        some(:win(seat)) => "{wins[seat]}"
        some(:draw) => "A draw"
        none => "Too early to tell"
      }
    </strong>
  </p>
}
