// How much of a game's secrets its screen shows. Points, reach and forecasts are all worked out on
// the page from the targets that it was sent, and until the end a player is sent only their own.
import ../../share/board { Board, Seat }
import ../../share/game_view { GameView, Secret }
import ../../share/isolation { Name }
import ../../share/scoring
import ../../share/surface { Target }
import ../../share/topology { Topology }
import ./story { StoryTargets }

// A student at one position, with the points that they had there. `tracked` is their target again,
// if the screen may say whether it's within reach.
pub data ShownPlayer { name: Name, is_me: Bool, secret: Secret?, tracked: Target? }

// The two students, by seat, when the board was as it is here.
pub fn players_at(game: GameView, board: Board, is_covered: Bool) -> List<ShownPlayer> {
  pieces = Topology(board).pieces
  List.filled_by(2, seat => ShownPlayer {
    name: game.players[seat].name,
    is_me: game.players[seat].is_me,
    secret: shown_target(game, seat, is_covered)
      .map(target => Secret { target, points: scoring.points(pieces, target) }),
    tracked: tracked_target(game, seat, is_covered),
  })
}

pub fn story_targets(game: GameView, is_covered: Bool) -> StoryTargets {
  StoryTargets {
    tracked: List.filled_by(2, seat => tracked_target(game, seat, is_covered)),
    reviewed: reviewed_targets(game, is_covered),
  }
}

fn shown_target(game: GameView, seat: Seat, is_covered: Bool) -> Target? {
  if is_covered and not game.is_over() { none } else { game.players[seat].secret?.target }
}

// The target in this seat, if the screen may say whether it's within reach.
fn tracked_target(game: GameView, seat: Seat, is_covered: Bool) -> Target? {
  is_playing = not game.is_over() and game.players.any(player => player.is_me)
  if is_playing and not game.has_hints { none } else { shown_target(game, seat, is_covered) }
}

// Both targets, if the screen may show forecasts and mistakes.
fn reviewed_targets(game: GameView, is_covered: Bool) -> [Target; 2]? {
  [try shown_target(game, 0, is_covered), try shown_target(game, 1, is_covered)]
}
