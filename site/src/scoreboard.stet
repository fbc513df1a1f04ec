// The two students, with their targets and points if those are known.
import avatar { Avatar }
import ../../share/board { Board }
import ../../share/game_view { GameView }
import ../../share/reach
import ../../share/scoring { Status }
import ../../share/surface { Target }
import ./phrases { Phrase }
import ./secrets { ShownPlayer }
import ./sketches { SecretSketch, SurfaceSketch }
import ./surface_text { describe }

pub fn headline(game: GameView) -> Text {
  players = game.players
  match game.status {
    :to_move(seat) => Phrase.to_move.about(players[seat].name, players[seat].is_me)
    :won(seat) => Phrase.won.about(players[seat].name, players[seat].is_me)
    :drawn => "A draw"
    :stopped => "Stopped by a tutor"
  }
}

pub fn pairing(game: GameView) -> Text { "{game.players[0].name} vs {game.players[1].name}" }

pub fn progress(game: GameView) -> Text {
  "{game.board.gluings.size} of {(game.board.edge_count() / 2).with_noun("move", "moves")} made"
}

pub view Scoreboard(players: [ShownPlayer], status: Status, board: Board) {
  <div class="scoreboard">
    for seat, player in players key seat {
      is_moving = status is :to_move(mover) and mover == seat
      has_won = status is :won(winner) and winner == seat
      <div class="player" class.moving={is_moving} class.winner={has_won}>
        <div class="who">
          <Avatar name={Str(player.name)}/>
          <div>
            <strong>
              {player.name.in_full()} if player.is_me { " (you)" }
            </strong>
            <small class="points">
              if player.secret is some(secret) {
                {secret.points.with_noun("point", "points")}
              } else {
                "Points hidden"
              }
            </small>
          </div>
        </div>
        <div class="aim">
          if player.secret is some(secret) {
            surface = secret.target.surface()
            <div>
              <strong class="target">{surface.name()}</strong><small>{describe(surface)}</small>
              if player.tracked is some(target) and not board.is_complete() {
                <Reach board={board} target={target}/>
              }
            </div>
            <SurfaceSketch surface={surface}/>
          } else {
            <div>
              <strong class="target">"Secret target"</strong><small>"Hidden for now"</small>
            </div>
            <SecretSketch/>
          }
        </div>
      </div>
    }
  </div>
}

view Reach(board: Board, target: Target) {
  if reach.is_within_reach(board, target) {
    <span class="reach status success">"Within reach"</span>
  } else {
    <span class="reach status danger">"Out of reach"</span>
  }
}
