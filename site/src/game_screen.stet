// One game, for its students to play and for anyone who may see it to go through move by move.
import icons { Icon }
import router
import widgets/dialog
import widgets/shortcuts { Command }
import ../../share/board { Board }
import ../../share/game_view { GameView }
import ../../src/account
import ../../src/games
import ../../src/moves
import ../../src/notes { NoteView }
import ../../src/setup
import ./discussion { Discussion }
import ./forecast_line { ForecastLine }
import ./layout { Shell }
import ./phrases { Phrase }
import ./polygon_text
import ./practice_link
import ./replay { MoveList, ReplayBar }
import ./scoreboard { Scoreboard, headline, pairing, progress }
import ./secrets
import ./story { Story }
import ./workbench { Workbench }

// Each id is how many moves that key goes forward.
const replay_keys: List<Command<Int>> = [
  Command { id: -1, label: "Previous move", keys: "left" },
  Command { id: 1, label: "Next move", keys: "right" },
]

// `move` is the position that's being looked back at. Without it, the screen follows the game.
view GameScreen(id: Text, edit move: Size? = none) at "/games/{id}" in Shell {
  live game = await Server.games.one(id)
  live written = await Server.notes.list(id)
  live is_tutor = await Server.account.is_tutor()

  <OpenGame game={@game} written={@written} is_tutor={@is_tutor} move={edit @move} key={id}/>
}

// A screen works out all its live values again when its address changes, as it does at each step
// through a game. That's too often for a review, so this is a view of its own.
view OpenGame(game: GameView, written: [NoteView], is_tutor: Bool, edit move: Size?) {
  live made = game.board.gluings.size
  live position = min(@move else @made, @made)
  live board = game.board.after(@position)
  var listener = shortcuts.Listener()

  // A tutor's screen may be on the projector, so it starts with the targets covered.
  var is_covered = not game.players.any(player => player.is_me)
  live players = secrets.players_at(game, @board, @is_covered)

  // These are apart so that covering the secrets only retells the story if that would change it.
  live story_targets = secrets.story_targets(game, @is_covered)
  live story = Story(game.board, @story_targets)

  fn go_to(wanted: Int) {
    @move = if wanted < @made { max(wanted, 0) } else { none }
  }

  <title>"{headline(game)} · {pairing(game)}"</title>
  <div
    class="stack"
    on.keydown={if @listener.press(event, replay_keys) is some(by) { go_to(@position + by) }}
  >
    <header class="row">
      <hgroup>
        <h1 aria-live="polite">{headline(game)}</h1>
        <p>
          <span>"{progress(game)} · Set by {game.tutor}"</span>
          " · "
          <span>
            if game.has_hints { "Hints on" } else { "Hints off" }
          </span>
        </p>
      </hgroup>
      <GameButtons game={game} shown={@board} is_tutor={is_tutor} is_covered={edit @is_covered}/>
    </header>
    <Scoreboard players={@players} status={game.status} board={@board}/>
    <Workbench
      board={@board}
      may_move={game.is_my_turn() and @position == @made}
      players={@players}
      on.glue={await Server.moves.glue(game.id, @made, value)}
    >
      if @position < @made and not game.is_over() {
        <button class="in-place-of-prompt" on.click={go_to(@made)}>
          "You're looking back. Return to the game"
        </button>
      } else if game.status is :to_move(seat) and not game.is_my_turn() {
        <p class="in-place-of-prompt muted">"Waiting for {@players[seat].name}…"</p>
      }
      if @made > 0 {
        <ReplayBar
          steps={@story.steps}
          players={@players}
          position={@position}
          on.go={go_to(value)}
        />
      }
      if @story.forecasts.get(@position) is some(forecast) {
        wins = @players.map(player => Phrase.wins.about(player.name, player.is_me))
        <ForecastLine class="forecast" forecast={forecast} wins={wins}/>
      }
      if @made > 0 {
        <MoveList
          steps={@story.steps}
          players={@players}
          position={@position}
          on.go={go_to(value)}
        />
      }
      if game.is_over() {
        <Discussion game_id={game.id} written={written} position={@position} on.go={go_to(value)}/>
      }
    </Workbench>
  </div>
}

view GameButtons(game: GameView, shown: Board, is_tutor: Bool, edit is_covered: Bool) {
  live polygons = polygon_text.for_address(game.board.polygons)

  fn stop() {
    is_sure = await dialog.confirm(
      "Stop {pairing(game)}?",
      detail: "Both targets will be revealed, and nobody will win. It can't be started again.",
      accept: "Stop it",
      is_destructive: true,
    )
    if is_sure { await Server.moves.stop(game.id) }
  }

  fn start_rematch() {
    id = await Server.setup.rematch(game.id)
    router.push("/games/{id}")
  }

  <div class="row end">
    if not game.is_over() {
      <button class="ghost" on.click={@is_covered = not @is_covered}>
        if @is_covered {
          <Icon name={icons.eye}/> "Show secrets"
        } else {
          <Icon name={icons.eye_off}/> "Cover secrets"
        }
      </button>
    }
    <a class="button ghost" href={practice_link.address_of(shown)}>
      <Icon name={icons.shapes}/>"Practice from here"
    </a>
    if is_tutor {
      <a class="button ghost" href="/games/new?polygons={@polygons}">
        <Icon name={icons.repeat}/>"Set these again"
      </a>
    }
    if game.may_stop { <button on.click={await stop()}>"Stop the game"</button> }
    if game.may_rematch {
      <button on.click={await start_rematch()}><Icon name={icons.swords}/>"Rematch"</button>
    }
  </div>
}
