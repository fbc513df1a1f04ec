// One game, for its students to play and for tutors to watch.
import icons { Icon }
import widgets/dialog
import ../../share/game_view { GameView, Player }
import ../../src/account
import ../../src/games
import ../../src/moves
import ./layout { Shell }
import ./polygon_text
import ./scoreboard { Scoreboard, headline, pairing }
import ./workbench { Workbench }

view GameScreen(id: Text) at "/games/{id}" in Shell {
  live game = await Server.games.one(id)
  live is_tutor = await Server.account.is_tutor()
  live made = @game.board.gluings.size

  // A tutor's screen may be on the projector, so it starts with the targets covered.
  var is_covered = not @game.players.any(player => player.is_me)
  live players = @game.players.map(player => {
    if @is_covered and not @game.is_over() { Player { ..player, secret: none } } else { player }
  })

  <title>"{headline(@game)} · {pairing(@game)}"</title>
  <div class="stack">
    <header class="row">
      <hgroup>
        <h1 aria-live="polite">{headline(@game)}</h1>
        <p>
          "{@made} of {(@game.board.edge_count() / 2).with_noun("move", "moves")} made · Set by {@game.tutor}"
        </p>
      </hgroup>
      <GameButtons game={@game} is_tutor={@is_tutor} is_covered={edit @is_covered}/>
    </header>
    <Scoreboard players={@players} status={@game.status}/>
    <Workbench
      board={@game.board}
      may_move={@game.is_my_turn()}
      players={@players}
      on.glue={await Server.moves.glue(id, @made, value)}
    />
  </div>
}

view GameButtons(game: GameView, is_tutor: Bool, edit is_covered: Bool) {
  live polygons = polygon_text.for_address(game.board.polygons)

  fn stop() {
    is_sure = await dialog.confirm(
      "Stop {pairing(game)}?",
      detail: "Both targets will be revealed, and nobody will win. It can't be started again.",
      accept: "Stop it",
      is_destructive: true,
    )
    if is_sure { await Server.moves.stop(game.id) }
  }

  <div class="row end">
    if not game.is_over() {
      <button class="ghost" on.click={@is_covered = not @is_covered}>
        if @is_covered {
          <Icon name={icons.eye}/> "Show secrets"
        } else {
          <Icon name={icons.eye_off}/> "Cover secrets"
        }
      </button>
    }
    <a class="button ghost" href="/practice?polygons={@polygons}">
      <Icon name={icons.shapes}/>"Practice on these"
    </a>
    if is_tutor {
      <a class="button ghost" href="/games/new?polygons={@polygons}">
        <Icon name={icons.repeat}/>"Set these again"
      </a>
    }
    if game.may_stop { <button on.click={await stop()}>"Stop the game"</button> }
  </div>
}
