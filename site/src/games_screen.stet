// The first screen: a student's own games, or for a tutor, everyone's.
import icons { Icon }
import widgets/relative_time { RelativeTime }
import ../../share/game_view { GameView }
import ../../share/surface { Target }
import ../../src/account
import ../../src/games
import ./board_view { Thumbnail }
import ./game_tables { PastGames, Standings }
import ./layout { Shell }
import ./records { Record }
import ./scoreboard { headline, pairing, progress }
import ./sketches { SurfaceSketch }

view GamesScreen() at "/" in Shell {
  live all_games = await Server.games.list()
  live is_tutor = await Server.account.is_tutor()
  live current =
    @all_games.filter(game => not game.is_over()).sorted_by(game => not game.is_my_turn())
  live past = @all_games.filter(game => game.is_over())
  live standings = records.of(@all_games)

  if @current.any(game => game.is_my_turn()) { <title>"Your turn · Glue the Edges"</title> }
  <header>
    <h1>"Games"</h1>
    if @is_tutor {
      <a class="button primary" href="/games/new"><Icon name={icons.plus}/>"New game"</a>
    }
  </header>
  if @current.is_empty() {
    <NothingToPlay is_tutor={@is_tutor} has_played={not @past.is_empty()}/>
  } else {
    <div class="games">
      for game in @current { <GameCard game={game}/> }
    </div>
  }
  if not @past.is_empty() {
    <section class="past">
      <h2>"Past games"</h2>
      if @standings.first_where(record => record.is_me) is some(mine) { <OwnRecord record={mine}/> }
      <PastGames games={@past}/>
    </section>
  }
  if @is_tutor and not @standings.is_empty() {
    <section class="standings">
      <h2>"Standings"</h2>
      <Standings records={@standings}/>
    </section>
  }
}

view GameCard(game: GameView) {
  <a class="game" class.my-turn={game.is_my_turn()} href="/games/{game.id}">
    <Thumbnail board={game.board}/>
    <span class="heading">
      <strong>{pairing(game)}</strong>
      <span class="badge" class.primary={game.is_my_turn()}>{headline(game)}</span>
    </span>
    <small class="muted">
      "{progress(game)} · " <RelativeTime at={game.changed_at} is_past={true}/>
    </small>
  </a>
}

view NothingToPlay(is_tutor: Bool, has_played: Bool) {
  <div class="empty">
    <div><SurfaceSketch surface={Target.torus.surface()}/></div>
    <h3>
      if has_played { "No games in play" } else { "No games yet" }
    </h3>
    if is_tutor {
      <p>"Set out some polygons, and give two students a secret target each."</p>
    } else {
      <p>"When your tutor sets you a game, it'll appear here."</p>
      <div class="row">
        <a class="button" href="/guide">"Learn the rules"</a>
        <a class="button" href="/practice">"Try making a torus"</a>
      </div>
    }
  </div>
}

view OwnRecord(record: Record) {
  <dl class="stats">
    <div><dt>"Won"</dt><dd>"{record.won}"</dd></div>
    <div><dt>"Drawn"</dt><dd>"{record.drawn}"</dd></div>
    <div><dt>"Lost"</dt><dd>"{record.lost}"</dd></div>
    <div><dt>"Points"</dt><dd>"{record.points}"</dd></div>
  </dl>
}
