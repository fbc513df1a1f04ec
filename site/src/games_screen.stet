// The first screen: a student's own games, or for a tutor, everyone's.
import ../../src/account
import ../../src/games
import ./layout { Shell }

view GamesScreen() at "/" in Shell {
  live all_games = await Server.games.list()
  live is_tutor = await Server.account.is_tutor()

  <header>
    <h1>"Games"</h1>
    if @is_tutor { <a class="button primary" href="/games/new">"New game"</a> }
  </header>
  if @all_games.is_empty() { <p class="empty">"No games yet"</p> }
  <ul class="list">
    for game in @all_games {
      <li>{game.players.map(player => player.name).join(" vs ")}</li>
    }
  </ul>
}
