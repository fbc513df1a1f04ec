// The first screen: a student's own games, or for a tutor, everyone's.
import ../../src/games
import ./layout { Shell }

view GamesScreen() at "/" in Shell {
  live all_games = await Server.games.list()

  <h1>"Games"</h1>
  if @all_games.is_empty() { <p class="empty">"No games yet"</p> }
  <ul class="list">
    for game in @all_games {
      <li>{game.players.map(player => player.name).join(" vs ")}</li>
    }
  </ul>
}
