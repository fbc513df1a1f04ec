// The tables on the first screen: games that are over, and each student's record.
import fields
import extra/data_table { DataTable, column }
import widgets/relative_time { RelativeTime }
import ../../share/game_view { GameView }
import ../../src/people
import ./records { Record, with_addresses }
import ./scoreboard { headline, pairing }

data GameRow { id: Text, students: Text, targets: Text, score: Text, outcome: Text, ended: Moment }

GameRow is fields.Fields

fn GameRow.new(game: GameView) -> GameRow {
  secrets = game.players.filter_map(player => player.secret)
  GameRow {
    id: game.id,
    students: pairing(game),
    targets: secrets.map(secret => secret.target.surface().name()).join(" vs "),
    score: secrets.map(secret => "{secret.points}").join("–"),
    outcome: headline(game),
    ended: game.changed_at,
  }
}

pub view PastGames(games: [GameView]) {
  live rows = games.map(game => GameRow(game))
  live columns = [
    column("students", "Students", cell_class: "has-names"),
    column("targets", "Targets"),
    column("score", "Score", sortable: false),
    column("outcome", "Result", cell_class: "has-names"),
    column("ended", "Ended", searchable: false),
  ]
  live table = data_table.table(@rows, row => row.id, @columns)

  <DataTable table={@table} label="Past games">
    view cell(row, field) {
      match field {
        "students" => <a class="row-link" href="/games/{row.id}">{row.students}</a>
        "ended" => <RelativeTime at={row.ended} is_past={true}/>
        else => "{@table.cell_text(row, field)}"
      }
    }
  </DataTable>
}

// This is only for tutors, since nobody else may ask for addresses.
pub view Standings(records: List<Record>) {
  live everyone = Server.people.list()
  live rows = @everyone.map(found => with_addresses(records, found))
  live columns = [
    column("name", "Student", cell_class: "has-names", also_shows: ["email"]),
    column("won", "Won", numeric: true),
    column("drawn", "Drawn", numeric: true),
    column("lost", "Lost", numeric: true),
    column("points", "Points", numeric: true),
  ]
  live table = data_table.table(@rows, record => record.id, @columns)

  <DataTable table={@table} label="Standings">
    view cell(record, field) {
      if field == "name" {
        {record.name}
        if record.email is some(email) { <div class="muted">{email}</div> }
      } else {
        "{@table.cell_text(record, field)}"
      }
    }
  </DataTable>
}
