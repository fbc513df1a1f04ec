// Adds up each student's finished games.
import fields
import ../../share/game_view { GameView }

pub data Record {
  key id: Text,
  name: Text,
  is_me: Bool,
  won: Int = 0,
  drawn: Int = 0,
  lost: Int = 0,
  points: Int = 0,
}

pub Record is fields.Fields

// A game that was stopped, or is still going on, doesn't count.
pub fn of(games: [GameView]) -> List<Record> {
  var by_student = Map<Text, Record>()
  for game in games {
    if game.status is :to_move(_) | :stopped { continue }
    for seat, player in game.players {
      blank = Record { id: player.id, name: player.name, is_me: player.is_me }
      edit record = by_student.get_or_insert(player.id, blank)
      record.points += player.secret?.points else 0
      match game.status {
        :won(winner) if winner == seat => record.won += 1
        :won(_) => record.lost += 1
        else => record.drawn += 1
      }
    }
  }

  by_student.values().sorted_by(record => (-record.won, -record.points))
}
