// Adds up each student's finished games.
import fields
import ../../share/characters { as_seen }
import ../../share/game_view { GameView }
import ../../share/isolation { Name }
import ../../src/people { Person }

pub data Record {
  key id: Text,
  name: Name,
  email: Text? = none,
  is_me: Bool,
  won: Int = 0,
  drawn: Int = 0,
  lost: Int = 0,
  points: Int = 0,
}

pub Record is fields.Fields

// A game that was stopped, or is still going on, doesn't count.
pub fn of(games: [GameView]) -> List<Record> {
  var by_student = Map<Text, Record>()
  for game in games {
    if game.status is :to_move(_) | :stopped { continue }
    for seat, player in game.players {
      blank = Record { id: player.id, name: player.name, is_me: player.is_me }
      edit record = by_student.get_or_insert(player.id, blank)
      record.points += player.secret?.points else 0
      match game.status {
        :won(winner) if winner == seat => record.won += 1
        :won(_) => record.lost += 1
        else => record.drawn += 1
      }
    }
  }

  by_student.values().sorted_by(record => (-record.won, -record.points))
}

// Gives an address to each student whose name another has too. The other may have no record yet, or
// have become a tutor since they played.
pub fn with_addresses(records: [Record], everyone: [Person]) -> List<Record> {
  listed = Set.of(records.map(record => record.id))
  var emails = Map<Text, Text>(), name_counts = Map<Text, Int>()
  for person in everyone {
    if person.role is not :student and not listed.has(person.id) { continue }
    emails[person.id] = person.email
    name_counts.get_or_insert(as_seen(Str(person.name)), 0) += 1
  }

  records.map(record => {
    is_shared = name_counts.get(as_seen(Str(record.name))) is some(count) and count > 1
    if is_shared { Record { ..record, email: emails.get(record.id) } } else { record }
  })
}
