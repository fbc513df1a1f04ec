// What tutors and students say about a game's moves, once it's over.
import calls
import server/backend { Tx, User }
import ../share/isolation { Name }
import ./access
import ./account
import ./promises { is_players_note, is_removable, is_visible }
import ./state { Note, State, max_notes }

pub type NoteText = state.NoteText

pub data NoteView {
  key id: Text,
  move: Size,
  author: Name,
  is_by_player: Bool,  // If not, its author was a tutor when they wrote it.
  text: Text,
  written_at: Moment,
  is_mine: Bool,
  may_remove: Bool,
}

// In the order of their moves, and then oldest first.
export query list(user: User, db: State, game_id: Text) -> List<NoteView> {
  // Whoever may see a game may read its notes, and is sent none from another game.
  claim succeeds == is_visible(db, user, game_id)
  claim if succeeds {
    every note in result { db.notes.row((game_id, note.id))?.text == note.text }
  }

  // A player's note never passes for a tutor's, or the reverse, whatever their names and roles.
  claim if succeeds {
    every note in result { note.is_by_player == is_players_note(db, game_id, note.id) }
  }

  // They're offered just the removals that would be accepted.
  claim if succeeds {
    every note in result { note.may_remove == is_removable(db, user, game_id, note.id) }
  }

  game = access.game(db, user, game_id)
  shown = access.notes(db, user, game_id).map((((_, id), note)) => NoteView {
    id,
    move: note.move,
    author: account.name_of(db.names, note.author_id),
    is_by_player: game.has_player(note.author_id),
    text: note.text,
    written_at: note.written_at,
    is_mine: note.author_id == user.id,
    may_remove: access.may_remove(user, game, note),
  })

  shown.sorted_by(note => note.move)
}

export mutation add(
  user: User,
  edit db: State,
  edit tx: Tx,
  game_id: Text,
  move: Size,
  text: NoteText,
) {
  claim succeeds
    == (is_visible(old db, user, game_id)
      and (old db).games.row(game_id) is some(saved)
      and saved.is_over()
      and move <= saved.board.gluings.size
      and (old db).notes.count_by(it => it.game_and_author, (game_id, user.id)) < 200)

  // It's saved as it was written, on that move, and no other note changes.
  claim if succeeds {
    any id: Text {
      not (old db).notes.has((game_id, id))
        and db.notes.row((game_id, id)) is some(note)
        and (note.author_id, note.move, note.text) == (user.id, move, text)
        and db.notes.differs_only_at((old db).notes, (game_id, id))
    }
  }

  game = access.game_to_discuss(db, user, game_id)
  if move > game.board.gluings.size { fail calls.invalid("This game has no move {move}.") }
  written = db.notes.count_by(it => it.game_and_author, (game_id, user.id))
  if written >= max_notes {
    fail calls.invalid("You have {written} notes on this game. Remove one to add another.")
  }

  db.notes.insert((game_id, tx.new_id()), Note {
    author_id: user.id,
    move,
    text,
    written_at: tx.now,
  })
}

// A note can't be edited, so its id is enough to say what the person saw.
export mutation remove(user: User, edit db: State, game_id: Text, id: Text) {
  claim succeeds == is_removable(old db, user, game_id, id)
  claim if succeeds { not db.notes.has((game_id, id)) }
  claim db.notes.differs_only_at((old db).notes, (game_id, id))

  access.check_may_remove(db, user, game_id, id)
  db.notes.remove((game_id, id))
}
