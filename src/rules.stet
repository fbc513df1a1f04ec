// What `State.rules` asks of every change to names, games and notes. Each rule has its wording, and
// then its test. One that's followed by `proved require` is also proved for every mutation.
//
// These check the mutations, so they call nothing in access.stet. A slip there can't change them.
part of state

fn check_names(before: State, after: State, edit tx: saved_state.Tx) {
  tx.guard_rule(
    "only a tutor can set someone else's name",
    after.names.all_changes(before.names, (member_id, _, _) => member_id == tx.user_id)
      or tx.role >= Role.tutor.rank(),
  )
}

fn check_set_ups(before: State, after: State, edit tx: saved_state.Tx) {
  set_up_by_tutor = tx.keeps_rule(
    "a game is set up by a tutor who isn't in it, with nothing glued",
    after.games.all_changes(before.games, (_, old_game, new_game) => {
      (none, some(game)) = (old_game, new_game) else return true
      tx.role >= Role.tutor.rank()
        and game.tutor_id == tx.user_id
        and not game.has_player(tx.user_id)
        and game.board.gluings.is_empty()
    }),
  )
  proved require set_up_by_tutor

  set_up_stays = tx.keeps_rule(
    "a game is never removed, and keeps its polygons, people and hints",
    after.games.all_changes(before.games, (_, old_game, new_game) => {
      was = old_game else return true
      new_game is some(game) and has_same_set_up(was, game)
    }),
  )
  proved require set_up_stays
}

fn has_same_set_up(was: Game, game: Game) -> Bool {
  game.board.polygons == was.board.polygons
    and game.tutor_id == was.tutor_id
    and game.first_id == was.first_id
    and game.second_id == was.second_id
    and game.has_hints == was.has_hints
}

fn check_play(before: State, after: State, edit tx: saved_state.Tx) {
  moves_in_turn = tx.keeps_rule(
    "a move is one more gluing, by the student whose turn it is",
    after.games.all_changes(before.games, (_, old_game, new_game) => {
      (some(was), some(game)) = (old_game, new_game) else return true
      game.board.gluings == was.board.gluings or is_move_by(tx.user_id, was, game)
    }),
  )
  proved require moves_in_turn

  stopped_by_tutor = tx.keeps_rule(
    "only a tutor who isn't playing stops a game",
    after.games.all_changes(before.games, (_, old_game, new_game) => {
      (some(was), some(game)) = (old_game, new_game) else return true
      game.is_stopped == was.is_stopped
        or (tx.role >= Role.tutor.rank() and not was.has_player(tx.user_id))
    }),
  )
  proved require stopped_by_tutor

  ends_are_final = tx.keeps_rule(
    "a game that's over never changes",
    after.games.all_old_rows(before.games, game => not game.is_over()),
  )
  proved require ends_are_final
}

// This doesn't call `mover_id` or `Board.mover`, so that a mistake there can't change the rule too.
fn is_move_by(user_id: Str, was: Game, game: Game) -> Bool {
  made = was.board.gluings.size
  is_their_turn = if made % 2 == 0 { user_id == was.first_id } else { user_id == was.second_id }
  is_their_turn
    and game.board.gluings.size == made + 1
    and game.board.gluings[..made] == was.board.gluings
}

fn check_notes(before: State, after: State, edit tx: saved_state.Tx) {
  own_notes = tx.keeps_rule(
    "only its author writes or alters a note",
    after.notes.all_changes(before.notes, (_, old_note, new_note) => {
      note = new_note else return true
      note.author_id == tx.user_id and (old_note is none or old_note?.author_id == tx.user_id)
    }),
  )
  proved require own_notes

  removed_by_right = tx.keeps_rule(
    "a note is removed by its author, or a player's by a tutor who didn't play",
    after.notes.all_changes(before.notes, (key, old_note, new_note) => {
      (some(was), none) = (old_note, new_note) else return true
      if was.author_id == tx.user_id { return true }
      tx.role >= Role.tutor.rank()
        and after.games.get(key.0) is some(game)
        and game.has_player(was.author_id)
        and not game.has_player(tx.user_id)
    }),
  )
  proved require removed_by_right

  notes_wait = tx.keeps_rule(
    "a note waits until its game is over",
    after.notes.all_changes(before.notes, (key, _, note) => {
      note is none or (after.games.get(key.0) is some(game) and game.is_over())
    }),
  )
  proved require notes_wait

  // A game's screen loads all its notes, so without a limit a student could keep it from opening.
  notes_fit = tx.keeps_rule(
    "nobody has too many notes on one game",
    after.notes.all_changes(before.notes, (key, _, new_note) => {
      note = new_note else return true
      after.notes.count_by(it => it.game_and_author, (key.0, note.author_id)) <= max_notes
    }),
  )
  proved require notes_fit
}
