// What the server saves, and the rules that it follows. Rows are held in memory, and each change is
// synced to a log on disk before the reply is sent.
import server/members
import server/private_rows { Private }
import server/saved_state
import server/store
import ../share/board { Board }
import ../share/surface { Target }
import ./roles { Role }

// A form shows the message that follows each `where`.
pub type UserName = Text
  where not it.is_blank() and it.char_count() <= 100, "Enter a name of up to 100 characters."

// `first_id` is the student who moves first. The edges are even, so that they can all be glued.
pub data Game {
  tutor_id: Text,
  first_id: Text,
  second_id: Text,
  board: Board,
  changed_at: Moment,
  is_stopped: Bool = false,
  has_hints: Bool = false,  // Games that were saved before there were hints have none.
} where first_id != second_id and board.edge_count() % 2 == 0

pub fn Game.has_player(self, user_id: Str) -> Bool { user_id == @first_id or user_id == @second_id }

pub fn Game.is_over(self) -> Bool {
  // The rules and the code both call this, so it has a claim of its own.
  claim result == (@is_stopped or 2 * @board.gluings.size >= @board.polygons.sum(it => it.size))

  // It neither ends while an edge is free, nor waits for a move once none is.
  claim result == (@is_stopped or every edge: Int { not @board.is_free(edge) })

  proof board.free_edges_are_left(@board)
  @is_stopped or @board.is_complete()
}

pub fn Game.mover_id(self) -> Text {
  if @board.mover() == 0 { @first_id } else { @second_id }
}

pub data GameIndexes { player: store.Index<Text> }

pub GameIndexes is store.Indexes<Text, Game> {
  fn add_keys(edit self, _id: Text, game: Game) {
    @player.add(game.first_id)
    @player.add(game.second_id)
  }
}

pub data Targets { first: Target, second: Target } where first != second

pub type NoteText = Text
  where not it.is_blank() and it.char_count() <= 1_000, "Write a note of up to 1,000 characters."

// `move` counts from 1, and is 0 for a note on the polygons as they were set out.
pub data Note { author_id: Text, move: Size, text: NoteText, written_at: Moment }

// For one person on one game. That's six for each position of the longest game, and a few over.
pub const max_notes = 200

pub data NoteIndexes { game_and_author: store.Index<(Text, Text)> }

pub NoteIndexes is store.Indexes<(Text, Text), Note> {
  fn add_keys(edit self, key: (Text, Text), note: Note) {
    @game_and_author.add((key.0, note.author_id))
  }
}

pub type State {
  // By user id. Show these to others, and not email addresses.
  pub names: store.Table<Text, UserName> = store.Table(),
  pub games: store.Table<Text, Game, store.InMemory, GameIndexes> = store.Table(),  // by id
  // By game id, which is also each row's owner. Only access.known_targets can look inside.
  pub targets: store.Table<Text, Private<Targets>> = store.Table(),
  // By game id and then its own.
  pub notes: store.Table<(Text, Text), Note, store.InMemory, NoteIndexes> = store.Table(),
}

pub State is store.Tables

pub const database = saved_state.Database<State>.new()

// Users sign in with an email address that they've shown is theirs. Their session is in a cookie.
pub const store_options: saved_state.Options = saved_state.Options {
  members: members.Options {
    token_transport: :cookie,
    names: :confirmed_emails,
    // So that an admin who leaves can be removed by another. Any admin can then demote or disable
    // the rest.
    top_role: Role.admin.rank(),
  },
}

pub State is saved_state.Stored {
  keeps_members = true
  keeps_jobs = true
  staff_role = Role.tutor.rank()  // The lowest rank for an export that takes `Staff`.

  // This runs after every change, whichever mutation, job or sign-up made it. If a rule is broken,
  // nothing is saved.
  fn rules(before: State, after: State, edit tx: saved_state.Tx) {
    // A new table won't compile until it's listed here. Give it a rule, or write `name: _`.
    State { names, games, targets, notes } = after

    only_own_name = names.all_changes(before.names, (member_id, _, _) => member_id == tx.user_id)
    tx.guard_rule(
      "only a tutor can set someone else's name",
      only_own_name or tx.role >= Role.tutor.rank(),
    )

    set_up_by_tutor = games.all_changes(before.games, (_, old_game, new_game) => {
      (none, some(game)) = (old_game, new_game) else return true
      tx.role >= Role.tutor.rank()
        and game.tutor_id == tx.user_id
        and not game.has_player(tx.user_id)
        and game.board.gluings.is_empty()
    })

    kept_set_up_by_tutor = tx.keeps_rule(
      "a game is set up by a tutor who isn't in it, with nothing glued",
      set_up_by_tutor,
    )
    proved require kept_set_up_by_tutor

    set_up_stays = games.all_changes(before.games, (_, old_game, new_game) => {
      was = old_game else return true
      new_game is some(game) and has_same_set_up(was, game)
    })

    kept_set_up_stays = tx.keeps_rule(
      "a game is never removed, and keeps its polygons, people and hints",
      set_up_stays,
    )
    proved require kept_set_up_stays

    moves_in_turn = games.all_changes(before.games, (_, old_game, new_game) => {
      (some(was), some(game)) = (old_game, new_game) else return true
      game.board.gluings == was.board.gluings or is_move_by(tx.user_id, was, game)
    })

    kept_moves_in_turn =
      tx.keeps_rule("a move is one more gluing, by the student whose turn it is", moves_in_turn)
    proved require kept_moves_in_turn

    stopped_by_tutor = games.all_changes(before.games, (_, old_game, new_game) => {
      (some(was), some(game)) = (old_game, new_game) else return true
      game.is_stopped == was.is_stopped
        or (tx.role >= Role.tutor.rank() and not was.has_player(tx.user_id))
    })

    kept_stopped_by_tutor =
      tx.keeps_rule("only a tutor who isn't playing stops a game", stopped_by_tutor)
    proved require kept_stopped_by_tutor

    ends_are_final = games.all_old_rows(before.games, game => not game.is_over())
    kept_ends_are_final = tx.keeps_rule("a game that's over never changes", ends_are_final)
    proved require kept_ends_are_final

    targets_stay = targets.all_old_rows(before.targets, _ => false)
    kept_targets_stay = tx.keeps_rule("a game's targets never change", targets_stay)
    proved require kept_targets_stay

    own_notes = notes.all_changes(before.notes, (_, old_note, new_note) => {
      note = new_note else return true
      note.author_id == tx.user_id and (old_note is none or old_note?.author_id == tx.user_id)
    })

    kept_own_notes = tx.keeps_rule("only its author writes or alters a note", own_notes)
    proved require kept_own_notes

    removed_by_right = notes.all_changes(before.notes, (key, old_note, new_note) => {
      (some(was), none) = (old_note, new_note) else return true
      if was.author_id == tx.user_id { return true }
      tx.role >= Role.tutor.rank()
        and games.get(key.0) is some(game)
        and game.has_player(was.author_id)
        and not game.has_player(tx.user_id)
    })

    kept_removed_by_right = tx.keeps_rule(
      "a note is removed by its author, or a player's by a tutor who didn't play",
      removed_by_right,
    )
    proved require kept_removed_by_right

    notes_wait = notes.all_changes(before.notes, (key, _, note) => {
      note is none or (games.get(key.0) is some(game) and game.is_over())
    })

    kept_notes_wait = tx.keeps_rule("a note waits until its game is over", notes_wait)
    proved require kept_notes_wait

    // A game's screen loads all its notes, so without a limit a student could keep it from opening.
    notes_fit = notes.all_changes(before.notes, (key, _, new_note) => {
      note = new_note else return true
      notes.count_by(it => it.game_and_author, (key.0, note.author_id)) <= max_notes
    })

    kept_notes_fit = tx.keeps_rule("nobody has too many notes on one game", notes_fit)
    proved require kept_notes_fit
  }

  fn invariants(before: State, after: State, edit checks: saved_state.Checks) {
    // Only a new game is tested, since the rules never let its targets be removed. With any other
    // owner they couldn't be read, and each list that has the game would panic.
    has_targets = after.games.all_changes(before.games, (id, was, _) => {
      was is not none or after.targets.get(id)?.owner == id
    })

    kept_has_targets = checks.keeps_rule("every game has targets", has_targets)
    proved require kept_has_targets
  }
}

fn has_same_set_up(was: Game, game: Game) -> Bool {
  game.board.polygons == was.board.polygons
    and game.tutor_id == was.tutor_id
    and game.first_id == was.first_id
    and game.second_id == was.second_id
    and game.has_hints == was.has_hints
}

// This doesn't call `mover_id` or `Board.mover`, so that a mistake there can't change the rule too.
fn is_move_by(user_id: Str, was: Game, game: Game) -> Bool {
  made = was.board.gluings.size
  is_their_turn = if made % 2 == 0 { user_id == was.first_id } else { user_id == was.second_id }
  is_their_turn
    and game.board.gluings.size == made + 1
    and game.board.gluings[..made] == was.board.gluings
}
