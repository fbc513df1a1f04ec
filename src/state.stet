// What the server saves, and the rules that it follows. Rows are held in memory, and each change is
// synced to a log on disk before the reply is sent.
import server/members
import server/private_rows { Private }
import server/saved_state
import server/store
import ../share/board { Board }
import ../share/surface { Target }
import ./roles { Role }

part rules

// A form shows the message that follows each `where`.
pub type UserName = Text
  where not it.is_blank() and it.char_count() <= 100, "Enter a name of up to 100 characters."

// `first_id` is the student who moves first. The edges are even, so that they can all be glued.
pub data Game {
  tutor_id: Text,
  first_id: Text,
  second_id: Text,
  board: Board,
  changed_at: Moment,
  is_stopped: Bool = false,
  has_hints: Bool = false,  // Games that were saved before there were hints have none.
} where first_id != second_id and board.edge_count() % 2 == 0

pub fn Game.has_player(self, user_id: Str) -> Bool { user_id == @first_id or user_id == @second_id }

pub fn Game.is_over(self) -> Bool {
  // The rules and the code both call this, so it has a claim of its own.
  claim result == (@is_stopped or 2 * @board.gluings.size >= @board.polygons.sum(it => it.size))

  // It neither ends while an edge is free, nor waits for a move once none is.
  claim result == (@is_stopped or every edge: Int { not @board.is_free(edge) })

  proof board.free_edges_are_left(@board)
  @is_stopped or @board.is_complete()
}

pub fn Game.mover_id(self) -> Text {
  if @board.mover() == 0 { @first_id } else { @second_id }
}

pub data GameIndexes { player: store.Index<Text> }

pub GameIndexes is store.Indexes<Text, Game> {
  fn add_keys(edit self, _id: Text, game: Game) {
    @player.add(game.first_id)
    @player.add(game.second_id)
  }
}

pub data Targets { first: Target, second: Target } where first != second

pub type NoteText = Text
  where not it.is_blank() and it.char_count() <= 1_000, "Write a note of up to 1,000 characters."

// `move` counts from 1, and is 0 for a note on the polygons as they were set out.
pub data Note { author_id: Text, move: Size, text: NoteText, written_at: Moment }

// For one person on one game. That's six for each position of the longest game, and a few over.
pub const max_notes = 200

pub data NoteIndexes { game_and_author: store.Index<(Text, Text)> }

pub NoteIndexes is store.Indexes<(Text, Text), Note> {
  fn add_keys(edit self, key: (Text, Text), note: Note) {
    @game_and_author.add((key.0, note.author_id))
  }
}

pub type State {
  // By user id. Show these to others, and not email addresses.
  pub names: store.Table<Text, UserName> = store.Table(),
  pub games: store.Table<Text, Game, store.InMemory, GameIndexes> = store.Table(),  // by id
  // By game id, which is also each row's owner. Only access.known_targets can look inside.
  pub targets: store.Table<Text, Private<Targets>> = store.Table(),
  // By game id and then its own.
  pub notes: store.Table<(Text, Text), Note, store.InMemory, NoteIndexes> = store.Table(),
}

pub State is store.Tables

pub const database = saved_state.Database<State>.new()

// Users sign in with an email address that they've shown is theirs. Their session is in a cookie.
pub const store_options: saved_state.Options = saved_state.Options {
  members: members.Options {
    token_transport: :cookie,
    names: :confirmed_emails,
    // So that an admin who leaves can be removed by another. Any admin can then demote or disable
    // the rest.
    top_role: Role.admin.rank(),
  },
}

pub State is saved_state.Stored {
  keeps_members = true
  keeps_jobs = true
  staff_role = Role.tutor.rank()  // The lowest rank for an export that takes `Staff`.

  // This runs after every change, whichever mutation, job or sign-up made it. If a rule is broken,
  // nothing is saved.
  fn rules(before: State, after: State, edit tx: saved_state.Tx) {
    // A new table won't compile until it's listed here. Give it its rules in rules.stet.
    State { names: _, games: _, targets: _, notes: _ } = after

    check_names(before, after, edit tx)
    check_set_ups(before, after, edit tx)
    check_play(before, after, edit tx)

    // This rule stays here. The helpers' `proved require` lines only pass on to the mutations if
    // this function has one of its own.
    targets_stay = tx.keeps_rule(
      "a game's targets never change",
      after.targets.all_old_rows(before.targets, _ => false),
    )
    proved require targets_stay

    check_notes(before, after, edit tx)
  }

  fn invariants(before: State, after: State, edit checks: saved_state.Checks) {
    // Only a new game is tested, since the rules never let its targets be removed. With any other
    // owner they couldn't be read, and each list that has the game would panic.
    has_targets = checks.keeps_rule(
      "every game has targets",
      after.games.all_changes(before.games, (id, was, _) => {
        was is not none or after.targets.get(id)?.owner == id
      }),
    )
    proved require has_targets
  }
}
