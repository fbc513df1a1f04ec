// How a tutor sets up a game, by hand or as a rematch.
import calls
import server/backend { Staff, Tx, User }
import server/members { Member }
import server/private_rows { Private }
import ../share/board { Board, Polygon }
import ../share/isolation { Name }
import ../share/setting_out
import ../share/surface { Target }
import ./access
import ./account
import ./dealing { Lot }
import ./promises { may_be_dealt, saved_targets }
import ./roles { Role }
import ./state { database, Game, State, Targets }

// Two students may have the same name, so a tutor sees their addresses too.
pub data Student { key id: Text, name: Name, email: Text }

pub data Assignment { student_id: Text, target: Target }

export query students(_: Staff) -> List<Student> {
  database.members().list().items.filter(can_play).map(member => Student {
    id: member.id,
    name: account.name_of(database.state().names, member.id),
    email: member.name,
  })
}

// Returns the new game's id.
export mutation start(
  _: Staff,
  edit db: State,
  edit tx: Tx,
  polygons: List<Polygon>,
  first: Assignment,
  second: Assignment,
  has_hints: Bool,
) -> Text {
  claim succeeds
    == (setting_out.problem_with(polygons) is none
      and first.student_id != second.student_id
      and first.target != second.target
      and may_be_given(old tx, polygons, first)
      and may_be_given(old tx, polygons, second)
      and setting_out.keeps_targets_secret(polygons))

  // The game has the polygons that were set out, and each student the target that they were given.
  claim if succeeds {
    db.games.row(result) is some(saved)
      and saved_targets(db, result) is some(targets)
      and saved.board.polygons == polygons
      and not saved.is_stopped
      and saved.has_hints == has_hints
      and (saved.first_id, targets.first) == (first.student_id, first.target)
      and (saved.second_id, targets.second) == (second.student_id, second.target)
  }

  // Neither student can work out the other's target, since a third could have taken its place.
  claim if succeeds {
    any target in Target.all {
      target != first.target and target != second.target and setting_out.can_make(polygons, target)
    }
  }

  if setting_out.problem_with(polygons) is some(problem) { fail calls.invalid(problem) }
  if first.student_id == second.student_id { fail calls.invalid("Choose two different students.") }
  if first.target == second.target { fail calls.invalid("Give the students different targets.") }
  check_assignment(tx, polygons, first)
  check_assignment(tx, polygons, second)
  if not setting_out.keeps_targets_secret(polygons) {
    fail calls.invalid(
      "These polygons make only two targets, so each student would know the other's. Add some edges."
    )
  }

  game = Game {
    tutor_id: tx.user_id,
    first_id: first.student_id,
    second_id: second.student_id,
    board: Board(polygons),
    changed_at: tx.now,
    has_hints,
  }

  id = tx.new_id()
  db.games.insert(id, game)
  db.targets.insert(id, Private(id, Targets { first: first.target, second: second.target }))
  id
}

// Returns the new game's id.
export mutation rematch(staff: Staff, edit db: State, edit tx: Tx, id: Text) -> Text {
  spec caller = User.of_staff(staff)

  // Any tutor who didn't play can rematch a game that's over, if New game would take its set-up.
  claim succeeds
    == ((old db).games.row(id) is some(was)
      and was.is_over()
      and caller.role >= Role.tutor.rank()
      and caller.id != was.first_id
      and caller.id != was.second_id
      and setting_out.problem_with(was.board.polygons) is none
      and setting_out.keeps_targets_secret(was.board.polygons)
      and may_play(old tx, was.first_id)
      and may_play(old tx, was.second_id))

  // It has the earlier game's polygons, students and hints, and the other student moves first.
  claim if succeeds {
    (old db).games.row(id) is some(was)
      and db.games.row(result) is some(saved)
      and saved.board.polygons == was.board.polygons
      and saved.board.gluings.is_empty()
      and not saved.is_stopped
      and (saved.first_id, saved.second_id) == (was.second_id, was.first_id)
      and saved.has_hints == was.has_hints
      and saved.tutor_id == tx.user_id
  }

  claim if succeeds {
    (old db).games.row(id) is some(was)
      and saved_targets(old db, id) is some(before)
      and saved_targets(db, result) is some(after)
      and may_be_dealt(was.board.polygons, before, after.first)
      and may_be_dealt(was.board.polygons, before, after.second)
  }

  // It adds one game, and changes no other game, target or note.
  claim if succeeds {
    (old db).games.row(result) is none
      and db.games.differs_only_at((old db).games, result)
      and db.targets.differs_only_at((old db).targets, result)
      and identical(db.notes, (old db).notes)
  }

  claim if fails { identical(db, old db) }

  user = User.of_staff(staff)
  earlier = access.game_to_rematch(db, user, id)
  (some(first), some(second)) =
    access.known_targets(db, user, id) else panic("the end reveals both targets")
  lot = Lot(Random.below(dealing.lot_count))
  dealt = dealing.deal(earlier.board.polygons, Targets { first, second }, lot)
  start(
    staff,
    edit db,
    edit tx,
    earlier.board.polygons,
    Assignment { student_id: earlier.second_id, target: dealt.first },
    Assignment { student_id: earlier.first_id, target: dealt.second },
    earlier.has_hints,
  )
}

// Whether `can_make` is right is only tested.
spec fn may_be_given(tx: Tx, polygons: [Polygon], assignment: Assignment) -> Bool {
  may_play(tx, assignment.student_id) and setting_out.can_make(polygons, assignment.target)
}

spec fn may_play(tx: Tx, student_id: Str) -> Bool {
  student_id != tx.user_id
    and tx.members.get(student_id) is some(member)
    and member.role == Role.student.rank()
    and not (member.disabled or member.invited)
}

fn check_assignment(tx: Tx, polygons: [Polygon], assignment: Assignment) {
  Assignment { student_id, target } = assignment
  if student_id == tx.user_id {
    fail calls.invalid("You can't play in a game that you set up.")
  }

  if not (tx.members.get(student_id) is some(member) and can_play(member)) {
    fail calls.invalid("One of those people isn't a student who can sign in. Choose another.")
  }

  if not setting_out.can_make(polygons, target) {
    fail calls.invalid(
      "These polygons have too few edges for the target {target.surface().name()}."
    )
  }
}

fn can_play(member: Member) -> Bool {
  member.role == Role.student.rank() and not member.disabled and not member.invited
}
