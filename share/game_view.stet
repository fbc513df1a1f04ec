// A game as one person is allowed to see it.
import ./board { Board }
import ./isolation { Name }
import ./scoring { Status }
import ./surface { Target }

// The points are as secret as the target, since a point would say what the target is.
pub data Secret { target: Target, points: Int }

pub data Player { id: Text, name: Name, is_me: Bool, secret: Secret? }

pub data GameView {
  key id: Text,
  tutor: Name,
  players: [Player; 2],  // by seat
  board: Board,
  status: Status,
  has_hints: Bool,
  changed_at: Moment,
  may_stop: Bool,
  may_rematch: Bool,
}

pub fn GameView.is_over(self) -> Bool { @status is not :to_move(_) }

pub fn GameView.is_my_turn(self) -> Bool { @status is :to_move(seat) and @players[seat].is_me }
