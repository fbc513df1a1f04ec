import random
import sim
import test_tabs { open_tab }
import server/scenarios { anonymous }
import ../share/board { Board, Gluing, Twist, board_from }
import ../share/cut_and_paste { sewn_pieces }
import ./helpers/accounts { join_by_form, joined, signed_in }
import ./helpers/classroom { Classroom, secrets }
import ./helpers/old_data
import ./main { play }
import ./moves

with scenarios

test "a new student has no games, and a visitor can't ask" with test_tabs {
  play(() => {
    tab = open_tab("/")
    join_by_form(tab, "ann")
    expect tab.is_visible("No games yet")
    expect anonymous().send(Server.games.list()) fails e and e.kind is :signed_out
  })
}

test "a sign-out clears every tab" with test_tabs {
  play(() => {
    tab = open_tab("/")
    join_by_form(tab, "ann")
    open_tab("/").click("Sign out")
    expect tab.is_visible("Sign in") and not tab.is_visible("No games yet")
  })
}

test "each student is told their own target, every tutor both, and a stranger nothing" {
  play(() => {
    room = Classroom()
    id = room.game("a b c d", :torus, :sphere)
    expect secrets(room.ann, id) == ["torus 0", "hidden"]
    expect secrets(room.bo, id) == ["hidden", "sphere 0"]
    expect secrets(room.tess, id) == ["torus 0", "sphere 0"]
    expect secrets(signed_in("admin"), id) == ["torus 0", "sphere 0"]
    expect joined("cy").send(Server.games.one(id)) fails e and e.kind is :not_found
  })
}

test "a student who was once promoted mid-game still can't see their opponent's target" {
  old_data.play_from_old_release(() => {
    room = Classroom()
    id = room.game("a b c d", :torus, :sphere)
    old_data.promote_unchecked(room.bo_id, each(:tutor, :admin))
    old_data.upgrade()
    expect room.bo.send(Server.account.is_tutor())
    expect secrets(room.bo, id) == ["hidden", "sphere 0"]
  })
}

// How many spheres and projective planes there are, which are the closed pieces whose sums are 2
// and 1.
fn count_by_hand(board: Board) -> (Int, Int) {
  closed = sewn_pieces(board).filter(piece => piece.boundaries == 0)
  sums = closed.map(piece => piece.corners - piece.edges + piece.polygons.size)
  (sums.count(sum => sum == 2), sums.count(sum => sum == 1))
}

// The proofs stop at what a query returns, and say nothing of one that panics. This goes through
// the whole server, and one game in eight is the largest allowed.
test "in a random game, everyone is told the right board, points and winner" (seed: sim.Seed) {
  set_time_limit(2m)
  play(() => {
    var rng = random.new(seed)
    is_largest = seed % 8 == 0
    words = List.filled_by(if is_largest { 6 } else { 1 + rng.below(4) }, polygon => {
      sides = if is_largest { 10 } else { 2 + 2 * rng.below(2) }
      List.filled_by(sides, side => "{polygon}{side}").join(" ")
    })

    room = Classroom()
    setting_up = room.setting_up(words.join(","), :sphere, :projective_plane)
    var board = board_from(words.join(","))
    if board.polygons.all(polygon => polygon.size == 2) {
      expect room.tess.send(setting_up) fails e and e.message.contains("only two targets")
      return
    }

    id = room.tess.send(setting_up)
    for made in 0..board.edge_count() / 2 {
      // Edges that are close together make small pieces, which often score.
      free = board.free_edges()
      second = free[1 + rng.below(min(2, free.size - 1))]
      gluing = Gluing { first: free[0], second, twist: Twist.all[rng.below(2)] }
      mover = if made % 2 == 0 { room.ann } else { room.bo }
      mover.send(Server.moves.glue(id, made, gluing))
      board = board.glued(gluing) else panic("both are free")

      (anns, bos) = count_by_hand(board)
      (first, other, is_over) = ("sphere {anns}", "projective_plane {bos}", free.size == 2)
      expect secrets(room.ann, id) == [copy first, if is_over { copy other } else { "hidden" }]
      expect secrets(room.bo, id) == [if is_over { first } else { "hidden" }, other]

      shown = room.tess.send(Server.games.one(id))
      expect shown.board == board
      expect match shown.status {
        :to_move(seat) => not is_over and seat != made % 2
        :won(seat) => is_over and if seat == 0 { anns > bos } else { bos > anns }
        :drawn => is_over and anns == bos
        :stopped => false
      }
    }
  })
}
