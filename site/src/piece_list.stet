// What each of a board's pieces is, with the sum that names it.
import ../../share/board { Board }
import ../../share/scoring
import ../../share/topology { Piece, Topology }
import ./diagram { piece_hue, polygon_names }
import ./phrases { Phrase }
import ./secrets { ShownPlayer }
import ./sketches { PieceSketch }
import ./surface_text { sidedness, signed }

// A piece is marked as a point for any of `players` whose target is known, and matches it.
pub view PieceList(board: Board, players: [ShownPlayer]) {
  live pieces = Topology(board).pieces

  <ul class="pieces">
    for piece in @pieces key piece.polygons[0] { <PieceCard piece={piece} players={players}/> }
  </ul>
}

view PieceCard(piece: Piece, players: [ShownPlayer]) {
  <li class="piece" class.closed={piece.free_edges == 0} style.--hue={piece_hue(piece.polygons[0])}>
    <PieceSketch piece={piece}/>
    <div class="facts">
      <h3>
        <span class="name">{piece.name()}</span> <span class="polygons">
          {polygon_names(piece)}
        </span>
      </h3>
      <p class="sum">
        "{piece.corners.with_noun("corner", "corners")} − {piece.edges.with_noun("edge", "edges")}"
        " + {piece.polygons.size.with_noun("face", "faces")} = "
        <strong>{signed(piece.euler())}</strong>
      </p>
      <p class="badges">
        <span class="badge" class.warning={piece.is_one_sided}>
          {sidedness(piece.is_one_sided)}
        </span>
        if piece.free_edges == 0 {
          <span class="badge primary">"Closed"</span>
        } else {
          <span class="badge">{piece.free_edges.with_noun("free edge", "free edges")}</span>
        }
        <PointBadges piece={piece} players={players}/>
      </p>
    </div>
  </li>
}

pub view PointBadges(piece: Piece, players: [ShownPlayer]) {
  for seat, player in players key seat {
    if player.secret is some(secret) and scoring.scores(piece, secret.target) {
      <span class="badge success">{Phrase.point.about(player.name, player.is_me)}</span>
    }
  }
}
