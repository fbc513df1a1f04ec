// A board, the controls for making a move on it, and its pieces. A game and practice both use this.
import ../../share/board { Board, Gluing, Twist }
import ../../share/reach
import ../../share/topology
import ./board_view { BoardView }
import ./diagram { labels_of }
import ./piece_list { PieceList }
import ./secrets { ShownPlayer }
import ./sketches { PieceSketch }

// Once two edges are picked, the board and the pieces show what gluing them would do, with a
// warning if it would lose the mover's tracked target. `children` goes under the board.
pub view Workbench(
  board: Board,
  may_move: Bool,
  players: [ShownPlayer] = [],
  on.glue: Gluing,
  children: view(),
) {
  var clicked: List<Size> = []
  var twist = Twist.straight
  live pickable: List<Size> = if may_move { board.free_edges() } else { [] }
  live picked = @clicked.filter(edge => @pickable.has(edge))
  live planned: Gluing? = if @picked is [first, second] {
    Gluing { first, second, twist: @twist }
  } else {
    none
  }

  live shown = if @planned is some(gluing) { with_gluing(board, gluing) } else { board }
  live movers_target = players.get(board.mover())?.tracked

  // A third edge takes the place of the second, so that partners for the first are quick to try.
  fn pick(edge: Size) {
    @clicked = match @picked {
      _ if @picked.has(edge) => @picked.filter(other => other != edge)
      [first, ..] => [first, edge]
      else => [edge]
    }
  }

  fn clear() { (@clicked, @twist) = ([], :straight) }

  <div class="workbench">
    <div class="stack">
      <BoardView
        board={@shown}
        pickable={@pickable}
        picked={@picked}
        lit_move={@shown.gluings.size}
        on.pick={pick(value)}
      />
      if may_move {
        <div class="controls" tabindex="-1">
          if @planned is some(gluing) {
            for choice in Twist.all {
              <TwistButton
                board={board}
                gluing={Gluing { ..gluing, twist: choice }}
                aria-pressed={choice == @twist}
                on.click={@twist = choice}
              />
            }
            labels = labels_of(board)
            <button
              class="primary"
              on.click={
                await on.glue(gluing)
                clear()
              }
            >
              "Glue {labels[gluing.first]} to {labels[gluing.second]}"
            </button>
            <button class="ghost" on.click={clear()}>"Clear"</button>
            if @movers_target is some(target) and reach.loses(board, @shown, target) {
              <p class="loss danger" role="alert">
                "This gluing would put your target out of reach."
              </p>
            }
          } else if @picked is [first] {
            <p role="status">"Now pick the edge to glue to {labels_of(board)[first]}."</p>
          } else {
            <p role="status">"Pick two free edges. You'll see the result before you glue them."</p>
          }
        </div>
      }
      children()
    </div>
    <aside class="stack">
      <h2>
        if @planned is none { "Pieces" } else { "Pieces after this move" }
      </h2>
      <PieceList board={@shown} players={players}/>
    </aside>
  </div>
}

fn with_gluing(board: Board, gluing: Gluing) -> Board {
  board.glued(gluing) else panic("only free edges can be picked")
}

view TwistButton(board: Board, gluing: Gluing, ...button) {
  live piece = topology.piece_with_edge(with_gluing(board, gluing), gluing.first)
  live word = if gluing.twist == :straight { "Straight" } else { "Reversed" }

  <button class="plain twist" aria-label="{@word}: {@piece.name()}" ...>
    <PieceSketch piece={@piece}/>
    <span><strong>{@word}</strong><small>{@piece.name()}</small></span>
  </button>
}
