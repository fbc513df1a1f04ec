// The rules of the game, and one way to make each target.
import ../../share/board { Board, Gluing, Polygon, Twist }
import ../../share/forecasts { max_free_on_large_board, max_small_board }
import ../../share/surface { Target }
import ./board_view { BoardView }
import ./layout { Shell }
import ./sketches { SurfaceSketch }
import ./surface_text { describe }

view GuideScreen() at "/guide" in Shell {
  <title>"Guide"</title>
  <h1>"How to play"</h1>
  <ol class="rules">
    <li>
      <h3>"Keep your target secret"</h3>
      "Your tutor gives you and your opponent a surface each. They're different, and neither of you learns the other's until the end."
    </li>
    <li>
      <h3>"Glue two free edges"</h3>
      "Take turns. Straight joins the edges with no twist, and reversed turns one over first. Each edge is glued only once."
    </li>
    <li>
      <h3>"Close your surface"</h3>
      "Each piece that has no free edges and is your target gives you a point, whoever closed it. When no edge is free, most points wins."
    </li>
  </ol>

  <section>
    <h2>"Reading the board"</h2>
    <div class="examples">
      <div class="stack">
        <p>
          "Glued edges share a color, and meet so that their arrows point the same way. The small letter names an edge's partner."
        </p>
        <p>
          "Corners that have merged are filled in, and share a number. They count as one corner, and a glued pair as one edge."
        </p>
        <p>
          "Corners − edges + faces is the Euler characteristic, χ. That, and whether it's one-sided, names any closed piece."
        </p>
      </div>
      <article class="stack">
        <BoardView board={example(4, [(1, 3, :straight)])}/>
        <p><strong>"Straight"</strong>" makes a cylinder, which has two sides."</p>
      </article>
      <article class="stack">
        <BoardView board={example(4, [(1, 3, :reversed)])}/>
        <p><strong>"Reversed"</strong>" makes a Möbius band, which has one."</p>
      </article>
    </div>
  </section>

  <section>
    <h2>"The targets"</h2>
    <div class="examples targets">
      for target in Target.all { <TargetCard target={target}/> }
    </div>
  </section>

  <section>
    <h2>"Reach"</h2>
    <div class="examples">
      <div class="stack">
        <p>
          "A target is within reach if some further gluings, by anyone, would close one more piece that is that target. They may have to join pieces first."
        </p>
        <p>"A move loses a target if it puts it out of reach without scoring it."</p>
        <p>
          "With hints on, you see your own target's reach as you play, and you're warned of a gluing that would lose it. You may still make that move."
        </p>
      </div>
      <article class="stack">
        <BoardView board={even_cylinder}/>
        <p>
          <strong>"The sphere is within reach."</strong>
          " Each end of this cylinder has two edges, and can be zipped shut."
        </p>
      </article>
      <article class="stack">
        <BoardView board={odd_cylinder}/>
        <p>
          <strong>"The sphere is out of reach."</strong>
          " Edge b is a whole end, so it has to meet the other end, as in a torus."
        </p>
      </article>
    </div>
  </section>

  <section>
    <h2>"Forecasts"</h2>
    <div class="examples">
      <div class="stack">
        <p>
          "A forecast is how the game would end if you both knew both targets and played your best, counting the points so far. You see them once the game is over."
        </p>
        <p>
          "A mistake makes the forecast worse for whoever moved. Winning by less isn't one. Beside each is a better move, which you can try in Practice."
        </p>
        <p>
          "On a board of over {max_small_board} edges, it's too early to tell until at most {max_free_on_large_board} are free."
        </p>
      </div>
      <article class="stack">
        <BoardView board={mistake}/>
        <p>
          <strong>"A mistake."</strong>
          " Ann wants a torus, and glues a to c. Bo wants a Klein bottle, and now wins with b to d reversed."
        </p>
      </article>
      <article class="stack">
        <BoardView board={better_move}/>
        <p>
          <strong>"A better move."</strong>
          " With a to b, Ann loses both targets, and keeps the forecast at a draw."
        </p>
      </article>
    </div>
  </section>

  <section>
    <h2>"Rematches"</h2>
    <p>
      "Once a game is over, a tutor can press Rematch to have you play the same polygons again, with the other student moving first. Your targets are drawn at random, leaving out that game's two unless the polygons make only four, as a square does."
    </p>
  </section>
}

const even_cylinder = example(6, [(0, 3, :straight)])
const odd_cylinder = example(6, [(0, 2, :straight)])
const mistake = example(4, [(0, 2, :straight)])
const better_move = example(4, [(0, 1, :straight)])

view TargetCard(target: Target) {
  <article class="stack">
    <div class="row">
      <SurfaceSketch surface={target.surface()}/>
      <hgroup>
        <h3>{target.surface().name()}</h3>
        <p>{describe(target.surface())}</p>
      </hgroup>
    </div>
    <BoardView board={recipe(target)}/>
  </article>
}

fn recipe(target: Target) -> Board {
  match target {
    :sphere => example(4, [(0, 1, :straight), (2, 3, :straight)])
    :torus => example(4, [(0, 2, :straight), (1, 3, :straight)])
    :double_torus =>
      example(8, [(0, 2, :straight), (1, 3, :straight), (4, 6, :straight), (5, 7, :straight)])
    :projective_plane => example(4, [(0, 2, :reversed), (1, 3, :reversed)])
    :klein_bottle => example(4, [(0, 2, :straight), (1, 3, :reversed)])
    :dyck_surface => example(6, [(0, 1, :reversed), (2, 3, :reversed), (4, 5, :reversed)])
  }
}

const octagon: Polygon = ["a", "b", "c", "d", "e", "f", "g", "h"]

fn example(sides: Size, gluings: [(Size, Size, Twist)]) -> Board {
  var board = Board([Polygon.of(copy octagon[..sides]) else panic("that's enough sides")])
  for (first, second, twist) in gluings {
    board = board.glued(Gluing { first, second, twist }) else panic("an example glues free edges")
  }

  board
}
