// A board to try gluings on alone. The server saves none of it.
import icons { Icon }
import ../../share/board { Board, Polygon }
import ./layout { Shell }
import ./polygon_editor { PolygonEditor, PresetButtons }
import ./polygon_text { lines_in, read_lines }
import ./workbench { Workbench }

view PracticeScreen(edit polygons: Text = "a b c d") at "/practice" in Shell {
  <title>"Practice"</title>
  <header>
    <hgroup>
      <h1>"Practice"</h1>
      <p>"Try any gluing, and take it back. Nobody else sees this board."</p>
    </hgroup>
    <PresetButtons polygons={edit @polygons}/>
  </header>
  <details>
    <summary>"Set out your own polygons"</summary>
    <PolygonEditor polygons={edit @polygons}/>
  </details>
  match read_lines(lines_in(@polygons)) {
    :ready(chosen) => <PracticeBoard polygons={chosen} key={polygon_text.for_address(chosen)}/>
    :wrong(problem) => <p class="empty" role="status">{problem}</p>
  }
}

view PracticeBoard(polygons: List<Polygon>) {
  var board = Board(polygons)

  <Workbench
    board={@board}
    may_move={not @board.is_complete()}
    on.glue={@board = @board.glued(value) else panic("only free edges can be picked")}
  >
    made = @board.gluings.size
    <div class="row">
      <button disabled={made == 0} on.click={@board = @board.after(made - 1)}>
        <Icon name={icons.undo_2}/>"Undo"
      </button>
      <button class="ghost" disabled={made == 0} on.click={@board = @board.after(0)}>
        "Start over"
      </button>
    </div>
  </Workbench>
}
