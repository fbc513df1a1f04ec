// A board to try gluings on alone. The server saves none of it.
import icons { Icon }
import ../../share/board { Board }
import ./layout { Shell }
import ./polygon_editor { PolygonEditor, PresetButtons }
import ./polygon_text { lines_in, read_lines }
import ./practice_link
import ./workbench { Workbench }

// `gluings` are those that a link opened the board with, and don't follow what's done to it.
view PracticeScreen(
  edit polygons: Text = "a b c d",
  edit gluings: Text = "",
) at "/practice" in Shell {
  fn set_out(typed: Str) {
    if read_lines(lines_in(typed)) != read_lines(lines_in(@polygons)) { @gluings = "" }
    @polygons = typed
  }

  <title>"Practice"</title>
  <header>
    <hgroup>
      <h1>"Practice"</h1>
      <p>"Try any gluing, and take it back. Nobody else sees this board."</p>
    </hgroup>
    <PresetButtons polygons={@polygons} on.change={set_out(value)}/>
  </header>
  <details>
    <summary>"Set out your own polygons"</summary>
    <PolygonEditor polygons={@polygons} on.change={set_out(value)}/>
  </details>
  match read_lines(lines_in(@polygons)) {
    :ready(chosen) => {
      opened = practice_link.read_gluings(chosen, @gluings)
      if opened is none {
        <p class="alert warning" role="alert">
          "This link's gluings are impossible, so here are the bare polygons."
        </p>
      }
      <PracticeBoard
        opened={opened else Board(chosen)}
        key={(polygon_text.for_address(chosen), @gluings)}
      />
    }
    :wrong(problem) => <p class="empty" role="status">{problem}</p>
  }
}

view PracticeBoard(opened: Board) {
  var board = opened

  <Workbench
    board={@board}
    may_move={not @board.is_complete()}
    on.glue={@board = @board.glued(value) else panic("only free edges can be picked")}
  >
    made = @board.gluings.size
    <div class="row">
      <button disabled={made == 0} on.click={@board = @board.after(made - 1)}>
        <Icon name={icons.undo_2}/>"Undo"
      </button>
      <button class="ghost" disabled={made == 0} on.click={@board = @board.after(0)}>
        "Start over"
      </button>
    </div>
  </Workbench>
}
