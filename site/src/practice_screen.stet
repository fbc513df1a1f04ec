// A board to try gluings on alone. Nothing here is sent to the server.
import ../../share/board { Board }
import ./board_view { BoardView }
import ./layout { Shell }

view PracticeScreen() at "/practice" in Shell {
  <title>"Practice"</title>
  <h1>"Practice"</h1>
  <BoardView board={Board([["a", "b", "c", "d"]])}/>
}
