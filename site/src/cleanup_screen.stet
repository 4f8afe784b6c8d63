// One cleanup, from its plan to its checklist.
import ../../src/boards
import ./cleanup_header { CleanupHeader }
import ./layout { Shell }
import ./lineup { Lineup }

view CleanupScreen(id: Text) at "/cleanups/{id}" in Shell {
  live board = await Server.boards.one(id)

  <title>{@board.heading.title}</title>
  <CleanupHeader board={@board}/>
  <Lineup board={@board}/>
}
