// One cleanup, from its plan to its checklist.
import ../../src/boards
import ./cleanup_header { CleanupHeader }
import ./layout { Shell }
import ./plan { Plan }

view CleanupScreen(id: Text) at "/cleanups/{id}" in Shell {
  live board = await Server.boards.one(id)

  <title>{@board.heading.title}</title>
  <CleanupHeader board={@board}/>
  <Plan board={@board}/>
}
