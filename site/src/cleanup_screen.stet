// One cleanup, from its plan to its checklist.
import ../../src/boards
import ./cleanup_header { CleanupHeader }
import ./layout { Shell }
import ./plan { Plan, PlanBanner }
import ./draft_room { DraftRoom, TurnBanner }

view CleanupScreen(id: Text) at "/cleanups/{id}" in Shell {
  live board = await Server.boards.one(id)

  // Someone who is waiting in another tab can see that their turn has come.
  live alert = if @board.turn?.is_me == true { "Your pick! " } else { "" }

  <title>"{@alert}{@board.heading.title}"</title>
  <CleanupHeader board={@board}/>
  if @board.stage is :planning { <PlanBanner board={@board}/> }
  if @board.turn is some(turn) { <TurnBanner board={@board} turn={turn}/> }
  if @board.stage is :planning { <Plan board={@board}/> } else { <DraftRoom board={@board}/> }
}
