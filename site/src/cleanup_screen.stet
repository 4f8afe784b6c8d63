// One cleanup, from its plan to its checklist.
import widgets/tabs
import ../../share/board { Board }
import ../../src/boards
import ../../src/last_time
import ../../src/offers
import ../../src/wishes
import ./bring_back_card { BringBackCard }
import ./checklists { ChecklistBanner, Checklists }
import ./cleanup_header { CleanupHeader }
import ./draft_room { DraftRoom, TurnBanner }
import ./job_sorting { JobSort }
import ./layout { Shell }
import ./offer_cards { OfferCards }
import ./offer_form { OfferButton }
import ./plan { Plan, PlanBanner }
import ./replay { Replay }
import ./wish_list { WishList }
import ./wording { stage_label }

// `main` is the plan, the draft or the checklist, whichever the cleanup has come to.
type Tab = main | wishes | replay

fn tabs_for(board: Board) -> List<Tab> {
  Tab.all.filter(tab => match tab {
    :main => true
    :wishes => board.stage is not :finished
    :replay => not board.picks.is_empty()
  })
}

view CleanupScreen(
  id: Text,
  edit tab: Tab = :main,
  edit sort: JobSort = :listed,
) at "/cleanups/{id}" in Shell {
  live board = await Server.boards.one(id)
  live ranking = await Server.wishes.mine(id)
  live shows_bring_back = await Server.last_time.is_offered(id)
  live my_offers = await Server.offers.mine(id)
  live stage_tabs = tabs_for(@board)
  live shown_tab: Tab = if @stage_tabs.has(@tab) { @tab } else { :main }

  <title>{@board.heading.name()}</title>
  <CleanupHeader board={@board}/>
  if @board.stage is :planning { <PlanBanner board={@board}/> }
  if @board.turn is some(turn) { <TurnBanner board={@board} turn={turn}/> }
  if @board.stage is :finished { <ChecklistBanner board={@board}/> }
  <tabs.Tabs
    id="cleanup"
    aria-label="This cleanup"
    items={@stage_tabs}
    selected={@shown_tab}
    on.select={@tab = value}
  >
    view label(item) {
      match item {
        :main => "{stage_label(@board.stage)}"
        :wishes => "My wish list"
        :replay => "Replay"
      }
    }
  </tabs.Tabs>
  <tabs.Panel id="cleanup">
    // The plan stays drawn behind the other tab, so that it keeps a half-typed job.
    if @board.stage is :planning {
      <div hidden={@shown_tab is not :main}><Plan board={@board}/></div>
    }
    match (@shown_tab, @board.stage) {
      (:main, :planning) => {}
      (:main, :drafting) => <DraftRoom board={@board} sort={edit @sort}/>
      (:main, :finished) => {
        <OfferCards board={@board} shown={@my_offers}/>
        <OfferButton board={@board}/>
        <Checklists board={@board}/>
      }
      (:wishes, _) => {
        if @shows_bring_back { <BringBackCard board={@board}/> }
        <WishList board={@board} saved={@ranking} sort={edit @sort}/>
      }
      (:replay, _) => <Replay board={@board}/>
    }
  </tabs.Panel>
}
