// A cleanup before its draft opens.
import icons { Icon }
import locale
import widgets/dialog
import ../../share/board { Board }
import ../../src/planning
import ./job_forms { NewJobForm }
import ./job_ideas { JobIdeas }
import ./job_table { JobTable }
import ./lineup { Lineup }

pub view Plan(board: Board) {
  <div class="with-aside">
    <div class="stack">
      if board.i_organize {
        <section class="card stack">
          <h2>"What needs doing?"</h2>
          <NewJobForm id={board.id}/>
          <JobIdeas board={board}/>
        </section>
      }
      <JobTable board={board}/>
    </div>
    <Lineup board={board}/>
  </div>
}

pub view PlanBanner(board: Board) {
  live is_ready = not board.jobs.is_empty() and board.housemates.size > 1

  <div class="banner">
    <Icon name={icons.clipboard_list}/>
    <div>
      <p class="eyebrow">"Before the draft"</p>
      <h2>
        if not board.i_organize {
          "{board.organizer_name()} is setting things up"
        } else if board.jobs.is_empty() {
          "First, list the jobs"
        } else if not @is_ready {
          "Now send your housemates the link"
        } else {
          "Ready when you are"
        }
      </h2>
      <p>"Anyone who might miss their turn can save a wish list to pick for them."</p>
    </div>
    if board.i_organize and @is_ready {
      <button on.click={open_draft(board)}>"Open the draft"</button>
    }
  </div>
}

action open_draft(board: Board) {
  skip if running

  names = locale.list(board.housemates.map(it => it.name))
  detail = "The order will be {names}. Nobody else can join, and the jobs can't change."
  if await dialog.confirm("Open the draft?", detail: detail, accept: "Open it") {
    await Server.planning.open_draft(board.id, board.position())
  }
}
