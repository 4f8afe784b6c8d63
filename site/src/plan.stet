// A cleanup before its draft opens.
import ../../share/board { Board }
import ./job_forms { NewJobForm }
import ./job_ideas { JobIdeas }
import ./job_table { JobTable }
import ./lineup { Lineup }

pub view Plan(board: Board) {
  <div class="with-aside">
    <div class="stack">
      if board.i_organize {
        <section class="card stack">
          <h2>"What needs doing?"</h2>
          <NewJobForm id={board.id}/>
          <JobIdeas board={board}/>
        </section>
      }
      <JobTable board={board}/>
    </div>
    <Lineup board={board}/>
  </div>
}
