// The user's own wish list. It has a tab to itself, since the others may be gathered round this
// screen to watch the draft.
import icons { Icon }
import extra/sortable { Sortable }
import ../../share/board { Board }
import ../../share/jobs { Job }
import ../../share/ranking { Spot, Wish, reranked, with_wish }
import ../../src/wishes
import ./labels { JobLabel }

// `saved` is the ranking that the server has.
pub view WishList(board: Board, saved: List<Wish>) {
  live ranking = {
    var wishes = copy saved
    for call in Server.wishes.wish.pending {
      if call.args.id == board.id { wishes = with_wish(wishes, call.args.seen) }
    }

    for call in Server.wishes.rank.pending {
      if call.args.id == board.id { wishes = reranked(wishes, call.args.job_id, call.args.spot) }
    }

    wishes
  }

  live free_jobs = board.free_jobs()
  live ranked = @ranking.filter_map(wish => @free_jobs.first_where(job => job.id == wish.job_id))
  live unranked = @free_jobs.filter(job => not @ranking.any(wish => wish.job_id == job.id))

  <div class="columns wish-columns">
    <RankedJobs id={board.id} jobs={@ranked}/>
    <UnrankedJobs id={board.id} jobs={@unranked}/>
  </div>
}

view RankedJobs(id: Text, jobs: List<Job>) {
  fn move_one(move: sortable.Move<Text>) {
    spot: Spot = if move.before is some(next_id) { :before(next_id) } else { :last }
    Server.wishes.rank(id, move.id, spot)
  }

  <section class="card stack ranked">
    <hgroup>
      <h2 class="row">
        "Your ranking"
        <span class="badge end"><Icon name={icons.lock}/>"Only you can see this"</span>
      </h2>
      <p>
        "If you're away, the organizer can run this list, and you get its top job. If it's empty by then, you get the shortest job left."
      </p>
    </hgroup>
    if jobs.is_empty() {
      <p class="empty">"Add the jobs that you'd mind least, then drag them into order."</p>
    } else {
      <Sortable
        items={jobs}
        id={job => job.id}
        name={job => job.full_name()}
        label="Your ranking"
        on.move={move_one(value)}
      >
        view row(job) {
          <div class="line">
            <span class="rank">{jobs.find(job).map(place => place + 1) else 0}</span>
            <JobLabel job={job}/>
            <button
              class="ghost icon small"
              aria-label="Take {job.full_name()} off"
              on.click={Server.wishes.rank(id, job.id, :off)}
            >
              <Icon name={icons.x}/>
            </button>
          </div>
        }
      </Sortable>
      <small class="muted">"Drag to reorder. Each change is saved as you make it."</small>
    }
  </section>
}

view UnrankedJobs(id: Text, jobs: List<Job>) {
  <section class="card stack unranked">
    <h2>"Other free jobs"</h2>
    if jobs.is_empty() { <p class="empty">"There are no other jobs to rank."</p> }
    <ul class="bare stack">
      for job in jobs {
        <li class="line">
          <JobLabel job={job}/>
          <button
            class="small"
            aria-label="Wish for {job.full_name()}"
            on.click={Server.wishes.wish(id, job)}
          >
            <Icon name={icons.heart}/>"Wish"
          </button>
        </li>
      }
    </ul>
  </section>
}
