// The user's own wish list. It has a tab to itself, since the others may be gathered round this
// screen to watch the draft.
import icons { Icon }
import extra/sortable { Sortable }
import ../../share/board { Board }
import ../../share/jobs { Job }
import ../../share/ranking { Spot, Wish, reranked, with_wish }
import ../../src/wishes
import ./job_sorting { JobSort, SortButtons }
import ./labels { JobLabel }
import ./wording { job_without_a_wish }

// A wish for a job that's still free, and that job as it is now.
data RankedJob { wish: Wish, job: Job }

// `saved` is the ranking that the server has.
pub view WishList(board: Board, saved: List<Wish>, edit sort: JobSort) {
  live ranking = {
    var changes = List<(Int, Change)>()
    for call in Server.wishes.wish.pending {
      if call.args.id == board.id { changes.push((call.number, :wish(call.args.seen))) }
    }

    for call in Server.wishes.rank.pending {
      if call.args.id == board.id {
        changes.push((call.number, :rank(call.args.job_id, call.args.spot)))
      }
    }

    after_changes(saved, changes.sorted_by(it => it.0).map(it => it.1))
  }

  live free_jobs = board.free_jobs()
  live ranked = @ranking.filter_map(wish => {
    @free_jobs.first_where(job => job.id == wish.job_id).map(job => RankedJob { wish, job })
  })

  live unranked = @free_jobs.filter(job => not @ranking.any(wish => wish.job_id == job.id))

  <div class="columns wish-columns">
    <RankedJobs id={board.id} ranked={@ranked}/>
    <UnrankedJobs id={board.id} jobs={@unranked} sort={edit @sort}/>
  </div>
}

// A call that the server hasn't answered yet.
type Change = wish(Job) | rank(Text, Spot)

fn after_changes(take ranking: List<Wish>, changes: [Change]) -> List<Wish> {
  for change in changes {
    ranking = match change {
      :wish(job) => with_wish(ranking, job)
      :rank(job_id, spot) => reranked(ranking, job_id, spot)
    }
  }

  ranking
}

view RankedJobs(id: Text, ranked: List<RankedJob>) {
  fn move_one(move: sortable.Move<Text>) {
    spot: Spot = if move.before is some(next_id) { :before(next_id) } else { :last }
    Server.wishes.rank(id, move.id, spot)
  }

  <section class="card stack ranked">
    <hgroup>
      <h2 class="row">
        "Your ranking"
        <span class="badge end"><Icon name={icons.lock}/>"Only you can see this"</span>
      </h2>
      <p>
        "If you're away, the organizer can run this list, and you get its top job that isn't on hold. Failing that, you get {job_without_a_wish("you")}. Everyone sees what a run takes."
      </p>
    </hgroup>
    if ranked.is_empty() {
      <p class="empty">"Add the jobs that you'd mind least, then drag them into order."</p>
    } else {
      <Sortable
        items={ranked}
        id={it => it.job.id}
        name={it => it.job.full_name()}
        label="Your ranking"
        on.move={move_one(value)}
      >
        view row(entry) {
          <WishRow
            id={id}
            rank={ranked.find(entry).map(place => place + 1) else 0}
            wish={entry.wish}
            job={entry.job}
          />
        }
      </Sortable>
      <small class="muted">"Drag to reorder. Each change is saved as you make it."</small>
    }
  </section>
}

view WishRow(id: Text, rank: Int, wish: Wish, job: Job) {
  <div class="wish">
    <div class="line">
      <span class="rank">{rank}</span>
      <JobLabel job={job}/>
      <button
        class="ghost icon small"
        aria-label="Take {job.full_name()} off"
        on.click={Server.wishes.rank(id, job.id, :off)}
      >
        <Icon name={icons.x}/>
      </button>
    </div>
    if wish.is_on_hold(job) and wish.asked_for is some(asked) {
      <div class="hold">
        <span class="badge warning">"On hold"</span>
        <small>"It was {Job(job.id, asked).full_name()}, at {asked.minutes} min."</small>
        <button
          class="small"
          aria-label="Keep {job.full_name()}"
          on.click={Server.wishes.wish(id, job)}
        >
          "Keep"
        </button>
      </div>
    }
  </div>
}

view UnrankedJobs(id: Text, jobs: List<Job>, edit sort: JobSort) {
  <section class="card stack unranked">
    <div class="row"><h2>"Other free jobs"</h2><SortButtons sort={edit @sort}/></div>
    if jobs.is_empty() { <p class="empty">"There are no other jobs to rank."</p> }
    <ul class="bare stack">
      for job in @sort.apply(jobs) {
        <li class="line">
          <JobLabel job={job}/>
          <button
            class="small"
            aria-label="Wish for {job.full_name()}"
            on.click={Server.wishes.wish(id, job)}
          >
            <Icon name={icons.heart}/>"Wish"
          </button>
        </li>
      }
    </ul>
  </section>
}
