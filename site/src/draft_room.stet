// A draft that's under way: whose pick it is, the jobs that are left, and the latest picks.
import widgets/dialog
import ../../share/board { Board, Housemate, minutes_drafted }
import ../../share/jobs { Job }
import ../../src/picking
import ./job_sorting { JobSort, SortButtons }
import ./labels { Face, PickLine, RoomIcon }
import ./standings { Standings }
import ./wording { job_without_a_wish, reason_for_turn }

pub view TurnBanner(board: Board, turn: Housemate) {
  <div class="banner" class.for-me={turn.is_me}>
    <Face housemate={turn}/>
    <div role="status">
      <p class="eyebrow">"Pick {board.next_pick_number()} of {board.jobs.size}"</p>
      <h2>
        if turn.is_me { "It's your pick" } else { "It's {turn.name}'s pick" }
      </h2>
      <p>{reason_for_turn(board.housemates, board.picks, turn)}</p>
    </div>
    if board.i_organize and turn.has_wish_list {
      <button on.click={run_wish_list(board, turn)}>
        <span>
          if turn.is_me { "Run my wish list" } else { "Run {turn.name}'s wish list" }
        </span>
      </button>
    } else if board.i_organize and not turn.is_me {
      <button on.click={run_wish_list(board, turn)}>"Pick for {turn.name}"</button>
    }
  </div>
}

action run_wish_list(board: Board, turn: Housemate) {
  skip if running

  otherwise = job_without_a_wish(if turn.is_me { "you" } else { turn.name })
  detail = if turn.has_wish_list {
    "The list takes its top job that's still free and isn't on hold. Failing that, it takes {otherwise}. A pick is final."
  } else {
    "There's no wish list to run, so this takes {otherwise}. A pick is final."
  }

  if await dialog.confirm("Pick for {turn.name}?", detail: detail, accept: "Make the pick") {
    await Server.picking.run_wish_list(board.id, board.position())
  }
}

pub view DraftRoom(board: Board, edit sort: JobSort) {
  live free_jobs = @sort.apply(board.free_jobs())

  <div class="with-aside draft-room">
    <Standings
      board={board}
      picks={board.picks}
      highlighted_ids={if board.turn is some(turn) { [turn.id] } else { [] }}
      is_compact_on_phones={true}
    />
    <div class="stack free-jobs">
      <div class="row">
        <h2>"{@free_jobs.size.with_noun("job", "jobs")} left"</h2>
        <SortButtons sort={edit @sort}/>
      </div>
      <ul class="bare tiles">
        for job in @free_jobs { <JobTile board={board} job={job}/> }
      </ul>
    </div>
    if not board.picks.is_empty() { <LatestPicks board={board}/> }
  </div>
}

view JobTile(board: Board, job: Job) {
  <li class="card tile">
    <RoomIcon room={job.room}/>
    <div><h3>{job.name()}</h3><small class="muted">{job.room.label}</small></div>
    <p class="length"><b>{job.minutes}</b>" min"</p>
    if board.turn is some(turn) and turn.is_me {
      <button aria-label="Pick {job.full_name()}" on.click={pick(board, turn, job)}>"Pick"</button>
    }
  </li>
}

// `board` is as it was at the press, so the server refuses if the draft moves on during the
// question.
action pick(board: Board, me: Housemate, job: Job) {
  skip if running

  total = minutes_drafted(board.picks, me.id) + job.minutes
  detail = "That takes you to {total} min. A pick is final."
  if await dialog.confirm(
    "{job.full_name()}, for {job.minutes} min?",
    detail: detail,
    accept: "Take it",
  ) {
    await Server.picking.pick(board.id, board.position(), job.id)
  }
}

view LatestPicks(board: Board) {
  live latest = board.picks[max(0, board.picks.size - 4)..].reversed()

  <section class="card stack">
    <h2>"Latest picks"</h2>
    <ol class="bare stack latest">
      for shown in @latest { <li><PickLine pick={shown}/></li> }
    </ol>
  </section>
}
