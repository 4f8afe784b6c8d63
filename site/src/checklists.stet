// A finished draft, as a checklist for each housemate.
import icons { Icon }
import ../../share/board {
  Board, Housemate, ShownPick, drafted_by, held_by, minutes_held, minutes_left,
}
import ../../src/checklist
import ./labels { NameTag }
import ./next_cleanup { NextCleanupButton }
import ./wording { hours_and_minutes }

pub view ChecklistBanner(board: Board) {
  live left = minutes_left(board.picks)
  live mine_left = minutes_left(held_by(board.picks, board.me().id))

  <div class="banner">
    <Icon name={if @left == 0 { icons.party_popper } else { icons.list_checks }}/>
    <div role="status">
      <p class="eyebrow">"{board.done_count()} of {board.jobs.size} done"</p>
      if @left == 0 {
        <h2>"Spotless!"</h2>
        <p>"Every job is done. Put your feet up."</p>
      } else {
        <h2>
          if @mine_left == 0 {
            "You have nothing left to do"
          } else {
            "You have {@mine_left} min to go"
          }
        </h2>
        <p>"The whole house has {hours_and_minutes(@left)} left."</p>
      }
    </div>
  </div>
}

pub view Checklists(board: Board) {
  live mine_first = board.housemates.sorted_by(it => not it.is_me)

  <div class="checklists">
    for housemate in @mine_first { <Checklist board={board} housemate={housemate}/> }
  </div>
  <div class="again"><NextCleanupButton id={board.id}/></div>
}

view Checklist(board: Board, housemate: Housemate) {
  live picks = held_by(board.picks, housemate.id).sorted_by(pick => not pick.is_with_drafter())
  live total = minutes_held(board.picks, housemate.id)
  live done = @total - minutes_left(@picks)

  <section class="card stack checklist seat-{housemate.seat}">
    <h2 class="row">
      <NameTag housemate={housemate} shows_wish_list={false}/>
      <small class="muted end tally">"{@done} of {@total} min"</small>
    </h2>
    if @picks.is_empty() {
      <p class="muted">
        if drafted_by(board.picks, housemate.id).is_empty() {
          "The jobs ran out before this turn came."
        } else {
          "Every job on this list has been traded away."
        }
      </p>
    } else {
      <div class="meter" aria-hidden="true">
        <span style.width="{100 * @done / @total}%"></span>
      </div>
      <ul class="bare">
        for pick in @picks { <CheckRow id={board.id} pick={pick}/> }
      </ul>
    }
  </section>
}

view CheckRow(id: Text, pick: ShownPick) {
  // A tick shows at once, and goes back if it can't be saved.
  live saving = Server.checklist.set_done.pending.last_where(
    call => call.args.id == id and call.args.job_id == pick.job.id
  )
  live is_done = @saving?.args.is_done else pick.is_done

  <li class.done={@is_done}>
    <label class="line">
      <input
        type="checkbox"
        aria-label={pick.job.full_name()}
        checked={@is_done}
        disabled={not pick.may_tick}
        on.change={Server.checklist.set_done(id, pick.job.id, checked)}
      />
      <span class="two-lines">
        <span class="what">{pick.job.name()}</span>
        <small>
          {pick.job.room.label}
          if not pick.is_with_drafter() { " · drafted by {pick.housemate.name}" }
        </small>
      </span>
      <span class="muted length">"{pick.job.minutes} min"</span>
    </label>
  </li>
}
