// The draft played back a pick at a time: whose turn it was and why, and how they chose.
import icons { Icon }
import locale
import ../../share/board { Board, ShownPick, minutes_of }
import ./labels { PickLine }
import ./standings { Standings }
import ./wording { reason_for_turn }

const time_per_pick = 2500ms

// This is only drawn once there's a pick, and picks are never taken back.
pub view Replay(board: Board) {
  var number = 1
  live pick = board.picks[@number - 1]

  <div class="with-aside replay">
    <section class="card stack">
      <Controls number={edit @number} last={board.picks.size}/>
      <PickStory board={board} pick={@pick}/>
    </section>
    <div class="beside">
      <Standings
        board={board}
        picks={board.picks[..@number]}
        current={@pick.housemate}
        shows_wish_lists={false}
      />
    </div>
    <ol class="bare log" aria-label="Every pick">
      for entry in board.picks {
        <li>
          <button
            class="plain"
            aria-current={if entry.number == @number { "step" }}
            on.click={@number = entry.number}
          >
            <PickLine pick={entry}/>
          </button>
        </li>
      }
    </ol>
  </div>
}

view Controls(edit number: Int, last: Int) {
  var is_playing = false

  task advance {
    run while @is_playing

    while @number < last {
      await sleep(time_per_pick)
      @number = min(@number + 1, last)
    }

    @is_playing = false
  }

  fn play_or_pause() {
    if not @is_playing and @number == last { @number = 1 }
    @is_playing = not @is_playing
  }

  <div class="controls">
    <button class="primary" on.click={play_or_pause()}>
      if @is_playing { <Icon name={icons.pause}/>"Pause" } else { <Icon name={icons.play}/>"Play" }
    </button>
    <button class="icon" aria-label="Previous pick" disabled={@number == 1} on.click={@number -= 1}>
      <Icon name={icons.chevron_left}/>
    </button>
    <input type="range" aria-label="Pick number" min="1" max={last} value={edit @number}/>
    <button class="icon" aria-label="Next pick" disabled={@number == last} on.click={@number += 1}>
      <Icon name={icons.chevron_right}/>
    </button>
  </div>
}

view PickStory(board: Board, pick: ShownPick) {
  live earlier = board.picks.filter(other => other.number < pick.number)
  live minutes_before = minutes_of(@earlier, pick.housemate)

  <div class="story seat-{pick.housemate.seat}" role="status">
    <div class="headline">
      <p class="eyebrow">
        "Pick {pick.number} of {board.jobs.size} · {locale.date_time(pick.made_at)}"
      </p>
      <h2>"{pick.housemate.name} got “{pick.job.full_name()}”"</h2>
    </div>
    <dl>
      <dt>"Why them"</dt>
      <dd>{reason_for_turn(board.housemates, @earlier, pick.housemate)}</dd>
      <dt>"How"</dt>
      <dd>{how_chosen(pick)}</dd>
      <dt>"Total"</dt>
      <dd>"From {@minutes_before} to {@minutes_before + pick.job.minutes} min."</dd>
    </dl>
  </div>
}

fn how_chosen(pick: ShownPick) -> Text {
  match pick.method {
    :in_person => "Picked in person."
    :wish_list => "The top free job on their wish list, which {pick.made_by} ran."
    :shortest_left =>
      "The shortest job left, as they had no free wish when {pick.made_by} picked for them."
    :longest_within_share => "The longest job within an even share, as they had no usable wish when {pick.made_by} picked for them."
    :shortest_over_share => "The shortest job left, as they had no usable wish when {pick.made_by} picked for them, and every free job would have put them over an even share."
  }
}
