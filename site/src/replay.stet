// The draft played back a pick at a time: whose turn it was and why, and how they chose. Its
// trades follow, in order.
import icons { Icon }
import locale
import ../../share/board { Board, ShownPick, minutes_drafted }
import ../../share/trades { Trade }
import ./labels { Face, PickLine }
import ./standings { Standings }
import ./wording { change_in_totals, job_names, reason_for_turn }

const time_per_step = 2500ms

// This is only drawn once there's a pick, and neither picks nor trades are ever taken back.
pub view Replay(board: Board) {
  var number = 1
  live trade_count = max(0, @number - board.picks.size)
  live picks = board.picks_after(@trade_count)[..@number - @trade_count].list()
  live trade = board.trades[..@trade_count].last()
  live pick = board.pick_numbered(@number - @trade_count)
  live highlighted_ids: List<Text> = if @trade is some(trade) {
    [trade.sender_id, trade.recipient_id]
  } else {
    [@pick.housemate.id]
  }

  <div class="with-aside replay">
    <section class="card stack">
      <Controls
        number={edit @number}
        last={board.picks.size + board.trades.size}
        has_trades={not board.trades.is_empty()}
      />

      // One element holds both kinds of story, so that a screen reader hears the change.
      <div class="story" role="status">
        if @trade is some(trade) {
          <TradeStory board={board} trade={trade} number={@trade_count}/>
        } else {
          <PickStory board={board} pick={@pick}/>
        }
      </div>
    </section>
    <div class="beside">
      <Standings
        board={board}
        picks={@picks}
        highlighted_ids={@highlighted_ids}
        shows_wish_lists={false}
      />
    </div>
    <ol class="bare log" aria-label="Every pick and trade">
      for entry in board.picks {
        <LogEntry number={entry.number} current={edit @number}><PickLine pick={entry}/></LogEntry>
      }
      for index, entry in board.trades key index {
        <LogEntry number={board.picks.size + index + 1} current={edit @number}>
          <TradeLine board={board} trade={entry}/>
        </LogEntry>
      }
    </ol>
  </div>
}

view LogEntry(number: Int, edit current: Int, children: view()) {
  <li>
    <button
      class="plain"
      aria-current={if number == @current { "step" }}
      on.click={@current = number}
    >
      children()
    </button>
  </li>
}

view Controls(edit number: Int, last: Int, has_trades: Bool) {
  var is_playing = false
  live noun = if has_trades { "step" } else { "pick" }

  task advance {
    run while @is_playing

    while @number < last {
      await sleep(time_per_step)
      @number = min(@number + 1, last)
    }

    @is_playing = false
  }

  fn play_or_pause() {
    if not @is_playing and @number == last { @number = 1 }
    @is_playing = not @is_playing
  }

  <div class="controls">
    <button class="primary" on.click={play_or_pause()}>
      if @is_playing { <Icon name={icons.pause}/>"Pause" } else { <Icon name={icons.play}/>"Play" }
    </button>
    <button
      class="icon"
      aria-label="Previous {@noun}"
      disabled={@number == 1}
      on.click={@number -= 1}
    >
      <Icon name={icons.chevron_left}/>
    </button>
    <input
      type="range"
      aria-label={if has_trades { "Step number" } else { "Pick number" }}
      min="1"
      max={last}
      value={edit @number}
    />
    <button
      class="icon"
      aria-label="Next {@noun}"
      disabled={@number == last}
      on.click={@number += 1}
    >
      <Icon name={icons.chevron_right}/>
    </button>
  </div>
}

view PickStory(board: Board, pick: ShownPick) {
  live earlier = board.picks.filter(other => other.number < pick.number)
  live minutes_before = minutes_drafted(@earlier, pick.housemate.id)

  <div class="seat-{pick.housemate.seat}">
    <div class="headline">
      <p class="eyebrow">
        "Pick {pick.number} of {board.jobs.size} · {locale.date_time(pick.made_at)}"
      </p>
      <h2>"{pick.housemate.name} got “{pick.job.full_name()}”"</h2>
    </div>
    <dl class="facts">
      <dt>"Why them"</dt>
      <dd>{reason_for_turn(board.housemates, @earlier, pick.housemate)}</dd>
      <dt>"How"</dt>
      <dd>{how_chosen(pick)}</dd>
      <dt>"Total"</dt>
      <dd>"From {@minutes_before} to {@minutes_before + pick.job.minutes} min."</dd>
    </dl>
  </div>
}

// These words have to be true whether or not a run skipped a hold, which only its owner may know.
fn how_chosen(pick: ShownPick) -> Text {
  match pick.method {
    :in_person => "Picked in person."
    :wish_list => "The top usable wish on their list, which {pick.made_by} ran."
    :shortest_left =>
      "The shortest job left, as they had no free wish when {pick.made_by} picked for them."
    :longest_within_share => "The longest job within an even share, as they had no usable wish when {pick.made_by} picked for them."
    :shortest_over_share => "The shortest job left, as they had no usable wish when {pick.made_by} picked for them, and every free job would have put them over an even share."
  }
}

// `number` counts the trades from 1.
view TradeStory(board: Board, trade: Trade, number: Int) {
  live sender = board.housemate(trade.sender_id)
  live recipient = board.housemate(trade.recipient_id)

  <div class="seat-{@sender.seat}">
    <div class="headline">
      <p class="eyebrow">
        "Trade {number} of {board.trades.size} · {locale.date_time(trade.made_at)}"
      </p>
      <h2>"{@sender.name} traded with {@recipient.name}"</h2>
    </div>
    <dl class="facts">
      <dt>"Offered"</dt>
      <dd>"{@sender.name} gave {job_names(board, trade.terms.gives)}."</dd>
      <dt>"In return"</dt>
      <dd>"{@recipient.name} gave {job_names(board, trade.terms.takes)}."</dd>
      <dt>"Totals"</dt>
      <dd>
        {change_in_totals(board, board.picks_after(number - 1), @sender, @recipient, trade.terms)}
      </dd>
    </dl>
  </div>
}

view TradeLine(board: Board, trade: Trade) {
  live sender = board.housemate(trade.sender_id)

  <span class="line">
    <span class="rank"><Icon name={icons.arrow_left_right}/></span>
    <Face housemate={@sender}/>
    <span class="two-lines">
      <strong>"{@sender.name} traded with {board.housemate(trade.recipient_id).name}"</strong>
      <small>"{in_brief(board, trade.terms.gives)} for {in_brief(board, trade.terms.takes)}"</small>
    </span>
  </span>
}

fn in_brief(board: Board, numbers: [Int]) -> Text {
  if numbers.size > 1 { "{numbers.size} jobs" } else { job_names(board, numbers) }
}
