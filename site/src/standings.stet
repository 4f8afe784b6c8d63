// Everyone's minutes, as bars with a block for each job.
import ../../share/board { Board, ShownPick, held_by, minutes_drafted, minutes_held, total_minutes }
import ./labels { NameTag }

// `picks` may be the board's as they were earlier, for a replay.
pub view Standings(
  board: Board,
  picks: [ShownPick],
  highlighted_ids: [Text],
  shows_wish_lists: Bool = true,
  is_compact_on_phones: Bool = false,
) {
  live even_share = F64(total_minutes(board.jobs)) / F64(board.housemates.size)

  // The scale goes by all of the board's picks and trades, so that it stays still during a replay.
  live most = highest_total(board)
  live percent_a_minute = 100.0 / max(F64(@most), @even_share * 1.25)

  <section class="card stack standings" class.compact={is_compact_on_phones}>
    <hgroup>
      <h2>"Minutes taken"</h2>
      <p>"The line is an even share, {@even_share.round().to_fixed(0)} min."</p>
    </hgroup>
    <ol class="bare">
      for housemate in board.housemates {
        <li class="lane seat-{housemate.seat}" class.current={highlighted_ids.has(housemate.id)}>
          <NameTag housemate={housemate} shows_wish_list={shows_wish_lists}/>
          <span class="total">"{minutes_held(picks, housemate.id)} min"</span>
          <div class="track" aria-hidden="true">
            for pick in held_by(picks, housemate.id) {
              <span
                class="block"
                title={pick.job.full_name()}
                style.width="{F64(pick.job.minutes) * @percent_a_minute}%"
              ></span>
            }
            <span class="even" style.inset-inline-start="{@even_share * @percent_a_minute}%"></span>
          </div>
        </li>
      }
    </ol>
  </section>
}

fn highest_total(board: Board) -> Int {
  var totals = Map.of(board.housemates, it => (it.id, minutes_drafted(board.picks, it.id)))
  var highest = totals.values().max() else 0
  for trade in board.trades {
    gained = board.minutes_gained(trade.terms)
    totals.get_or_insert(trade.sender_id, 0) += gained
    totals.get_or_insert(trade.recipient_id, 0) -= gained
    highest = max(highest, totals.values().max() else 0)
  }

  highest
}
