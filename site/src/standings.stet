// Everyone's minutes, as bars with a block for each job.
import ../../share/board { Board, Housemate, ShownPick, minutes_of, picks_of, total_minutes }
import ./labels { NameTag }

// `picks` may be just the first few of the board's, for a replay. `current` is highlighted.
pub view Standings(
  board: Board,
  picks: [ShownPick],
  current: Housemate?,
  shows_wish_lists: Bool = true,
  is_compact_on_phones: Bool = false,
) {
  live even_share = F64(total_minutes(board.jobs)) / F64(board.housemates.size)

  // The scale goes by all of the board's picks, so that it stays still during a replay.
  live most = board.housemates.map(it => minutes_of(board.picks, it)).max() else 0
  live percent_a_minute = 100.0 / max(F64(@most), @even_share * 1.25)

  <section class="card stack standings" class.compact={is_compact_on_phones}>
    <hgroup>
      <h2>"Minutes taken"</h2>
      <p>"The line is an even share, {@even_share.round().to_fixed(0)} min."</p>
    </hgroup>
    <ol class="bare">
      for housemate in board.housemates {
        <li class="lane seat-{housemate.seat}" class.current={current?.id == housemate.id}>
          <NameTag housemate={housemate} shows_wish_list={shows_wish_lists}/>
          <span class="total">"{minutes_of(picks, housemate)} min"</span>
          <div class="track" aria-hidden="true">
            for pick in picks_of(picks, housemate) {
              <span
                class="block"
                title={pick.job.full_name()}
                style.width="{F64(pick.job.minutes) * @percent_a_minute}%"
              ></span>
            }
            <span class="even" style.inset-inline-start="{@even_share * @percent_a_minute}%"></span>
          </div>
        </li>
      }
    </ol>
  </section>
}
