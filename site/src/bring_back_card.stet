// The button that brings back last time's list. Whoever planned this cleanup may have done so just
// to run that list, so its owner is told who could, and nothing but their press asks for it.
import icons { Icon }
import ../../share/board { Board }
import ../../src/last_time

pub view BringBackCard(board: Board) {
  live is_pending = Server.last_time.bring_back.pending_for(board.id) is not none
  live organizer_line = if board.i_organize {
    "You organize this cleanup"
  } else {
    "{board.organizer_name()} organizes this cleanup"
  }

  <section class="card bring-back">
    <hgroup>
      <h2>"You had a wish list last time"</h2>
      <p>"{@organizer_line}, and can run your list. Everyone sees what a run takes."</p>
    </hgroup>
    <button class="primary" disabled={@is_pending} on.click={Server.last_time.bring_back(board.id)}>
      <Icon name={icons.rotate_ccw}/>
      if @is_pending { "Bringing back last time's list…" } else { "Bring back last time's list" }
    </button>
  </section>
}
