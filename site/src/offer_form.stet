// Putting an offer together.
import icons { Icon }
import widgets/dialog
import ../../share/board { Board, Housemate, ShownPick, minutes_held }
import ../../share/trades { Terms }
import ../../src/offers
import ./suggestion { suggest }
import ./wording { change_in_totals }

pub view OfferButton(board: Board) {
  var is_offering = false

  <div class="offer-button">
    <button on.click={@is_offering = true}>
      <Icon name={icons.arrow_left_right}/>"Offer a trade"
    </button>
  </div>
  if @is_offering {
    <OfferDialog board={board} on.close={@is_offering = false}/>
  }
}

view OfferDialog(board: Board, on.close) {
  live me = board.me()
  live others = board.housemates.filter(it => not it.is_me)
  var recipient_id =
    board.housemates.first_where(it => not it.is_me)?.id else panic("a draft takes two")
  var gives = List<Int>()
  var takes = List<Int>()
  var was_asked = false
  live recipient = board.housemate(@recipient_id)
  live terms = Terms { gives: @gives.sorted(), takes: @takes.sorted() }
  live is_stale = @gives.any(number => not board.pick_numbered(number).can_be_traded_by(@me.id))
    or @takes.any(number => not board.pick_numbered(number).can_be_traded_by(@recipient_id))
  live suggestion = suggest(board, @me.id, @recipient_id)

  fn choose_recipient(id: Text) {
    @recipient_id = id
    @takes.clear()
    @was_asked = false
  }

  fn fill_in() {
    @was_asked = true
    suggested = @suggestion else return
    @gives = suggested.gives
    @takes = suggested.takes
  }

  <dialog.Dialog aria-label="Offer a trade" class="offer-form" on.close={on.close()}>
    <form
      data-never-store=""
      on.submit={
        await Server.offers.make(board.id, @recipient_id, @terms)
        on.close()
      }
    >
      <hgroup>
        <h2>"Offer a trade"</h2>
        <p>"Only the two of you will know of it, unless it's accepted."</p>
      </hgroup>
      <div class="with-whom">
        <label>
          "Trade with"
          <select value={@recipient_id} on.change={choose_recipient(value)}>
            for other in @others { <option value={other.id}>{other.name}</option> }
          </select>
        </label>
        <button type="button" on.click={fill_in()}><Icon name={icons.scale}/>"Suggest"</button>
      </div>
      if @was_asked and @suggestion is none {
        <p class="alert" role="alert">
          "No trade of one job for one, or one for nothing, narrows the gap between you and {@recipient.name}."
        </p>
      }
      <div class="sides">
        <Side legend="You give" verb="Give" board={board} holder={@me} chosen={edit @gives}/>
        <Side legend="You get" verb="Get" board={board} holder={@recipient} chosen={edit @takes}/>
      </div>
      <p class="outcome" role="status">
        if @is_stale {
          "A job that you chose can no longer be traded. Take it out to go on."
        } else if @terms.numbers().is_empty() {
          mine = minutes_held(board.picks, @me.id)
          theirs = minutes_held(board.picks, @recipient_id)
          "{@me.name} has {mine} min, and {@recipient.name} has {theirs} min. Choose a job to trade."
        } else {
          "That takes {change_in_totals(board, board.picks, @me, @recipient, @terms)}"
        }
      </p>
      <footer>
        <button type="button" on.click={on.close()}>"Cancel"</button>
        <button class="primary" disabled={@is_stale}>"Send the offer"</button>
      </footer>
    </form>
  </dialog.Dialog>
}

view Side(legend: Str, verb: Str, board: Board, holder: Housemate, edit chosen: List<Int>) {
  // A chosen job stays in sight if it's ticked off or traded. Dropping it would change the offer
  // behind its sender's back.
  live picks = board.picks_as_listed()
    .filter(pick => { pick.can_be_traded_by(holder.id) or @chosen.has(pick.number) })

  fn choose(pick: ShownPick, is_chosen: Bool) {
    @chosen.retain(number => number != pick.number)
    if is_chosen { @chosen.push(pick.number) }
  }

  <fieldset>
    <legend>{legend}</legend>
    if @picks.is_empty() { <p class="muted">"No unticked jobs."</p> }
    <ul class="bare">
      for pick in @picks {
        <li>
          <label class="line">
            <input
              type="checkbox"
              aria-label="{verb} {pick.job.full_name()}"
              checked={@chosen.has(pick.number)}
              on.change={choose(pick, checked)}
            />
            <span class="two-lines">
              <span>{pick.job.name()}</span>
              <small>"{pick.job.room.label} · {pick.job.minutes} min"</small>
            </span>
            if not pick.can_be_traded_by(holder.id) {
              <span class="badge warning end">
                if pick.is_done { "Ticked off" } else { "Traded" }
              </span>
            }
          </label>
        </li>
      }
    </ul>
  </fieldset>
}
