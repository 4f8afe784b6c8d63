// The offers that are waiting for the user, and what has become of their own.
import widgets/dialog
import ../../share/board { Board }
import ../../share/trades { Offer, OfferStatus, ShownOffer, max_trades }
import ../../src/offers
import ./labels { Face }
import ./wording { change_in_totals, jobs_with_minutes }

pub view OfferCards(board: Board, shown: List<ShownOffer>) {
  if shown.is_empty() { return }

  <ul class="bare offers" aria-label="Offers">
    // An offer that takes another's place gets a new card, which ends any question about the old.
    for it in shown key "{it.offer.sender_id} {it.offer.recipient_id} {it.offer.number}" {
      <OfferCard board={board} offer={it.offer} status={it.status}/>
    }
  </ul>
}

view OfferCard(board: Board, offer: Offer, status: OfferStatus) {
  live sender = board.housemate(offer.sender_id)
  live recipient = board.housemate(offer.recipient_id)
  live is_for_me = @recipient.is_me
  live other = if @is_for_me { @sender } else { @recipient }
  live given =
    jobs_with_minutes(board, if @is_for_me { offer.terms.takes } else { offer.terms.gives })
  live taken =
    jobs_with_minutes(board, if @is_for_me { offer.terms.gives } else { offer.terms.takes })
  live totals = change_in_totals(board, board.picks, @sender, @recipient, offer.terms)

  action accept() {
    skip if running

    seen = copy offer
    detail = "You give {@given}, and get {@taken}. That takes {@totals}"
    if await dialog.confirm("Trade with {@other.name}?", detail: detail, accept: "Make the trade") {
      await Server.offers.accept(board.id, seen)
    }
  }

  <li class="card stack offer" class.waiting={@is_for_me}>
    <h2 class="line">
      <Face housemate={@other}/>
      <span class="title">
        match status {
          :open if @is_for_me => "{@other.name} offers you a trade"
          :open | :closed => "Your offer to {@other.name}"
          :declined => "{@other.name} declined your offer"
          :lapsed => "Your offer to {@other.name} has lapsed"
        }
      </span>
    </h2>
    <dl class="facts">
      <dt>"You give"</dt>
      <dd>{@given}</dd>
      <dt>"You get"</dt>
      <dd>{@taken}</dd>
      if status is :open { <dt>"Totals"</dt><dd>{@totals}</dd> }
      if status is :lapsed { <dt>"Why"</dt><dd>{reason_for_lapse(board)}</dd> }
    </dl>
    <div class="row">
      if @is_for_me {
        <button class="primary" aria-label="Accept {@other.name}'s offer" on.click={accept()}>
          "Accept"
        </button>
        <button
          aria-label="Decline {@other.name}'s offer"
          on.click={await Server.offers.decline(board.id, offer)}
        >
          "Decline"
        </button>
      } else if status is :open {
        <button
          aria-label="Withdraw your offer to {@other.name}"
          on.click={await Server.offers.withdraw(board.id, offer)}
        >
          "Withdraw"
        </button>
        <small class="muted">"Waiting for an answer"</small>
      } else {
        <button
          aria-label="Dismiss your offer to {@other.name}"
          on.click={await Server.offers.dismiss(board.id, offer)}
        >
          "Dismiss"
        </button>
      }
    </div>
  </li>
}

fn reason_for_lapse(board: Board) -> Text {
  if board.trades.size >= max_trades {
    return "This cleanup has had all of its {max_trades} trades."
  }

  "A job in it was ticked off or changed hands."
}
