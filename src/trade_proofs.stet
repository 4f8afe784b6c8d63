// What the rules on every save come to for the people who trade. Each proof starts from a change
// that those rules allow, whichever mutation made it, and shows that some harm can't follow.
import ../share/trades { Terms }
import ./rules/pick_rules
import ./rules/trade_rules
import ./state { Cleanup, SavedOffer, State }

// Nobody gains or loses a job that's ticked off, or without their say: one of its two holders had
// an open offer to the other that moved it that way, and the other is making this change.
pub proof fn only_agreed_jobs_move(
  db: State,
  id: Text,
  was: Cleanup,
  now: Cleanup,
  user_id: Text,
  number: Int,
) {
  require pick_rules.keeps_picks(was, now), trade_rules.keeps_trades(was, now)
  require trade_rules.trades_own_unticked_jobs(was, now)
  require trade_rules.trades_as_agreed(db, id, was, now, user_id)
  claim if was.holder_of(number) is some(loser) and now.holder_of(number) != loser {
    not was.is_done(number)
      and now.holder_of(number) is some(gainer)
      and ((user_id == gainer
          and open_terms(db, was, (id, loser, gainer))?.gives.has(number) == true)
        or (user_id == loser
          and open_terms(db, was, (id, gainer, loser))?.takes.has(number) == true))
  }
}

spec fn open_terms(db: State, cleanup: Cleanup, key: (Text, Text, Text)) -> Terms? {
  offer = try db.offers.row(key)
  if offer.status(cleanup) is :open { offer.terms } else { none }
}

pub proof fn holder_follows_trades(was: Cleanup, now: Cleanup, number: Int) {
  require pick_rules.keeps_picks(was, now), trade_rules.keeps_trades(was, now)
  claim if 1 <= number <= was.draft.picks.size {
    now.holder_of(number) == match now.trades.get(was.trades.size) {
      some(trade) if trade.terms.gives.has(number) => some(trade.recipient_id)
      some(trade) if trade.terms.takes.has(number) => some(trade.sender_id)
      else => was.holder_of(number)
    }
  }
}

// An offer starts with no version that's still to come, and the next proof keeps that true.
pub proof fn a_new_offer_is_not_ahead(
  cleanup: Cleanup,
  sender_id: Text,
  recipient_id: Text,
  offer: SavedOffer,
) {
  require trade_rules.is_made_in(cleanup, sender_id, recipient_id, offer)
  claim is_not_ahead(offer, cleanup)
}

// An offer lapses when one of its jobs is ticked off or changes hands, and no change reopens it.
pub proof fn offers_lapse_for_good(offer: SavedOffer, was: Cleanup, now: Cleanup) {
  require pick_rules.keeps_picks(was, now), trade_rules.keeps_trades(was, now)
  require trade_rules.counts_ticks_and_trades(was, now), is_not_ahead(offer, was)
  claim is_not_ahead(offer, now)
  claim if offer.status(now) is :open { offer.status(was) is :open }
  claim if offer.status(now) is :open {
    every number in offer.terms.numbers() {
      now.holder_of(number) == was.holder_of(number)
        and (was.is_done(number) or not now.is_done(number))
    }
  }
}

spec fn is_not_ahead(offer: SavedOffer, cleanup: Cleanup) -> Bool {
  offer.versions.size == offer.terms.numbers().size
    and every place, number in offer.terms.numbers() {
      1 <= number <= cleanup.draft.picks.size
        and offer.versions[place] <= cleanup.version_of(number)
    }
}
