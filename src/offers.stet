// Offering a trade, and answering an offer. A call that ends one says which offer its sender saw,
// so a late press can't act on the next.
import calls
import server/backend { Now, User }
import ../share/trades { Offer, ShownOffer, Terms, Trade, max_trades }
import ./access
import ./names { name_in }
import ./state { Cleanup, SavedOffer, State }

// The offers that are waiting for the user, and then those of their own that aren't closed.
export query mine(user: User, db: State, id: Text) -> List<ShownOffer> {
  cleanup = access.as_housemate(db, user, id)
  order = cleanup.draft.order
  received =
    order.map(other => shown(cleanup, access.offer_from(db, user, id, other), other, user.id))
  sent = order.map(other => shown(cleanup, access.offer_to(db, user, id, other), user.id, other))
  received.filter_map(it => it).filter(it => it.status is :open)
    + sent.filter_map(it => it).filter(it => it.status is not :closed)
}

fn shown(cleanup: Cleanup, found: SavedOffer?, sender_id: Text, recipient_id: Text) -> ShownOffer? {
  saved = try found
  offer = Offer { sender_id, recipient_id, number: saved.number, terms: saved.terms }
  ShownOffer { offer, status: saved.status(cleanup) }
}

export mutation make(user: User, edit db: State, id: Text, recipient_id: Text, terms: Terms) {
  cleanup = access.as_housemate(db, user, id)
  check_trade(db, cleanup, user.id, recipient_id, terms)
  last = access.offer_to(db, user, id, recipient_id)
  if last is some(earlier) and earlier.status(cleanup) is :open {
    name = name_in(db, cleanup.draft, recipient_id)
    fail calls.invalid("You already have an open offer to {name}. Withdraw it first.")
  }

  number = (last?.number else 0) + 1
  db.offers.put((id, user.id, recipient_id), SavedOffer {
    number,
    terms,
    versions: cleanup.versions_of(terms),
  })
}

export mutation accept(user: User, now: Now, edit db: State, id: Text, seen: Offer) {
  var cleanup = access.as_housemate(db, user, id)
  offer = still_open(cleanup, access.as_recipient(db, user, id, seen), seen)
  Offer { sender_id, recipient_id, terms, .. } = seen
  check_trade(db, cleanup, sender_id, recipient_id, terms)
  cleanup.trades.push(Trade { sender_id, recipient_id, terms, made_at: now })
  cleanup.lapse_offers_of(terms.numbers())
  db.cleanups.put(id, cleanup)
  db.offers.put((id, sender_id, user.id), SavedOffer { ..offer, answer: :accepted })
}

export mutation decline(user: User, edit db: State, id: Text, seen: Offer) {
  cleanup = access.as_housemate(db, user, id)
  offer = still_open(cleanup, access.as_recipient(db, user, id, seen), seen)
  db.offers.put((id, seen.sender_id, user.id), SavedOffer { ..offer, answer: :declined })
}

export mutation withdraw(user: User, edit db: State, id: Text, seen: Offer) {
  cleanup = access.as_housemate(db, user, id)
  offer = still_open(cleanup, access.as_sender(db, user, id, seen), seen)
  db.offers.put((id, user.id, seen.recipient_id), SavedOffer { ..offer, answer: :dropped })
}

// Puts away the news that an offer was declined or has lapsed.
export mutation dismiss(user: User, edit db: State, id: Text, seen: Offer) {
  cleanup = access.as_housemate(db, user, id)
  gone = calls.invalid("That offer has already gone.")
  offer = access.as_sender(db, user, id, seen) else fail gone
  if not offer.matches(seen) or offer.status(cleanup) is :closed { fail gone }
  if offer.status(cleanup) is :open { fail calls.invalid("That offer is still open.") }
  db.offers.put((id, user.id, seen.recipient_id), SavedOffer { ..offer, answer: :dropped })
}

fn still_open(cleanup: Cleanup, found: SavedOffer?, seen: Offer) -> SavedOffer {
  if found is some(offer) and offer.matches(seen) and offer.status(cleanup) is :open {
    return offer
  }

  fail calls.invalid("That offer is no longer open, so nothing has changed.")
}

// Refuses a trade that couldn't be made now.
fn check_trade(db: State, cleanup: Cleanup, sender_id: Text, recipient_id: Text, terms: Terms) {
  if cleanup.draft.stage() is not :finished {
    fail calls.invalid("Jobs can be traded once the draft has finished.")
  }

  if cleanup.trades.size >= max_trades {
    fail calls.invalid("This cleanup has had {max_trades} trades, which is as many as it can.")
  }

  if recipient_id == sender_id { fail calls.invalid("You can't trade with yourself.") }
  if not (cleanup.draft.order.has(sender_id) and cleanup.draft.order.has(recipient_id)) {
    fail calls.invalid("You can only trade with a housemate in this cleanup.")
  }

  numbers = terms.numbers()
  if numbers.is_empty() { fail calls.invalid("Choose at least one job to trade.") }
  for number in terms.gives { check_job(db, cleanup, number, sender_id) }
  for number in terms.takes { check_job(db, cleanup, number, recipient_id) }
  if Set.of(numbers).size < numbers.size {
    fail calls.invalid("A job can be in an offer only once.")
  }
}

fn check_job(db: State, cleanup: Cleanup, number: Int, holder_id: Text) {
  pick =
    cleanup.draft.pick_numbered(number) else fail calls.invalid("That job isn't on the checklist.")
  if cleanup.holder_of(number) != holder_id {
    name = name_in(db, cleanup.draft, holder_id)
    fail calls.invalid("{pick.job.full_name()} isn't on {name}'s checklist.")
  }

  if cleanup.is_done(number) {
    fail calls.invalid("{pick.job.full_name()} has been ticked off, so it can't be traded.")
  }
}
