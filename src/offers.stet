// Offering a trade, and answering an offer. A call that ends one says which offer its sender saw,
// so a late press can't act on the next.
import calls
import server/backend { Now, User }
import ../share/trades { Offer, OfferStatus, ShownOffer, Terms, Trade, max_trades }
import ./access
import ./names { name_in }
import ./rules/trade_rules { are_unticked_jobs_of, could_be_traded }
import ./state { Cleanup, SavedOffer, State }

// The offers that are waiting for the user, and then those of their own that aren't closed.
export query mine(user: User, db: State, id: Text) -> List<ShownOffer> {
  claim succeeds == db.has_housemate(id, user.id)
  claim if succeeds {
    every it: ShownOffer { result.has(it) == is_shown_to(db, id, user.id, it) }
  }

  cleanup = access.as_housemate(db, user, id)
  order = cleanup.draft.order
  received =
    order.map(other => shown(cleanup, access.offer_from(db, user, id, other), other, user.id))
  sent = order.map(other => shown(cleanup, access.offer_to(db, user, id, other), user.id, other))

  // To see that none of the user's own offers is left out, the prover has to be told where each is
  // in `sent`.
  prove every it: ShownOffer {
    if status_of(db, id, it.offer) == it.status and it.offer.sender_id == user.id {
      if order.find(it.offer.recipient_id) is some(place) { sent[place] == it }
    }
  }

  worth_showing(received, sent)
}

fn worth_showing(received: [ShownOffer?], sent: [ShownOffer?]) -> List<ShownOffer> {
  claim every it: ShownOffer {
    result.has(it)
      == ((received.has(it) and it.status is :open) or (sent.has(it) and it.status is not :closed))
  }

  received.filter_map(it => it).filter(it => it.status is :open)
    + sent.filter_map(it => it).filter(it => it.status is not :closed)
}

fn shown(cleanup: Cleanup, found: SavedOffer?, sender_id: Text, recipient_id: Text) -> ShownOffer? {
  saved = try found
  offer = Offer { sender_id, recipient_id, number: saved.number, terms: saved.terms }
  ShownOffer { offer, status: saved.status(cleanup) }
}

export mutation make(user: User, edit db: State, id: Text, recipient_id: Text, terms: Terms) {
  spec key = (id, Text(user.id), recipient_id)
  claim succeeds
    == ((old db).cleanups.row(id) is some(was)
      and could_be_traded(was, user.id, recipient_id, terms)
      and not ((old db).offers.row(key) is some(earlier) and earlier.status(was) is :open))
  claim if succeeds {
    db.offers.row(key) is some(made)
      and made.terms == terms
      and db.cleanups.row(id) is some(saved)
      and made.status(saved) is :open
  }

  claim changes_only_the_offer(old db, db, key)

  cleanup = access.as_housemate(db, user, id)
  check_trade(db, cleanup, user.id, recipient_id, terms)
  last = access.offer_to(db, user, id, recipient_id)
  if last is some(earlier) and earlier.status(cleanup) is :open {
    name = name_in(db, cleanup.draft, recipient_id)
    fail calls.invalid("You already have an open offer to {name}. Withdraw it first.")
  }

  number = (last?.number else 0) + 1
  db.offers.put((id, user.id, recipient_id), SavedOffer {
    number,
    terms,
    versions: cleanup.versions_of(terms),
  })
}

export mutation accept(user: User, now: Now, edit db: State, id: Text, seen: Offer) {
  claim succeeds
    == (user.id == seen.recipient_id
      and status_of(old db, id, seen) == :open
      and (old db).cleanups.row(id) is some(was)
      and could_be_traded(was, seen.sender_id, seen.recipient_id, seen.terms))
  claim if succeeds {
    (old db).cleanups.row(id) is some(was)
      and db.cleanups.row(id) is some(saved)
      and has_traded(was, saved, seen, now)
      and status_of(db, id, seen) == :closed
  }

  claim identical(db.wish_lists, (old db).wish_lists)

  var cleanup = access.as_housemate(db, user, id)
  offer = still_open(cleanup, access.as_recipient(db, user, id, seen), seen)
  Offer { sender_id, recipient_id, terms, .. } = seen
  check_trade(db, cleanup, sender_id, recipient_id, terms)
  cleanup.add_trade(Trade { sender_id, recipient_id, terms, made_at: now })
  db.cleanups.put(id, cleanup)
  db.offers.put((id, sender_id, user.id), SavedOffer { ..offer, answer: :accepted })
}

export mutation decline(user: User, edit db: State, id: Text, seen: Offer) {
  claim succeeds
    == (user.id == seen.recipient_id
      and (old db).has_housemate(id, user.id)
      and status_of(old db, id, seen) == :open)
  claim if succeeds { status_of(db, id, seen) == :declined }
  claim changes_only_the_offer(old db, db, (id, seen.sender_id, seen.recipient_id))

  cleanup = access.as_housemate(db, user, id)
  offer = still_open(cleanup, access.as_recipient(db, user, id, seen), seen)
  db.offers.put((id, seen.sender_id, user.id), SavedOffer { ..offer, answer: :declined })
}

export mutation withdraw(user: User, edit db: State, id: Text, seen: Offer) {
  claim succeeds
    == (user.id == seen.sender_id
      and (old db).has_housemate(id, user.id)
      and status_of(old db, id, seen) == :open)
  claim if succeeds { status_of(db, id, seen) == :closed }
  claim changes_only_the_offer(old db, db, (id, seen.sender_id, seen.recipient_id))

  cleanup = access.as_housemate(db, user, id)
  offer = still_open(cleanup, access.as_sender(db, user, id, seen), seen)
  db.offers.put((id, user.id, seen.recipient_id), SavedOffer { ..offer, answer: :dropped })
}

// Puts away the news that an offer was declined or has lapsed.
export mutation dismiss(user: User, edit db: State, id: Text, seen: Offer) {
  claim succeeds
    == (user.id == seen.sender_id
      and (old db).has_housemate(id, user.id)
      and status_of(old db, id, seen) is some(:declined | :lapsed))
  claim if succeeds { status_of(db, id, seen) == :closed }
  claim changes_only_the_offer(old db, db, (id, seen.sender_id, seen.recipient_id))

  cleanup = access.as_housemate(db, user, id)
  gone = calls.invalid("That offer has already gone.")
  offer = access.as_sender(db, user, id, seen) else fail gone
  if not offer.matches(seen) or offer.status(cleanup) is :closed { fail gone }
  if offer.status(cleanup) is :open { fail calls.invalid("That offer is still open.") }
  db.offers.put((id, user.id, seen.recipient_id), SavedOffer { ..offer, answer: :dropped })
}

fn still_open(cleanup: Cleanup, found: SavedOffer?, seen: Offer) -> SavedOffer {
  if found is some(offer) and offer.matches(seen) and offer.status(cleanup) is :open {
    return offer
  }

  fail calls.invalid("That offer is no longer open, so nothing has changed.")
}

// Refuses a trade that couldn't be made now.
fn check_trade(db: State, cleanup: Cleanup, sender_id: Text, recipient_id: Text, terms: Terms) {
  claim succeeds == could_be_traded(cleanup, sender_id, recipient_id, terms)

  if cleanup.draft.stage() is not :finished {
    fail calls.invalid("Jobs can be traded once the draft has finished.")
  }

  if cleanup.trades.size >= max_trades {
    fail calls.invalid("This cleanup has had {max_trades} trades, which is as many as it can.")
  }

  if recipient_id == sender_id { fail calls.invalid("You can't trade with yourself.") }
  if not (cleanup.draft.order.has(sender_id) and cleanup.draft.order.has(recipient_id)) {
    fail calls.invalid("You can only trade with a housemate in this cleanup.")
  }

  numbers = terms.numbers()
  if numbers.is_empty() { fail calls.invalid("Choose at least one job to trade.") }
  check_jobs(db, cleanup, terms.gives, sender_id)
  check_jobs(db, cleanup, terms.takes, recipient_id)
  if Set.of(numbers).size < numbers.size {
    fail calls.invalid("A job can be in an offer only once.")
  }
}

fn check_jobs(db: State, cleanup: Cleanup, numbers: [Int], holder_id: Text) {
  claim succeeds == are_unticked_jobs_of(cleanup, numbers, holder_id)

  for number in numbers {
    pick = cleanup.draft.pick_numbered(number)
      else fail calls.invalid("That job isn't on the checklist.")
    if cleanup.holder_of(number) != holder_id {
      name = name_in(db, cleanup.draft, holder_id)
      fail calls.invalid("{pick.job.full_name()} isn't on {name}'s checklist.")
    }

    if cleanup.is_done(number) {
      fail calls.invalid("{pick.job.full_name()} has been ticked off, so it can't be traded.")
    }
  }
}

// ## What the claims mean

// It's none unless this is the last offer between its two people, with just these jobs.
spec fn status_of(db: State, id: Text, offer: Offer) -> OfferStatus? {
  saved = try db.offers.row((id, offer.sender_id, offer.recipient_id))
  if saved.number != offer.number or saved.terms != offer.terms { return none }
  saved.status(try db.cleanups.row(id))
}

spec fn is_shown_to(db: State, id: Text, user_id: Text, it: ShownOffer) -> Bool {
  Offer { sender_id, recipient_id, .. } = it.offer
  db.has_housemate(id, sender_id)
    and db.has_housemate(id, recipient_id)
    and status_of(db, id, it.offer) == it.status
    and ((user_id == sender_id and it.status is not :closed)
      or (user_id == recipient_id and it.status is :open))
}

spec fn changes_only_the_offer(before: State, after: State, key: (Text, Text, Text)) -> Bool {
  identical(after, State { ..before, offers: after.offers })
    and after.offers.differs_only_at(before.offers, key)
}

// All of the offer's jobs have changed hands, and no others. The picks and ticks are as they were.
spec fn has_traded(was: Cleanup, now: Cleanup, offer: Offer, made_at: Moment) -> Bool {
  Offer { sender_id, recipient_id, terms, .. } = offer
  now.draft == was.draft
    and now.done_job_ids == was.done_job_ids
    and now.trades.last() == Trade { sender_id, recipient_id, terms, made_at }
    and (every number in terms.gives { now.holder_of(number) == recipient_id })
    and (every number in terms.takes { now.holder_of(number) == sender_id })
    and every number: Int {
      terms.gives.has(number)
        or terms.takes.has(number)
        or now.holder_of(number) == was.holder_of(number)
    }
}
