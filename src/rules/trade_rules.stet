// The rules on offers and trades, which are all checked on every save, and proved.
// src/trade_proofs.stet starts from the `pub` conditions here, which are each about one cleanup.
import server/saved_state { Tx }
import ../../share/trades { Terms, Trade, max_trades }
import ../state { Cleanup, SavedOffer, State }
import ./saves { Save }

pub fn check(save: Save, edit tx: Tx) {
  var kept = tx.keeps_rule("its sender makes an offer, and its recipient answers", is_theirs(save))
  proved require kept
  kept = tx.keeps_rule("a new offer is of a trade that could be made now", offers_are_fair(save))
  proved require kept
  kept = tx.keeps_rule("offers go when their cleanup does", leaves_no_offer_behind(save))
  proved require kept
  kept = tx.keeps_rule("a trade is final", trades_are_final(save))
  proved require kept
  kept = tx.keeps_rule("two housemates trade their own unticked jobs", trades_are_fair(save))
  proved require kept
  kept = tx.keeps_rule("a trade is an open offer that its recipient accepts", was_agreed(save))
  proved require kept
  kept = tx.keeps_rule("a tick or a trade lapses the offers of its jobs", lapses_offers(save))
  proved require kept
}

// ## Offers

fn is_theirs(save: Save) -> Bool {
  save.after.offers.all_changes(save.before.offers, ((id, sender_id, recipient_id), was, now) => {
    saved = now else return not save.after.cleanups.has(id)
    is_theirs_to_change(was, saved, save.user_id == sender_id, save.user_id == recipient_id)
  })
}

// An offer's jobs never change, and one that has been answered isn't awaited again.
fn is_theirs_to_change(
  before: SavedOffer?,
  now: SavedOffer,
  is_sender: Bool,
  is_recipient: Bool,
) -> Bool {
  was = before else return is_sender and now.answer is :awaited
  if now.number > was.number { return is_sender and now.answer is :awaited }
  now == SavedOffer { ..was, answer: now.answer } and match now.answer {
    :awaited => was.answer is :awaited
    :accepted | :declined => is_recipient and was.answer is :awaited
    :dropped => is_sender
  }
}

fn offers_are_fair(save: Save) -> Bool {
  save.after.offers.all_changes(save.before.offers, ((id, sender_id, recipient_id), was, now) => {
    made = now else return true
    was?.number == made.number
      or (save.after.cleanups.get(id) is some(cleanup)
        and is_made_in(cleanup, sender_id, recipient_id, made))
  })
}

pub fn is_made_in(
  cleanup: Cleanup,
  sender_id: Text,
  recipient_id: Text,
  offer: SavedOffer,
) -> Bool {
  could_be_traded(cleanup, sender_id, recipient_id, offer.terms)
    and offer.versions == cleanup.versions_of(offer.terms)
}

fn leaves_no_offer_behind(save: Save) -> Bool {
  save.all_cleanups((id, _, now) => now is not none or save.after.offers.count_under(id) == 0)
}

// ## Trades

fn trades_are_final(save: Save) -> Bool {
  save.all_cleanups((_, was, now) => keeps_trades(was, now))
}

pub fn keeps_trades(before: Cleanup?, after: Cleanup?) -> Bool {
  now = after else return true
  was = before else return now.trades.is_empty()
  count = was.trades.size
  count <= now.trades.size <= count + 1 and now.trades[..count] == was.trades
}

// If the change adds a trade, this asks about it, with the cleanup as it stood before that trade.
fn new_trade_passes(
  before: Cleanup?,
  after: Cleanup?,
  is_fair: fn(Cleanup, Trade) -> Bool,
) -> Bool {
  (some(was), some(now)) = (before, after) else return true
  trade = now.trades.get(was.trades.size) else return true
  is_fair(was, trade)
}

fn trades_are_fair(save: Save) -> Bool {
  save.all_cleanups((_, was, now) => trades_own_unticked_jobs(was, now))
}

pub fn trades_own_unticked_jobs(before: Cleanup?, after: Cleanup?) -> Bool {
  new_trade_passes(before, after, (was, trade) => {
    could_be_traded(was, trade.sender_id, trade.recipient_id, trade.terms)
  })
}

pub fn could_be_traded(
  cleanup: Cleanup,
  sender_id: Text,
  recipient_id: Text,
  terms: Terms,
) -> Bool {
  cleanup.draft.stage() is :finished
    and cleanup.trades.size < max_trades
    and sender_id != recipient_id
    and cleanup.draft.order.has(sender_id)
    and cleanup.draft.order.has(recipient_id)
    and not (terms.gives.is_empty() and terms.takes.is_empty())
    and are_unticked_jobs_of(cleanup, terms.gives, sender_id)
    and are_unticked_jobs_of(cleanup, terms.takes, recipient_id)
    and Set.of(terms.numbers()).size == terms.numbers().size
}

pub fn are_unticked_jobs_of(cleanup: Cleanup, numbers: [Int], holder_id: Text) -> Bool {
  numbers.all(number => cleanup.holder_of(number) == holder_id and not cleanup.is_done(number))
}

fn was_agreed(save: Save) -> Bool {
  save.all_cleanups((id, was, now) => trades_as_agreed(save.before, id, was, now, save.user_id))
}

// `db` is the state before the change.
pub fn trades_as_agreed(
  db: State,
  id: Text,
  before: Cleanup?,
  after: Cleanup?,
  user_id: Text,
) -> Bool {
  new_trade_passes(before, after, (was, trade) => {
    offer = db.offers.get((id, trade.sender_id, trade.recipient_id)) else return false
    user_id == trade.recipient_id and offer.terms == trade.terms and offer.status(was) is :open
  })
}

// ## Lapsing

fn lapses_offers(save: Save) -> Bool {
  save.all_cleanups((_, was, now) => counts_ticks_and_trades(was, now))
}

// A job's version goes up when it's ticked off or traded, and otherwise stays as it is.
pub fn counts_ticks_and_trades(before: Cleanup?, after: Cleanup?) -> Bool {
  (some(was), some(now)) = (before, after) else return true
  if now.versions == was.versions
      and now.done_job_ids == was.done_job_ids
      and now.trades == was.trades {
    return true
  }

  counts_each_job(was, now)
}

fn counts_each_job(was: Cleanup, now: Cleanup) -> Bool {
  claim result == every number in 1..=was.draft.picks.size { is_counted(was, now, number) }

  for number in 1..=was.draft.picks.size {
    if not is_counted(was, now, number) { return false }
  }

  true
}

fn is_counted(was: Cleanup, now: Cleanup, number: Int) -> Bool {
  is_ticked = now.is_done(number) and not was.is_done(number)
  is_traded = now.trades.get(was.trades.size) is some(trade) and trade.terms.moves(number)
  (version, old_version) = (now.version_of(number), was.version_of(number))
  if is_ticked or is_traded { version > old_version } else { version == old_version }
}
