// How a cleanup may change. `State.rules` asks these of every save, so they don't trust the code
// that made the change. A cleanup is none before it's started, and after it's deleted.
import ../share/details { looks_blank }
import ../share/ranking { ranks, repeats_no_job }
import ../share/trades { Terms, Trade, max_trades }
import ./draft { Draft, Pick }
import ./state { Cleanup, SavedOffer, State }

pub fn keeps_picks(before: Cleanup?, after: Cleanup?) -> Bool {
  now = after else return true
  was = before else return now.draft.picks.is_empty()
  count = was.draft.picks.size
  count <= now.draft.picks.size <= count + 1 and now.draft.picks[..count] == was.draft.picks
}

// If the change adds a pick, this asks about it, with the draft as it stood before that pick.
fn new_pick_passes(before: Cleanup?, after: Cleanup?, is_fair: fn(Cleanup, Pick) -> Bool) -> Bool {
  (some(was), some(now)) = (before, after) else return true
  pick = now.draft.picks.get(was.draft.picks.size) else return true
  is_fair(was, pick)
}

pub fn picks_a_free_job(before: Cleanup?, after: Cleanup?) -> Bool {
  new_pick_passes(before, after, (was, pick) => {
    was.draft.jobs.has(pick.job) and was.draft.picks.all(earlier => earlier.job.id != pick.job.id)
  })
}

pub fn picks_in_turn(before: Cleanup?, after: Cleanup?) -> Bool {
  new_pick_passes(
    before,
    after,
    (was, pick) => was.draft.is_open and was.draft.is_due(pick.housemate_id),
  )
}

pub fn is_pickers_to_make(before: Cleanup?, after: Cleanup?, user_id: Str) -> Bool {
  new_pick_passes(before, after, (was, pick) => {
    may_pick = if pick.method is :in_person {
      user_id == pick.housemate_id
    } else {
      user_id == was.organizer_id
    }

    may_pick and pick.made_by == user_id
  })
}

// A run records what its housemate's saved list chooses. Only proofs can ask this, since a save
// opens nobody's list.
pub spec fn follows_the_wish_list(before: State, after: State, id: Text) -> Bool {
  (some(was), some(now)) = (before.cleanups.row(id), after.cleanups.row(id)) else return true
  pick = now.draft.picks.get(was.draft.picks.size) else return true
  pick.method is :in_person
    or was.draft.is_chosen_by(
      pick.housemate_id,
      before.wishes_of(id, pick.housemate_id),
      pick.job,
      pick.method,
    )
}

// However a run chooses, nobody is said to have wished for a job that they didn't ask for.
pub spec fn calls_it_a_wish_only_if_asked(before: State, after: State, id: Text) -> Bool {
  (some(was), some(now)) = (before.cleanups.row(id), after.cleanups.row(id)) else return true
  pick = now.draft.picks.get(was.draft.picks.size) else return true
  if pick.method is :wish_list {
    any wish in before.wishes_of(id, pick.housemate_id) { wish.asks_for(pick.job) }
  }
}

// As much of a run as can be checked without opening the list.
pub fn could_be_a_run(before: Cleanup?, after: Cleanup?, has_list: fn(Text) -> Bool) -> Bool {
  new_pick_passes(before, after, (was, pick) => {
    (free, spare) = (was.draft.free_jobs(), was.draft.minutes_to_spare(pick.housemate_id))
    minutes = pick.job.minutes
    match pick.method {
      :in_person => true
      :wish_list => has_list(pick.housemate_id)
      :shortest_left => false
      :longest_within_share =>
        minutes <= spare and not free.any(job => minutes < job.minutes <= spare)
      :shortest_over_share => minutes > spare and free.all(job => job.minutes >= minutes)
    }
  })
}

// However a run chooses, a job that they didn't ask for puts nobody over an even share unless every
// free job would.
pub spec fn goes_over_a_share_only_if_it_must(before: State, after: State, id: Text) -> Bool {
  (some(was), some(now)) = (before.cleanups.row(id), after.cleanups.row(id)) else return true
  pick = now.draft.picks.get(was.draft.picks.size) else return true
  (pick.method is :in_person | :wish_list)
    or was.draft.fits_share(pick.housemate_id, pick.job)
    or every job in was.draft.jobs {
      was.draft.is_taken(job.id) or not was.draft.fits_share(pick.housemate_id, job)
    }
}

pub fn keeps_an_open_plan(before: Cleanup?, after: Cleanup?) -> Bool {
  (some(was), some(now)) = (before?.draft, after?.draft) else return true
  if not was.is_open { return true }
  now.jobs == was.jobs and now.order == was.order and (now.is_open or now.picks.is_empty())
}

// All that anyone else can do to the plan is join it at the end of the order, or leave it.
pub fn is_planned_by_organizer(before: Cleanup?, after: Cleanup?, user_id: Str) -> Bool {
  was = before else return after is none or after?.organizer_id == user_id
  if was.organizer_id == user_id { return true }
  now = after else return false
  (old_order, new_order) = (was.draft.order, now.draft.order)
  now.heading == was.heading
    and now.organizer_id == was.organizer_id
    and now.invitation_code == was.invitation_code
    and now.draft.jobs == was.draft.jobs
    and now.draft.is_open == was.draft.is_open
    and (new_order == old_order
      or new_order == old_order + [Text(user_id)]
      or new_order == old_order.filter(id => id != user_id))
}

// A name that's already saved may look blank, and a new cleanup's jobs are copies of saved ones.
pub fn gives_no_blank_name(before: Cleanup?, after: Cleanup?) -> Bool {
  now = after else return true
  was = before else return not looks_blank(now.heading.title)
  (now.heading.title == was.heading.title or not looks_blank(now.heading.title))
    and now.draft.jobs.all(
      job => not looks_blank(job.title) or was.draft.job(job.id)?.title == job.title
    )
}

// Nobody can put anyone else in the order, except by carrying them over from a finished draft that
// they were in too. `db` is the state before the change.
pub fn seats_only_joiners(db: State, before: Cleanup?, after: Cleanup?, user_id: Text) -> Bool {
  order = after?.draft.order else return true
  if before is some(was) {
    return order.all(id => id == user_id or was.draft.order.has(id))
  }

  order.all(id => id == user_id) or have_drafted_with(db, order, user_id)
}

fn have_drafted_with(db: State, order: [Text], user_id: Text) -> Bool {
  claim every id: Text {
    if db.cleanups.row(id) is some(earlier)
        and earlier.draft.order.has(user_id)
        and is_carried_over(earlier.draft, order) {
      result
    }
  }

  ids = db.cleanup_ids_of(user_id)
  ids.any(id => db.cleanups.get(id) is some(earlier) and is_carried_over(earlier.draft, order))
}

fn is_carried_over(earlier: Draft, order: [Text]) -> Bool {
  order.all(id => earlier.order.has(id)) and earlier.stage() is :finished
}

// `db` is the state before the change.
pub fn keeps_its_origin(db: State, before: Cleanup?, after: Cleanup?, user_id: Text) -> Bool {
  now = after else return true
  if before is some(was) { return now.planned_from == was.planned_from }
  earlier_id = now.planned_from else return true
  earlier = db.cleanups.get(earlier_id) else return false
  earlier.draft.order.has(user_id) and earlier.draft.stage() is :finished
}

// Anyone can create an account, so one account mustn't be able to fill the server.
pub const max_cleanups_started = 200

// A cleanup counts until it's deleted, even if it's handed over. `db` is the state after the
// change.
pub fn counts_against_its_starter(
  db: State,
  before: Cleanup?,
  after: Cleanup?,
  user_id: Text,
) -> Bool {
  now = after else return true
  if before is some(was) { return now.starter_id == was.starter_id }
  now.starter_id == user_id and db.count_started_by(user_id) <= max_cleanups_started
}

pub fn replaces_link_on_removal(before: Cleanup?, after: Cleanup?, user_id: Str) -> Bool {
  (some(was), some(now)) = (before, after) else return true
  now.invitation_code != was.invitation_code
    or was.draft.order.all(id => id == user_id or now.draft.order.has(id))
}

pub fn leaves_no_list_behind(
  before: Cleanup?,
  after: Cleanup?,
  has_list: fn(Text) -> Bool,
) -> Bool {
  was = before else return true
  was.draft.order.all(id => after?.draft.order.has(id) == true or not has_list(id))
}

pub spec fn repeats_no_wish(before: State, after: State, id: Text, owner_id: Text) -> Bool {
  (was, now) = (before.wishes_of(id, owner_id), after.wishes_of(id, owner_id))
  if repeats_no_job(was) { repeats_no_job(now) }
}

// So no new wish can pass for one that was saved without its job's details. A wish that comes back
// from last time isn't new, but it never takes the place of one that's already there.
pub spec fn records_each_new_wish(before: State, after: State, id: Text, owner_id: Text) -> Bool {
  every wish in after.wishes_of(id, owner_id) {
    before.wishes_of(id, owner_id).has(wish)
      or (before.cleanups.row(id) is some(was) and any job in was.draft.jobs { wish.records(job) })
      or (not ranks(before.wishes_of(id, owner_id), wish.job_id)
        and before.cleanups.row(id)?.planned_from is some(earlier_id)
        and before.wishes_of(earlier_id, owner_id).has(wish))
  }
}

// So nothing that's done in one cleanup changes another, such as the one that it was planned from.
pub spec fn changes_one_cleanup(before: State, after: State, id: Text, other_id: Text) -> Bool {
  id == other_id or leaves_alone(before, after, id) or leaves_alone(before, after, other_id)
}

spec fn leaves_alone(before: State, after: State, id: Text) -> Bool {
  // A new table won't compile until it's listed here.
  State { names: _, cleanups, wish_lists, offers } = before
  identical(cleanups.row(id), after.cleanups.row(id))
    and (every owner_id: Text {
      identical(wish_lists.row((id, owner_id)), after.wish_lists.row((id, owner_id)))
    })
    and every pair: (Text, Text) {
      identical(offers.row((id, pair.0, pair.1)), after.offers.row((id, pair.0, pair.1)))
    }
}

pub fn is_ticked_by_holder(before: Cleanup?, after: Cleanup?, user_id: Str) -> Bool {
  now = after else return true
  was = before else return now.done_job_ids.is_empty()
  now.done_job_ids.all(id => was.done_job_ids.has(id) or answers_for(was, id, user_id))
    and was.done_job_ids.all(id => now.done_job_ids.has(id) or answers_for(was, id, user_id))
}

fn answers_for(cleanup: Cleanup, job_id: Str, user_id: Str) -> Bool {
  index = cleanup.draft.picks.find_where(pick => pick.job.id == job_id) else return false
  cleanup.draft.stage() is :finished
    and (cleanup.holder_of(index + 1) == user_id or cleanup.organizer_id == user_id)
}

// ## Offers and trades

// An offer's jobs never change, and one that has been answered isn't awaited again.
pub fn is_theirs_to_change(
  before: SavedOffer?,
  now: SavedOffer,
  is_sender: Bool,
  is_recipient: Bool,
) -> Bool {
  was = before else return is_sender and now.answer is :awaited
  if now.number > was.number { return is_sender and now.answer is :awaited }
  now == SavedOffer { ..was, answer: now.answer } and match now.answer {
    :awaited => was.answer is :awaited
    :accepted | :declined => is_recipient and was.answer is :awaited
    :dropped => is_sender
  }
}

pub fn keeps_trades(before: Cleanup?, after: Cleanup?) -> Bool {
  now = after else return true
  was = before else return now.trades.is_empty()
  count = was.trades.size
  count <= now.trades.size <= count + 1 and now.trades[..count] == was.trades
}

// If the change adds a trade, this asks about it, with the cleanup as it stood before that trade.
fn new_trade_passes(
  before: Cleanup?,
  after: Cleanup?,
  is_fair: fn(Cleanup, Trade) -> Bool,
) -> Bool {
  (some(was), some(now)) = (before, after) else return true
  trade = now.trades.get(was.trades.size) else return true
  is_fair(was, trade)
}

pub fn trades_own_unticked_jobs(before: Cleanup?, after: Cleanup?) -> Bool {
  new_trade_passes(before, after, (was, trade) => {
    could_be_traded(was, trade.sender_id, trade.recipient_id, trade.terms)
  })
}

pub fn could_be_traded(
  cleanup: Cleanup,
  sender_id: Text,
  recipient_id: Text,
  terms: Terms,
) -> Bool {
  cleanup.draft.stage() is :finished
    and cleanup.trades.size < max_trades
    and sender_id != recipient_id
    and cleanup.draft.order.has(sender_id)
    and cleanup.draft.order.has(recipient_id)
    and not (terms.gives.is_empty() and terms.takes.is_empty())
    and are_unticked_jobs_of(cleanup, terms.gives, sender_id)
    and are_unticked_jobs_of(cleanup, terms.takes, recipient_id)
    and Set.of(terms.numbers()).size == terms.numbers().size
}

pub fn are_unticked_jobs_of(cleanup: Cleanup, numbers: [Int], holder_id: Text) -> Bool {
  numbers.all(number => cleanup.holder_of(number) == holder_id and not cleanup.is_done(number))
}

// `db` is the state before the change.
pub fn trades_as_agreed(
  db: State,
  id: Text,
  before: Cleanup?,
  after: Cleanup?,
  user_id: Text,
) -> Bool {
  new_trade_passes(before, after, (was, trade) => {
    offer = db.offers.get((id, trade.sender_id, trade.recipient_id)) else return false
    user_id == trade.recipient_id and offer.terms == trade.terms and offer.status(was) is :open
  })
}

pub fn is_made_in(
  cleanup: Cleanup,
  sender_id: Text,
  recipient_id: Text,
  offer: SavedOffer,
) -> Bool {
  could_be_traded(cleanup, sender_id, recipient_id, offer.terms)
    and offer.versions == cleanup.versions_of(offer.terms)
}

// A job's version goes up when it's ticked off or traded, and otherwise stays as it is.
pub fn counts_ticks_and_trades(before: Cleanup?, after: Cleanup?) -> Bool {
  (some(was), some(now)) = (before, after) else return true
  if now.versions == was.versions
      and now.done_job_ids == was.done_job_ids
      and now.trades == was.trades {
    return true
  }

  counts_each_job(was, now)
}

fn counts_each_job(was: Cleanup, now: Cleanup) -> Bool {
  claim result == every number in 1..=was.draft.picks.size { is_counted(was, now, number) }

  for number in 1..=was.draft.picks.size {
    if not is_counted(was, now, number) { return false }
  }

  true
}

pub fn is_counted(was: Cleanup, now: Cleanup, number: Int) -> Bool {
  is_ticked = now.is_done(number) and not was.is_done(number)
  is_traded = now.trades.get(was.trades.size) is some(trade) and trade.terms.moves(number)
  (version, old_version) = (now.version_of(number), was.version_of(number))
  if is_ticked or is_traded { version > old_version } else { version == old_version }
}
