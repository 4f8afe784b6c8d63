// The rules on starting a cleanup, and on its plan: its jobs, its housemates and their order.
import server/saved_state { Tx }
import ../draft { Draft }
import ../state { Cleanup, State }
import ./saves { Save }

// Anyone can create an account, so one account mustn't be able to fill the server.
pub const max_cleanups_started = 200

pub fn check(save: Save, edit tx: Tx) {
  var kept = tx.keeps_rule("an open draft keeps its jobs and order", keeps_an_open_plan(save))
  proved require kept
  kept = tx.keeps_rule("only the organizer changes the plan", is_planned_by_organizer(save))
  proved require kept
  kept = tx.keeps_rule("nobody is in the order without having joined", seats_only_joiners(save))
  proved require kept
  kept = tx.keeps_rule("nobody starts more than their share of cleanups", counts_each_start(save))
  proved require kept
  kept = tx.keeps_rule("removing a housemate replaces the link", replaces_link_on_removal(save))
  proved require kept
  kept = tx.keeps_rule("a cleanup is planned from one finished draft", keeps_its_origin(save))
  proved require kept

  if not tx.skips_proof {
    proved require every ids: (Text, Text) {
      changes_one_cleanup(save.before, save.after, ids.0, ids.1)
    }
  }
}

// ## Checked on every save, and proved

fn keeps_an_open_plan(save: Save) -> Bool {
  save.all_cleanups((_, before, after) => {
    (some(was), some(now)) = (before?.draft, after?.draft) else return true
    if not was.is_open { return true }
    now.jobs == was.jobs and now.order == was.order and (now.is_open or now.picks.is_empty())
  })
}

// All that anyone else can do to the plan is join it at the end of the order, or leave it.
fn is_planned_by_organizer(save: Save) -> Bool {
  save.all_cleanups((_, before, after) => {
    was = before else return after is none or after?.organizer_id == save.user_id
    if was.organizer_id == save.user_id { return true }
    now = after else return false
    (old_order, new_order) = (was.draft.order, now.draft.order)
    now.heading == was.heading
      and now.organizer_id == was.organizer_id
      and now.invitation_code == was.invitation_code
      and now.draft.jobs == was.draft.jobs
      and now.draft.is_open == was.draft.is_open
      and (new_order == old_order
        or new_order == old_order + [save.user_id]
        or new_order == old_order.filter(id => id != save.user_id))
  })
}

// Nobody can put anyone else in the order, except by carrying them over from a finished draft that
// they were in too.
fn seats_only_joiners(save: Save) -> Bool {
  save.all_cleanups((_, before, after) => {
    order = after?.draft.order else return true
    if before is some(was) {
      return order.all(id => id == save.user_id or was.draft.order.has(id))
    }

    order.all(id => id == save.user_id) or have_drafted_with(save.before, order, save.user_id)
  })
}

fn have_drafted_with(db: State, order: [Text], user_id: Text) -> Bool {
  claim every id: Text {
    if db.cleanups.row(id) is some(earlier)
        and earlier.draft.order.has(user_id)
        and is_carried_over(earlier.draft, order) {
      result
    }
  }

  ids = db.cleanup_ids_of(user_id)
  ids.any(id => db.cleanups.get(id) is some(earlier) and is_carried_over(earlier.draft, order))
}

fn is_carried_over(earlier: Draft, order: [Text]) -> Bool {
  order.all(id => earlier.order.has(id)) and earlier.stage() is :finished
}

// A cleanup counts until it's deleted, even if it's handed over.
fn counts_each_start(save: Save) -> Bool {
  save.all_cleanups((_, before, after) => {
    now = after else return true
    if before is some(was) { return now.starter_id == was.starter_id }
    now.starter_id == save.user_id
      and save.after.count_started_by(save.user_id) <= max_cleanups_started
  })
}

fn replaces_link_on_removal(save: Save) -> Bool {
  save.all_cleanups((_, before, after) => {
    (some(was), some(now)) = (before, after) else return true
    now.invitation_code != was.invitation_code
      or was.draft.order.all(id => id == save.user_id or now.draft.order.has(id))
  })
}

fn keeps_its_origin(save: Save) -> Bool {
  save.all_cleanups((_, before, after) => {
    now = after else return true
    if before is some(was) { return now.planned_from == was.planned_from }
    earlier_id = now.planned_from else return true
    earlier = save.before.cleanups.get(earlier_id) else return false
    earlier.draft.order.has(save.user_id) and earlier.draft.stage() is :finished
  })
}

// ## Only proved

// So nothing that's done in one cleanup changes another, such as the one that it was planned from.
spec fn changes_one_cleanup(before: State, after: State, id: Text, other_id: Text) -> Bool {
  id == other_id or leaves_alone(before, after, id) or leaves_alone(before, after, other_id)
}

spec fn leaves_alone(before: State, after: State, id: Text) -> Bool {
  // A new table won't compile until it's listed here.
  State { names: _, cleanups, wish_lists, offers } = before
  identical(cleanups.row(id), after.cleanups.row(id))
    and (every owner_id: Text {
      identical(wish_lists.row((id, owner_id)), after.wish_lists.row((id, owner_id)))
    })
    and every pair: (Text, Text) {
      identical(offers.row((id, pair.0, pair.1)), after.offers.row((id, pair.0, pair.1)))
    }
}
