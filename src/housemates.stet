// Who is in a cleanup, and in what order.
import calls
import server/backend { Tx, User }
import ../share/details { Heading }
import ./access
import ./account { typed_name_of }
import ./names { name_in }
import ./state { Cleanup, State }

const max_housemates = 12

// What someone sees when they open a link. They get `cleanup_id` only if they've already joined.
pub data Invitation {
  heading: Heading,
  organizer_name: Text,
  job_count: Int,
  housemate_count: Int,
  cleanup_id: Text?,
  refusal: Text?,
}

export query invitation(user: User, db: State, code: Text) -> Invitation {
  claim succeeds == any id: Text { db.cleanups.row(id)?.invitation_code == code }
  claim if succeeds and result.cleanup_id is some(joined_id) {
    db.has_housemate(joined_id, user.id)
  }

  (id, cleanup) = access.by_invitation(db, code)
  has_joined = access.is_housemate(user, cleanup)
  Invitation {
    heading: cleanup.heading,

    // A place after the name would tell an outsider what another housemate is called.
    organizer_name: if has_joined {
      name_in(db, cleanup.draft, cleanup.organizer_id)
    } else {
      typed_name_of(db, cleanup.organizer_id).shown()
    },
    job_count: cleanup.draft.jobs.size,
    housemate_count: cleanup.draft.order.size,
    cleanup_id: if has_joined { id } else { none },
    refusal: joining_refusal(cleanup),
  }
}

fn joining_refusal(cleanup: Cleanup) -> Text? {
  if cleanup.draft.is_open {
    return "This draft has already opened, so it's too late to join."
  }

  if cleanup.draft.order.size >= max_housemates {
    return "This cleanup is full, with {max_housemates} housemates."
  }

  none
}

// Returns the cleanup's id.
export mutation join(user: User, edit db: State, code: Text) -> Text {
  // Only a cleanup's current link lets anyone in.
  claim if succeeds {
    (old db).cleanups.row(result)?.invitation_code == code and db.has_housemate(result, user.id)
  }

  (id, found) = access.by_invitation(db, code)
  if access.is_housemate(user, found) { return id }
  if joining_refusal(found) is some(reason) { fail calls.invalid(reason) }
  _ = db.cleanups.update(id, cleanup => cleanup.draft.order.push(user.id))
  id
}

export mutation leave(user: User, edit db: State, id: Text) {
  take_out(edit db, id, access.as_housemate(db, user, id), user.id)
}

// The link is replaced, or they could come straight back in.
export mutation remove(user: User, edit db: State, edit tx: Tx, id: Text, housemate_id: Text) {
  var cleanup = access.as_organizer(db, user, id)
  check_still_in(cleanup, housemate_id)
  cleanup.invitation_code = code_other_than(cleanup.invitation_code, edit tx)
  take_out(edit db, id, cleanup, housemate_id)
}

export mutation replace_link(user: User, edit db: State, edit tx: Tx, id: Text) {
  claim succeeds
    == ((old db).cleanups.row(id) is some(was)
      and was.organizer_id == user.id
      and not was.draft.is_open)

  // The link is all that changes, so nobody loses their place or their list.
  claim if succeeds {
    (old db).cleanups.row(id) is some(was)
      and db.cleanups.row(id) is some(now)
      and now.invitation_code != was.invitation_code
      and now == Cleanup { ..was, invitation_code: now.invitation_code }
      and identical(db.wish_lists, (old db).wish_lists)
  }

  var cleanup = access.as_planner(db, user, id)
  cleanup.invitation_code = code_other_than(cleanup.invitation_code, edit tx)
  db.cleanups.put(id, cleanup)
}

fn code_other_than(old_code: Str, edit tx: Tx) -> Text {
  code = tx.new_id()
  if code == old_code { panic("the store never gives out an id twice") }
  code
}

fn take_out(edit db: State, id: Str, take cleanup: Cleanup, housemate_id: Str) {
  cleanup.check_planning()
  if housemate_id == cleanup.organizer_id {
    fail calls.invalid("Make someone else the organizer before you leave.")
  }

  cleanup.draft.order = cleanup.draft.order.filter(other => other != housemate_id)
  db.wish_lists.remove((id, housemate_id))
  db.cleanups.put(id, cleanup)
}

export mutation set_order(user: User, edit db: State, id: Text, order: List<Text>) {
  claim if succeeds { db.cleanups.row(id)?.draft.order == order }

  var cleanup = access.as_planner(db, user, id)
  spec old_order = cleanup.draft.order
  if order.sorted() != cleanup.draft.order.sorted() {
    fail calls.invalid("Someone has just joined or left. Set the order again.")
  }

  // The two sort alike, so they have the same people. The prover needs that spelled out to see that
  // the organizer stays in, that nobody is in twice, and that nobody is added or dropped.
  prove is_permutation(order, old_order)
  prove every it in order { old_order.has(it) }
  prove every it in old_order { order.has(it) }
  cleanup.draft.order = order
  db.cleanups.put(id, cleanup)
}

// This works at any stage, so that an organizer who has to go doesn't hold up the draft.
export mutation make_organizer(user: User, edit db: State, id: Text, housemate_id: Text) {
  var cleanup = access.as_organizer(db, user, id)
  check_still_in(cleanup, housemate_id)
  cleanup.organizer_id = housemate_id
  db.cleanups.put(id, cleanup)
}

fn check_still_in(cleanup: Cleanup, housemate_id: Str) {
  if not cleanup.draft.order.has(housemate_id) {
    fail calls.invalid("They're no longer in this cleanup.")
  }
}
