// Starting a cleanup, and what can be done to one as a whole.
import calls { Edit }
import server/backend { Tx, User }
import server/private_rows { Private }
import server/store
import ../share/details { Heading, check_shows }
import ./state { Cleanup, State, WishList }
import ./draft { Draft }
import ./rules/plan_rules { max_cleanups_started }
import ./access

// Returns the new cleanup's id.
export mutation start(user: User, edit db: State, edit tx: Tx, heading: Heading) -> Text {
  add(edit db, edit tx, user, heading, Draft { order: [user.id] })
}

// Starts a cleanup with the jobs and housemates of a finished draft, and returns its id. Whoever
// picked first last time goes last.
export mutation start_again(
  user: User,
  edit db: State,
  edit tx: Tx,
  id: Text,
  heading: Heading,
) -> Text {
  claim if succeeds {
    (old db).cleanups.row(id)?.draft is some(was)
      and db.cleanups.row(result)?.draft is some(next)
      and next.jobs == was.jobs
      and next.order == was.order[1..] + was.order[..1]
      and db.cleanups.row(result)?.planned_from == id
  }

  earlier = access.as_housemate(db, user, id).draft
  if earlier.stage() is not :finished { fail calls.invalid("Finish this draft first.") }
  add(edit db, edit tx, user, heading, carried_over(earlier), planned_from: id)
}

fn carried_over(earlier: Draft) -> Draft {
  claim every id in result.order { earlier.order.has(id) }

  Draft { order: earlier.order[1..] + earlier.order[..1], jobs: earlier.jobs }
}

fn add(
  edit db: State,
  edit tx: Tx,
  organizer: User,
  heading: Heading,
  draft: Draft,
  planned_from: Text? = none,
) -> Text {
  check_shows(heading.title)
  if db.count_started_by(organizer.id) >= max_cleanups_started {
    fail calls.invalid(
      "You can start up to {max_cleanups_started} cleanups. Delete one of them to make room."
    )
  }

  (id, invitation_code) = (tx.new_id(), tx.new_id())
  db.cleanups.insert(id, Cleanup {
    heading,
    organizer_id: organizer.id,
    invitation_code,
    draft,
    starter_id: organizer.id,
    planned_from,
  })

  id
}

export mutation rename(user: User, edit db: State, id: Text, change: Edit<Heading>) -> Heading {
  var cleanup = access.as_organizer(db, user, id)
  heading = change.over(cleanup.heading)
  if heading.title != cleanup.heading.title { check_shows(heading.title) }
  cleanup.heading = heading
  db.cleanups.put(id, cleanup)
  cleanup.heading
}

export mutation delete(user: User, edit db: State, id: Text) {
  cleanup = access.as_organizer(db, user, id)
  remove_lists(edit db.wish_lists, id, cleanup.draft.order)
  _ = db.offers.remove_range(:under(id))
  db.cleanups.remove(id)
}

fn remove_lists(
  edit lists: store.Table<(Text, Text), Private<WishList>>,
  id: Text,
  owner_ids: [Text],
) {
  claim every key: (Text, Text) {
    identical(
      lists.row(key),
      if key.0 == id and owner_ids.has(key.1) { none } else { (old lists).row(key) },
    )
  }

  for owner_id in owner_ids { lists.remove((id, owner_id)) }
}
