// Starting a cleanup, and what can be done to one as a whole.
import calls { Edit }
import server/backend { Tx, User }
import ../share/details { Heading }
import ./state { Cleanup, State }
import ./draft { Draft }
import ./access
import ./rules

// Returns the new cleanup's id.
export mutation start(user: User, edit db: State, edit tx: Tx, heading: Heading) -> Text {
  add(edit db, edit tx, user, heading, Draft { order: [user.id] })
}

// Starts a cleanup with the jobs and housemates of a finished draft, and returns its id. Whoever
// picked first last time goes last.
export mutation start_again(
  user: User,
  edit db: State,
  edit tx: Tx,
  id: Text,
  heading: Heading,
) -> Text {
  claim if succeeds {
    (old db).cleanups.row(id)?.draft is some(was)
      and db.cleanups.row(result)?.draft is some(next)
      and next.jobs == was.jobs
      and next.order == was.order[1..] + was.order[..1]
  }

  earlier = access.as_housemate(db, user, id).draft
  if earlier.stage() is not :finished { fail calls.invalid("Finish this draft first.") }
  order = earlier.order[1..] + earlier.order[..1]
  prove every it in order { earlier.order.has(it) }
  prove rules.is_carried_over(earlier, order)
  add(edit db, edit tx, user, heading, Draft { order, jobs: earlier.jobs })
}

fn add(edit db: State, edit tx: Tx, organizer: User, heading: Heading, draft: Draft) -> Text {
  (id, invitation_code) = (tx.new_id(), tx.new_id())
  db.cleanups.insert(id, Cleanup { heading, organizer_id: organizer.id, invitation_code, draft })
  id
}

export mutation rename(user: User, edit db: State, id: Text, change: Edit<Heading>) -> Heading {
  var cleanup = access.as_organizer(db, user, id)
  cleanup.heading = change.over(cleanup.heading)
  db.cleanups.put(id, cleanup)
  cleanup.heading
}

export mutation delete(user: User, edit db: State, id: Text) {
  cleanup = access.as_organizer(db, user, id)
  order = cleanup.draft.order
  for place, housemate_id in order {
    invariant every earlier in 0..place { db.wish_lists.row((id, order[earlier])) is none }

    db.wish_lists.remove((id, housemate_id))
  }

  db.cleanups.remove(id)
}
