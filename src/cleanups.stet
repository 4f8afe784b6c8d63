// Starting a cleanup, and what can be done to one as a whole.
import calls { Edit }
import server/backend { Tx, User }
import ../share/details { Heading }
import ./state { Cleanup, State }
import ./draft { Draft }
import ./access

// Returns the new cleanup's id.
export mutation start(user: User, edit db: State, edit tx: Tx, heading: Heading) -> Text {
  (id, invitation_code) = (tx.new_id(), tx.new_id())
  draft = Draft { order: [user.id] }
  db.cleanups.insert(id, Cleanup { heading, organizer_id: user.id, invitation_code, draft })
  id
}

export mutation rename(user: User, edit db: State, id: Text, change: Edit<Heading>) -> Heading {
  var cleanup = access.as_organizer(db, user, id)
  cleanup.heading = change.over(cleanup.heading)
  db.cleanups.put(id, cleanup)
  cleanup.heading
}

export mutation delete(user: User, edit db: State, id: Text) {
  cleanup = access.as_organizer(db, user, id)
  for housemate_id in cleanup.draft.order { db.wish_lists.remove((id, housemate_id)) }
  db.cleanups.remove(id)
}
