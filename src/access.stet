// Who may see and do what. Queries and mutations get their rows from these functions, and don't
// test the user themselves.
import calls
import server/backend { User }
import ./state { Cleanup, State }

pub fn is_organizer(user: User, saved: Cleanup) -> Bool { saved.organizer_id == user.id }

// A stranger gets the same answer as if there were no such cleanup.
pub fn as_housemate(db: State, user: User, id: Str) -> Cleanup {
  claim succeeds == (db.cleanups.row(id) is some(row) and row.draft.order.has(user.id))

  if db.cleanups.get(id) is some(saved) and saved.draft.order.has(user.id) { return saved }
  fail calls.not_found("That cleanup has been deleted, or you aren't in it.")
}

pub fn as_organizer(db: State, user: User, id: Str) -> Cleanup {
  saved = as_housemate(db, user, id)
  if not is_organizer(user, saved) { fail calls.forbidden("Only the organizer can do that.") }
  saved
}

// The ids of the cleanups that the user is in, newest first.
pub fn cleanup_ids(db: State, user: User) -> List<Text> {
  db.cleanups.all_with_key(it => it.housemate, user.id).keys().sorted().reversed()
}
