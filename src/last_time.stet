// Bringing a wish list along from the finished cleanup that this one was planned from. Only its
// owner can change a list, so it's copied when they come for it, and not when the cleanup is
// planned.
import calls
import server/backend { User }
import server/private_rows { Private }
import ../share/ranking { Wish }
import ./access
import ./state { Cleanup, State, WishList }

// Whether last time's list can come back, and if so, whether the user has to ask for it.
pub type Comeback = unavailable | unasked | if_asked

export query comeback(user: User, db: State, id: Text) -> Comeback {
  cleanup = access.as_housemate(db, user, id)
  if list_to_bring(db, user, id, cleanup) is none { return :unavailable }
  if access.has_emptied_list(db, user, id) { :if_asked } else { :unasked }
}

// The page calls this unasked when the user goes to their wish list. That screen may be out of
// date, so the call then just does nothing.
export mutation bring_back(user: User, edit db: State, id: Text, is_asked: Bool) {
  cleanup = access.as_housemate(db, user, id)
  if not is_asked and comeback(user, db, id) is not :unasked { return }
  earlier_id = list_to_bring(db, user, id, cleanup)
    else fail calls.invalid("Last time's list can't come back now. Look at the list again.")

  // This is saved even if no job is left on it. Everyone sees who has a list, so the organizer
  // could otherwise sound it out by removing jobs.
  ranking = each_job_once(cleanup.draft.still_listed(access.own_ranking(db, user, earlier_id)))
  db.wish_lists.put((id, user.id), Private(user.id, WishList { ranking }))
}

// Returns the id of the cleanup whose list the user could bring back now.
fn list_to_bring(db: State, user: User, id: Text, cleanup: Cleanup) -> Text? {
  earlier_id = try cleanup.planned_from
  if access.has_list(db, user, id) or not access.has_list(db, user, earlier_id) { return none }
  if cleanup.draft.stage() is :finished { none } else { earlier_id }
}

// No call puts a job on a list twice, but nothing opens the lists that a release finds to check.
fn each_job_once(ranking: [Wish]) -> List<Wish> {
  var kept = List<Wish>()
  for wish in ranking {
    if not kept.any(it => it.job_id == wish.job_id) { kept.push(wish) }
  }

  kept
}
