// Bringing a wish list along from the finished cleanup that this one was planned from. Only its
// owner can change a list, so it's copied when they come for it, and not when the cleanup is
// planned.
import calls
import server/backend { User }
import server/private_rows { Private }
import ../share/ranking { Wish }
import ./access
import ./state { State, WishList }

// The page calls this when the user goes to their wish list. It does nothing if they have a list
// already, or had none last time.
export mutation bring_back(user: User, edit db: State, id: Text) {
  cleanup = access.as_housemate(db, user, id)
  if cleanup.draft.stage() is :finished { fail calls.invalid("The draft has finished.") }
  earlier_id = cleanup.planned_from else return
  if access.has_list(db, user, id) or not access.has_list(db, user, earlier_id) { return }

  // This is saved even if no job is left on it. Everyone sees who has a list, so the organizer
  // could otherwise sound it out by removing jobs.
  ranking = each_job_once(cleanup.draft.still_listed(access.own_ranking(db, user, earlier_id)))
  db.wish_lists.put((id, user.id), Private(user.id, WishList { ranking }))
}

// No call puts a job on a list twice, but nothing opens the lists that a release finds to check.
fn each_job_once(ranking: [Wish]) -> List<Wish> {
  var kept = List<Wish>()
  for wish in ranking {
    if not kept.any(it => it.job_id == wish.job_id) { kept.push(wish) }
  }

  kept
}
