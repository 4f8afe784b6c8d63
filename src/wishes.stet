// A housemate's own wish list. No call here names its owner, so there's no way to ask for
// another's.
import calls
import server/backend { User }
import server/private_rows { Private }
import ../share/ranking { Spot, reranked }
import ./access
import ./state { State, WishList }

// The ids of the jobs that the user has ranked, best first.
export query mine(user: User, db: State, id: Text) -> List<Text> {
  cleanup = access.as_housemate(db, user, id)
  cleanup.draft.still_listed(access.own_ranking(db, user, id))
}

export mutation rank(user: User, edit db: State, id: Text, job_id: Text, spot: Spot) {
  draft = access.as_housemate(db, user, id).draft
  if draft.stage() is :finished { fail calls.invalid("The draft has finished.") }
  if draft.job(job_id) is none { fail calls.invalid("That job has been removed.") }

  ranking = reranked(draft.still_listed(access.own_ranking(db, user, id)), job_id, spot)
  if ranking.is_empty() {
    db.wish_lists.remove((id, user.id))
  } else {
    db.wish_lists.put((id, user.id), Private(user.id, WishList { ranking }))
  }
}
