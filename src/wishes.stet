// A housemate's own wish list. No call here names its owner, so there's no way to ask for
// another's.
import calls
import server/backend { User }
import server/private_rows { Private }
import ../share/jobs { Job }
import ../share/ranking { Spot, Wish, is_reranked, is_wished, ranks, reranked, with_wish }
import ./access
import ./draft { is_among }
import ./state { State, WishList }

// The user's wishes, best first.
export query mine(user: User, db: State, id: Text) -> List<Wish> {
  claim succeeds == db.has_housemate(id, user.id)
  claim if succeeds { result == listed_wishes(db, id, user.id) }

  cleanup = access.as_housemate(db, user, id)
  cleanup.draft.still_listed(access.own_ranking(db, user, id))
}

// Wishes for a job as the user saw it. That's also how they keep a wish that's on hold.
export mutation wish(user: User, edit db: State, id: Text, seen: Job) {
  claim succeeds
    == (is_open_to_wishes(old db, id, user.id)
      and (old db).cleanups.row(id)?.draft.job(seen.id) == seen)
  claim if succeeds {
    is_wished(listed_wishes(old db, id, user.id), db.wishes_of(id, user.id), seen)
  }

  claim changes_only_the_list(old db, db, id, user.id)

  if job_to_rank(db, user, id, seen.id) != seen {
    fail calls.invalid("That job has just changed. Look at it again.")
  }

  save(edit db, user, id, with_wish(mine(user, db, id), seen))
}

// Moves or removes a wish. It can't add one, since it doesn't say what the user saw of the job.
export mutation rank(user: User, edit db: State, id: Text, job_id: Text, spot: Spot) {
  claim succeeds
    == (is_open_to_wishes(old db, id, user.id)
      and (old db).cleanups.row(id) is some(was)
      and is_among(was.draft.jobs, job_id)
      and (spot is :off or ranks((old db).wishes_of(id, user.id), job_id)))
  claim if succeeds {
    is_reranked(listed_wishes(old db, id, user.id), db.wishes_of(id, user.id), job_id, spot)
  }

  claim changes_only_the_list(old db, db, id, user.id)

  _ = job_to_rank(db, user, id, job_id)
  ranking = mine(user, db, id)
  if spot is not :off and not ranking.any(it => it.job_id == job_id) {
    fail calls.invalid("That job isn't on your wish list. Look at the list again.")
  }

  save(edit db, user, id, reranked(ranking, job_id, spot))
}

fn job_to_rank(db: State, user: User, id: Text, job_id: Text) -> Job {
  draft = access.as_housemate(db, user, id).draft
  if draft.stage() is :finished { fail calls.invalid("The draft has finished.") }
  draft.job(job_id) else fail calls.invalid("That job has been removed.")
}

fn save(edit db: State, user: User, id: Text, ranking: List<Wish>) {
  claim db.wishes_of(id, user.id) == ranking

  if ranking.is_empty() {
    db.wish_lists.remove((id, user.id))
  } else {
    db.wish_lists.put((id, user.id), Private(user.id, WishList { ranking }))
  }
}

spec fn is_open_to_wishes(db: State, id: Text, housemate_id: Text) -> Bool {
  db.has_housemate(id, housemate_id) and db.cleanups.row(id)?.draft.stage() != :finished
}

// A wish is saved nowhere but on its owner's list, so nobody else can come to see it.
pub spec fn changes_only_the_list(before: State, after: State, id: Text, owner_id: Text) -> Bool {
  identical(after, State { ..before, wish_lists: after.wish_lists })
    and after.wish_lists.differs_only_at(before.wish_lists, (id, owner_id))
}

// Someone's saved wishes, without any for a job that the organizer has since removed.
spec fn listed_wishes(db: State, id: Text, housemate_id: Text) -> [Wish] {
  cleanup = db.cleanups.row(id) else return []
  db.wishes_of(id, housemate_id).filter(wish => is_among(cleanup.draft.jobs, wish.job_id))
}
