// A housemate's own wish list. No call here names its owner, so there's no way to ask for
// another's.
import calls
import server/backend { User }
import server/private_rows { Private }
import ../share/ranking { Spot, is_reranked, reranked }
import ./access
import ./draft { is_among }
import ./state { State, WishList }

// The ids of the jobs that the user has ranked, best first.
export query mine(user: User, db: State, id: Text) -> List<Text> {
  claim succeeds == db.has_housemate(id, user.id)
  claim if succeeds { result == listed_wishes(db, id, user.id) }

  cleanup = access.as_housemate(db, user, id)
  cleanup.draft.still_listed(access.own_ranking(db, user, id))
}

export mutation rank(user: User, edit db: State, id: Text, job_id: Text, spot: Spot) {
  claim succeeds
    == ((old db).cleanups.row(id) is some(was)
      and was.draft.order.has(user.id)
      and was.draft.stage() is not :finished
      and is_among(was.draft.jobs, job_id))
  claim if succeeds {
    is_reranked(listed_wishes(old db, id, user.id), db.wishes_of(id, user.id), job_id, spot)
  }

  // A wish is saved nowhere but on this list, so nobody else can come to see it.
  claim identical(db, State { ..old db, wish_lists: db.wish_lists })
  claim db.wish_lists.differs_only_at((old db).wish_lists, (id, user.id))

  draft = access.as_housemate(db, user, id).draft
  if draft.stage() is :finished { fail calls.invalid("The draft has finished.") }
  if draft.job(job_id) is none { fail calls.invalid("That job has been removed.") }

  ranking = reranked(draft.still_listed(access.own_ranking(db, user, id)), job_id, spot)
  prove is_reranked(listed_wishes(db, id, user.id), ranking, job_id, spot)
  spec saved = ranking
  if ranking.is_empty() {
    db.wish_lists.remove((id, user.id))
  } else {
    db.wish_lists.put((id, user.id), Private(user.id, WishList { ranking }))
  }

  prove db.wishes_of(id, user.id) == saved
}

// Someone's saved wishes, without any for a job that the organizer has since removed.
spec fn listed_wishes(db: State, id: Text, housemate_id: Text) -> [Text] {
  cleanup = db.cleanups.row(id) else return []
  db.wishes_of(id, housemate_id).filter(wish => is_among(cleanup.draft.jobs, wish))
}
