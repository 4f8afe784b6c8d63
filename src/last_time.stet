// Bringing back last time's list, which is someone's wish list in the finished cleanup that this
// one was planned from. Any housemate can plan one and run the lists in it, so a list is brought
// back only when its owner asks.
import calls
import server/backend { User }
import server/private_rows { Private }
import ../share/jobs { Job }
import ../share/ranking { Wish, ranks, repeats_no_job }
import ./access
import ./draft { Draft, is_among }
import ./state { Cleanup, State, WishList }
import ./wishes { changes_only_the_list }

// Whether to offer the user the button for last time's list.
export query is_offered(user: User, db: State, id: Text) -> Bool {
  claim succeeds == db.has_housemate(id, user.id)
  claim if succeeds {
    result
      == (can_bring_back(db, id, user.id)
        and (db.wish_lists.row((id, user.id)) is none or not has_all_of_last_time(db, id, user.id)))
  }

  cleanup = access.as_housemate(db, user, id)
  earlier_id = bring_back_from(db, user, cleanup) else return false
  if not access.has_list(db, user, id) { return true }
  (earlier, ranking) = (access.own_ranking(db, user, earlier_id), access.own_ranking(db, user, id))
  not missing_from(ranking, earlier, cleanup.draft).is_empty()
}

// This call is the owner's consent, so the page makes it only when they press that button. A
// second press, as on another device, just finds nothing to add.
export mutation bring_back(user: User, edit db: State, id: Text) {
  claim succeeds == can_bring_back(old db, id, user.id)
  claim if succeeds {
    (old db).cleanups.row(id) is some(cleanup)
      and cleanup.planned_from is some(earlier_id)
      and db.wish_lists.row((id, user.id)) is not none
      and is_brought_back(
        (old db).wishes_of(earlier_id, user.id),
        (old db).wishes_of(id, user.id),
        db.wishes_of(id, user.id),
        cleanup.draft.jobs,
      )
  } else {
    identical(db, old db)
  }

  // Whatever the user has done to their list here, one press leaves nothing shut out.
  claim if succeeds { has_all_of_last_time(db, id, user.id) }

  claim changes_only_the_list(old db, db, id, user.id)

  cleanup = access.as_housemate(db, user, id)
  earlier_id = bring_back_from(db, user, cleanup)
    else fail calls.invalid("Last time's list can't come back now. Look at the list again.")
  (earlier, own) = (access.own_ranking(db, user, earlier_id), access.own_ranking(db, user, id))

  // This is saved even if no job is left on it. Everyone sees who has a list, so the organizer
  // could otherwise sound it out by removing jobs.
  ranking = brought_back(earlier, own, cleanup.draft)
  db.wish_lists.put((id, user.id), Private(user.id, WishList { ranking }))
}

// Returns the id of the cleanup whose list the user could bring back now.
fn bring_back_from(db: State, user: User, cleanup: Cleanup) -> Text? {
  earlier_id = try cleanup.planned_from
  if not access.has_list(db, user, earlier_id) { return none }
  if cleanup.draft.stage() is :finished { none } else { earlier_id }
}

fn brought_back(earlier: [Wish], ranking: [Wish], draft: Draft) -> List<Wish> {
  claim is_brought_back(earlier, ranking, result, draft.jobs)
  claim every wish in earlier {
    if is_among(draft.jobs, wish.job_id) { ranks(result, wish.job_id) }
  }

  ranking + each_job_once(missing_from(ranking, earlier, draft))
}

// The earlier wishes whose jobs are still listed, and aren't in `ranking`.
fn missing_from(ranking: [Wish], earlier: [Wish], draft: Draft) -> List<Wish> {
  claim result
    == earlier.filter(wish => is_among(draft.jobs, wish.job_id) and not ranks(ranking, wish.job_id))

  earlier.filter(wish => {
    draft.job(wish.job_id) is not none and not ranking.any(it => it.job_id == wish.job_id)
  })
}

// No call puts a job on a list twice, but nothing opens the lists that a release finds to check.
fn each_job_once(ranking: [Wish]) -> List<Wish> {
  claim repeats_no_job(result)
  claim every wish in result { ranking.has(wish) }
  claim every wish in ranking { ranks(result, wish.job_id) }
  claim if repeats_no_job(ranking) { result == ranking }

  var kept = List<Wish>()
  for wish in ranking {
    if not kept.any(it => it.job_id == wish.job_id) { kept.push(wish) }
  }

  kept
}

// ## What has to be brought back, and when

spec fn can_bring_back(db: State, id: Text, owner_id: Text) -> Bool {
  cleanup = db.cleanups.row(id) else return false
  earlier_id = cleanup.planned_from else return false
  cleanup.draft.order.has(owner_id)
    and cleanup.draft.stage() is not :finished
    and db.wish_lists.row((earlier_id, owner_id)) is not none
}

// Each job of last time's list is on their list here, unless it has been removed.
spec fn has_all_of_last_time(db: State, id: Text, owner_id: Text) -> Bool {
  cleanup = db.cleanups.row(id) else return true
  earlier_id = cleanup.planned_from else return true
  every wish in db.wishes_of(earlier_id, owner_id) {
    if is_among(cleanup.draft.jobs, wish.job_id) { ranks(db.wishes_of(id, owner_id), wish.job_id) }
  }
}

// `was` and `now` are their list here. Each wish is as it was, so it's on hold by the job that its
// owner saw when they made it.
spec fn is_brought_back(earlier: [Wish], was: [Wish], now: [Wish], jobs: [Job]) -> Bool {
  keeps_their_wishes = was.size <= now.size and now[..was.size] == was
  no_wish_is_new = every wish in now {
    was.has(wish)
      or (earlier.has(wish) and is_among(jobs, wish.job_id) and not ranks(was, wish.job_id))
  }

  no_job_is_repeated = if repeats_no_job(was) { repeats_no_job(now) }
  is_whole_and_in_order = if repeats_no_job(earlier) {
    now == was + earlier.filter(wish => is_among(jobs, wish.job_id) and not ranks(was, wish.job_id))
  }

  keeps_their_wishes and no_wish_is_new and no_job_is_repeated and is_whole_and_in_order
}
