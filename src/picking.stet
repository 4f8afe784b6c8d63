// Making picks. Each call says which pick it's meant to be, counting from 1. Someone can have the
// turn twice running, so a late or repeated press would otherwise give them a second job.
import calls
import server/backend { Now, User }
import ./access
import ./account { name_of }
import ./draft { Draft, Pick, is_among }
import ./state { State }

export mutation pick(
  user: User,
  now: Now,
  edit db: State,
  id: Text,
  pick_number: Int,
  job_id: Text,
) {
  claim succeeds
    == ((old db).cleanups.row(id) is some(was)
      and is_next_pick(was.draft, pick_number)
      and was.draft.is_due(user.id)
      and is_among(was.draft.jobs, job_id)
      and every earlier in was.draft.picks { earlier.job.id != job_id })
  claim if succeeds {
    new_pick(old db, db, id) is some(made) and made.job.id == job_id and made.method is :in_person
  }

  var cleanup = access.as_housemate(db, user, id)
  job = cleanup.draft.job(job_id) else fail calls.invalid("That job has been removed.")
  if cleanup.draft.is_taken(job_id) { fail calls.invalid("That job has already been drafted.") }
  turn = turn_at(cleanup.draft, pick_number)
  if not access.is_self(user, turn) { fail calls.forbidden("It's {name_of(db, turn)}'s pick.") }

  cleanup.draft.pick(job, :in_person, user.id, now)
  db.cleanups.put(id, cleanup)
}

// The organizer picks for whoever has the turn, and has no say in which job they get.
export mutation run_wish_list(user: User, now: Now, edit db: State, id: Text, pick_number: Int) {
  claim succeeds
    == ((old db).cleanups.row(id) is some(was)
      and is_next_pick(was.draft, pick_number)
      and was.organizer_id == user.id)

  // `State.rules` then settles who got which job, and how.
  claim if succeeds {
    new_pick(old db, db, id) is some(made) and made.method is not :in_person
  }

  var cleanup = access.as_organizer(db, user, id)
  _ = turn_at(cleanup.draft, pick_number)
  choice = access.choice_for_turn(db, user, id) else panic("an unfinished draft has a free job")
  cleanup.draft.pick(choice.job, choice.method, user.id, now)
  db.cleanups.put(id, cleanup)
}

// Returns who has the turn, and refuses unless that pick is the next one.
fn turn_at(draft: Draft, pick_number: Int) -> Text {
  match draft.stage() {
    :planning => fail calls.invalid("The draft isn't open.")
    :finished => fail calls.invalid("The draft has finished.")
    :drafting => {}
  }

  if pick_number != draft.picks.size + 1 {
    fail calls.invalid("Another pick was made just before that. Look at the board again.")
  }

  draft.turn() else panic("the organizer is always in the order")
}

spec fn is_next_pick(draft: Draft, pick_number: Int) -> Bool {
  draft.stage() is :drafting and pick_number == draft.picks.size + 1
}

// The pick that a change has added to this cleanup.
spec fn new_pick(before: State, after: State, id: Text) -> Pick? {
  (some(was), some(now)) = (before.cleanups.row(id), after.cleanups.row(id)) else return none
  now.draft.picks.get(was.draft.picks.size)
}
