// Making picks. A pick is final, so each call says what the draft looked like to whoever pressed
// the button. A late or repeated press could otherwise take a second job, or one that has changed.
import calls
import server/backend { Now, User }
import ../share/board { Position }
import ./access
import ./draft { Draft, is_among }
import ./names { name_in }
import ./rules/pick_rules { new_pick }
import ./state { Cleanup, State }

export mutation pick(user: User, now: Now, edit db: State, id: Text, seen: Position, job_id: Text) {
  claim succeeds
    == ((old db).cleanups.row(id) is some(was)
      and is_drafting_at(was.draft, seen)
      and was.draft.is_due(user.id)
      and is_among(was.draft.jobs, job_id)
      and every earlier in was.draft.picks { earlier.job.id != job_id })
  claim if succeeds {
    new_pick(old db, db, id) is some(made) and made.job.id == job_id and made.method is :in_person
  }

  var cleanup = access.as_housemate(db, user, id)
  job = cleanup.draft.job(job_id) else fail calls.invalid("That job has been removed.")
  if cleanup.draft.is_taken(job_id) { fail calls.invalid("That job has already been drafted.") }
  turn = turn_at(cleanup, seen)
  if not access.is_self(user, turn) {
    fail calls.forbidden("It's {name_in(db, cleanup.draft, turn)}'s pick.")
  }

  cleanup.draft.pick(job, :in_person, user.id, now)
  db.cleanups.put(id, cleanup)
}

// The organizer picks for whoever has the turn, and has no say in which job they get.
export mutation run_wish_list(user: User, now: Now, edit db: State, id: Text, seen: Position) {
  claim succeeds
    == ((old db).cleanups.row(id) is some(was)
      and is_drafting_at(was.draft, seen)
      and was.organizer_id == user.id)

  // rules/pick_rules.stet then settles who got which job, and how.
  claim if succeeds {
    new_pick(old db, db, id) is some(made) and made.method is not :in_person
  }

  var cleanup = access.as_organizer(db, user, id)
  _ = turn_at(cleanup, seen)
  choice = access.choice_for_turn(db, user, id) else panic("an unfinished draft has a free job")
  cleanup.draft.pick(choice.job, choice.method, user.id, now)
  db.cleanups.put(id, cleanup)
}

// Returns who has the turn, and refuses unless the draft is under way and as it was seen.
fn turn_at(cleanup: Cleanup, seen: Position) -> Text {
  match cleanup.draft.stage() {
    :planning => fail calls.invalid("The draft isn't open.")
    :finished => fail calls.invalid("The draft has finished.")
    :drafting => {}
  }

  cleanup.check_still_at(seen)
  cleanup.draft.turn() else panic("the organizer is always in the order")
}

spec fn is_drafting_at(draft: Draft, seen: Position) -> Bool {
  draft.stage() is :drafting and draft.is_at(seen)
}
