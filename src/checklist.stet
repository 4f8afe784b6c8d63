// Ticking off the jobs of a finished draft.
import calls
import server/backend { User }
import ./access
import ./state { State }

export mutation set_done(user: User, edit db: State, id: Text, job_id: Text, is_done: Bool) {
  var cleanup = access.as_housemate(db, user, id)
  if cleanup.draft.stage() is not :finished {
    fail calls.invalid("Jobs can be ticked off once the draft has finished.")
  }

  number = cleanup.draft.pick_numbers_of(job_id).first()
    else fail calls.invalid("That job isn't on the checklist.")
  holder_id = cleanup.holder_of(number) else panic("every drafted job has a holder")
  if not access.may_tick(user, cleanup, holder_id) {
    fail calls.forbidden("Only whoever has a job now, or the organizer, can tick it off.")
  }

  cleanup.set_done(job_id, is_done)
  db.cleanups.put(id, cleanup)
}
