// The organizer lists the jobs, and then opens the draft.
import calls { Edit, Seen }
import server/backend { Tx, User }
import ../share/board { Position }
import ../share/details { check_shows }
import ../share/jobs { Job, JobDetails }
import ../share/name_matching { name_key }
import ./access
import ./state { State }

const max_jobs = 100

export mutation add_job(user: User, edit db: State, edit tx: Tx, id: Text, details: JobDetails) {
  var cleanup = access.as_planner(db, user, id)
  if cleanup.draft.jobs.size >= max_jobs {
    fail calls.invalid("A cleanup can have up to {max_jobs} jobs.")
  }

  job = Job(tx.new_id(), details)
  check_name(cleanup.draft.jobs, job)
  cleanup.draft.jobs.push(job)
  db.cleanups.put(id, cleanup)
}

export mutation change_job(
  user: User,
  edit db: State,
  id: Text,
  job_id: Text,
  change: Edit<JobDetails>,
) -> JobDetails {
  var cleanup = access.as_planner(db, user, id)
  place = place_of(cleanup.draft.jobs, job_id)
  job = Job(job_id, change.over(cleanup.draft.jobs[place].details()))
  check_name(cleanup.draft.jobs, job)
  cleanup.draft.jobs[place] = job
  db.cleanups.put(id, cleanup)
  job.details()
}

export mutation remove_job(user: User, edit db: State, id: Text, seen: Seen<Job>) {
  var cleanup = access.as_planner(db, user, id)
  place = place_of(cleanup.draft.jobs, seen.value.id)
  seen.check_unchanged(cleanup.draft.jobs[place])
  _ = cleanup.draft.jobs.remove(place)
  db.cleanups.put(id, cleanup)
}

fn place_of(listed: [Job], job_id: Str) -> Int {
  listed.find_where(job => job.id == job_id) else fail calls.invalid("That job has been removed.")
}

// A job may keep the name that it was saved with, even if that would now be refused.
fn check_name(listed: [Job], job: Job) {
  saved = listed.first_where(it => it.id == job.id)
  is_new_name = saved?.title != job.title
  if is_new_name { check_shows(job.title) }
  if is_new_name or saved?.room != job.room { check_not_listed(listed, job) }
}

// Two jobs that read alike would look like one that was drafted twice.
fn check_not_listed(listed: [Job], job: Job) {
  name = name_key(job.title)
  if listed.any(
    other => other.id != job.id and other.room == job.room and name_key(other.title) == name
  ) {
    fail calls.invalid("That job is already on the list.", field: "title")
  }
}

// This fixes the jobs and the order, so they have to be the ones that the organizer was shown.
export mutation open_draft(user: User, edit db: State, id: Text, seen: Position) {
  claim succeeds
    == ((old db).cleanups.row(id) is some(was)
      and was.organizer_id == user.id
      and not was.draft.is_open
      and was.draft.is_at(seen)
      and seen.jobs.size >= 1
      and seen.order.size >= 2)
  claim if succeeds {
    db.cleanups.row(id)?.draft is some(draft) and draft.is_open and draft.is_at(seen)
  }

  var cleanup = access.as_planner(db, user, id)
  if cleanup.draft.jobs.is_empty() { fail calls.invalid("List at least one job first.") }
  if cleanup.draft.order.size < 2 { fail calls.invalid("Invite at least one housemate first.") }
  cleanup.check_still_at(seen)

  cleanup.draft.is_open = true
  db.cleanups.put(id, cleanup)
}

// For a draft that was opened too soon.
export mutation back_to_planning(user: User, edit db: State, id: Text) {
  var cleanup = access.as_organizer(db, user, id)
  if not cleanup.draft.picks.is_empty() {
    fail calls.invalid("The first pick has been made, so the plan is final.")
  }

  cleanup.draft.is_open = false
  db.cleanups.put(id, cleanup)
}
