// A wish list is changed one job at a time, so that a screen that's out of date can't undo what was
// done to the other jobs. The page makes the same change while it waits for the server.
import ./jobs { Job, JobDetails }
import ./name_matching { name_key, read_alike }

// `asked_for` is the job as its owner saw it, or none if the wish was saved before that was
// recorded.
pub data Wish { key job_id: Text, asked_for: JobDetails? }

pub fn Wish.new(job: Job) -> Wish { Wish { job_id: job.id, asked_for: job.details() } }

// `job` is the wish's job as it is now.
pub fn Wish.is_on_hold(self, job: Job) -> Bool {
  claim if @job_id == job.id { result == not @asks_for(job) }

  asked = @asked_for else return false
  job.minutes > asked.minutes
    or job.room != asked.room
    or name_key(job.title) != name_key(asked.title)
}

// Its owner asked for this job, by this name, in this room, and at this length or longer.
pub spec fn Wish.asks_for(self, job: Job) -> Bool {
  opaque

  claim if result { @job_id == job.id }

  @job_id == job.id
    and if @asked_for is some(asked) {
      read_alike(asked.title, job.title) and asked.room == job.room and asked.minutes >= job.minutes
    }
}

pub spec fn Wish.records(self, job: Job) -> Bool {
  Job { id, title, room, minutes } = job  // A new field won't compile until it's listed.
  @job_id == id and @asked_for == JobDetails { title, room, minutes }
}

// A job that's already on the list keeps its place, and any other goes last.
pub fn with_wish(ranking: [Wish], job: Job) -> List<Wish> {
  claim is_wished(ranking, result, job)

  var wishes = ranking.map(wish => if wish.job_id == job.id { Wish(job) } else { wish })
  if not ranking.any(wish => wish.job_id == job.id) { wishes.push(Wish(job)) }
  wishes
}

pub spec fn is_wished(was: [Wish], now: [Wish], job: Job) -> Bool {
  now.size == was.size + (if ranks(was, job.id) { 0 } else { 1 }) and every rank, wish in now {
    if rank < was.size and was[rank].job_id != job.id {
      wish == was[rank]
    } else {
      wish.records(job)
    }
  }
}

pub type Spot = before(job_id: Text) | last | off

// Moves or removes a wish. If the job that it was to go before has left the list, it goes last.
pub fn reranked(ranking: [Wish], job_id: Text, spot: Spot) -> List<Wish> {
  claim is_reranked(ranking, result, job_id, spot)

  var others = ranking.filter(wish => wish.job_id != job_id)
  moved = ranking.first_where(wish => wish.job_id == job_id) else return others
  match spot {
    :before(next_id) =>
      others.insert(others.find_where(wish => wish.job_id == next_id) else others.size, moved)
    :last => others.push(moved)
    :off => {}
  }

  others
}

pub spec fn is_reranked(was: [Wish], now: [Wish], job_id: Text, spot: Spot) -> Bool {
  others_keep_their_order =
    now.filter(wish => wish.job_id != job_id) == was.filter(wish => wish.job_id != job_id)
  no_wish_is_new = every wish in now { was.has(wish) }
  no_job_is_repeated = if repeats_no_job(was) { repeats_no_job(now) }
  is_where_it_was_put = if ranks(was, job_id) {
    match spot {
      :before(next_id) if next_id != job_id and ranks(was, next_id) => any rank in 1..now.size {
        now[rank - 1].job_id == job_id and now[rank].job_id == next_id
      }
      :before(_) | :last => now.last()?.job_id == job_id
      :off => not ranks(now, job_id)
    }
  }

  others_keep_their_order and no_wish_is_new and no_job_is_repeated and is_where_it_was_put
}

pub spec fn ranks(ranking: [Wish], job_id: Text) -> Bool {
  any wish in ranking { wish.job_id == job_id }
}

pub spec fn repeats_no_job(ranking: [Wish]) -> Bool { ranking.all_distinct(wish => wish.job_id) }
