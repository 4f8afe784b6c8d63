// The draft itself: whose turn it is, and what a pick does. Nothing here knows about accounts or
// the store.
import ../share/board { Position, total_minutes }
import ../share/jobs { Job, Method, Stage }
import ../share/pick_numbers { number_at, numbered }
import ../share/ranking { Wish }

// `made_by` is whoever pressed the button, which for a wish list is the organizer.
pub data Pick { job: Job, housemate_id: Text, method: Method, made_by: Text, made_at: Moment }

pub data Choice { job: Job, method: Method }

pub data Draft {
  order: List<Text>,  // the housemates' ids, in the order that settles ties
  jobs: List<Job> = [],
  is_open: Bool = false,
  picks: List<Pick> = [],
}

pub fn Draft.place_of(self, housemate_id: Text) -> Int {
  @order.find(housemate_id) else panic("nobody leaves the order once they could have picked")
}

pub fn Draft.job(self, job_id: Str) -> Job? { @jobs.first_where(job => job.id == job_id) }

pub fn Draft.pick_numbered(self, number: Int) -> read Pick? { numbered(@picks, number) }

// The numbers of the picks that took this job, of which a sound draft has at most one.
pub fn Draft.pick_numbers_of(self, job_id: Str) -> List<Int> {
  claim every number: Int {
    result.has(number) == (@pick_numbered(number)?.job.id == job_id)
  }

  claim result.first() == @picks.find_where(pick => pick.job.id == job_id).map(index => index + 1)

  var numbers = List<Int>()
  for index, pick in @picks {
    if pick.job.id == job_id { numbers.push(number_at(index)) }
  }

  numbers
}

// Leaves out the wishes for jobs that the organizer has removed.
pub fn Draft.still_listed(self, ranking: [Wish]) -> List<Wish> {
  claim result == ranking.filter(wish => is_among(@jobs, wish.job_id))

  ranking.filter(wish => @job(wish.job_id) is not none)
}

pub fn Draft.is_taken(self, job_id: Str) -> Bool { @picks.any(pick => pick.job.id == job_id) }

pub fn Draft.free_jobs(self) -> List<Job> {
  claim every job: Job {
    result.has(job) == (@jobs.has(job) and every pick in @picks { pick.job.id != job.id })
  }

  @jobs.filter(job => not @is_taken(job.id))
}

pub fn Draft.stage(self) -> Stage {
  claim (result is :planning) == (not @is_open)
  claim (result is :finished)
    == (@is_open and every job in @jobs {
      any pick in @picks { pick.job.id == job.id }
    })

  if not @is_open { return :planning }
  if @jobs.all(job => @is_taken(job.id)) { :finished } else { :drafting }
}

pub spec fn Draft.is_at(self, seen: Position) -> Bool {
  Draft { order, jobs, is_open: _, picks } = self  // A new field won't compile until it's listed.
  order == seen.order and jobs == seen.jobs and picks.size == seen.pick_count
}

pub fn Draft.minutes_of(self, housemate_id: Str) -> Int {
  claim result == minutes_in(@picks, housemate_id)

  var total = 0
  for pick in @picks {
    if pick.housemate_id == housemate_id { total += pick.job.minutes }
  }

  total
}

// Whoever has the next pick. `min_by` gives the first of those who tie.
pub fn Draft.turn(self) -> Text? {
  claim (result is none) == @order.is_empty()
  claim if result is some(id) { @is_due(id) }
  claim every id: Text {
    if @is_due(id) { result == id }
  }

  @order.min_by(id => @minutes_of(id))
}

// The brief's rule for the turn, spelled out: everyone earlier in the order has more minutes, and
// nobody later has fewer. `turn` is proved against this, so don't write either with the other.
pub fn Draft.is_due(self, housemate_id: Str) -> Bool {
  place = @order.find_where(id => id == housemate_id) else return false
  minutes = @minutes_of(housemate_id)
  @order[..place].all(earlier => @minutes_of(earlier) > minutes)
    and @order[place..].all(later => @minutes_of(later) >= minutes)
}

// Gives a free job to whoever has the turn.
pub fn Draft.pick(edit self, job: Job, method: Method, made_by: Str, made_at: Moment) {
  // Nobody is left with far more than their share. If no housemate was ahead of another by more
  // than some gap, such as the longest job, then a job that fits in that gap doesn't change that.
  claim every gap: Int {
    if job.minutes <= gap and is_within(old self, gap) { is_within(self, gap) }
  }

  claim if (old self).is_sound()
      and @is_open
      and (old self).free_jobs().has(job)
      and @order.has(made_by) {
    @is_sound()
  }

  housemate_id = @turn() else panic("the organizer is always in the order")
  @picks.push(Pick { job, housemate_id, method, made_by, made_at })
}

// How much more they can take without going over an even share. Minutes are whole, so dropping the
// share's fraction changes no comparison.
pub fn Draft.minutes_to_spare(self, housemate_id: Str) -> Int {
  claim every job: Job { (job.minutes <= result) == @fits_share(housemate_id, job) }

  total_minutes(@jobs) / @order.size - @minutes_of(housemate_id)
}

// Whether this job leaves them at or under an even share, unrounded.
pub spec fn Draft.fits_share(self, housemate_id: Str, job: Job) -> Bool {
  opaque

  (minutes_in(@picks, housemate_id) + job.minutes) * @order.size <= @jobs.sum(it => Int(it.minutes))
}

// What a run picks for this housemate: their highest-ranked job that's free and not on hold, or
// else the longest that's within their even share, or else the shortest.
pub fn Draft.choice_for(self, housemate_id: Str, ranking: [Wish]) -> Choice? {
  spec free = @free_jobs()

  // Whatever is on the list, the draft isn't held up, and no job goes twice.
  claim if result is some(choice) { free.has(choice.job) } else { free.is_empty() }
  claim if result is some(choice) {
    @is_chosen_by(housemate_id, ranking, choice.job, choice.method)
  }

  jobs = @free_jobs()
  for wish in ranking {
    if jobs.first_where(it => it.id == wish.job_id and not wish.is_on_hold(it)) is some(job) {
      return Choice { job, method: :wish_list }
    }
  }

  spare = @minutes_to_spare(housemate_id)
  if jobs.filter(it => it.minutes <= spare).max_by(it => it.minutes) is some(job) {
    return Choice { job, method: :longest_within_share }
  }

  Choice { job: try jobs.min_by(it => it.minutes), method: :shortest_over_share }
}

// The rule for a run, spelled out. It allows just one job, and one account of how that was chosen.
pub spec fn Draft.is_chosen_by(
  self,
  housemate_id: Str,
  ranking: [Wish],
  job: Job,
  method: Method,
) -> Bool {
  free = @jobs.filter(it => @picks.all(pick => pick.job.id != it.id))
  has_no_usable_wish = every wish in ranking { not is_usable(wish, free) }
  match method {
    :in_person | :shortest_left => false
    :wish_list => free.has(job) and any rank in 0..ranking.size {
      ranking[rank].asks_for(job)
        and every higher in 0..rank { not is_usable(ranking[higher], free) }
    }
    :longest_within_share =>
      has_no_usable_wish and is_first_longest(free.filter(it => @fits_share(housemate_id, it)), job)
    :shortest_over_share => has_no_usable_wish
      and is_first_shortest(free, job)
      and every other in free { not @fits_share(housemate_id, other) }
  }
}

spec fn is_usable(wish: Wish, free: [Job]) -> Bool {
  any job in free { wish.asks_for(job) }
}

spec fn is_first_longest(jobs: [Job], job: Job) -> Bool {
  (every other in jobs { job.minutes >= other.minutes }) and any place in 0..jobs.size {
    jobs[place] == job and every earlier in 0..place { job.minutes > jobs[earlier].minutes }
  }
}

spec fn is_first_shortest(jobs: [Job], job: Job) -> Bool {
  (every other in jobs { job.minutes <= other.minutes }) and any place in 0..jobs.size {
    jobs[place] == job and every earlier in 0..place { job.minutes < jobs[earlier].minutes }
  }
}

pub spec fn is_among(jobs: [Job], job_id: Str) -> Bool {
  any job in jobs { job.id == job_id }
}

spec fn minutes_in(picks: [Pick], housemate_id: Str) -> Int {
  picks.sum(pick => if pick.housemate_id == housemate_id { Int(pick.job.minutes) } else { 0 })
}

spec fn is_within(draft: Draft, gap: Int) -> Bool {
  every one in draft.order {
    every other in draft.order {
      minutes_in(draft.picks, one) - minutes_in(draft.picks, other) <= gap
    }
  }
}

// ## What's true of every saved draft

pub spec fn Draft.is_sound(self) -> Bool {
  opaque

  claim if @picks.is_empty() or not @is_open { result == @picks.is_empty() }

  @has_sound_picks() and is_within(self, @longest_job())
}

// Only an open draft has picks. Each gave a listed job to a housemate, and no two gave the same.
pub fn Draft.has_sound_picks(self) -> Bool {
  @picks.all(pick => {
    @is_open
      and @jobs.has(pick.job)
      and @order.has(pick.housemate_id)
      and @order.has(pick.made_by)
      and @picks.count(other => other.job.id == pick.job.id) == 1
  })
}

// Nobody is ahead of a housemate by more than the longest job.
pub fn Draft.is_even(self) -> Bool {
  claim result == is_within(self, @longest_job())

  (totals, longest) = (@order.map(id => @minutes_of(id)), @longest_job())
  totals.all(one => totals.all(other => one - other <= longest))
}

fn Draft.longest_job(self) -> Int {
  claim every job in @jobs { job.minutes <= result }
  claim result == 0 or any job in @jobs { job.minutes == result }

  @jobs.max_by(job => job.minutes).map(job => Int(job.minutes)) else 0
}
