import ../share/jobs { Minutes }

pub fn job_of(id: Str, minutes: Minutes) -> Job {
  Job { id, title: "A job", room: :kitchen, minutes }
}

// The order isn't alphabetical, so that a tie settled by name would show.
pub fn open_draft(lengths: [Minutes]) -> Draft {
  jobs = List.filled_by(lengths.size, i => job_of("{i}", lengths[i]))
  Draft { order: ["cy", "ann", "bo"], jobs, is_open: true }
}

// Picks every job in the order listed, and returns who got each.
fn play_out(edit draft: Draft) -> List<Text> {
  for job in draft.free_jobs() { draft.pick(job, :in_person, "", Moment.epoch()) }
  draft.picks.map(pick => pick.housemate_id)
}

test "equal jobs go round in the fixed order" {
  var draft = open_draft([10, 10, 10, 10, 10])
  expect play_out(edit draft) == ["cy", "ann", "bo", "cy", "ann"]
}

test "short jobs keep the turn until they catch up, and then the order settles the tie" {
  var draft = open_draft([60, 30, 10, 10, 10, 5, 40])
  expect play_out(edit draft) == ["cy", "ann", "bo", "bo", "bo", "ann", "bo"]
  expect draft.order.map(id => draft.minutes_of(id)) == [60, 35, 70]
}

test "a draft finishes with its last job" {
  var draft = open_draft([10, 20])
  expect Draft { ..draft, is_open: false }.stage() is :planning
  expect draft.stage() is :drafting
  _ = play_out(edit draft)
  expect draft.stage() is :finished
}

test "every minute is shared out, to within the longest job" (lengths: List<Minutes>) {
  var draft = open_draft(lengths)
  _ = play_out(edit draft)
  totals = draft.order.map(id => draft.minutes_of(id)).sorted()
  expect totals.sum() == lengths.sum(minutes => Int(minutes))
  expect totals[2] - totals[0] <= (lengths.max() else 0)
}

test "a wish list skips what's gone, and falls back on the first of the longest jobs that fit" {
  var draft = open_draft([5, 60, 30, 10, 30])
  draft.pick(job_of("0", 5), :in_person, "cy", Moment.epoch())
  wished = [job_of("removed", 5), draft.jobs[0], draft.jobs[3], draft.jobs[1]]
  ranking = wished.map(job => Wish(job))
  expect draft.choice_for("ann", ranking) == Choice { job: job_of("3", 10), method: :wish_list }
  expect draft.choice_for("ann", ranking[..2])
    == Choice { job: job_of("2", 30), method: :longest_within_share }
}

test "an even share isn't rounded up" {
  // It's 86⅔ here.
  expect open_draft([87, 86, 87]).choice_for("cy", [])
    == Choice { job: job_of("1", 86), method: :longest_within_share }
}

test "if nothing fits, a run takes the first of the shortest jobs" {
  var draft = open_draft([1, 50, 50])
  draft.pick(job_of("0", 1), :in_person, "cy", Moment.epoch())
  expect draft.choice_for("ann", [])
    == Choice { job: job_of("1", 50), method: :shortest_over_share }
}

test "a list whose wishes are all on hold picks just as no list does" (lengths: List<Minutes>) {
  draft = open_draft(lengths)
  held = draft.jobs.map(job => Wish(Job { ..job, room: :outside }))
  expect draft.choice_for("cy", held) == draft.choice_for("cy", [])
}
