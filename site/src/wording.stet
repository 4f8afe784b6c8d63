// Words that several screens use.
import locale
import ../../share/board { Board, Housemate, ShownPick, minutes_drafted, minutes_held }
import ../../share/jobs { Job, Method, Stage }
import ../../share/trades { Terms }

// For a whole cleanup. Jobs and people's totals stay in minutes, which are easier to compare.
pub fn hours_and_minutes(minutes: Int) -> Text {
  match (minutes / 60, minutes % 60) {
    (0, rest) => "{rest} min"
    (hours, 0) => "{hours} h"
    (hours, rest) => "{hours} h {rest} min"
  }
}

expect hours_and_minutes(59) == "59 min"
expect hours_and_minutes(120) == "2 h"
expect hours_and_minutes(135) == "2 h 15 min"

pub table stage_label(stage: Stage) -> Str {
  :planning => "Plan"
  :drafting => "Draft"
  :finished => "Checklist"
}

pub table method_label(method: Method) -> Str {
  :in_person                             => "in person"
  :wish_list                             => "by wish list"
  :longest_within_share                  => "longest job within an even share"
  :shortest_left or :shortest_over_share => "shortest job left"
}

// What a run gives someone who has no usable wish. `whom` is their name, or "you".
pub fn job_without_a_wish(whom: Str) -> Text {
  "the longest free job that leaves {whom} at or under an even share, or the shortest if none does"
}

// Why `picker` has the turn after these picks.
pub fn reason_for_turn(housemates: [Housemate], picks: [ShownPick], picker: Housemate) -> Text {
  minutes = minutes_drafted(picks, picker.id)
  tied = housemates.filter(
    other => other.id != picker.id and minutes_drafted(picks, other.id) == minutes
  )
  if tied.is_empty() { return "Fewest minutes so far, with {minutes}." }
  "Tied with {locale.list(tied.map(it => it.name))} on {minutes} min, and earlier in the order."
}

// One side of a trade.
pub fn job_names(board: Board, numbers: [Int]) -> Text {
  list_jobs(board, numbers, job => job.full_name())
}

pub fn jobs_with_minutes(board: Board, numbers: [Int]) -> Text {
  list_jobs(board, numbers, job => "{job.name()} ({job.room.label}, {job.minutes} min)")
}

fn list_jobs(board: Board, numbers: [Int], describe: fn(Job) -> Text) -> Text {
  if numbers.is_empty() { return "nothing" }
  locale.list(numbers.map(number => describe(board.pick_numbered(number).job)))
}

// What a trade does to its two people's totals, if `picks` are as they stand before it.
pub fn change_in_totals(
  board: Board,
  picks: [ShownPick],
  sender: Housemate,
  recipient: Housemate,
  terms: Terms,
) -> Text {
  gained = board.minutes_gained(terms)
  (senders, recipients) = (minutes_held(picks, sender.id), minutes_held(picks, recipient.id))
  "{sender.name} from {senders} to {senders + gained} min, and {recipient.name} from {recipients} to {recipients - gained} min."
}
