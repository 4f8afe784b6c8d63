// The small trade that would leave two housemates' totals closest.
import ../../share/board { Board, minutes_held }
import ../../share/jobs { Minutes }
import ../../share/trades { Terms }

// It's none if no trade of one job for one, or one for nothing, narrows the gap.
pub fn suggest(board: Board, sender_id: Str, recipient_id: Str) -> Terms? {
  lead = minutes_held(board.picks, sender_id) - minutes_held(board.picks, recipient_id)
  swap = try closest(lead, tradable(board, sender_id), tradable(board, recipient_id))
  Terms { gives: as_side(swap.given), takes: as_side(swap.taken) }
}

data Tradable { number: Int, minutes: Minutes }
data Swap { given: Tradable?, taken: Tradable? }

fn tradable(board: Board, holder_id: Str) -> List<Tradable> {
  picks = board.picks_as_listed().filter(pick => pick.can_be_traded_by(holder_id))
  picks.map(pick => Tradable { number: pick.number, minutes: pick.job.minutes })
}

// One side of the terms, which has this job or nothing.
fn as_side(traded: Tradable?) -> List<Int> {
  if traded is some(job) { [job.number] } else { [] }
}

// `lead` is how far the sender is ahead.
fn closest(lead: Int, mine: [Tradable], theirs: [Tradable]) -> Swap? {
  spec best_gap = if result is some(swap) { gap_after(lead, swap) } else { lead.abs() }
  claim if result is some(swap) {
    best_gap < lead.abs()
      and (if swap.given is some(job) { mine.has(job) })
      and (if swap.taken is some(job) { theirs.has(job) })
  }

  claim every given in mine { best_gap <= (lead - 2 * given.minutes).abs() }
  claim every taken in theirs { best_gap <= (lead + 2 * taken.minutes).abs() }
  claim every given in mine {
    every taken in theirs {
      best_gap <= (lead - 2 * given.minutes + 2 * taken.minutes).abs()
    }
  }

  // These are in the order that settles ties, since `min_by` gives the first of those who tie.
  swaps = mine.map(job => Swap { given: job, taken: none })
    + theirs.map(job => Swap { given: none, taken: job })
    + mine.flat_map(given => theirs.map(taken => Swap { given, taken }))
  best = try swaps.min_by(swap => gap_after(lead, swap))
  if gap_after(lead, best) < lead.abs() { best } else { none }
}

fn gap_after(lead: Int, swap: Swap) -> Int {
  (lead + 2 * (minutes_in(swap.taken) - minutes_in(swap.given))).abs()
}

fn minutes_in(side: Tradable?) -> Int {
  if side is some(job) { job.minutes } else { 0 }
}
