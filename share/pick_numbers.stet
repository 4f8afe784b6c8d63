// A drafted job goes by its id, or by the number of the pick that took it.
// - It has its id from when it's listed. So the plan, wishes and the call for a pick use that, and
//   so do ticks.
// - Picks are numbered from 1, and never change. Holders, versions, offers and trades use those
//   numbers, which keep a long history of trades far smaller than ids would.
//
// `Draft.pick_numbers_of` goes from an id to a number, and `pick_numbered`, of a Draft or a Board,
// goes back. Only this file turns a number into an index, or an index into a number, though the
// rules and claims do that for themselves.

pub fn number_at(index: Int) -> Int { index + 1 }

// It's none if there's no such pick.
pub fn numbered<Pick>(picks: [Pick], number: Int) -> read Pick? {
  if 1 <= number <= picks.size { picks[number - 1] } else { none }
}
