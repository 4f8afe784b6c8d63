// Few lengths, so that there are many ties.
type Length = Minutes where it <= 4
type Total = Int where 0 <= it <= 12

// A plain model of Suggest: the closest totals, then fewer jobs, then the sender's first-listed
// job, then the other's. A place of -1 stands for nothing.
fn by_the_model(my_total: Int, their_total: Int, mine: [Length], theirs: [Length]) -> (Int, Int)? {
  var ranked = List<(Int, Int, Int, Int)>()
  for i in -1..mine.size {
    for j in -1..theirs.size {
      (given, taken) =
        (if i < 0 { 0 } else { Int(mine[i]) }, if j < 0 { 0 } else { Int(theirs[j]) })
      gap = ((my_total - given + taken) - (their_total + given - taken)).abs()
      if gap < (my_total - their_total).abs() {
        ranked.push((gap, [i, j].count(it => it >= 0), i, j))
      }
    }
  }

  ranked.min().map(best => (best.2, best.3))
}

fn numbered(lengths: [Length]) -> List<Tradable> {
  List.filled_by(lengths.size, place => Tradable { number: place, minutes: lengths[place] })
}

test "a suggestion matches a plain model, ties included" (
  my_total: Total,
  their_total: Total,
  mine: List<Length>,
  theirs: List<Length>,
) {
  found = closest(my_total - their_total, numbered(mine), numbered(theirs))
  expect found.map(swap => (swap.given?.number else -1, swap.taken?.number else -1))
    == by_the_model(my_total, their_total, mine, theirs)
}

test "a trade that only turns the gap round isn't suggested" {
  expect closest(3, numbered([3]), []) is none
  expect closest(0, numbered([3]), numbered([3])) is none
}
