// A wish list is changed one job at a time, so that a screen that's out of date can't undo what was
// done to the other jobs. The page makes the same change while it waits for the server.

pub type Spot = before(job_id: Text) | last | off

// If the job that it was to go before has left the list, it goes last.
pub fn reranked(ranking: [Text], job_id: Text, spot: Spot) -> List<Text> {
  claim is_reranked(ranking, result, job_id, spot)

  var others = ranking.filter(id => id != job_id)
  match spot {
    :before(next_id) => others.insert(others.find(next_id) else others.size, job_id)
    :last => others.push(job_id)
    :off => {}
  }

  others
}

pub spec fn is_reranked(was: [Text], now: [Text], job_id: Text, spot: Spot) -> Bool {
  others_keep_their_order = now.filter(id => id != job_id) == was.filter(id => id != job_id)
  no_job_is_repeated = if was.all_distinct(id => id) { now.all_distinct(id => id) }
  is_where_it_was_put = match spot {
    :before(next_id) if next_id != job_id and was.has(next_id) => any rank in 1..now.size {
      now[rank - 1] == job_id and now[rank] == next_id
    }
    :before(_) | :last => now.last() == job_id
    :off => not now.has(job_id)
  }

  others_keep_their_order and no_job_is_repeated and is_where_it_was_put
}

expect reranked(["a", "b", "c"], "c", :before("b")) == ["a", "c", "b"]
expect reranked(["a", "b"], "a", :before("gone")) == ["b", "a"]
expect reranked(["a", "b"], "a", :before("a")) == ["b", "a"]
expect reranked(["a", "b"], "b", :last) == ["a", "b"]
expect reranked(["a", "b"], "a", :off) == ["b"]
