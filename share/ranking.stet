// A wish list is changed one job at a time, so that a screen that's out of date can't undo what was
// done on another. The page makes the same change while it waits for the server.

pub type Spot = before(job_id: Text) | last | off

// If the job that it was to go before has left the list, it goes last.
pub fn reranked(ranking: [Text], job_id: Text, spot: Spot) -> List<Text> {
  var others = ranking.filter(id => id != job_id)
  match spot {
    :before(next_id) => others.insert(others.find(next_id) else others.size, job_id)
    :last => others.push(job_id)
    :off => {}
  }

  others
}

expect reranked(["a", "b", "c"], "c", :before("b")) == ["a", "c", "b"]
expect reranked(["a", "b"], "a", :before("gone")) == ["b", "a"]
expect reranked(["a", "b"], "b", :last) == ["a", "b"]
expect reranked(["a", "b"], "a", :off) == ["b"]
