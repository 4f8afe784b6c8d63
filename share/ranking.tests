fn after_move(job_ids: [Text], job_id: Text, spot: Spot) -> List<Text> {
  ranking = job_ids.map(id => Wish { job_id: id, asked_for: none })
  reranked(ranking, job_id, spot).map(wish => wish.job_id)
}

expect after_move(["a", "b", "c"], "c", :before("b")) == ["a", "c", "b"]
expect after_move(["a", "b"], "a", :before("gone")) == ["b", "a"]
expect after_move(["a", "b"], "a", :before("a")) == ["b", "a"]
expect after_move(["a", "b"], "b", :last) == ["a", "b"]
expect after_move(["a", "b"], "a", :off) == ["b"]
expect after_move(["a", "b"], "c", :last) == ["a", "b"]
