import server/scenarios { anonymous }
import server/two_worlds
import ./household { opened, planned, refusal }
import ./housemates
import ./main { play }
import ./planning
import ./cleanups

with scenarios

test "a job that's removed drops out of the wish lists" {
  play(() => {
    home = planned()
    home.wish(home.bo, ["Sink", "Oven", "Bins"])
    oven = home.job("Oven")
    home.ann.send(Server.planning.remove_job(home.id, calls.Seen.of(oven)))
    expect home.wishes_of(home.bo) == ["Sink", "Bins"]
    expect refusal(home.bo, Server.wishes.rank(home.id, oven.id, :last))
      == "That job has been removed."
  })
}

test "someone who leaves loses their wish list, and a cleanup with lists can be deleted" {
  play(() => {
    home = planned()
    home.wish(home.bo, ["Sink"])
    home.wish(home.cy, ["Oven"])
    home.bo.send(Server.housemates.leave(home.id))
    _ = home.bo.send(Server.housemates.join(home.code()))
    expect home.wishes_of(home.bo).is_empty() and home.wishes_of(home.cy) == ["Oven"]
    home.ann.send(Server.cleanups.delete(home.id))
  })
}

// This is played twice, with lists that differ in their length, their order and their first choice.
// The others then make every call there is, and none of their replies may differ.
test "not even the organizer can tell what's on a wish list" {
  set_time_limit(10m)
  two_worlds.run(play, worlds => {
    home = planned()
    home.wish(home.bo, ["Sink", "Bins"])
    (sink, oven) = (home.job("Sink").id, home.job("Oven").id)
    _ = worlds.secretly_either(
      owner: home.bo,
      outsiders: [home.ann, home.cy, anonymous()],
      () => home.bo.post_call(Server.wishes.rank(home.id, sink, :last)),
      () => home.bo.post_call(Server.wishes.rank(home.id, oven, :before(sink))),
    )
  })
}
