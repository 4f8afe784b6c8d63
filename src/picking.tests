import calls { Edit, Seen }
import server/scenarios { kill, start }
import ./account { joined }
import ./household { gathered, kitchen_job, opened, planned, race, refusal }
import ./main { play }
import ./planning
import ./housemates

with scenarios

test "a draft needs a job, two housemates, and the order that the organizer saw" {
  play(() => {
    home = gathered()
    opening_for_three = home.opening()
    expect refusal(home.ann, opening_for_three) == "List at least one job first."
    home.ann.send(Server.planning.add_job(home.id, kitchen_job("Oven", 60)))
    home.bo.send(Server.housemates.leave(home.id))
    expect refusal(home.ann, opening_for_three)
      == "The plan has just changed. Look at the board again."
    home.cy.send(Server.housemates.leave(home.id))
    expect refusal(home.ann, home.opening()) == "Invite at least one housemate first."
  })
}

test "a pick is refused too early, out of turn, for a taken job, or from an old screen" {
  play(() => {
    home = planned()
    expect refusal(home.ann, home.picking("Oven")) == "The draft isn't open."
    home.ann.send(home.opening())
    too_soon = home.picking("Sink")
    expect refusal(home.bo, too_soon) == "It's Ann's pick."
    home.ann.send(home.picking("Oven"))
    expect refusal(home.ann, home.picking("Sink")) == "It's Bo's pick."
    expect refusal(home.bo, home.picking("Oven")) == "That job has already been drafted."
    expect refusal(home.bo, too_soon)
      == "Another pick was made just before that. Look at the board again."
    expect home.picks() == ["Ann Oven in_person"]
  })
}

test "an open draft's plan is fixed, and it can be closed again only before the first pick" {
  play(() => {
    home = opened()
    (id, sink) = (home.id, home.job("Sink"))
    fixed = "The draft has opened, so its jobs and housemates are fixed."
    expect refusal(home.ann, Server.planning.add_job(id, kitchen_job("Hob", 5))) == fixed
    expect refusal(home.ann, Server.planning.remove_job(id, Seen.of(sink))) == fixed
    expect refusal(home.ann, Server.housemates.set_order(id, home.board().order().reversed()))
      == fixed
    expect refusal(home.ann, Server.housemates.remove(id, home.id_of("Bo"))) == fixed
    expect refusal(home.bo, Server.housemates.leave(id)) == fixed
    expect refusal(home.ann, Server.housemates.replace_link(id)) == fixed
    longer = Edit.of(sink.details(), kitchen_job("Sink", 90))
    expect home.ann.send(Server.planning.change_job(id, sink.id, longer)) fails e
      and e.message == fixed

    (di, joining) = (joined("Di"), Server.housemates.join(home.code()))
    expect di.send(joining) fails e and e.message.contains("too late to join")
    home.ann.send(Server.planning.back_to_planning(id))
    _ = di.send(joining)
    home.ann.send(home.opening())
    home.ann.send(home.picking("Oven"))
    expect refusal(home.ann, Server.planning.back_to_planning(id))
      == "The first pick has been made, so the plan is final."
  })
}

test "a pick, a run or an opening is refused if the plan has changed since it was shown" {
  play(() => {
    home = opened()
    (id, sink) = (home.id, home.job("Sink"))
    (picking, running, opening) = (home.picking("Sink"), home.running(), home.opening())
    home.ann.send(Server.planning.back_to_planning(id))
    longer = Edit.of(sink.details(), kitchen_job("Sink", 600))
    match each(0..4) {
      0 => _ = home.ann.send(Server.planning.change_job(id, sink.id, longer))
      1 => home.ann.send(Server.planning.add_job(id, kitchen_job("Hob", 5)))
      2 => home.remove_job("Bins")
      else => home.ann.send(Server.housemates.set_order(id, home.board().order().reversed()))
    }

    expect home.ann.send(opening) fails e and e.message.contains("has just changed")
    home.ann.send(home.opening())
    for call in [picking, running] {
      expect refusal(home.ann, call) == "The plan has just changed. Look at the board again."
    }

    expect home.picks().is_empty()
  })
}

test "of several picks that are sent at once, just one is made" {
  play(() => {
    home = opened()
    home.ann.send(home.picking("Oven"))
    home.bo.send(home.picking("Tiles"))

    // Cy would still have the turn after any one of these.
    tries = [
      (home.cy, home.picking("Sink")),
      (home.cy, home.picking("Sink")),
      (home.cy, home.picking("Bins")),
      (home.bo, home.picking("Sink")),
    ]
    replies = race(tries.size, i => tries[i].0.post_call(tries[i].1))
    expect replies.count(reply => reply.status() == 200) == 1 and replies[3].status() != 200
    won = if replies[2].status() == 200 { "Bins" } else { "Sink" }
    expect home.picks() == ["Ann Oven in_person", "Bo Tiles in_person", "Cy {won} in_person"]
  })
}

test "a pick is saved once, even if the server crashes or its disk fails" {
  set_time_limit(5m)
  play(() => {
    home = opened()
    (same_call, oven) = (home.ann.with_header("idempotency-key", "first"), home.picking("Oven"))
    _ = simulate(() => same_call.post_call(oven))
    same_call.send(oven)
    kill()
    start([])
    expect home.picks() == ["Ann Oven in_person"] and home.board().turn?.name == "Bo"
  })
}

test "the organizer runs the lists of two who are away, across a restart" {
  play(() => {
    home = planned()
    home.wish(home.bo, ["Oven", "Tiles", "Fridge", "Bins"])
    home.wish(home.cy, ["Tiles", "Floor"])
    expect refusal(home.ann, home.running()) == "The draft isn't open."
    home.ann.send(home.opening())
    home.ann.send(home.picking("Oven"))
    kill()
    start([])

    home.run_to_the_end()
    expect home.picks() == [
      "Ann Oven in_person",
      "Bo Tiles wish_list",
      "Cy Floor wish_list",
      "Cy Fridge longest_within_share",
      "Bo Bins wish_list",
      "Bo Sink longest_within_share",
    ]
    expect refusal(home.ann, home.running()) == "The draft has finished."
  })
}

test "someone who picks just as their list is run gets one job, though they keep the turn" {
  play(() => {
    home = opened()
    home.wish(home.cy, ["Sink", "Floor"])
    home.ann.send(home.picking("Oven"))
    home.bo.send(home.picking("Tiles"))
    tries = [
      (home.ann, home.running()),
      (home.ann, home.running()),
      (home.cy, home.picking("Bins")),
    ]
    replies = race(tries.size, i => tries[i].0.post_call(tries[i].1))
    expect replies.count(reply => reply.contains("Another pick was made")) == 2
    won = if replies[2].status() == 200 { "Bins in_person" } else { "Sink wish_list" }
    expect home.picks() == ["Ann Oven in_person", "Bo Tiles in_person", "Cy {won}"]
    expect home.board().turn?.name == "Cy"
  })
}

test "while people come and go, a draft opens with the order that was seen or not at all" {
  play(() => {
    (home, di) = (planned(), joined("Di"))
    (opening, joining) = (home.opening(), Server.housemates.join(home.code()))
    replies = race(3, i => match i {
      0 => home.ann.post_call(opening)
      1 => home.bo.post_call(Server.housemates.leave(home.id))
      else => di.post_call(joining)
    })

    outcome = (replies.map(reply => reply.status()), home.board().stage, home.names().join(" "))
    expect outcome is ([200, 400, 400], :drafting, "Ann Bo Cy")
      | ([400, 200, 200], :planning, "Ann Cy Di")
  })
}
