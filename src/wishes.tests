import test_tabs { css, wait }
import server/scenarios { Reply, anonymous }
import server/two_worlds
import ../share/jobs { JobDetails, Stage }
import ../share/trades { Terms }
import ./checklist
import ./household { Household, kitchen_job, opened, planned, race, refusal, two_with }
import ./housemates
import ./main { play }
import ./offers
import ./planning
import ./cleanups

with scenarios

test "a job that's removed drops out of the wish lists" {
  play(() => {
    home = planned()
    home.wish(home.bo, ["Sink", "Oven", "Bins"])
    oven = home.job("Oven")
    home.remove_job("Oven")
    expect home.wishes_of(home.bo) == ["Sink", "Bins"]
    expect refusal(home.bo, Server.wishes.rank(home.id, oven.id, :last))
      == "That job has been removed."
    expect refusal(home.bo, Server.wishes.wish(home.id, oven)) == "That job has been removed."
  })
}

test "someone who leaves loses their wish list, and a cleanup with lists can be deleted" {
  play(() => {
    home = planned()
    home.wish(home.bo, ["Sink"])
    home.wish(home.cy, ["Oven"])
    home.bo.send(Server.housemates.leave(home.id))
    _ = home.bo.send(Server.housemates.join(home.code()))
    expect home.wishes_of(home.bo).is_empty() and home.wishes_of(home.cy) == ["Oven"]
    home.ann.send(Server.cleanups.delete(home.id))
  })
}

// ## Jobs that change

// Bo wishes for Sink and then Bins, and Ann rewrites Sink as Drains.
fn with_sink_rewritten() -> Household {
  home = two_with([("Oven", 30), ("Sink", 10), ("Bins", 5)])
  home.wish(home.bo, ["Sink", "Bins"])
  home.rewrite("Sink", kitchen_job("Drains", 600))
  home
}

// Ann opens the draft, picks Oven and runs Bo's list.
fn run_for_bo(home: Household) -> Text {
  home.ann.send(home.opening())
  home.ann.send(home.picking("Oven"))
  home.ann.send(home.running())
  home.picks()[1]
}

test "a run skips a wish for a job that has been rewritten" {
  play(() => {
    expect run_for_bo(with_sink_rewritten()) == "Bo Bins wish_list"
  })
}

test "moving a wish doesn't lift its hold, but keeping it does" {
  play(() => {
    home = with_sink_rewritten()
    drains = home.job("Drains")
    home.bo.send(Server.wishes.rank(home.id, drains.id, :last))
    home.bo.send(Server.wishes.rank(home.id, drains.id, :before(home.job("Bins").id)))
    (is_kept, pick) = each((false, "Bo Bins wish_list"), (true, "Bo Drains wish_list"))
    if is_kept { home.wish(home.bo, ["Drains"]) }
    expect home.wishes_of(home.bo) == ["Drains", "Bins"]
    expect run_for_bo(home) == pick
  })
}

test "a wish is on hold only while its job has another name or room, or more minutes" {
  play(() => {
    home = with_sink_rewritten()
    (details, pick) = each(
      (kitchen_job("sink", 8), "Bo sink wish_list"),
      (kitchen_job(" Sink\u{200b}", 10), "Bo  Sink\u{200b} wish_list"),
      (kitchen_job("Sinks", 10), "Bo Bins wish_list"),
      (kitchen_job("Sink", 11), "Bo Bins wish_list"),
      (JobDetails { title: "Sink", room: :bathroom, minutes: 10 }, "Bo Bins wish_list"),
    )

    home.rewrite("Drains", details)
    expect run_for_bo(home) == pick
  })
}

test "an old screen can't wish for a job that has changed, keep it, or move it onto the list" {
  play(() => {
    home = with_sink_rewritten()
    (oven, drains, mine) = (home.job("Oven"), home.job("Drains"), Server.wishes.mine(home.id))
    before = home.bo.send(mine)
    home.rewrite("Oven", kitchen_job("Oven", each(29, 31)))
    home.rewrite("Drains", kitchen_job("Gutters", 600))
    for seen in [oven, drains] {
      expect refusal(home.bo, Server.wishes.wish(home.id, seen))
        == "That job has just changed. Look at it again."
    }

    expect refusal(home.bo, Server.wishes.rank(home.id, oven.id, :last))
      == "That job isn't on your wish list. Look at the list again."
    expect home.bo.send(mine) == before
  })
}

test "a wish that's made just as its job is rewritten never takes the new job" {
  play(() => {
    home = two_with([("Oven", 30), ("Sink", 10), ("Bins", 5)])
    sink = home.job("Sink")
    drains = calls.Edit.of(sink.details(), kitchen_job("Drains", 600))
    replies = race(2, i => match i {
      0 => home.ann.post_call(Server.planning.change_job(home.id, sink.id, drains))
      else => home.bo.post_call(Server.wishes.wish(home.id, sink))
    })

    home.wish(home.bo, ["Bins"])
    outcome = (replies.map(reply => reply.status()), home.wishes_of(home.bo).join(" "))
    expect outcome is ([200, 200], "Drains Bins") | ([200, 400], "Bins")
    expect run_for_bo(home) == "Bo Bins wish_list"
  })
}

// ## Privacy

// This is played twice, with lists that differ in their length, their order and their first choice.
// The others then make every call there is, and none of their replies may differ.
test "not even the organizer can tell what's on a wish list" {
  set_time_limit(10m)
  stage = each(Stage.all)
  two_worlds.run(play, worlds => {
    home = planned()
    home.wish(home.bo, ["Sink", "Bins"])
    (sink, oven) = (home.job("Sink"), home.job("Oven"))
    _ = worlds.secretly_either(
      owner: home.bo,
      outsiders: [home.ann, home.cy, anonymous()],
      () => wish_and_move(home, sink, :last),
      () => wish_and_move(home, oven, :before(sink.id)),
    )

    replan(home)

    // Once Sink and Oven have gone, both lists choose Bins, though from different ranks.
    if stage is not :planning {
      home.remove_job("Sink")
      home.ann.send(home.opening())
      home.ann.send(home.picking("Oven"))
      home.ann.send(home.running())
      home.cy.send(home.picking("Floor"))
    }

    // Both lists have now run out.
    if stage is :finished {
      home.run_to_the_end()
      home.cy.send(home.accepting(home.offer(home.bo, "Cy", ["Bins"], ["Floor"])))
      home.bo.send(home.offering("Ann", ["Floor"], []))
      _ = home.next_planned_by(home.cy)
    }

    // These need arguments that agree, which two_worlds can't make up. Most are refused.
    for person in [home.ann, home.cy] {
      _ = person.post_call(Server.checklist.set_done(home.id, oven.id, true))
      _ = person.post_call(home.picking("Oven"))
      _ = person.post_call(Server.offers.make(home.id, home.id_of("Bo"), Terms {
        gives: [1],
        takes: [],
      }))
    }

    expect home.board().stage == stage
  })
}

// Bo keeps his wish in just one world. Ann then takes that job, so both lists choose Bins.
test "nobody else can tell whether a wish is on hold" {
  set_time_limit(10m)
  two_worlds.run(play, worlds => {
    home = planned()
    home.wish(home.bo, ["Sink", "Bins"])
    home.rewrite("Sink", kitchen_job("Drains", 600))
    (drains, bins) = (home.job("Drains"), home.job("Bins"))
    _ = worlds.secretly_either(
      owner: home.bo,
      outsiders: [home.ann, home.cy],
      () => home.bo.post_call(Server.wishes.wish(home.id, drains)),
      () => home.bo.post_call(Server.wishes.wish(home.id, bins)),
    )

    replan(home)
    home.rewrite("Drains", kitchen_job("Sink", 10))
    home.ann.send(home.opening())
    home.ann.send(home.picking("Sink"))
    home.ann.send(home.running())
  })
}

fn wish_and_move(home: Household, job: Job, spot: Spot) -> Reply {
  home.bo.send(Server.wishes.wish(home.id, job))
  home.bo.post_call(Server.wishes.rank(home.id, job.id, spot))
}

// The others change the plan, in ways that leave it as it was.
fn replan(home: Household) {
  oven = home.job("Oven")
  unchanged = calls.Edit.of(oven.details(), oven.details())
  _ = home.ann.send(Server.planning.change_job(home.id, oven.id, unchanged))
  home.cy.send(Server.housemates.leave(home.id))
  _ = home.cy.send(Server.housemates.join(home.code()))
  home.ann.send(Server.housemates.set_order(home.id, home.board().order()))
  home.ann.send(home.opening())
  home.ann.send(Server.planning.back_to_planning(home.id))
}

// ## Through the page

fn rule_for(whom: Str) -> Text {
  "the longest free job that leaves {whom} at or under an even share, or the shortest if none does."
}

test "a housemate ranks jobs and goes away, and the organizer runs their list" with test_tabs {
  play(() => {
    home = opened()
    bo = home.wish_tab_for(home.bo)
    expect bo.has_text(css(".ranked"), "{rule_for("you")} Everyone sees what a run takes.")
    for title in ["Oven", "Bins", "Sink", "Tiles"] { bo.click("Wish for {title} (Kitchen)") }
    bo.click("Take Bins (Kitchen) off")
    bo.press_in("Move Tiles (Kitchen)", "space")
    bo.press("arrowup")
    bo.press("space")
    expect home.wishes_of(home.bo) == ["Oven", "Tiles", "Sink"]

    home.ann.send(home.picking("Oven"))
    wait(2s)
    expect bo.texts(css(".ranked .rank, .ranked strong")) == ["1", "Tiles", "2", "Sink"]
    expect bo.texts(css(".unranked strong")) == ["Fridge", "Floor", "Bins"]
    expect not home.tab_for(home.cy).is_visible("Run Bo's wish list")

    ann = home.tab_for(home.ann)
    expect ann.count(css(".has-list")) == 1 and ann.count(css(".seat-2 .has-list")) == 1
    ann.click("Run Bo's wish list")
    expect ann.has_text(css("dialog"), "isn't on hold. Failing that, it takes {rule_for("Bo")}")
    ann.click("Make the pick")
    ann.click("Pick for Cy")
    expect ann.has_text(css("dialog"), "so this takes {rule_for("Cy")}")
    ann.click("Make the pick")
    expect ann.texts(css(".latest strong, .latest small")) == [
      "Fridge (Kitchen)",
      "Cy · 30 min · longest job within an even share",
      "Tiles (Kitchen)",
      "Bo · 35 min · by wish list",
      "Oven (Kitchen)",
      "Ann · 60 min · in person",
    ]
  })
}

test "a wish shows at once, and goes back if it can't be saved" with test_tabs {
  play(() => {
    home = opened()
    tab = home.wish_tab_for(home.bo)
    tab.set_network(:offline)
    tab.click("Wish for Sink (Kitchen)")
    expect tab.texts(css(".ranked strong")) == ["Sink"]
    wait(1m)
    expect tab.count(css(".ranked strong")) == 0
    expect tab.has_text(css("body"), "The server can't be reached")
  })
}

test "a wish that's on hold stays in its place, marked, until it's kept or removed" with test_tabs {
  play(() => {
    home = with_sink_rewritten()
    bo = home.wish_tab_for(home.bo)
    list = css(".ranked strong, .hold .badge, .hold small")
    held: List<Text> = ["Drains", "On hold", "It was Sink (Kitchen), at 10 min."]
    expect bo.texts(list) == held + ["Bins"]
    for (key, moved) in [("arrowdown", ["Bins"] + held), ("arrowup", held + ["Bins"])] {
      bo.press_in("Move Drains (Kitchen)", "space")
      bo.press(key)
      bo.press("space")
      expect bo.texts(list) == moved
    }

    (button, left, pick) = each(
      ("Keep Drains (Kitchen)", "Drains Bins", "Bo Drains wish_list"),
      ("Take Drains (Kitchen) off", "Bins", "Bo Bins wish_list"),
    )

    bo.click(button)
    expect bo.texts(list).join(" ") == left
    expect run_for_bo(home) == pick
  })
}

test "Wish and Keep are refused if the job changes before they arrive" with test_tabs {
  play(() => {
    home = with_sink_rewritten()
    (bo, mine) = (home.wish_tab_for(home.bo), Server.wishes.mine(home.id))
    before = home.bo.send(mine)
    (button, title) = each(("Wish for", "Oven"), ("Keep", "Drains"))
    bo.set_network(:late_request(2s))
    bo.click("{button} {title} (Kitchen)")
    home.rewrite(title, kitchen_job("Gutters", 600))
    wait(5s)
    expect bo.has_text(css("body"), "That job has just changed. Look at it again.")
    expect home.bo.send(mine) == before
    expect bo.count(css(".ranked strong")) == 2 and bo.count(css(".hold")) == 1
  })
}

test "the form that edits a job says what puts wishes on hold, whether or not it has any"
    with test_tabs {
  play(() => {
    home = with_sink_rewritten()
    ann = home.tab_for(home.ann)
    ann.click("Edit {each("Oven", "Bins")} (Kitchen)")
    expect ann.has_text(
      css("dialog"),
      "Another name, another room or more minutes puts wishes for this job on hold",
    )
  })
}

test "changes that are waiting to be saved show in the order that they were made" with test_tabs {
  play(() => {
    home = opened()
    home.wish(home.bo, ["Sink", "Bins"])
    tab = home.wish_tab_for(home.bo)
    tab.set_network(:offline)
    for label in [
      "Take Sink (Kitchen) off",
      "Wish for Sink (Kitchen)",
      "Wish for Oven (Kitchen)",
      "Take Oven (Kitchen) off",
    ] {
      tab.click(label)
    }

    expect tab.texts(css(".ranked strong")) == ["Bins", "Sink"]
    tab.set_network(:ok)
    wait(20s)
    expect home.wishes_of(home.bo) == ["Bins", "Sink"]
  })
}

test "a run that arrives late doesn't pick for the next person" with test_tabs {
  play(() => {
    home = opened()
    home.ann.send(home.picking("Oven"))
    ann = home.tab_for(home.ann)
    ann.click("Pick for Bo")
    ann.set_network(:late_request(2s))
    ann.click("Make the pick")
    home.bo.send(home.picking("Floor"))
    wait(5s)
    expect ann.has_text(css("body"), "Another pick was made just before that.")
    expect home.picks() == ["Ann Oven in_person", "Bo Floor in_person"]
  })
}
