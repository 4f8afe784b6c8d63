import test_tabs { css, wait }
import server/scenarios
import ./household { banner, drafted, gathered, opened, refusal }
import ./main { play }

with scenarios

test "a job is ticked off only after the draft, by its owner or the organizer" {
  play(() => {
    home = opened()
    home.ann.send(home.picking("Oven"))
    home.bo.send(home.picking("Sink"))
    ticking = Server.checklist.set_done(home.id, home.job("Sink").id, true)
    expect refusal(home.bo, ticking) == "Jobs can be ticked off once the draft has finished."

    home.run_to_the_end()
    expect refusal(home.cy, ticking)
      == "Only whoever has a job now, or the organizer, can tick it off."
    home.bo.send(ticking)
    home.ann.send(ticking)
    expect home.board().picks.filter(it => it.is_done).map(it => it.number) == [2]
  })
}

test "everyone gets a checklist, with their own first, and the figures follow the ticks"
    with test_tabs {
  play(() => {
    home = drafted()
    (bo, cy) = (home.tab_for(home.bo), home.tab_for(home.cy))
    expect bo.texts(css(".checklist strong, .what"))
      == ["Bo", "Sink", "Oven", "Ann", "Fridge", "Bins", "Cy", "Floor", "Tiles"]
    expect bo.is_disabled("Floor (Kitchen)")

    bo.click("Sink (Kitchen)")
    bo.click("Oven (Kitchen)")
    bo.click("Sink (Kitchen)")
    cy.click("Floor (Kitchen)")
    wait(2s)
    expect banner(bo)
      == ["2 of 6 done", "You have 10 min to go", "The whole house has 1 h 25 min left."]
    expect bo.texts(css(".tally")) == ["60 of 70 min", "0 of 40 min", "20 of 55 min"]
    expect (bo.attribute(css(".seat-2 .meter span"), "style") else "").contains("85%")
    expect bo.is_checked("Floor (Kitchen)") and not bo.is_checked("Sink (Kitchen)")
    expect home.tab_for(home.ann).is_visible("You have 40 min to go")
    expect home.ann.open_tab("/").texts(css(".summary .badge")) == ["2 of 6 done"]

    for job in home.board().jobs {
      home.ann.send(Server.checklist.set_done(home.id, job.id, true))
    }

    wait(2s)
    expect banner(cy) == ["6 of 6 done", "Spotless!", "Every job is done. Put your feet up."]
  })
}

test "the checklists and their figures follow whoever holds each job" with test_tabs {
  play(() => {
    home = drafted()
    (ann, bo, cy) = (home.tab_for(home.ann), home.tab_for(home.bo), home.tab_for(home.cy))
    home.ann.send(home.accepting(home.offer(home.bo, "Ann", ["Oven"], ["Fridge", "Bins"])))
    wait(2s)
    for tab in [ann, bo, cy] {
      expect tab.texts(css(".seat-1 .tally, .seat-1 .what, .seat-1 li small"))
        == ["0 of 60 min", "Oven", "Kitchen · drafted by Bo"]
      expect tab.texts(css(".seat-2 .tally, .seat-2 .what"))
        == ["0 of 50 min", "Sink", "Fridge", "Bins"]
      expect tab.texts(css(".seat-2 li small"))
        == ["Kitchen", "Kitchen · drafted by Ann", "Kitchen · drafted by Ann"]
    }

    expect banner(bo)[1] == "You have 50 min to go" and bo.is_disabled("Oven (Kitchen)")
    bo.click("Fridge (Kitchen)")
    expect banner(bo)[1] == "You have 20 min to go" and bo.is_visible("30 of 50 min")

    home.bo.send(home.accepting(home.offer(home.ann, "Bo", ["Oven"], [])))
    wait(2s)
    expect cy.texts(css(".seat-2 .what")) == ["Sink", "Oven", "Fridge", "Bins"]
    expect not cy.has_text(css("body"), "drafted by Bo")
  })
}

test "an empty checklist says that the jobs ran out only if they did" with test_tabs {
  play(() => {
    home = drafted()
    home.ann.send(home.accepting(home.offer(home.cy, "Ann", [], ["Fridge", "Bins"])))
    tab = home.tab_for(home.ann)
    expect tab.texts(css(".tally")) == ["0 of 0 min", "0 of 70 min", "0 of 95 min"]
    expect tab.texts(css(".checklist p")) == ["Every job on this list has been traded away."]
    expect banner(tab)[1] == "You have nothing left to do"
  })
}

test "someone who never had a turn can be traded a job" with test_tabs {
  play(() => {
    home = gathered()
    home.list([("Oven", 60), ("Sink", 10)])
    home.ann.send(home.opening())
    home.run_to_the_end()
    tab = home.tab_for(home.cy)
    expect tab.texts(css(".checklist p")) == ["The jobs ran out before this turn came."]
    home.cy.send(home.accepting(home.offer(home.bo, "Cy", ["Oven"], [])))
    wait(2s)
    expect tab.texts(css(".seat-3 .what, .seat-3 p")) == ["Oven"]
  })
}
