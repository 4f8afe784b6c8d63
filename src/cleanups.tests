import tasks
import test_tabs { css, open_tab, wait }
import time
import server/scenarios
import ./account { join_by_form, joined }
import ./checklist
import ./household { drafted, gathered, opened }
import ./housemates
import ./main { play }

with scenarios

test "someone starts a cleanup, renames it and deletes it" with test_tabs {
  play(() => {
    tab = open_tab("/")
    join_by_form(tab, "Ann")
    tab.type("Name", " ")
    tab.click("Start planning")
    expect tab.is_visible("Enter a name of up to 60 characters.")

    tab.type("Name", "Spring clean")
    tab.type("Day (optional)", "2027-03-06")
    tab.click("Start planning")
    expect tab.is_visible("Mar 6, 2027 · 0 jobs · 0 min · Organized by Ann")

    tab.click("Manage this cleanup")
    tab.click("Change the name or day")
    tab.type("Name", "Moving out")
    tab.click("Save")
    tab.click("The Chore Draft")
    expect tab.texts(css(".summary h2")) == ["Moving out"]

    tab.click(css(".summary"))
    tab.click("Manage this cleanup")
    tab.click("Delete this cleanup")
    tab.click("Delete")
    expect tab.address() == "/" and tab.is_visible("Nothing to clean yet")
  })
}

test "the form for the name and day says what they've become on another device" with test_tabs {
  play(() => {
    home = gathered()
    ann = home.tab_for(home.ann)
    for label in ["Manage this cleanup", "Change the name or day"] { ann.click(label) }
    expect ann.count(css("dialog .alert")) == 0

    moving_out = Heading { title: "Moving out", day: time.Date.parse("2027-03-06") }
    _ = home.ann.send(Server.cleanups.rename(home.id, Edit.of(home.board().heading, moving_out)))
    wait(2s)
    expect ann.texts(css("dialog .alert")) == ["This is now saved as Moving out, on Mar 6, 2027."]
  })
}

test "a zero-width space doesn't name a cleanup" with test_tabs {
  play(() => {
    tab = joined("Ann").open_tab("/")
    tab.type("Name", "\u{200b}")
    tab.click("Start planning")
    expect tab.texts(css(".field-error")) == ["Enter a name of up to 60 characters."]
    expect tab.is_visible("Nothing to clean yet")
  })
}

test "any housemate can plan the next one, which has no picks, ticks or wish lists" with test_tabs {
  play(() => {
    home = drafted()
    tab = home.tab_for(home.cy)
    tab.click("Floor (Kitchen)")
    tab.click("Plan the next one")
    tab.type("Name", "Summer clean")
    tab.click("Start planning")
    expect tab.is_visible("6 jobs · 2 h 45 min · Organized by Cy")
    expect tab.texts(css(".lineup strong")) == ["Bo", "Cy", "Ann"]
    expect tab.count(css(".has-list")) == 0

    expect home.bo.open_tab("/").texts(css(".summary h2, .summary .badge"))
      == ["Summer clean", "Planning", "Spring clean", "1 of 6 done"]
  })
}

test "the next one can't be planned until this draft has finished" {
  play(() => {
    home = opened()
    expect home.bo.send(Server.cleanups.start_again(home.id, home.board().heading)) fails e
      and e.message == "Finish this draft first."
  })
}

test "one account can start 200 cleanups, and only deleting one makes room for another" {
  set_time_limit(2m)
  play(() => {
    home = drafted()
    fresh = Server.cleanups.start(home.board().heading)
    again = Server.cleanups.start_again(home.id, home.board().heading)
    first = home.bo.send(again)
    for _ in 2..200 { _ = home.bo.send(again) }
    replies = tasks.map_index(4, i => home.bo.post_call(if i < 2 { again } else { fresh }))
    expect replies.count(reply => reply.status() == 200) == 1

    home.bo.send(Server.housemates.make_organizer(first, home.id_of("Ann")))
    home.bo.send(Server.housemates.leave(first))
    for call in [fresh, again] {
      expect home.bo.send(call) fails e
        and e.message == "You can start up to 200 cleanups. Delete one of them to make room."
    }

    // Being put in Bo's cleanups has cost Ann nothing.
    _ = home.ann.send(again)
    home.ann.send(Server.cleanups.delete(first))
    _ = home.bo.send(again)
  })
}

test "a cleanup whose day has passed can still be drafted and ticked off" {
  play(() => {
    home = opened()
    heading = home.board().heading
    overdue = Heading { ..heading, day: time.Date.parse("2027-01-02") }
    _ = home.ann.send(Server.cleanups.rename(home.id, Edit.of(heading, overdue)))
    home.run_to_the_end()
    home.ann.send(Server.checklist.set_done(home.id, home.job("Oven").id, true))
    expect home.board().done_count() == 1
  })
}
