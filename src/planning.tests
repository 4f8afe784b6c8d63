import test_tabs { css, wait }
import server/scenarios
import ./household { gathered, kitchen_job, planned, refusal }
import ./main { play }

with scenarios

test "the organizer adds, edits and removes jobs, and a housemate watches" with test_tabs {
  play(() => {
    home = gathered()
    (ann, bo) = (home.tab_for(home.ann), home.tab_for(home.bo))
    expect bo.is_visible("No jobs have been listed yet.") and not bo.is_visible("New job")

    ann.click("Add Scrub the oven")
    ann.click("Add Mop the floors")
    ann.type("New job", "Sweep the yard")
    ann.type("Room", "Outside")
    ann.type("Minutes for the new job", "0")
    ann.click("Add")
    expect ann.is_visible("Enter 1 to 600 minutes.")
    ann.type("Minutes for the new job", "25")
    ann.click("Add")
    ann.click("Edit Scrub the oven (Kitchen)")
    ann.type("Length in minutes", "50")
    ann.click("Save")
    ann.click("Remove Mop the floors (All over)")

    wait(2s)
    expect bo.texts(css("td strong, td small, td.minutes"))
      == ["Scrub the oven", "Kitchen", "50", "Sweep the yard", "Outside", "25"]
    expect bo.is_visible("2 jobs · 1 h 15 min · Organized by Ann")
  })
}

test "a job can't be listed twice in one room" {
  play(() => {
    home = planned()
    again = kitchen_job("OVEN ", 5)
    expect refusal(home.ann, Server.planning.add_job(home.id, again))
      == "That job is already on the list."
    sink = home.job("Sink")
    renaming = Server.planning.change_job(home.id, sink.id, Edit.of(sink.details(), again))
    expect home.ann.send(renaming) fails e and e.message == "That job is already on the list."
    home.ann.send(Server.planning.add_job(home.id, JobDetails { ..again, room: :outside }))
  })
}

test "a job can't be listed again with other spaces between its words" {
  play(() => {
    home = gathered()
    home.ann.send(Server.planning.add_job(home.id, kitchen_job("Mop up", 5)))
    for title in ["Mop  up", "Mop\tup", "Mop\u{a0}up"] {
      expect refusal(home.ann, Server.planning.add_job(home.id, kitchen_job(title, 5)))
        == "That job is already on the list."
    }

    home.ann.send(Server.planning.add_job(home.id, kitchen_job("Mopup", 5)))
  })
}

test "a zero-width space doesn't name a job, or make Sink a new one" with test_tabs {
  play(() => {
    home = planned()
    (title, message) = each(
      ("\u{200b}", "Enter a name of up to 60 characters."),
      ("Sink\u{200b}", "That job is already on the list."),
    )

    tab = home.tab_for(home.ann)
    tab.type("New job", title)
    tab.click("Add")
    expect tab.texts(css(".field-error")) == [message] and home.board().jobs.size == 6
  })
}

test "a cleanup has up to 100 jobs" {
  play(() => {
    home = gathered()
    for n in 1..=100 {
      home.ann.send(Server.planning.add_job(home.id, kitchen_job("Job {n}", 5)))
    }

    expect refusal(home.ann, Server.planning.add_job(home.id, kitchen_job("More", 5)))
      == "A cleanup can have up to 100 jobs."
  })
}
