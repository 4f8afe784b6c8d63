import test_tabs { BrowserTab, css, wait }
import server/scenarios { anonymous }
import ../share/details { Heading, Title }
import ./account { UserName }
import ./cleanups
import ./household { Household, gathered, kitchen_job, planned, refusal }
import ./main { play }

with scenarios

test "the organizer adds, edits and removes jobs, and a housemate watches" with test_tabs {
  play(() => {
    home = gathered()
    (ann, bo) = (home.tab_for(home.ann), home.tab_for(home.bo))
    expect bo.is_visible("No jobs have been listed yet.") and not bo.is_visible("New job")

    ann.click("Add Scrub the oven")
    ann.click("Add Mop the floors")
    ann.type("New job", "Sweep the yard")
    ann.type("Room", "Outside")
    ann.type("Minutes for the new job", "0")
    ann.click("Add")
    expect ann.is_visible("Enter 1 to 600 minutes.")
    ann.type("Minutes for the new job", "25")
    ann.click("Add")
    ann.click("Edit Scrub the oven (Kitchen)")
    ann.type("Length in minutes", "50")
    ann.click("Save")
    ann.click("Remove Mop the floors (All over)")

    wait(2s)
    expect bo.texts(css("td strong, td small, td.minutes"))
      == ["Scrub the oven", "Kitchen", "50", "Sweep the yard", "Outside", "25"]
    expect bo.is_visible("2 jobs · 1 h 15 min · Organized by Ann")
  })
}

test "the common jobs start open only if none is listed, and one that reads alike is disabled"
    with test_tabs {
  play(() => {
    home = gathered()
    (ann, open_ideas) = (home.tab_for(home.ann), css("details[open] > summary"))
    expect ann.texts(open_ideas) == ["Common jobs"]

    home.list([("MOP THE  FLOORS", 45)])
    wait(2s)
    expect ann.texts(open_ideas) == ["Common jobs"]
    expect ann.is_disabled("Add Mop the floors") and not ann.is_disabled("Add Scrub the oven")

    later = home.tab_for(home.ann)
    expect later.is_visible("Common jobs") and later.count(open_ideas) == 0
  })
}

fn new_job_form(tab: BrowserTab) -> List<Text> {
  ["New job", "Room", "Minutes for the new job"].map(field => tab.value(field))
}

test "a half-typed job is still there after a visit to the wish list" with test_tabs {
  play(() => {
    home = planned()
    tab = home.tab_for(home.ann)
    tab.type("New job", "Descale")
    tab.type("Room", "Laundry")
    tab.type("Minutes for the new job", "35")
    tab.click("My wish list")
    expect not tab.is_visible("New job")
    tab.click("Plan")
    expect new_job_form(tab) == ["Descale", "laundry", "35"]

    tab.click("Add")
    expect home.job("Descale").details()
      == JobDetails { title: "Descale", room: :laundry, minutes: 35 }
    tab.click("My wish list")
    tab.click("Plan")
    expect new_job_form(tab) == ["", "kitchen", "20"]
  })
}

type Detour = look_at_wishes | make_a_wish | use_arrow_keys | see_a_job_added | reload_the_plan

fn take_detour(home: Household, tab: BrowserTab, detour: Detour) {
  match detour {
    :look_at_wishes => tab.click("My wish list")
    :make_a_wish => {
      tab.click("My wish list")
      tab.click(css(".unranked li:first-child button"))
    }
    :use_arrow_keys => tab.press_in(css("[role=tab][aria-selected=true]"), "arrowright")
    :see_a_job_added => {
      job = kitchen_job("Job {home.board().jobs.size}", 5)
      home.ann.send(Server.planning.add_job(home.id, job))
      wait(2s)
    }
    :reload_the_plan => {
      tab.click("Plan")
      tab.reload()
    }
  }
}

test "whatever is in the job form, valid or not, outlasts any two detours" with test_tabs {
  set_time_limit(2m)
  play(() => {
    home = planned()
    tab = home.tab_for(home.ann)
    (title, minutes) = each((" Descale ", ""), ("", "3x"))
    tab.type("New job", title)
    tab.type("Room", "Outside")
    tab.type("Minutes for the new job", minutes)
    for first in Detour.all {
      for second in Detour.all {
        for detour in [first, second] { take_detour(home, tab, detour) }
        tab.click("Plan")
        expect new_job_form(tab) == [title, "outside", minutes]
      }
    }
  })
}

test "a job can't be listed twice in one room" {
  play(() => {
    home = planned()
    again = kitchen_job("OVEN ", 5)
    expect refusal(home.ann, Server.planning.add_job(home.id, again))
      == "That job is already on the list."
    sink = home.job("Sink")
    renaming = Server.planning.change_job(home.id, sink.id, Edit.of(sink.details(), again))
    expect home.ann.send(renaming) fails e and e.message == "That job is already on the list."
    home.ann.send(Server.planning.add_job(home.id, JobDetails { ..again, room: :outside }))
  })
}

test "a job can't be listed again with other spaces between its words" {
  play(() => {
    home = gathered()
    home.ann.send(Server.planning.add_job(home.id, kitchen_job("Mop up", 5)))
    for title in ["Mop  up", "Mop\tup", "Mop\u{a0}up"] {
      expect refusal(home.ann, Server.planning.add_job(home.id, kitchen_job(title, 5)))
        == "That job is already on the list."
    }

    home.ann.send(Server.planning.add_job(home.id, kitchen_job("Mopup", 5)))
  })
}

test "a zero-width space doesn't name a job, or make Sink a new one" with test_tabs {
  play(() => {
    home = planned()
    (title, message) = each(
      ("\u{200b}", "Enter a name of up to 60 characters."),
      ("Sink\u{200b}", "That job is already on the list."),
    )

    tab = home.tab_for(home.ann)
    tab.type("New job", title)
    tab.click("Add")
    expect tab.texts(css(".field-error")) == [message] and home.board().jobs.size == 6
  })
}

// One of each kind: controls, a soft hyphen, joiners, marks of direction, fillers, selectors, an
// annotation's anchor and a tag.
const invisibles: List<Text> = [
  "\u{0}",
  "\u{7f}",
  "\u{9c}",
  "\u{ad}",
  "\u{34f}",
  "\u{61c}",
  "\u{115f}",
  "\u{180e}",
  "\u{200b}",
  "\u{200d}",
  "\u{200f}",
  "\u{202a}",
  "\u{2060}",
  "\u{3164}",
  "\u{fe0f}",
  "\u{feff}",
  "\u{fff9}",
  "\u{e0041}",
]

test "no call takes a name in which nothing shows" {
  play(() => {
    home = planned()
    (id, sink, heading) = (home.id, home.job("Sink"), home.board().heading)
    blanks = (invisibles + ["\u{2800}"]).flat_map(it => [it, "{it} \u{a0}{it}\u{200c}"])
    var told = Set<Text>()

    // Each of the two types refuses a few of them by itself.
    for name in blanks.filter_map(it => UserName.of(it)) {
      joining = Server.account.join(name, "di@example.com", "a-password", none)
      told.add(refusal(anonymous(), joining))
    }

    titles = blanks.filter_map(name => Title.of(name))
    for title in titles {
      (job, unnamed) = (kitchen_job(title, 5), Heading { title, day: none })
      told.add(refusal(home.ann, Server.planning.add_job(id, job)))
      told.add(
        refusal(home.ann, Server.planning.change_job(id, sink.id, Edit.of(sink.details(), job)))
      )
      told.add(refusal(home.ann, Server.cleanups.start(unnamed)))
      told.add(refusal(home.ann, Server.cleanups.rename(id, Edit.of(heading, unnamed))))
    }

    home.ann.send(home.opening())
    home.run_to_the_end()
    for title in titles {
      told.add(refusal(home.ann, Server.cleanups.start_again(id, Heading { title, day: none })))
    }

    expect told == Set.of([
      Text("Enter a name of up to 100 characters."),
      "Enter a name of up to 60 characters.",
    ])
  })
}

test "nothing that doesn't show makes a job's name different, wherever it's put" {
  play(() => {
    home = planned()
    home.ann.send(Server.planning.add_job(home.id, kitchen_job("Café sink", 5)))
    oven = home.job("Oven")
    for unseen in invisibles {
      for pattern in [
        "_Café sink",
        "Cafe_\u{301} sink",
        "Café _ sink",
        "Café si_nk",
        "Café sink _",
      ] {
        again = kitchen_job(pattern.replace("_", unseen), 5)
        renaming = Server.planning.change_job(home.id, oven.id, Edit.of(oven.details(), again))
        expect refusal(home.ann, renaming) == "That job is already on the list."
        expect refusal(home.ann, Server.planning.add_job(home.id, again))
          == "That job is already on the list."
      }
    }

    // A name that needs a joiner keeps it.
    home.ann.send(Server.planning.add_job(home.id, kitchen_job("🧑\u{200d}🍳", 5)))
    expect home.board().jobs.last()?.title == "🧑\u{200d}🍳"
  })
}

test "a job that was saved with a blank or repeated name can keep it through an edit" {
  (sink, twin, blank) = (
    Job("1", kitchen_job("Sink", 10)),
    Job("2", kitchen_job("Sink\u{200b}", 10)),
    Job("3", kitchen_job("\u{200b}", 10)),
  )

  saved = [sink, twin, blank, Job { ..sink, id: "4", room: :bathroom }]
  for job in saved { check_name(saved, Job { ..job, minutes: 15 }) }
  check_name(saved, Job { ..blank, room: :bathroom })
  expect check_name(saved, Job { ..twin, room: :bathroom }) fails e
    and e.message == "That job is already on the list."
}

test "a cleanup has up to 100 jobs" {
  play(() => {
    home = gathered()
    for n in 1..=100 {
      home.ann.send(Server.planning.add_job(home.id, kitchen_job("Job {n}", 5)))
    }

    expect refusal(home.ann, Server.planning.add_job(home.id, kitchen_job("More", 5)))
      == "A cleanup can have up to 100 jobs."
  })
}
