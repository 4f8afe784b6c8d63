// What the screens show while a draft is under way. The expected figures are worked out by hand.
import test_tabs { css, wait }
import server/scenarios
import ../share/jobs { JobDetails }
import ./household { banner, drafted, kitchen_job, opened, planned, two_with, with_two_floors }
import ./main { play }
import ./planning

with scenarios, test_tabs

test "the organizer opens the draft, and each screen follows the turn" {
  play(() => {
    home = planned()
    (ann, bo) = (home.tab_for(home.ann), home.tab_for(home.bo))
    expect not bo.is_visible("Open the draft")
    ann.click("Open the draft")
    expect ann.has_text(css("dialog"), "The order will be Ann, Bo, and Cy.")
    ann.click("Open it")
    wait(2s)
    expect banner(bo) == [
      "Pick 1 of 6",
      "It's Ann's pick",
      "Tied with Bo and Cy on 0 min, and earlier in the order.",
    ]
    expect not bo.is_visible("Pick Oven (Kitchen)")

    ann.click("Pick Oven (Kitchen)")
    ann.click("Take it")
    wait(2s)
    expect banner(bo)
      == ["Pick 2 of 6", "It's your pick", "Tied with Cy on 0 min, and earlier in the order."]
    expect bo.is_visible("Pick Sink (Kitchen)") and not ann.is_visible("Pick Sink (Kitchen)")
  })
}

test "the organizer can go back to planning, until the first pick" {
  play(() => {
    home = opened()
    tab = home.tab_for(home.ann)
    tab.click("Manage this cleanup")
    tab.click("Go back to planning")
    expect tab.is_visible("Ready when you are")

    home.ann.send(home.opening())
    home.ann.send(home.picking("Oven"))
    wait(2s)
    tab.click("Manage this cleanup")
    expect tab.is_visible("Delete this cleanup") and not tab.is_visible("Go back to planning")
  })
}

test "a link to a tab that this stage lacks opens on the first of those that it has" {
  play(() => {
    is_finished = each(false, true)
    (home, linked) = if is_finished { (drafted(), "wishes") } else { (planned(), "replay") }
    tabs: List<Text> = if is_finished { ["Checklist", "Replay"] } else { ["Plan", "My wish list"] }
    tab = home.ann.open_tab("/cleanups/{home.id}?tab={linked}")
    expect tab.texts(css("[role=tab]")) == tabs
    expect tab.texts(css("[role=tab][aria-selected=true]")) == tabs[..1]
    expect tab.is_visible(if is_finished { "Plan the next one" } else { "What needs doing?" })
  })
}

test "the draft room shows the totals, their bars, the jobs left and the latest picks" {
  play(() => {
    home = opened()
    home.ann.send(home.picking("Fridge"))
    home.bo.send(home.picking("Sink"))
    home.cy.send(home.picking("Floor"))
    tab = home.tab_for(home.bo)
    tab.click("Pick Oven (Kitchen)")
    expect tab.is_visible("That takes you to 70 min. A pick is final.")
    tab.click("Take it")

    expect banner(tab) == ["Pick 5 of 6", "It's Cy's pick", "Fewest minutes so far, with 20."]
    expect tab.texts(css(".total")) == ["30 min", "70 min", "20 min"]
    expect tab.texts(css(".lane.current strong")) == ["Cy"]
    expect tab.is_visible("The line is an even share, 55 min.") and tab.is_visible("2 jobs left")
    expect tab.texts(css(".tile h3, .tile .length")) == ["Bins", "10 min", "Tiles", "35 min"]
    expect tab.texts(css(".latest strong"))
      == ["Oven (Kitchen)", "Floor (Kitchen)", "Sink (Kitchen)", "Fridge (Kitchen)"]

    // Bo's 70 minutes fill the bar, so 30 is 42.8% of it, and 55 is 78.5%.
    expect (tab.attribute(css(".seat-1 .block"), "style") else "").contains("42.8")
    expect (tab.attribute(css(".seat-1 .even"), "style") else "").contains("78.5")
    expect tab.count(css(".seat-2 .block")) == 2

    expect home.cy.open_tab("/").texts(css(".summary p, .summary .badge"))
      == ["6 jobs · 2 h 45 min", "Your pick"]
    expect home.ann.open_tab("/").texts(css(".summary .badge")) == ["Cy's pick"]
  })
}

test "an organizer who has the turn is offered a run only once they have a list" {
  play(() => {
    home = two_with([("Oven", 60), ("Tiles", 35)])
    home.ann.send(home.opening())
    (ann, buttons) = (home.tab_for(home.ann), css(".banner button"))
    expect ann.is_visible("The line is an even share, 48 min.")
    expect ann.is_visible("It's your pick") and ann.count(buttons) == 0

    home.wish(home.ann, ["Tiles"])
    wait(2s)
    expect ann.texts(buttons) == ["Run my wish list"]
    for label in ["Run my wish list", "Make the pick", "Replay"] { ann.click(label) }
    expect home.picks() == ["Ann Tiles wish_list"]
    expect ann.is_visible("The top usable wish on their list, which Ann ran.")
  })
}

test "the totals are above the free jobs on a phone, and beside them on a wide screen" {
  play(() => {
    home = opened()
    home.ann.send(home.picking("Fridge"))
    tab = home.tab_for(home.bo)
    (totals, jobs) = (css(".standings"), css(".free-jobs"))
    tab.resize(1280, 800)
    expect tab.bounding_box(totals).y == tab.bounding_box(jobs).y
    full_height = tab.bounding_box(totals).height

    tab.resize(390, 800)
    compact = tab.bounding_box(totals)
    expect compact.y + compact.height <= tab.bounding_box(jobs).y
    expect compact.height < full_height / 2.0
    expect tab.texts(css(".lane strong, .total")) == ["Ann", "30 min", "Bo", "0 min", "Cy", "0 min"]
  })
}

test "each person sorts the free jobs for themselves, and ties stay as listed" {
  play(() => {
    home = planned()
    home.rewrite("Oven", JobDetails { title: "Oven", room: :outside, minutes: 60 })
    home.rewrite("Sink", JobDetails { title: "Sink", room: :bathroom, minutes: 10 })
    home.ann.send(home.opening())
    (ann, bo, tiles) = (home.tab_for(home.ann), home.tab_for(home.bo), css(".tile h3"))
    ann.click("By room")
    expect ann.texts(tiles) == ["Fridge", "Floor", "Bins", "Tiles", "Sink", "Oven"]
    ann.click("By length")
    expect ann.texts(tiles) == ["Sink", "Bins", "Floor", "Fridge", "Tiles", "Oven"]
    expect bo.texts(tiles) == ["Oven", "Fridge", "Floor", "Sink", "Bins", "Tiles"]

    ann.click("Pick Bins (Kitchen)")
    ann.click("Take it")
    expect home.picks() == ["Ann Bins in_person"]
    ann.reload()
    expect ann.texts(css("[aria-pressed=true]")) == ["By length"]
    ann.click("My wish list")
    expect ann.texts(css(".unranked strong")) == ["Sink", "Floor", "Fridge", "Tiles", "Oven"]
    ann.click("As listed")
    expect ann.texts(css(".unranked strong")) == ["Oven", "Fridge", "Floor", "Sink", "Tiles"]
  })
}

test "a pick is made once, whatever the network does" {
  play(() => {
    home = opened()
    tab = home.tab_for(home.ann)
    tab.click("Pick Sink (Kitchen)")
    tab.set_network(each(:lost_request(1), :lost_reply(1), :repeat(5s)))
    tab.click("Take it")
    wait(45s)
    expect home.picks() == ["Ann Sink in_person"]
    expect tab.is_visible("It's Bo's pick")
      and not tab.has_text(css("body"), "already been drafted")
  })
}

test "someone whose pick was overtaken on another device is told so" {
  play(() => {
    home = opened()
    tab = home.tab_for(home.ann)
    tab.click("Pick Sink (Kitchen)")
    home.ann.send(home.picking("Bins"))
    wait(2s)
    expect not tab.is_visible("Take it")
    expect tab.has_text(css("body"), "This page changed before you could answer")
    expect home.picks() == ["Ann Bins in_person"]
  })
}

test "a pick that arrives late doesn't take a job that has since been rewritten" {
  play(() => {
    first = opened()
    home = first.handed_to(first.bo)
    ann = home.tab_for(home.ann)
    ann.click("Pick Sink (Kitchen)")
    ann.set_network(:late_request(2s))
    ann.click("Take it")

    home.bo.send(Server.planning.back_to_planning(home.id))
    home.rewrite("Sink", kitchen_job("Drains", 600))
    home.bo.send(home.opening())
    wait(5s)
    expect home.picks() == []
    expect ann.has_text(css("body"), "The plan has just changed.")
  })
}

test "a job with a strange name isn't mistaken for a change of plan" {
  play(() => {
    home = planned()
    strange = kitchen_job("\u{feff} a\u{0}\r\n</script>\"\\\u{2028}e\u{301}😀 ", 5)
    home.ann.send(Server.planning.add_job(home.id, strange))
    tab = home.tab_for(home.ann)
    for label in ["Open the draft", "Open it", "Pick Sink (Kitchen)", "Take it"] {
      tab.click(label)
    }

    expect home.picks() == ["Ann Sink in_person"]
  })
}

test "wherever a screen, a button or a question names a job, its room comes next" {
  play(() => {
    home = with_two_floors()
    home.wish(home.ann, ["Floor"])
    tab = home.tab_for(home.ann)
    var screens: List<Text> = [tab.screen()]
    for (selector, text) in [
      ("[role=tab]", "My wish list"),
      ("button", "Open the draft"),
      ("button", "Open it"),
      ("[role=tab]", "Draft"),
      (".tile:first-child button", "Pick"),
      ("button", "Take it"),
      ("button", "Pick for Bo"),
      ("button", "Make the pick"),
      ("[role=tab]", "Replay"),
    ] {
      tab.click(css(selector, text: text))
      screens.push(tab.screen())
    }

    what_follows = screens.join("\n").split_text("Floor").list()[1..].map(it => it.first_bytes(12))
    expect what_follows.filter(it => not it.contains("Kitchen") and not it.contains("Laundry"))
      == []
    expect what_follows.size >= screens.size
  })
}
