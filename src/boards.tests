// What the screens show of a draft. The expected figures are worked out by hand.
import test_tabs { BrowserTab, css, wait }
import server/scenarios
import ../share/jobs { JobDetails }
import ./household {
  banner, drafted, gathered, kitchen_job, opened, planned, two_with, with_two_floors,
}
import ./main { play }
import ./planning

with scenarios, test_tabs

test "the organizer opens the draft, and each screen follows the turn" {
  play(() => {
    home = planned()
    (ann, bo) = (home.tab_for(home.ann), home.tab_for(home.bo))
    expect not bo.is_visible("Open the draft")
    ann.click("Open the draft")
    expect ann.has_text(css("dialog"), "The order will be Ann, Bo, and Cy.")
    ann.click("Open it")
    wait(2s)
    expect banner(bo) == [
      "Pick 1 of 6",
      "It's Ann's pick",
      "Tied with Bo and Cy on 0 min, and earlier in the order.",
    ]
    expect not bo.is_visible("Pick Oven (Kitchen)")

    ann.click("Pick Oven (Kitchen)")
    ann.click("Take it")
    wait(2s)
    expect banner(bo)
      == ["Pick 2 of 6", "It's your pick", "Tied with Cy on 0 min, and earlier in the order."]
    expect bo.is_visible("Pick Sink (Kitchen)") and not ann.is_visible("Pick Sink (Kitchen)")
  })
}

test "the organizer can go back to planning, until the first pick" {
  play(() => {
    home = opened()
    tab = home.tab_for(home.ann)
    tab.click("Manage this cleanup")
    tab.click("Go back to planning")
    expect tab.is_visible("Ready when you are")

    home.ann.send(home.opening())
    home.ann.send(home.picking("Oven"))
    wait(2s)
    tab.click("Manage this cleanup")
    expect tab.is_visible("Delete this cleanup") and not tab.is_visible("Go back to planning")
  })
}

test "a link to a tab that this stage lacks opens on the first of those that it has" {
  play(() => {
    is_finished = each(false, true)
    (home, linked) = if is_finished { (drafted(), "wishes") } else { (planned(), "replay") }
    tabs: List<Text> = if is_finished { ["Checklist", "Replay"] } else { ["Plan", "My wish list"] }
    tab = home.ann.open_tab("/cleanups/{home.id}?tab={linked}")
    expect tab.texts(css("[role=tab]")) == tabs
    expect tab.texts(css("[role=tab][aria-selected=true]")) == tabs[..1]
    expect tab.is_visible(if is_finished { "Plan the next one" } else { "What needs doing?" })
  })
}

test "the draft room shows the totals, their bars, the jobs left and the latest picks" {
  play(() => {
    home = opened()
    home.ann.send(home.picking("Fridge"))
    home.bo.send(home.picking("Sink"))
    home.cy.send(home.picking("Floor"))
    tab = home.tab_for(home.bo)
    tab.click("Pick Oven (Kitchen)")
    expect tab.is_visible("That takes you to 70 min. A pick is final.")
    tab.click("Take it")

    expect banner(tab) == ["Pick 5 of 6", "It's Cy's pick", "Fewest minutes so far, with 20."]
    expect tab.texts(css(".total")) == ["30 min", "70 min", "20 min"]
    expect tab.texts(css(".lane.current strong")) == ["Cy"]
    expect tab.is_visible("The line is an even share, 55 min.") and tab.is_visible("2 jobs left")
    expect tab.texts(css(".tile h3, .tile .length")) == ["Bins", "10 min", "Tiles", "35 min"]
    expect tab.texts(css(".latest strong"))
      == ["Oven (Kitchen)", "Floor (Kitchen)", "Sink (Kitchen)", "Fridge (Kitchen)"]

    // Bo's 70 minutes fill the bar, so 30 is 42.8% of it, and 55 is 78.5%.
    expect (tab.attribute(css(".seat-1 .block"), "style") else "").contains("42.8")
    expect (tab.attribute(css(".seat-1 .even"), "style") else "").contains("78.5")
    expect tab.count(css(".seat-2 .block")) == 2

    expect home.cy.open_tab("/").texts(css(".summary p, .summary .badge"))
      == ["6 jobs · 2 h 45 min", "Your pick"]
    expect home.ann.open_tab("/").texts(css(".summary .badge")) == ["Cy's pick"]
  })
}

test "an organizer who has the turn is offered a run only once they have a list" {
  play(() => {
    home = two_with([("Oven", 60), ("Tiles", 35)])
    home.ann.send(home.opening())
    (ann, buttons) = (home.tab_for(home.ann), css(".banner button"))
    expect ann.is_visible("The line is an even share, 48 min.")
    expect ann.is_visible("It's your pick") and ann.count(buttons) == 0

    home.wish(home.ann, ["Tiles"])
    wait(2s)
    expect ann.texts(buttons) == ["Run my wish list"]
    for label in ["Run my wish list", "Make the pick", "Replay"] { ann.click(label) }
    expect home.picks() == ["Ann Tiles wish_list"]
    expect ann.is_visible("The top usable wish on their list, which Ann ran.")
  })
}

test "the totals are above the free jobs on a phone, and beside them on a wide screen" {
  play(() => {
    home = opened()
    home.ann.send(home.picking("Fridge"))
    tab = home.tab_for(home.bo)
    (totals, jobs) = (css(".standings"), css(".free-jobs"))
    tab.resize(1280, 800)
    expect tab.bounding_box(totals).y == tab.bounding_box(jobs).y
    full_height = tab.bounding_box(totals).height

    tab.resize(390, 800)
    compact = tab.bounding_box(totals)
    expect compact.y + compact.height <= tab.bounding_box(jobs).y
    expect compact.height < full_height / 2.0
    expect tab.texts(css(".lane strong, .total")) == ["Ann", "30 min", "Bo", "0 min", "Cy", "0 min"]
  })
}

test "each person sorts the free jobs for themselves, and ties stay as listed" {
  play(() => {
    home = planned()
    home.rewrite("Oven", JobDetails { title: "Oven", room: :outside, minutes: 60 })
    home.rewrite("Sink", JobDetails { title: "Sink", room: :bathroom, minutes: 10 })
    home.ann.send(home.opening())
    (ann, bo, tiles) = (home.tab_for(home.ann), home.tab_for(home.bo), css(".tile h3"))
    ann.click("By room")
    expect ann.texts(tiles) == ["Fridge", "Floor", "Bins", "Tiles", "Sink", "Oven"]
    ann.click("By length")
    expect ann.texts(tiles) == ["Sink", "Bins", "Floor", "Fridge", "Tiles", "Oven"]
    expect bo.texts(tiles) == ["Oven", "Fridge", "Floor", "Sink", "Bins", "Tiles"]

    ann.click("Pick Bins (Kitchen)")
    ann.click("Take it")
    expect home.picks() == ["Ann Bins in_person"]
    ann.reload()
    expect ann.texts(css("[aria-pressed=true]")) == ["By length"]
    ann.click("My wish list")
    expect ann.texts(css(".unranked strong")) == ["Sink", "Floor", "Fridge", "Tiles", "Oven"]
    ann.click("As listed")
    expect ann.texts(css(".unranked strong")) == ["Oven", "Fridge", "Floor", "Sink", "Tiles"]
  })
}

test "a pick is made once, whatever the network does" {
  play(() => {
    home = opened()
    tab = home.tab_for(home.ann)
    tab.click("Pick Sink (Kitchen)")
    tab.set_network(each(:lost_request(1), :lost_reply(1), :repeat(5s)))
    tab.click("Take it")
    wait(45s)
    expect home.picks() == ["Ann Sink in_person"]
    expect tab.is_visible("It's Bo's pick")
      and not tab.has_text(css("body"), "already been drafted")
  })
}

test "someone whose pick was overtaken on another device is told so" {
  play(() => {
    home = opened()
    tab = home.tab_for(home.ann)
    tab.click("Pick Sink (Kitchen)")
    home.ann.send(home.picking("Bins"))
    wait(2s)
    expect not tab.is_visible("Take it")
    expect tab.has_text(css("body"), "This page changed before you could answer")
    expect home.picks() == ["Ann Bins in_person"]
  })
}

test "a pick that arrives late doesn't take a job that has since been rewritten" {
  play(() => {
    first = opened()
    home = first.handed_to(first.bo)
    ann = home.tab_for(home.ann)
    ann.click("Pick Sink (Kitchen)")
    ann.set_network(:late_request(2s))
    ann.click("Take it")

    home.bo.send(Server.planning.back_to_planning(home.id))
    home.rewrite("Sink", kitchen_job("Drains", 600))
    home.bo.send(home.opening())
    wait(5s)
    expect home.picks() == []
    expect ann.has_text(css("body"), "The plan has just changed.")
  })
}

test "a job with a strange name isn't mistaken for a change of plan" {
  play(() => {
    home = planned()
    strange = kitchen_job("\u{feff} a\u{0}\r\n</script>\"\\\u{2028}e\u{301}😀 ", 5)
    home.ann.send(Server.planning.add_job(home.id, strange))
    tab = home.tab_for(home.ann)
    for label in ["Open the draft", "Open it", "Pick Sink (Kitchen)", "Take it"] {
      tab.click(label)
    }

    expect home.picks() == ["Ann Sink in_person"]
  })
}

fn story(tab: BrowserTab) -> List<Text> { tab.texts(css(".story h2, .story dd")) }

test "the replay says why each turn came and how each job was chosen" {
  play(() => {
    home = drafted()
    tab = home.tab_for(home.bo)
    tab.click("Replay")
    expect tab.texts(css(".log strong")) == [
      "Fridge (Kitchen)", "Sink (Kitchen)", "Floor (Kitchen)", "Oven (Kitchen)", "Tiles (Kitchen)",
      "Bins (Kitchen)",
    ]
    expect tab.texts(css(".total")) == ["30 min", "0 min", "0 min"]
    expect tab.count(css(".block")) == 1

    tab.click("Next pick")
    expect story(tab)[1] == "Tied with Cy on 0 min, and earlier in the order."

    tab.type("Pick number", "3")
    expect story(tab) == [
      "Cy got “Floor (Kitchen)”",
      "Fewest minutes so far, with 0.",
      by_wish,
      "From 0 to 20 min.",
    ]

    tab.click(css(".log li:last-child button"))
    expect story(tab) == [
      "Ann got “Bins (Kitchen)”",
      "Fewest minutes so far, with 30.",
      "Picked in person.",
      "From 30 to 40 min.",
    ]

    tab.click("Previous pick")
    expect story(tab) == [
      "Cy got “Tiles (Kitchen)”",
      "Fewest minutes so far, with 20.",
      "The longest job within an even share, as they had no usable wish when Ann picked for them.",
      "From 20 to 55 min.",
    ]
    expect tab.texts(css(".total")) == ["30 min", "70 min", "55 min"]
  })
}

const by_wish = "The top usable wish on their list, which Ann ran."

test "the replay doesn't call a pick the top free job when the run skipped a hold" {
  play(() => {
    home = planned()
    if each(true, false) { home.wish(home.bo, ["Sink"]) }
    home.wish(home.bo, ["Tiles"])
    home.rewrite("Sink", kitchen_job("Sink", 15))
    home.ann.send(home.opening())
    home.ann.send(home.picking("Oven"))
    home.ann.send(home.running())
    tab = home.replay_tab_for(home.cy)
    tab.click("Next pick")
    expect story(tab)[0] == "Bo got “Tiles (Kitchen)”" and story(tab)[2] == by_wish
  })
}

type Skipped = nothing | drafted | removed | renamed | moved | longer

// Every draft here is the same to Cy, so the words have to be true of each, and tell none apart.
test "the replay's account of a run holds whatever wish was skipped, and why" {
  play(() => {
    (home, skipped, has_a_usable_wish) = (planned(), each(Skipped.all), each(true, false))
    home.list([("Hob", 5), ("Rug", 5), ("Mat", 5), ("Pan", 5)])
    home.wish(home.bo, match skipped {
      :nothing => []
      :drafted => ["Oven"]
      :removed => ["Pan"]
      :renamed => ["Hob"]
      :moved => ["Rug"]
      :longer => ["Mat"]
    })

    if has_a_usable_wish { home.wish(home.bo, ["Tiles"]) }
    home.remove_job("Pan")
    home.rewrite("Hob", kitchen_job("Grill", 5))
    home.rewrite("Rug", JobDetails { title: "Rug", room: :outside, minutes: 5 })
    home.rewrite("Mat", kitchen_job("Mat", 6))
    home.ann.send(home.opening())
    home.ann.send(home.picking("Oven"))
    home.ann.send(home.running())

    tab = home.replay_tab_for(home.cy)
    tab.click("Next pick")
    expect story(tab) == [
      "Bo got “Tiles (Kitchen)”",
      "Tied with Cy on 0 min, and earlier in the order.",
      if has_a_usable_wish {
        by_wish
      } else {
        "The longest job within an even share, as they had no usable wish when Ann picked for them."
      },
      "From 0 to 35 min.",
    ]
  })
}

test "the replay shows the draft as it happened, and then each trade" {
  play(() => {
    home = drafted()
    tab = home.replay_tab_for(home.cy)
    offer = home.offer(home.bo, "Ann", ["Oven"], ["Fridge", "Bins"])
    wait(5m)
    home.ann.send(home.accepting(offer))
    home.ann.send(home.accepting(home.offer(home.cy, "Ann", [], ["Oven"])))
    home.bo.send(home.accepting(home.offer(home.cy, "Bo", ["Floor"], [])))
    wait(2s)
    expect tab.texts(css(".log strong"))[5..]
      == ["Bins (Kitchen)", "Bo traded with Ann", "Cy traded with Ann", "Cy traded with Bo"]
    expect tab.texts(css(".log small"))[6..7] == ["Oven (Kitchen) for 2 jobs"]

    tab.type("Step number", "4")
    expect story(tab) == [
      "Bo got “Oven (Kitchen)”",
      "Fewest minutes so far, with 10.",
      "Picked in person.",
      "From 10 to 70 min.",
    ]
    tab.type("Step number", "6")
    expect tab.texts(css(".total")) == ["40 min", "70 min", "55 min"]

    // The bars are scaled to Cy's 115 minutes after the second trade, of which 30 is 26%.
    expect (tab.attribute(css(".seat-1 .block:first-child"), "style") else "").contains("26.0")

    tab.click("Next step")
    expect tab.texts(css(".story .eyebrow"))[0].starts_with("Trade 1 of 3 · Mar 1, 2027, 9:05")
    expect story(tab) == [
      "Bo traded with Ann",
      "Bo gave Oven (Kitchen).",
      "Ann gave Fridge (Kitchen) and Bins (Kitchen).",
      "Bo from 70 to 50 min, and Ann from 40 to 60 min.",
    ]
    expect tab.texts(css(".total")) == ["60 min", "50 min", "55 min"]
    expect tab.texts(css(".lane.current strong")) == ["Ann", "Bo"]

    tab.click("Next step")
    expect story(tab)[1..] == [
      "Cy gave nothing.",
      "Ann gave Oven (Kitchen).",
      "Cy from 55 to 115 min, and Ann from 60 to 0 min.",
    ]
    tab.click(css(".log li:last-child button"))
    expect tab.texts(css(".total")) == ["0 min", "70 min", "95 min"]
      and tab.is_disabled("Next step")
  })
}

test "runs without a list take the longest job that fits, up to exactly an even share" {
  play(() => {
    home = two_with([("Garage", 60), ("Oven", 40), ("Floor", 30), ("Sink", 20), ("Bins", 10)])
    home.ann.send(home.opening())
    home.ann.send(home.picking("Garage"))
    for _ in 0..2 { home.ann.send(home.running()) }
    home.ann.send(home.picking("Sink"))
    home.ann.send(home.running())

    tab = home.replay_tab_for(home.bo)
    for (number, title, from, to) in [
      (2, "Oven", 0, 40), (3, "Floor", 40, 70), (5, "Bins", 70, 80),
    ] {
      tab.type("Pick number", "{number}")
      expect story(tab) == [
        "Bo got “{title} (Kitchen)”",
        "Fewest minutes so far, with {from}.",
        "The longest job within an even share, as they had no usable wish when Ann picked for them.",
        "From {from} to {to} min.",
      ]
    }
  })
}

test "a run takes the shortest job only if none is within an even share, and the replay says so" {
  play(() => {
    (home, has_shed) = (gathered(), each(false, true))
    home.list([("Bins", 10), ("Garage", 90), ("Attic", 80)])
    if has_shed { home.list([("Shed", 80)]) }
    home.ann.send(home.opening())
    home.ann.send(home.picking("Bins"))
    home.ann.send(home.running())

    tab = home.replay_tab_for(home.cy)
    tab.click("Next pick")
    expect story(tab)[0] == "Bo got “Attic (Kitchen)”"
    (how, line) = (story(tab)[2], tab.texts(css(".log small"))[1])
    if has_shed {
      expect how.starts_with("The longest job within an even share,")
      expect line == "Bo · 80 min · longest job within an even share"
    } else {
      expect how
        == "The shortest job left, as they had no usable wish when Ann picked for them, and every free job would have put them over an even share."
      expect line == "Bo · 80 min · shortest job left"
    }
  })
}

test "the replay plays, pauses, stops at the end and starts over" {
  play(() => {
    home = drafted()
    tab = home.replay_tab_for(home.cy)
    tab.click("Play")
    wait(3s)
    tab.click("Pause")
    wait(10s)
    expect tab.is_visible("Bo got “Sink (Kitchen)”")
    tab.click("Play")
    wait(20s)
    expect tab.is_visible("Ann got “Bins (Kitchen)”") and tab.is_disabled("Next pick")
    tab.click("Play")
    expect tab.is_visible("Ann got “Fridge (Kitchen)”")
  })
}

test "the replay tells apart two jobs that have one name" {
  play(() => {
    home = with_two_floors()
    home.ann.send(home.opening())
    home.run_to_the_end()
    tab = home.replay_tab_for(home.cy)
    expect tab.texts(css(".log strong")) == ["Floor (Kitchen)", "Floor (Laundry)"]
  })
}

test "wherever a screen, a button or a question names a job, its room comes next" {
  play(() => {
    home = with_two_floors()
    home.wish(home.ann, ["Floor"])
    tab = home.tab_for(home.ann)
    var screens: List<Text> = [tab.screen()]
    for (selector, text) in [
      ("[role=tab]", "My wish list"),
      ("button", "Open the draft"),
      ("button", "Open it"),
      ("[role=tab]", "Draft"),
      (".tile:first-child button", "Pick"),
      ("button", "Take it"),
      ("button", "Pick for Bo"),
      ("button", "Make the pick"),
      ("[role=tab]", "Replay"),
    ] {
      tab.click(css(selector, text: text))
      screens.push(tab.screen())
    }

    what_follows = screens.join("\n").split_text("Floor").list()[1..].map(it => it.first_bytes(12))
    expect what_follows.filter(it => not it.contains("Kitchen") and not it.contains("Laundry"))
      == []
    expect what_follows.size >= screens.size
  })
}
