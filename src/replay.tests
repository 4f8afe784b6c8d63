// What the replay shows of a draft and its trades. The expected figures are worked out by hand.
import test_tabs { BrowserTab, css, wait }
import server/scenarios
import ../share/jobs { JobDetails }
import ./household { drafted, gathered, kitchen_job, planned, two_with, with_two_floors }
import ./main { play }

with scenarios, test_tabs

fn story(tab: BrowserTab) -> List<Text> { tab.texts(css(".story h2, .story dd")) }

test "the replay says why each turn came and how each job was chosen" {
  play(() => {
    home = drafted()
    tab = home.tab_for(home.bo)
    tab.click("Replay")
    expect tab.texts(css(".log strong")) == [
      "Fridge (Kitchen)", "Sink (Kitchen)", "Floor (Kitchen)", "Oven (Kitchen)", "Tiles (Kitchen)",
      "Bins (Kitchen)",
    ]
    expect tab.texts(css(".total")) == ["30 min", "0 min", "0 min"]
    expect tab.count(css(".block")) == 1

    tab.click("Next pick")
    expect story(tab)[1] == "Tied with Cy on 0 min, and earlier in the order."

    tab.type("Pick number", "3")
    expect story(tab) == [
      "Cy got “Floor (Kitchen)”",
      "Fewest minutes so far, with 0.",
      by_wish,
      "From 0 to 20 min.",
    ]

    tab.click(css(".log li:last-child button"))
    expect story(tab) == [
      "Ann got “Bins (Kitchen)”",
      "Fewest minutes so far, with 30.",
      "Picked in person.",
      "From 30 to 40 min.",
    ]

    tab.click("Previous pick")
    expect story(tab) == [
      "Cy got “Tiles (Kitchen)”",
      "Fewest minutes so far, with 20.",
      "The longest job within an even share, as they had no usable wish when Ann picked for them.",
      "From 20 to 55 min.",
    ]
    expect tab.texts(css(".total")) == ["30 min", "70 min", "55 min"]
  })
}

const by_wish = "The top usable wish on their list, which Ann ran."

test "the replay doesn't call a pick the top free job when the run skipped a hold" {
  play(() => {
    home = planned()
    if each(true, false) { home.wish(home.bo, ["Sink"]) }
    home.wish(home.bo, ["Tiles"])
    home.rewrite("Sink", kitchen_job("Sink", 15))
    home.ann.send(home.opening())
    home.ann.send(home.picking("Oven"))
    home.ann.send(home.running())
    tab = home.replay_tab_for(home.cy)
    tab.click("Next pick")
    expect story(tab)[0] == "Bo got “Tiles (Kitchen)”" and story(tab)[2] == by_wish
  })
}

type Skipped = nothing | drafted | removed | renamed | moved | longer

// Every draft here is the same to Cy, so the words have to be true of each, and tell none apart.
test "the replay's account of a run holds whatever wish was skipped, and why" {
  play(() => {
    (home, skipped, has_a_usable_wish) = (planned(), each(Skipped.all), each(true, false))
    home.list([("Hob", 5), ("Rug", 5), ("Mat", 5), ("Pan", 5)])
    home.wish(home.bo, match skipped {
      :nothing => []
      :drafted => ["Oven"]
      :removed => ["Pan"]
      :renamed => ["Hob"]
      :moved => ["Rug"]
      :longer => ["Mat"]
    })

    if has_a_usable_wish { home.wish(home.bo, ["Tiles"]) }
    home.remove_job("Pan")
    home.rewrite("Hob", kitchen_job("Grill", 5))
    home.rewrite("Rug", JobDetails { title: "Rug", room: :outside, minutes: 5 })
    home.rewrite("Mat", kitchen_job("Mat", 6))
    home.ann.send(home.opening())
    home.ann.send(home.picking("Oven"))
    home.ann.send(home.running())

    tab = home.replay_tab_for(home.cy)
    tab.click("Next pick")
    expect story(tab) == [
      "Bo got “Tiles (Kitchen)”",
      "Tied with Cy on 0 min, and earlier in the order.",
      if has_a_usable_wish {
        by_wish
      } else {
        "The longest job within an even share, as they had no usable wish when Ann picked for them."
      },
      "From 0 to 35 min.",
    ]
  })
}

test "the replay shows the draft as it happened, and then each trade" {
  play(() => {
    home = drafted()
    tab = home.replay_tab_for(home.cy)
    offer = home.offer(home.bo, "Ann", ["Oven"], ["Fridge", "Bins"])
    wait(5m)
    home.ann.send(home.accepting(offer))
    home.ann.send(home.accepting(home.offer(home.cy, "Ann", [], ["Oven"])))
    home.bo.send(home.accepting(home.offer(home.cy, "Bo", ["Floor"], [])))
    wait(2s)
    expect tab.texts(css(".log strong"))[5..]
      == ["Bins (Kitchen)", "Bo traded with Ann", "Cy traded with Ann", "Cy traded with Bo"]
    expect tab.texts(css(".log small"))[6..7] == ["Oven (Kitchen) for 2 jobs"]

    tab.type("Step number", "4")
    expect story(tab) == [
      "Bo got “Oven (Kitchen)”",
      "Fewest minutes so far, with 10.",
      "Picked in person.",
      "From 10 to 70 min.",
    ]
    tab.type("Step number", "6")
    expect tab.texts(css(".total")) == ["40 min", "70 min", "55 min"]

    // The bars are scaled to Cy's 115 minutes after the second trade, of which 30 is 26%.
    expect (tab.attribute(css(".seat-1 .block:first-child"), "style") else "").contains("26.0")

    tab.click("Next step")
    expect tab.texts(css(".story .eyebrow"))[0].starts_with("Trade 1 of 3 · Mar 1, 2027, 9:05")
    expect story(tab) == [
      "Bo traded with Ann",
      "Bo gave Oven (Kitchen).",
      "Ann gave Fridge (Kitchen) and Bins (Kitchen).",
      "Bo from 70 to 50 min, and Ann from 40 to 60 min.",
    ]
    expect tab.texts(css(".total")) == ["60 min", "50 min", "55 min"]
    expect tab.texts(css(".lane.current strong")) == ["Ann", "Bo"]

    tab.click("Next step")
    expect story(tab)[1..] == [
      "Cy gave nothing.",
      "Ann gave Oven (Kitchen).",
      "Cy from 55 to 115 min, and Ann from 60 to 0 min.",
    ]
    tab.click(css(".log li:last-child button"))
    expect tab.texts(css(".total")) == ["0 min", "70 min", "95 min"]
      and tab.is_disabled("Next step")
  })
}

test "runs without a list take the longest job that fits, up to exactly an even share" {
  play(() => {
    home = two_with([("Garage", 60), ("Oven", 40), ("Floor", 30), ("Sink", 20), ("Bins", 10)])
    home.ann.send(home.opening())
    home.ann.send(home.picking("Garage"))
    for _ in 0..2 { home.ann.send(home.running()) }
    home.ann.send(home.picking("Sink"))
    home.ann.send(home.running())

    tab = home.replay_tab_for(home.bo)
    for (number, title, from, to) in [
      (2, "Oven", 0, 40), (3, "Floor", 40, 70), (5, "Bins", 70, 80),
    ] {
      tab.type("Pick number", "{number}")
      expect story(tab) == [
        "Bo got “{title} (Kitchen)”",
        "Fewest minutes so far, with {from}.",
        "The longest job within an even share, as they had no usable wish when Ann picked for them.",
        "From {from} to {to} min.",
      ]
    }
  })
}

test "a run takes the shortest job only if none is within an even share, and the replay says so" {
  play(() => {
    (home, has_shed) = (gathered(), each(false, true))
    home.list([("Bins", 10), ("Garage", 90), ("Attic", 80)])
    if has_shed { home.list([("Shed", 80)]) }
    home.ann.send(home.opening())
    home.ann.send(home.picking("Bins"))
    home.ann.send(home.running())

    tab = home.replay_tab_for(home.cy)
    tab.click("Next pick")
    expect story(tab)[0] == "Bo got “Attic (Kitchen)”"
    (how, line) = (story(tab)[2], tab.texts(css(".log small"))[1])
    if has_shed {
      expect how.starts_with("The longest job within an even share,")
      expect line == "Bo · 80 min · longest job within an even share"
    } else {
      expect how
        == "The shortest job left, as they had no usable wish when Ann picked for them, and every free job would have put them over an even share."
      expect line == "Bo · 80 min · shortest job left"
    }
  })
}

test "the replay plays, pauses, stops at the end and starts over" {
  play(() => {
    home = drafted()
    tab = home.replay_tab_for(home.cy)
    tab.click("Play")
    wait(3s)
    tab.click("Pause")
    wait(10s)
    expect tab.is_visible("Bo got “Sink (Kitchen)”")
    tab.click("Play")
    wait(20s)
    expect tab.is_visible("Ann got “Bins (Kitchen)”") and tab.is_disabled("Next pick")
    tab.click("Play")
    expect tab.is_visible("Ann got “Fridge (Kitchen)”")
  })
}

test "the replay tells apart two jobs that have one name" {
  play(() => {
    home = with_two_floors()
    home.ann.send(home.opening())
    home.run_to_the_end()
    tab = home.replay_tab_for(home.cy)
    expect tab.texts(css(".log strong")) == ["Floor (Kitchen)", "Floor (Laundry)"]
  })
}
