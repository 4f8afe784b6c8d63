import calls { ExportCall }
import test_tabs { BrowserTab, css, wait }
import server/scenarios { TestClient, kill, start }
import server/two_worlds
import ./account { joined }
import ./boards
import ./cleanups
import ./draft { job_of }
import ./household { Household, kitchen_job, opened, race, refusal }
import ./housemates
import ./main { play }
import ./wishes

with scenarios

// A finished draft. Bo's list was Tiles, Oven, Sink, Cy's was Fridge, Floor, and Ann had none.
fn last_time() -> Household {
  home = opened()
  home.wish(home.bo, ["Tiles", "Oven", "Sink"])
  home.wish(home.cy, ["Fridge", "Floor"])
  pick_in_person(home)
  home
}

fn pick_in_person(home: Household) {
  for (person, title) in [
    (home.ann, "Fridge"), (home.bo, "Sink"), (home.cy, "Floor"),
    (home.bo, "Oven"), (home.cy, "Tiles"), (home.ann, "Bins"),
  ] {
    person.send(home.picking(title))
  }
}

fn planned_by_bo() -> Household {
  first = last_time()
  first.next_planned_by(first.bo)
}

fn bringing_back(home: Household) -> ExportCall<()> { Server.last_time.bring_back(home.id) }

fn is_offered_to(home: Household, person: TestClient) -> Bool {
  person.send(Server.last_time.is_offered(home.id))
}

// The person brings back last time's list, and this returns what's then on theirs.
fn after_bringing_back(home: Household, person: TestClient) -> List<Text> {
  expect is_offered_to(home, person)
  person.send(bringing_back(home))
  home.wishes_of(person)
}

fn cannot_bring_back(home: Household, person: TestClient) -> Bool {
  before = home.wishes_of(person)
  not is_offered_to(home, person)
    and refusal(person, bringing_back(home)) == too_late
    and home.wishes_of(person) == before
}

const too_late = "Last time's list can't come back now. Look at the list again."

fn take_off(home: Household, person: TestClient, titles: [Str]) {
  for title in titles {
    person.send(Server.wishes.rank(home.id, home.job(title).id, :off))
  }
}

fn who_has_a_list(home: Household) -> List<Text> {
  home.board().housemates.filter(it => it.has_wish_list).map(it => it.name)
}

// ## Bringing it back

test "each gets last time's list back, drafted jobs included, and runs go by it" {
  play(() => {
    next = planned_by_bo()
    expect next.names() == ["Bo", "Cy", "Ann"] and who_has_a_list(next) == []
    expect after_bringing_back(next, next.bo) == ["Tiles", "Oven", "Sink"]
    expect after_bringing_back(next, next.cy) == ["Fridge", "Floor"]
    expect cannot_bring_back(next, next.ann)
    expect who_has_a_list(next) == ["Bo", "Cy"]

    next.bo.send(next.opening())
    for _ in 0..3 { next.bo.send(next.running()) }
    expect next.picks()
      == ["Bo Tiles wish_list", "Cy Fridge wish_list", "Ann Floor longest_within_share"]
  })
}

test "a list comes back during the draft, but not once it has finished" {
  play(() => {
    next = planned_by_bo()
    next.bo.send(next.opening())
    next.bo.send(next.picking("Fridge"))
    expect after_bringing_back(next, next.cy) == ["Fridge", "Floor"]
    next.bo.send(next.running())
    expect next.picks()[1] == "Cy Floor wish_list"

    next.run_to_the_end()
    expect cannot_bring_back(next, next.bo)
    expect who_has_a_list(next) == ["Cy"]
  })
}

test "a list comes back even if all of its jobs have been removed, so it can't be sounded out" {
  play(() => {
    next = planned_by_bo()
    for title in ["Fridge", "Floor"] { next.remove_job(title) }
    next.list([("Fridge", 30)])
    expect after_bringing_back(next, next.cy) == [] and who_has_a_list(next) == ["Cy"]
    expect not is_offered_to(next, next.cy)
  })
}

test "last time's list doesn't overwrite one that has been changed" {
  play(() => {
    next = planned_by_bo()
    _ = after_bringing_back(next, next.cy)
    next.cy.send(Server.wishes.rank(next.id, next.job("Fridge").id, :last))
    next.wish(next.bo, ["Bins"])
    expect not is_offered_to(next, next.cy)
    next.cy.send(bringing_back(next))
    expect next.wishes_of(next.cy) == ["Floor", "Fridge"]
    expect after_bringing_back(next, next.bo) == ["Bins", "Tiles", "Oven", "Sink"]
  })
}

test "only the cleanup that this one was planned from counts" {
  play(() => {
    next = planned_by_bo()
    _ = after_bringing_back(next, next.cy)
    take_off(next, next.cy, ["Fridge"])
    next.wish(next.cy, ["Bins"])
    next.bo.send(next.opening())
    next.run_to_the_end()

    // Bo never asked for his list in the second.
    third = next.next_planned_by(next.ann)
    expect after_bringing_back(third, third.cy) == ["Floor", "Bins"]
      and cannot_bring_back(third, third.bo)

    fresh_id = next.cy.send(Server.cleanups.start(next.board().heading))
    expect refusal(next.cy, Server.last_time.bring_back(fresh_id)) == too_late
    expect not next.cy.send(Server.boards.one(fresh_id)).me().has_wish_list
  })
}

test "a list that has come back outlasts the earlier cleanup, and a newcomer has none" {
  play(() => {
    first = last_time()
    (next, di) = (first.next_planned_by(first.bo), joined("Di"))
    _ = after_bringing_back(next, next.cy)
    is_deleted = each(true, false)
    if is_deleted { first.ann.send(Server.cleanups.delete(first.id)) }
    _ = di.send(Server.housemates.join(next.code()))
    expect next.wishes_of(next.cy) == ["Fridge", "Floor"] and cannot_bring_back(next, di)
    expect if is_deleted {
      cannot_bring_back(next, next.bo)
    } else {
      after_bringing_back(next, next.bo).size == 3
    }
  })
}

test "a job that was saved twice comes back once, in its higher place" {
  (oven, sink) = (Wish(job_of("oven", 60)), Wish(job_of("sink", 10)))
  expect each_job_once([oven, sink, Wish(job_of("oven", 5))]) == [oven, sink]
}

// ## Lists that are changed or emptied

test "a list stays changed or emptied through a restart, and the old one is untouched" {
  play(() => {
    first = last_time()
    before = first.board()
    next = first.next_planned_by(first.bo)
    _ = after_bringing_back(next, next.cy)
    next.cy.send(Server.wishes.rank(next.id, next.job("Floor").id, :before(next.job("Fridge").id)))
    kill()
    start([])
    expect next.wishes_of(next.cy) == ["Floor", "Fridge"]

    take_off(next, next.cy, ["Floor", "Fridge"])
    kill()
    start([])
    expect next.wishes_of(next.cy) == [] and who_has_a_list(next) == []

    another = first.next_planned_by(first.ann)
    expect after_bringing_back(another, another.cy) == ["Fridge", "Floor"]
    next.bo.send(Server.cleanups.delete(next.id))
    expect first.board() == before and first.wishes_of(first.cy) == ["Fridge", "Floor"]
  })
}

test "a list that has been emptied is refilled only by asking, each time" {
  play(() => {
    next = planned_by_bo()
    next.wish(next.cy, ["Bins"])
    take_off(next, next.cy, ["Bins"])
    for _ in 0..2 {
      expect next.wishes_of(next.cy) == []
        and after_bringing_back(next, next.cy) == ["Fridge", "Floor"]
      take_off(next, next.cy, ["Fridge", "Floor"])
    }
  })
}

test "someone who leaves and joins again has to ask for last time's list again" {
  play(() => {
    (next, is_emptied) = (planned_by_bo(), each(true, false))
    _ = after_bringing_back(next, next.cy)
    take_off(next, next.cy, ["Fridge"])
    if is_emptied { take_off(next, next.cy, ["Floor"]) }
    next.cy.send(Server.housemates.leave(next.id))
    _ = next.cy.send(Server.housemates.join(next.code()))
    expect next.wishes_of(next.cy) == []
      and after_bringing_back(next, next.cy) == ["Fridge", "Floor"]
  })
}

test "a list that comes back on two devices at once doesn't undo a change that's made meanwhile" {
  play(() => {
    next = planned_by_bo()
    (bins, bringing) = (next.job("Bins"), bringing_back(next))
    replies = race(
      3,
      i => next.cy.post_call(if i == 0 { Server.wishes.wish(next.id, bins) } else { bringing }),
    )
    expect replies.all(reply => reply.status() == 200)
    expect next.wishes_of(next.cy).join(" ") is "Bins Fridge Floor" | "Fridge Floor Bins"
  })
}

test "a list comes back whole or not at all if the earlier cleanup is deleted just then" {
  play(() => {
    first = last_time()
    next = first.next_planned_by(first.bo)
    replies = race(2, i => match i {
      0 => first.ann.post_call(Server.cleanups.delete(first.id))
      else => next.cy.post_call(bringing_back(next))
    })

    expect replies[0].status() == 200
    outcome = (replies[1].status(), next.wishes_of(next.cy).join(" "), who_has_a_list(next))
    expect outcome is (200, "Fridge Floor", ["Cy"]) | (400, "", [])
  })
}

// ## Privacy

// Bo's old list is Sink in both worlds, and then Tiles in just one. Ann removes Sink, so in the
// other his list comes back with nothing on it.
test "not even the organizer can tell what's on a list that has come back" {
  set_time_limit(10m)
  two_worlds.run(play, worlds => {
    first = opened()
    first.wish(first.bo, ["Sink"])
    (sink, tiles) = (first.job("Sink"), first.job("Tiles"))
    _ = worlds.secretly_either(
      owner: first.bo,
      outsiders: [first.ann],
      () => first.bo.post_call(Server.wishes.wish(first.id, sink)),
      () => first.bo.post_call(Server.wishes.wish(first.id, tiles)),
    )

    pick_in_person(first)
    next = first.next_planned_by(first.ann)
    next.remove_job("Sink")
    next.bo.send(bringing_back(next))
    expect refusal(next.ann, bringing_back(next)) == too_late
    expect who_has_a_list(next) == ["Bo"]

    // These need arguments that agree, which two_worlds can't make up. The run is of Ann's turn.
    next.rewrite("Tiles", kitchen_job("Tiles", 40))
    next.ann.send(Server.housemates.set_order(next.id, next.board().order().reversed()))
    under_bo = next.handed_to(next.bo)
    next.ann.send(Server.housemates.leave(next.id))
    _ = next.ann.send(Server.housemates.join(under_bo.code()))
    next.bo.send(Server.housemates.set_order(next.id, first.board().order()))
    next.bo.send(Server.housemates.make_organizer(next.id, next.id_of("Ann")))
    next.ann.send(next.opening())
    next.ann.send(next.running())
    first.ann.send(first.offering("Bo", ["Bins"], []))
  })
}

// ## Through the page

const bring_back_button = "Bring back last time's list"

fn ranking(tab: BrowserTab) -> List<Text> {
  tab.texts(css(".ranked strong, .hold .badge, .hold small"))
}

test "the button brings last time's list back, with no wish on hold" with test_tabs {
  play(() => {
    next = planned_by_bo()
    bo = next.wish_tab_for(next.bo)
    expect bo.has_text(css(".bring-back"), "You organize this cleanup, and can run your list.")
    bo.click(bring_back_button)
    expect ranking(bo) == ["Tiles", "Oven", "Sink"]
    expect bo.texts(css(".unranked strong")) == ["Fridge", "Floor", "Bins"]

    next.bo.send(next.opening())
    next.bo.send(next.picking("Fridge"))
    cy = next.wish_tab_for(next.cy)
    cy.click(bring_back_button)
    expect ranking(cy) == ["Floor"]
    ann = next.wish_tab_for(next.ann)
    expect ranking(ann) == [] and not ann.is_visible(bring_back_button)
    expect who_has_a_list(next) == ["Bo", "Cy"]
  })
}

test "a removed job drops out, a new one isn't added, and a longer one is on hold until it's kept"
    with test_tabs {
  play(() => {
    (next, is_longer) = (planned_by_bo(), each(true, false))
    next.remove_job("Fridge")
    next.list([("Windows", 25)])
    next.rewrite("Floor", kitchen_job("Floor", if is_longer { 40 } else { 15 }))
    cy = next.wish_tab_for(next.cy)
    cy.click(bring_back_button)
    if is_longer {
      expect ranking(cy) == ["Floor", "On hold", "It was Floor (Kitchen), at 20 min."]
      cy.click("Keep Floor (Kitchen)")
    }

    cy.reload()
    expect ranking(cy) == ["Floor"]
  })
}

test "the button is offered again once a wish is taken off, and two presses add it once"
    with test_tabs {
  play(() => {
    next = planned_by_bo()
    cy = next.wish_tab_for(next.cy)
    cy.click(bring_back_button)
    expect ranking(cy) == ["Fridge", "Floor"] and not cy.is_visible(bring_back_button)
    cy.click("Take Fridge (Kitchen) off")
    cy.reload()
    expect ranking(cy) == ["Floor"]

    cy.set_network(:late_request(2s))
    cy.click(bring_back_button)
    expect after_bringing_back(next, next.cy) == ["Floor", "Fridge"]
    wait(10s)
    expect ranking(cy) == ["Floor", "Fridge"] and not cy.has_text(css("body"), too_late)
  })
}

test "the button is offered for a job that has been drafted, which comes back unseen"
    with test_tabs {
  play(() => {
    next = planned_by_bo()
    next.wish(next.cy, ["Floor"])
    next.bo.send(next.opening())
    next.bo.send(next.picking("Fridge"))
    cy = next.wish_tab_for(next.cy)
    cy.click(bring_back_button)
    expect ranking(cy) == ["Floor"] and not cy.is_visible(bring_back_button)
    expect next.wishes_of(next.cy) == ["Floor", "Fridge"]
  })
}

test "a wish that's already there keeps its place, and goes by the job as it was seen this time"
    with test_tabs {
  play(() => {
    next = planned_by_bo()
    next.rewrite("Fridge", kitchen_job("Fridge", 45))
    next.rewrite("Floor", kitchen_job("Floor", 40))
    cy = next.wish_tab_for(next.cy)
    for label in ["Wish for Bins (Kitchen)", "Wish for Floor (Kitchen)", bring_back_button] {
      cy.click(label)
    }

    expect ranking(cy)
      == ["Bins", "Floor", "Fridge", "On hold", "It was Fridge (Kitchen), at 30 min."]
  })
}

test "an emptied list is still empty after a reload, until its owner asks" with test_tabs {
  play(() => {
    next = planned_by_bo()
    cy = next.wish_tab_for(next.cy)
    cy.click(bring_back_button)
    expect not cy.is_visible(bring_back_button)
    for title in ["Fridge", "Floor"] { cy.click("Take {title} (Kitchen) off") }
    cy.reload()
    wait(2s)
    expect ranking(cy) == [] and who_has_a_list(next) == []
    cy.click(bring_back_button)
    expect ranking(cy) == ["Fridge", "Floor"]
  })
}

test "a wish that's made while the list is on its way goes at its end" with test_tabs {
  play(() => {
    next = planned_by_bo()
    cy = next.wish_tab_for(next.cy)
    cy.set_network(:late_request(2s))
    cy.click(bring_back_button)
    expect cy.is_visible("Bringing back last time's list…")
    cy.set_network(:ok)
    cy.click("Wish for Bins (Kitchen)")
    wait(10s)
    expect ranking(cy) == ["Fridge", "Floor", "Bins"]
  })
}

test "a list that couldn't come back in an outage can be asked for again" with test_tabs {
  play(() => {
    next = planned_by_bo()
    cy = next.wish_tab_for(next.cy)
    cy.set_network(:offline)
    cy.click(bring_back_button)
    wait(1m)
    cy.set_network(:ok)
    wait(1m)
    cy.click(bring_back_button)
    expect ranking(cy) == ["Fridge", "Floor"]
  })
}

test "a wish that's made in an outage doesn't shut last time's list out" with test_tabs {
  play(() => {
    (next, seconds) = (planned_by_bo(), each(2, 20))
    cy = next.tab_for(next.cy)
    cy.set_network(:offline)
    for label in ["My wish list", bring_back_button] { cy.click(label) }
    wait(1s * seconds)
    cy.click("Wish for Bins (Kitchen)")
    wait(15s)
    cy.set_network(:ok)
    wait(1m)

    // The page gives up on a call after 30 seconds.
    if seconds == 2 {
      expect ranking(cy) == ["Fridge", "Floor", "Bins"]
    } else {
      expect ranking(cy) == ["Bins"]
      cy.click(bring_back_button)
      expect ranking(cy) == ["Bins", "Fridge", "Floor"]
    }

    expect not cy.is_visible(bring_back_button)
  })
}

// ## A list that hasn't been asked for

// Cy plans a spare cleanup without Ann, goes first, and lists a job that outlasts all the others.
fn planned_to_sound_out(first: Household) -> Household {
  ann_id = first.id_of("Ann")
  spare = first.next_planned_by(first.cy)
  order = spare.board().order().filter(id => id != ann_id).reversed()
  spare.cy.send(Server.housemates.remove(spare.id, ann_id))
  spare.cy.send(Server.housemates.set_order(spare.id, order))
  spare.list([("Attic", 600)])
  spare
}

// Cy takes Attic and runs all of Bo's turns.
fn sound_out(spare: Household) -> List<Text> {
  spare.cy.send(spare.opening())
  spare.cy.send(spare.picking("Attic"))
  spare.run_to_the_end()
  spare.picks()[1..].list()
}

fn runs_without_a_list() -> List<Text> {
  ["Oven", "Tiles", "Fridge", "Floor", "Sink", "Bins"].map(it => "Bo {it} longest_within_share")
}

test "opening a link to the wish list tab shows its sender nothing of last time's list"
    with test_tabs {
  play(() => {
    spare = planned_to_sound_out(last_time())
    bo = spare.bo.open_tab("/cleanups/{spare.id}?tab=wishes")
    bo.reload()
    wait(1m)
    (listed, notice) = (who_has_a_list(spare), bo.texts(css(".bring-back p, .bring-back button")))
    expect sound_out(spare) == runs_without_a_list()
    expect listed == []
    expect notice == [
      "Cy organizes this cleanup, and can run your list. Everyone sees what a run takes.",
      bring_back_button,
    ]
  })
}

test "a page from an earlier release can't bring a list back unasked" {
  play(() => {
    next = planned_by_bo()
    body = "\{\"id\":\"{next.id}\",\"is_asked\":false}"
    expect next.cy.post("/_calls/last_time/bring_back", body).status() == 400
    expect who_has_a_list(next) == []
  })
}

type Doing = looking | wishing_and_emptying | reconnecting | rejoining | organizing | drafting

test "whatever else its owner does in the new cleanup, a list stays behind" with test_tabs {
  set_time_limit(3m)
  play(() => {
    next = planned_by_bo()
    (doing, is_by_link) = (each(Doing.all), each(true, false))
    cy = next.cy.open_tab(if is_by_link { "/cleanups/{next.id}?tab=wishes" } else { "/" })
    if not is_by_link { cy.click(css(".summary[href$='{next.id}']")) }
    cy.click("My wish list")
    match doing {
      :looking => for label in ["By length", "Plan", "My wish list"] { cy.click(label) }
      :wishing_and_emptying => for label in ["Wish for Bins (Kitchen)", "Take Bins (Kitchen) off"] {
        cy.click(label)
      }
      :reconnecting => {
        cy.set_network(:offline)
        wait(1m)
        cy.set_network(:ok)
      }
      :rejoining => {
        next.cy.send(Server.housemates.leave(next.id))
        _ = next.cy.send(Server.housemates.join(next.code()))
      }
      :organizing => next.bo.send(Server.housemates.make_organizer(next.id, next.id_of("Cy")))
      :drafting => {
        next.bo.send(next.opening())
        next.bo.send(next.picking("Oven"))
      }
    }

    wait(1m)
    cy.reload()
    wait(5s)
    expect next.wishes_of(next.cy) == [] and who_has_a_list(next) == []
    cy.click(bring_back_button)
    expect next.wishes_of(next.cy) == ["Fridge", "Floor"]
  })
}
