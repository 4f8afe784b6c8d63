// Most scenes here start from `drafted`, where Ann has Fridge and Bins, Bo has Sink and Oven, and
// Cy has Floor and Tiles.
import test_tabs { BrowserTab, css, wait }
import server/scenarios { kill, start }
import server/two_worlds
import ./account { joined }
import ./cleanups
import ./household { drafted, opened, race, refusal, two_with }
import ./main { play }
import ./boards

with scenarios

const as_drafted: List<Text> = ["Fridge and Bins", "Sink and Oven", "Floor and Tiles"]
const ended = "That offer is no longer open, so nothing has changed."
const not_recipient = "Only the housemate who was offered a trade can answer it."
const not_sender = "Only the housemate who made an offer can take it back."

test "an offer that couldn't be a trade is refused in plain words" {
  play(() => {
    home = drafted()
    (bo, cy, terms) = (home.bo, home.id_of("Cy"), home.terms(["Sink"], []))
    expect refusal(bo, home.offering("Bo", ["Sink"], [])) == "You can't trade with yourself."
    expect refusal(bo, home.offering("Cy", [], [])) == "Choose at least one job to trade."
    expect refusal(bo, home.offering("Cy", ["Fridge"], []))
      == "Fridge (Kitchen) isn't on Bo's checklist."
    expect refusal(bo, home.offering("Cy", ["Sink"], ["Bins"]))
      == "Bins (Kitchen) isn't on Cy's checklist."
    expect refusal(bo, home.offering("Cy", ["Sink", "Oven", "Sink"], []))
      == "A job can be in an offer only once."
    for number in [Int.min_value(), 0, 7, Int.max_value()] {
      expect refusal(bo, Server.offers.make(home.id, cy, Terms { gives: [number], takes: [] }))
        == "That job isn't on the checklist."
    }

    di = joined("Di")
    elsewhere = di.send(Server.cleanups.start(home.board().heading))
    for stranger_id in [di.send(Server.boards.one(elsewhere)).order()[0], "nobody"] {
      expect refusal(bo, Server.offers.make(home.id, stranger_id, terms))
        == "You can only trade with a housemate in this cleanup."
    }

    bo.send(home.ticking("Sink"))
    expect refusal(bo, home.offering("Cy", ["Sink"], []))
      == "Sink (Kitchen) has been ticked off, so it can't be traded."
    expect home.offers_of(bo) == []
  })
}

test "nothing can be offered before the last pick" {
  play(() => {
    home = opened()
    offering = Server.offers.make(home.id, home.id_of("Cy"), Terms { gives: [2], takes: [] })
    for _ in 0..6 {
      expect refusal(home.bo, offering) == "Jobs can be traded once the draft has finished."
      home.ann.send(home.running())
    }

    home.bo.send(offering)
  })
}

test "only its recipient answers an offer, and only its sender withdraws or dismisses it" {
  play(() => {
    home = drafted()
    (id, offer) = (home.id, home.offer(home.bo, "Cy", ["Sink"], []))
    expect home.offers_of(home.ann) == []
    for person in [home.ann, home.bo] {
      expect refusal(person, home.accepting(offer)) == not_recipient
      expect refusal(person, Server.offers.decline(id, offer)) == not_recipient
    }

    for person in [home.ann, home.cy] {
      expect refusal(person, Server.offers.withdraw(id, offer)) == not_sender
      expect refusal(person, Server.offers.dismiss(id, offer)) == not_sender
    }

    expect refusal(home.bo, Server.offers.dismiss(id, offer)) == "That offer is still open."
    expect home.offers_of(home.cy) == ["Bo to Cy, Sink for nothing, open"]
  })
}

test "a sender sees that an offer was declined, until they dismiss it or make another" {
  play(() => {
    home = drafted()
    (id, first) = (home.id, home.offer(home.bo, "Cy", ["Sink"], []))
    home.cy.send(Server.offers.decline(id, first))
    expect home.offers_of(home.bo) == ["Bo to Cy, Sink for nothing, declined"]
    expect home.offers_of(home.cy) == []
    expect refusal(home.bo, Server.offers.withdraw(id, first)) == ended
    expect refusal(home.cy, home.accepting(first)) == ended

    // The same jobs again are another offer, which an old screen can't touch.
    second = home.offer(home.bo, "Cy", ["Sink"], [])
    expect refusal(home.cy, home.accepting(first)) == ended
    expect refusal(home.cy, Server.offers.decline(id, first)) == ended
    expect refusal(home.bo, Server.offers.dismiss(id, first)) == "That offer has already gone."
    expect home.offers_of(home.bo) == ["Bo to Cy, Sink for nothing, open"]

    home.cy.send(Server.offers.decline(id, second))
    home.bo.send(Server.offers.dismiss(id, second))
    expect refusal(home.bo, Server.offers.dismiss(id, second)) == "That offer has already gone."
    expect home.offers_of(home.bo) == []
  })
}

test "you can have one open offer to each housemate, and a job may be in several" {
  play(() => {
    home = drafted()
    first = home.offer(home.bo, "Cy", ["Sink"], ["Floor"])
    expect refusal(home.bo, home.offering("Cy", ["Oven"], ["Floor"]))
      == "You already have an open offer to Cy. Withdraw it first."
    home.cy.send(home.offering("Bo", ["Floor"], ["Sink"]))
    home.bo.send(home.offering("Ann", ["Sink"], []))
    home.bo.send(Server.offers.withdraw(home.id, first))
    expect home.offers_of(home.bo)
      == ["Cy to Bo, Floor for Sink, open", "Bo to Ann, Sink for nothing, open"]

    home.bo.send(home.offering("Cy", ["Oven"], ["Floor"]))
    expect home.offers_of(home.cy)
      == ["Bo to Cy, Oven for Floor, open", "Cy to Bo, Floor for Sink, open"]
    expect refusal(home.cy, home.accepting(first)) == ended
    expect refusal(home.cy, home.accepting(Offer { ..first, number: 2 })) == ended
    expect home.holdings() == as_drafted
    home.ann.send(Server.cleanups.delete(home.id))
  })
}

// ## Trades

test "accepting moves all of an offer's jobs, once, and changes no pick" {
  play(() => {
    home = drafted()
    (picks, offer) = (home.picks(), home.offer(home.bo, "Ann", ["Oven"], ["Fridge", "Bins"]))
    home.ann.send(home.accepting(offer))
    expect home.holdings() == ["Oven", "Fridge and Sink and Bins", "Floor and Tiles"]
    expect home.picks() == picks
    expect home.offers_of(home.bo) == [] and home.offers_of(home.ann) == []

    home.bo.send(home.accepting(home.offer(home.ann, "Bo", ["Oven"], ["Fridge", "Bins"])))
    expect refusal(home.ann, home.accepting(offer)) == ended
    expect home.holdings() == as_drafted and home.board().trades.size == 2
  })
}

test "a job that has been traded is ticked by its holder or the organizer, and not its drafter" {
  play(() => {
    home = drafted()
    home.cy.send(home.accepting(home.offer(home.bo, "Cy", ["Sink"], [])))
    for (person, is_done) in [
      (home.cy, true),
      (home.ann, false),
      (home.ann, true),
      (home.cy, false),
    ] {
      expect refusal(home.bo, home.ticking("Sink", is_done: is_done))
        == "Only whoever has a job now, or the organizer, can tick it off."
      person.send(home.ticking("Sink", is_done: is_done))
      expect home.board().picks[1].is_done == is_done
    }
  })
}

test "trades and offers outlast a restart, and aren't carried into the next cleanup" {
  play(() => {
    home = drafted()
    home.ann.send(home.accepting(home.offer(home.cy, "Ann", [], ["Fridge", "Bins"])))
    home.bo.send(home.offering("Ann", ["Sink"], []))
    kill()
    start([])
    expect home.holdings() == ["nothing", "Sink and Oven", "Fridge and Floor and Tiles and Bins"]
    expect home.offers_of(home.ann) == ["Bo to Ann, Sink for nothing, open"]

    next = home.next_planned_by(home.ann)
    expect next.board().jobs == home.board().jobs and next.names() == ["Bo", "Cy", "Ann"]
    expect next.board().trades == [] and next.offers_of(home.ann) == []
  })
}

test "a trade is saved once and whole, even if the server crashes or its disk fails" {
  set_time_limit(5m)
  play(() => {
    home = drafted()
    accepting = home.accepting(home.offer(home.bo, "Ann", ["Oven"], ["Fridge", "Bins"]))
    same_call = home.ann.with_header("idempotency-key", "first")
    _ = simulate(() => same_call.post_call(accepting))
    same_call.send(accepting)
    kill()
    start([])
    expect home.holdings() == ["Oven", "Fridge and Sink and Bins", "Floor and Tiles"]
    expect home.board().trades.size == 1 and home.offers_of(home.bo) == []
  })
}

// ## Lapsing

test "a tick lapses an offer for good, though it can be made afresh once that's undone" {
  play(() => {
    home = drafted()
    first = home.offer(home.bo, "Cy", ["Sink"], ["Floor"])
    home.ann.send(home.ticking("Tiles"))
    home.ann.send(home.ticking("Floor", is_done: false))
    expect home.offers_of(home.bo) == ["Bo to Cy, Sink for Floor, open"]

    (title, holder) = each(("Floor", home.cy), ("Sink", home.bo))
    home.ann.send(home.ticking(title))
    expect home.offers_of(home.bo) == ["Bo to Cy, Sink for Floor, lapsed"]
    expect refusal(home.bo, home.offering("Cy", ["Sink"], ["Floor"]))
      == "{title} (Kitchen) has been ticked off, so it can't be traded."

    holder.send(home.ticking(title, is_done: false))
    expect home.offers_of(home.bo) == ["Bo to Cy, Sink for Floor, lapsed"]
    expect home.offers_of(home.cy) == []
    expect refusal(home.cy, home.accepting(first)) == ended
    expect refusal(home.cy, Server.offers.decline(home.id, first)) == ended

    second = home.offer(home.bo, "Cy", ["Sink"], ["Floor"])
    expect refusal(home.cy, home.accepting(first)) == ended
    home.cy.send(home.accepting(second))
    expect home.holdings() == ["Fridge and Bins", "Floor and Oven", "Sink and Tiles"]
  })
}

test "of two who accept the same job at once, one gets it, and the other's offer stays lapsed" {
  play(() => {
    home = drafted()
    (people, names) = ([home.ann, home.cy], ["Ann", "Cy"])
    accepting = names.map(name => home.accepting(home.offer(home.bo, name, ["Sink"], [])))
    replies = race(2, i => people[i].post_call(accepting[i]))
    (winner, loser) = if replies[0].status() == 200 { (0, 1) } else { (1, 0) }
    expect replies[winner].status() == 200 and replies[loser].contains(ended)
    expect home.board().trades.size == 1
    expect home.board().picks[1].holder_id == home.id_of(names[winner])

    home.bo.send(home.accepting(home.offer(people[winner], "Bo", ["Sink"], [])))
    expect refusal(people[loser], accepting[loser]) == ended
    expect home.offers_of(home.bo) == ["Bo to {names[loser]}, Sink for nothing, lapsed"]
    expect home.holdings() == as_drafted
  })
}

test "an offer that's accepted, withdrawn and ticked at once goes just one of those ways" {
  play(() => {
    home = drafted()
    offer = home.offer(home.bo, "Cy", ["Sink"], ["Floor"])
    tries = [
      (home.cy, home.accepting(offer)),
      (home.bo, Server.offers.withdraw(home.id, offer)),
      (home.bo, home.ticking("Sink")),
    ]
    replies = race(tries.size, i => tries[i].0.post_call(tries[i].1))
    board = home.board()
    outcome = (replies.map(reply => reply.status()), board.trades.size, board.done_count())
    expect outcome is ([200, 400, 403], 1, 0) | ([400, 200, 200], 0, 1) | ([400, 400, 200], 0, 1)
  })
}

test "after 200 trades, open offers lapse and new ones are refused, but ticks go on" {
  set_time_limit(2m)
  play(() => {
    home = drafted()
    waiting = home.offer(home.ann, "Cy", ["Bins"], [])
    (bo, cy, sink) = (home.id_of("Bo"), home.id_of("Cy"), home.terms(["Sink"], []))
    for number in 1..=100 {
      expect home.ann.send(Server.offers.mine(home.id))
        == [ShownOffer { offer: waiting, status: :open }]
      home.bo.send(Server.offers.make(home.id, cy, sink))
      home.cy.send(home.accepting(Offer { sender_id: bo, recipient_id: cy, number, terms: sink }))
      home.cy.send(Server.offers.make(home.id, bo, sink))
      home.bo.send(home.accepting(Offer { sender_id: cy, recipient_id: bo, number, terms: sink }))
    }

    expect home.offers_of(home.ann) == ["Ann to Cy, Bins for nothing, lapsed"]
    expect refusal(home.cy, home.accepting(waiting)) == ended
    full = "This cleanup has had 200 trades, which is as many as it can."
    expect refusal(home.bo, home.offering("Cy", ["Sink"], [])) == full
    expect refusal(home.ann, home.offering("Bo", ["Fridge"], ["Oven"])) == full
    home.bo.send(home.ticking("Sink"))
    home.ann.send(Server.offers.dismiss(home.id, waiting))
    expect home.board().trades.size == 200 and home.offers_of(home.ann) == []
  })
}

// ## Privacy

// This is played with and without Bo's offer to Cy. Ann, who organizes, then makes every call there
// is, and none of her replies may differ.
test "not even the organizer can tell that an offer was made, whatever becomes of it" {
  set_time_limit(10m)
  fate = each(trades.OfferStatus.all)
  two_worlds.run(play, worlds => {
    home = drafted()
    (bo, cy) = (home.id_of("Bo"), home.id_of("Cy"))
    offer = Offer { sender_id: bo, recipient_id: cy, number: 1, terms: home.terms(["Sink"], []) }
    making = Server.offers.make(home.id, cy, offer.terms)
    _ = worlds.secretly(owner: home.bo, outsiders: [home.ann], () => home.bo.post_call(making))
    _ = home.bo.send(Server.offers.mine(home.id))
    for call in [
      home.accepting(offer),
      Server.offers.decline(home.id, offer),
      Server.offers.withdraw(home.id, offer),
      Server.offers.dismiss(home.id, offer),
    ] {
      _ = home.ann.post_call(call)
    }

    // In the world with no offer, the answers are refused.
    match fate {
      :open => {}
      :declined => _ = home.cy.post_call(Server.offers.decline(home.id, offer))
      :lapsed => home.ann.send(home.accepting(home.offer(home.bo, "Ann", ["Sink"], [])))
      :closed => _ = home.bo.post_call(Server.offers.withdraw(home.id, offer))
    }

    // Nor does it show in her own offers, her ticks, or the ids that she's given next.
    home.ann.send(Server.offers.withdraw(home.id, home.offer(home.ann, "Cy", ["Bins"], [])))
    home.ann.send(home.ticking("Floor"))
    _ = home.next_planned_by(home.ann)
  })
}

test "a third housemate's open page is sent nothing until an offer is accepted" with test_tabs {
  play(() => {
    home = drafted()
    cy = home.cy.open_tab(if each(true, false) { "/" } else { "/cleanups/{home.id}" })
    wait(2s)
    before = cy.received_text()
    home.bo.send(home.offering("Ann", ["Oven"], ["Fridge", "Bins"]))
    wait(2s)
    expect cy.received_text() == before
  })
}

// ## Through the page

fn cards(tab: BrowserTab) -> List<Text> { tab.texts(css(".offer .title, .offer dd")) }

test "both see an offer and its totals, and its recipient accepts after confirming" with test_tabs {
  set_time_limit(2m)
  play(() => {
    home = drafted()
    home.ann.send(home.ticking("Sink"))
    (ann, bo, cy) = (home.ann.open_tab("/"), home.tab_for(home.bo), home.tab_for(home.cy))
    home.bo.send(home.offering("Ann", ["Oven"], ["Fridge", "Bins"]))
    wait(2s)
    expect ann.texts(css(".summary .badge")) == ["1 of 6 done", "Offer for you"]
    for person in [home.bo, home.cy] { expect not person.open_tab("/").is_visible("Offer for you") }

    ann.click(css(".summary"))
    (oven, others) =
      ("Oven (Kitchen, 60 min)", "Fridge (Kitchen, 30 min) and Bins (Kitchen, 10 min)")
    totals = "Bo from 70 to 50 min, and Ann from 40 to 60 min."
    expect cards(ann) == ["Bo offers you a trade", others, oven, totals]
    expect cards(bo) == ["Your offer to Ann", oven, others, totals] and cards(cy) == []
    expect ann.bounding_box(css(".offer")).y < ann.bounding_box(css(".checklists")).y
    ann.set_printing(true)
    expect not ann.is_visible("Bo offers you a trade")
    ann.set_printing(false)

    ann.click("Accept Bo's offer")
    expect ann.is_visible("You give {others}, and get {oven}. That takes {totals}")
    ann.click("Cancel")
    expect home.holdings() == as_drafted
    ann.click("Accept Bo's offer")
    ann.click("Make the trade")
    wait(2s)
    expect ann.is_visible("You have 60 min to go") and cards(ann) == [] and cards(bo) == []
    expect not home.ann.open_tab("/").is_visible("Offer for you")
  })
}

test "an offer stays open through another trade, and its card follows the totals" with test_tabs {
  play(() => {
    home = drafted()
    home.bo.send(home.offering("Ann", ["Sink"], []))
    ann = home.tab_for(home.ann)
    offered: List<Text> = ["Bo offers you a trade", "nothing", "Sink (Kitchen, 10 min)"]
    expect cards(ann) == offered + ["Bo from 70 to 60 min, and Ann from 40 to 50 min."]

    home.bo.send(home.accepting(home.offer(home.cy, "Bo", ["Floor"], [])))
    wait(2s)
    expect cards(ann) == offered + ["Bo from 90 to 80 min, and Ann from 40 to 50 min."]
    expect ann.is_enabled("Accept Bo's offer")
  })
}

test "a sender is told of an offer that was declined or lapsed, and can withdraw another"
    with test_tabs {
  play(() => {
    home = drafted()
    for name in ["Ann", "Cy"] { home.bo.send(home.offering(name, ["Sink"], [])) }
    (bo, cy) = (home.tab_for(home.bo), home.tab_for(home.cy))
    cy.click("Decline Bo's offer")
    home.ann.send(home.ticking("Sink"))
    wait(2s)
    expect cards(bo) == [
      "Your offer to Ann has lapsed",
      "Sink (Kitchen, 10 min)",
      "nothing",
      "A job in it was ticked off or changed hands.",
      "Cy declined your offer",
      "Sink (Kitchen, 10 min)",
      "nothing",
    ]
    for person in [home.ann, home.cy] {
      expect not person.open_tab("/").is_visible("Offer for you")
    }

    bo.click("Dismiss your offer to Ann")
    home.bo.send(home.offering("Cy", ["Oven"], []))
    wait(2s)
    expect bo.texts(css(".offer .title")) == ["Your offer to Cy"]
    bo.click("Withdraw your offer to Cy")
    wait(2s)
    expect cards(bo) == [] and cards(cy) == []
  })
}

test "an offer that's replaced while it's being accepted moves no job" with test_tabs {
  play(() => {
    home = drafted()
    first = home.offer(home.bo, "Cy", ["Sink"], ["Floor"])
    (cy, is_confirmed) = (home.tab_for(home.cy), each(true, false))
    cy.click("Accept Bo's offer")
    if is_confirmed {
      cy.set_network(:late_request(2s))
      cy.click("Make the trade")
    }

    home.bo.send(Server.offers.withdraw(home.id, first))
    home.bo.send(home.offering("Cy", ["Oven"], ["Floor"]))
    wait(10s)
    expect not cy.is_visible("Make the trade") and home.holdings() == as_drafted
    expect cy.has_text(css("body"), ended) == is_confirmed
    expect cards(cy)[1..3] == ["Floor (Kitchen, 20 min)", "Oven (Kitchen, 60 min)"]
  })
}

fn outcome(tab: BrowserTab) -> Text { tab.texts(css(".outcome")).join("") }

test "the form offers each side's unticked jobs, and shows the totals as they're chosen"
    with test_tabs {
  play(() => {
    home = drafted()
    home.cy.send(home.ticking("Floor"))
    bo = home.tab_for(home.bo)
    bo.click("Offer a trade")
    bo.click("Send the offer")
    expect bo.has_text(css("dialog"), "Choose at least one job to trade.")

    bo.type("Trade with", "Cy")
    expect bo.texts(css(".sides .two-lines > span")) == ["Oven", "Sink", "Tiles"]
    for label in ["Give Oven (Kitchen)", "Get Tiles (Kitchen)"] { bo.click(label) }
    expect outcome(bo) == "That takes Bo from 70 to 45 min, and Cy from 55 to 80 min."

    bo.type("Trade with", "Ann")
    for label in ["Get Bins (Kitchen)", "Get Fridge (Kitchen)"] { bo.click(label) }
    expect outcome(bo) == "That takes Bo from 70 to 50 min, and Ann from 40 to 60 min."
    bo.click("Send the offer")
    expect bo.count(css("dialog")) == 0
    expect home.offers_of(home.ann) == ["Bo to Ann, Oven for Fridge and Bins, open"]
  })
}

test "until a job is chosen, the form gives the two totals and asks for one" with test_tabs {
  play(() => {
    home = drafted()
    cy = home.tab_for(home.cy)
    cy.click("Offer a trade")
    with_ann = "Cy has 55 min, and Ann has 40 min. Choose a job to trade."
    expect outcome(cy) == with_ann
    cy.click("Get Bins (Kitchen)")
    expect outcome(cy) == "That takes Cy from 55 to 65 min, and Ann from 40 to 30 min."
    cy.click("Get Bins (Kitchen)")
    expect outcome(cy) == with_ann

    // The totals follow trades, and include ticked jobs.
    home.cy.send(home.accepting(home.offer(home.bo, "Cy", ["Sink"], [])))
    home.bo.send(home.ticking("Oven"))
    wait(2s)
    cy.type("Trade with", "Bo")
    expect outcome(cy) == "Cy has 65 min, and Bo has 60 min. Choose a job to trade."
  })
}

test "a chosen job that's ticked off or traded stays in the form, and holds up the offer"
    with test_tabs {
  play(() => {
    home = drafted()
    bo = home.tab_for(home.bo)
    for label in ["Offer a trade", "Give Sink (Kitchen)", "Get Bins (Kitchen)"] { bo.click(label) }
    mark = each("Ticked off", "Traded")
    if mark == "Traded" {
      home.cy.send(home.accepting(home.offer(home.ann, "Cy", ["Bins"], [])))
    } else {
      home.ann.send(home.ticking("Bins"))
    }

    wait(2s)
    expect bo.texts(css(".sides .badge")) == [mark] and bo.is_disabled("Send the offer")
    bo.click("Get Bins (Kitchen)")
    expect bo.texts(css(".sides .two-lines > span")) == ["Oven", "Sink", "Fridge"]
    bo.click("Send the offer")
    expect home.offers_of(home.bo) == ["Bo to Ann, Sink for nothing, open"]
  })
}

// Presses Suggest in an open form, and returns what's then chosen, and what that would do.
fn suggestion(tab: BrowserTab, name: Str) -> List<Text> {
  tab.type("Trade with", name)
  tab.click("Suggest")
  tab.texts(css(".sides label:has(:checked) .two-lines > span, .offer-form .alert, .outcome"))
}

test "Suggest fills in the small trade that leaves the totals closest" with test_tabs {
  set_time_limit(2m)
  play(() => {
    home = drafted()
    (ann, bo, cy) = (home.tab_for(home.ann), home.tab_for(home.bo), home.tab_for(home.cy))
    for tab in [ann, bo, cy] { tab.click("Offer a trade") }
    bo.click("Give Oven (Kitchen)")
    expect suggestion(bo, "Ann")
      == ["Sink", "That takes Bo from 70 to 60 min, and Ann from 40 to 50 min."]
    expect suggestion(ann, "Bo")
      == ["Sink", "That takes Ann from 40 to 50 min, and Bo from 70 to 60 min."]
    expect suggestion(ann, "Cy")
      == ["Fridge", "Tiles", "That takes Ann from 40 to 45 min, and Cy from 55 to 50 min."]
    expect suggestion(cy, "Ann")
      == ["Floor", "Bins", "That takes Cy from 55 to 45 min, and Ann from 40 to 50 min."]

    home.cy.send(home.ticking("Tiles"))
    wait(2s)
    expect suggestion(ann, "Cy")
      == ["Bins", "Floor", "That takes Ann from 40 to 50 min, and Cy from 55 to 45 min."]
    ann.click("Send the offer")
    expect home.offers_of(home.cy) == ["Ann to Cy, Bins for Floor, open"]

    home.cy.send(home.ticking("Tiles", is_done: false))
    home.cy.send(home.accepting(home.offer(home.bo, "Cy", ["Sink"], [])))
    wait(2s)
    expect suggestion(bo, "Cy")[0]
      == "No trade of one job for one, or one for nothing, narrows the gap between you and Cy."
    bo.type("Trade with", "Ann")
    expect bo.count(css(".offer-form .alert")) == 0
  })
}

test "Suggest settles a tie by the plan's list, and not by the order of the picks" with test_tabs {
  play(() => {
    home = two_with([("Sink", 10), ("Bins", 10), ("Oven", 60), ("Tiles", 50)])
    home.ann.send(home.opening())
    home.ann.send(home.picking("Tiles"))
    for title in ["Bins", "Sink", "Oven"] { home.bo.send(home.picking(title)) }
    bo = home.tab_for(home.bo)
    bo.click("Offer a trade")
    expect suggestion(bo, "Ann")
      == ["Sink", "That takes Bo from 80 to 70 min, and Ann from 50 to 60 min."]
  })
}
