import tasks
import test_tabs { css, open_tab, wait }
import server/scenarios { stored_rows }
import ./account { join_by_form, joined }
import ./household { gathered, opened, planned, race, refusal }
import ./main { play }
import ./boards
import ./wishes

with scenarios

test "joining twice takes one seat" {
  play(() => {
    home = gathered()
    expect home.bo.send(Server.housemates.join(home.code())) == home.id
    expect home.names() == ["Ann", "Bo", "Cy"]
  })
}

test "ten people race for the last nine seats" {
  play(() => {
    home = gathered()
    (code, guests) = (home.code(), List.filled_by(10, i => joined("guest{i}")))
    replies = tasks.map_index(10, i => guests[i].post_call(Server.housemates.join(code)))
    expect replies.count(reply => reply.contains("This cleanup is full")) == 1
    expect home.names().size == 12
  })
}

test "someone who is removed can't see the cleanup, or come back by their link" {
  play(() => {
    home = gathered()
    old_code = home.code()
    home.ann.send(Server.housemates.remove(home.id, home.id_of("Bo")))
    expect home.names() == ["Ann", "Cy"]
    expect home.bo.send(Server.boards.mine()).is_empty()
    expect home.bo.send(Server.boards.one(home.id)) fails e and e.kind is :not_found
    expect home.bo.send(Server.housemates.join(old_code)) fails e and e.kind is :not_found
  })
}

test "someone who rejoins and wishes just as they're removed ends up out, with no list" {
  play(() => {
    home = planned()
    home.wish(home.cy, ["Oven"])
    removing = Server.housemates.remove(home.id, home.id_of("Bo"))
    joining = Server.housemates.join(home.code())
    wishing = Server.wishes.wish(home.id, home.job("Sink"))
    _ = race(3, i => match i {
      0 => home.ann.post_call(removing)
      1 => home.bo.post_call(joining)
      else => home.bo.post_call(wishing)
    })

    expect home.names() == ["Ann", "Cy"]
    expect stored_rows("wish_lists").size == 1 and home.wishes_of(home.cy) == ["Oven"]
  })
}

test "someone who joins just as the link is replaced is either refused or stays in" {
  play(() => {
    (home, di) = (gathered(), joined("Di"))
    joining = Server.housemates.join(home.code())
    replies = race(2, i => match i {
      0 => home.ann.post_call(Server.housemates.replace_link(home.id))
      else => di.post_call(joining)
    })

    outcome = (replies.map(reply => reply.status()), home.names().join(" "))
    expect outcome is ([200, 200], "Ann Bo Cy Di") | ([200, 404], "Ann Bo Cy")
  })
}

test "the organizer can leave only after handing over" {
  play(() => {
    home = gathered()
    leave = Server.housemates.leave(home.id)
    expect refusal(home.ann, leave) == "Make someone else the organizer before you leave."
    expect refusal(home.ann, Server.housemates.make_organizer(home.id, "nobody"))
      == "They're no longer in this cleanup."
    expect home.cy.send(Server.boards.one(home.id)).invitation_code is none

    home.ann.send(Server.housemates.make_organizer(home.id, home.id_of("Cy")))
    home.ann.send(leave)
    board = home.cy.send(Server.boards.one(home.id))
    expect board.i_organize and board.housemates.map(it => it.name) == ["Bo", "Cy"]
  })
}

test "an order has to have each housemate exactly once" {
  play(() => {
    home = gathered()
    (ann, bo, cy) = (home.id_of("Ann"), home.id_of("Bo"), home.id_of("Cy"))
    wrong: List<List<Text>> = [[ann, bo], [ann, bo, bo], [ann, bo, cy, "stranger"]]
    for order in wrong {
      expect refusal(home.ann, Server.housemates.set_order(home.id, order))
        == "Someone has just joined or left. Set the order again."
    }

    home.ann.send(Server.housemates.set_order(home.id, [cy, ann, bo]))
    expect home.names() == ["Cy", "Ann", "Bo"]
  })
}

// ## Through the page

test "a newcomer follows the link, creates an account, joins and leaves" with test_tabs {
  play(() => {
    home = gathered()
    ann = home.tab_for(home.ann)
    ann.click("Copy")
    expect (ann.copied() else "").ends_with("/join/{home.code()}")

    di = open_tab("/join/{home.code()}")
    expect di.has_text(css(".alert"), "You've been invited to a cleanup.")
    join_by_form(di, "Di")
    expect di.texts(css("hgroup > *"))
      == ["Ann invites you to", "Spring clean", "0 jobs · 3 housemates"]
    di.click("Count me in")
    wait(2s)
    expect di.texts(css(".lineup strong")) == ["Ann", "Bo", "Cy", "Di"]
    expect ann.texts(css(".lineup strong")) == ["Ann", "Bo", "Cy", "Di"]

    di.click("Leave this cleanup")
    di.click("Leave")
    expect di.is_visible("Nothing to clean yet")
  })
}

test "once the draft has opened, the link leads a housemate in, and lets nobody else join"
    with test_tabs {
  play(() => {
    home = opened()
    link = "/join/{home.code()}"
    bo = home.bo.open_tab(link)
    bo.click("You're in. Open it")
    expect bo.address() == "/cleanups/{home.id}"

    di = joined("Di").open_tab(link)
    expect di.is_visible("This draft has already opened, so it's too late to join.")
    expect di.count(css(".invitation button, .invitation a")) == 0
  })
}

test "the organizer replaces the link, which shuts out only those who had the old one"
    with test_tabs {
  play(() => {
    home = planned()
    home.wish(home.bo, ["Sink"])
    home.cy.send(Server.housemates.leave(home.id))
    (old_code, ann) = (home.code(), home.tab_for(home.ann))
    expect not home.tab_for(home.bo).is_visible("Replace the link")
    ann.click("Replace the link")
    ann.click("Cancel")
    expect home.code() == old_code
    ann.click("Replace the link")
    ann.click("Replace")
    expect ann.value("Invitation link").ends_with("/join/{home.code()}")

    gone = "That invitation no longer works. Ask the organizer for a new link."
    expect home.cy.open_tab("/join/{old_code}").texts(css("h1")) == [gone]
    expect refusal(home.cy, Server.housemates.join(old_code)) == gone
    expect home.names() == ["Ann", "Bo"] and home.wishes_of(home.bo) == ["Sink"]
    home.cy.open_tab("/join/{home.code()}").click("Count me in")
    expect home.names() == ["Ann", "Bo", "Cy"]
  })
}

test "the organizer reorders, shuffles, removes someone and hands over" with test_tabs {
  play(() => {
    home = gathered()
    tab = home.tab_for(home.ann)
    tab.press_in("Move Cy", "space")
    tab.press("arrowup")
    tab.press("space")
    expect home.names() == ["Ann", "Cy", "Bo"]

    var orders = Set<List<Text>>()
    for _ in 0..40 {
      tab.click("Shuffle")
      orders.add(home.names())
    }

    expect orders.size == 6

    tab.click("Remove Bo")
    tab.click("Remove")
    expect tab.texts(css(".lineup strong")).sorted() == ["Ann", "Cy"]

    tab.click("Manage this cleanup")
    tab.click("Make Cy the organizer")
    tab.click("Hand over")
    expect tab.has_text(css("main"), "Organized by Cy") and not tab.is_visible("Shuffle")
  })
}
