import calls { Edit, Seen }
import server/access_test { Customer }
import server/scenarios { TestClient, anonymous }
import ../share/details { Heading, Title }
import ./account { joined }
import ./boards
import ./checklist
import ./cleanups
import ./household { Household, drafted, kitchen_job, planned, refusal }
import ./housemates
import ./last_time
import ./main { play }
import ./offers
import ./planning
import ./wishes

with scenarios

// What the person is told when they try each thing that the page offers only to the organizer.
fn organizer_refusals(home: Household, person: TestClient) -> Set<Text> {
  (id, board, oven, cy) = (home.id, home.board(), home.job("Oven"), home.id_of("Cy"))
  new_heading = Edit.of(board.heading, Heading { title: "Mine now", day: none })
  shorter = Edit.of(oven.details(), kitchen_job("Oven", 1))
  Set.of([
    refusal(person, Server.cleanups.rename(id, new_heading)),
    refusal(person, Server.cleanups.delete(id)),
    refusal(person, Server.housemates.remove(id, cy)),
    refusal(person, Server.housemates.replace_link(id)),
    refusal(person, Server.housemates.make_organizer(id, cy)),
    refusal(person, Server.housemates.set_order(id, board.order().reversed())),
    refusal(person, Server.planning.add_job(id, kitchen_job("Hob", 5))),
    refusal(person, Server.planning.change_job(id, oven.id, shorter)),
    refusal(person, Server.planning.remove_job(id, Seen.of(oven))),
    refusal(person, Server.planning.back_to_planning(id)),
    refusal(person, home.opening()),
    refusal(person, home.running()),
  ])
}

test "a housemate is refused whatever is only for the organizer" {
  play(() => {
    home = planned()
    if each(false, true) { home.ann.send(home.opening()) }
    expect organizer_refusals(home, home.bo) == Set.of([Text("Only the organizer can do that.")])
  })
}

test "a stranger who knows a cleanup's id can't see it or change it" {
  play(() => {
    (home, stranger) = (drafted(), joined("Mal"))
    (id, oven) = (home.id, home.job("Oven").id)
    var told = organizer_refusals(home, stranger)
    told.add(refusal(stranger, Server.boards.one(id)))
    told.add(refusal(stranger, Server.wishes.mine(id)))
    told.add(refusal(stranger, Server.wishes.wish(id, home.job("Oven"))))
    told.add(refusal(stranger, Server.wishes.rank(id, oven, :last)))
    told.add(refusal(stranger, Server.last_time.is_offered(id)))
    told.add(refusal(stranger, Server.last_time.bring_back(id)))
    told.add(refusal(stranger, Server.housemates.leave(id)))
    told.add(refusal(stranger, Server.checklist.set_done(id, oven, true)))
    told.add(refusal(stranger, Server.cleanups.start_again(id, home.board().heading)))
    told.add(refusal(stranger, home.picking("Oven")))
    offer = home.offer(home.bo, "Cy", ["Sink"], [])
    told.add(refusal(stranger, Server.offers.mine(id)))
    told.add(refusal(stranger, home.offering("Bo", [], ["Sink"])))
    told.add(refusal(stranger, home.accepting(offer)))
    told.add(refusal(stranger, Server.offers.decline(id, offer)))
    told.add(refusal(stranger, Server.offers.withdraw(id, offer)))
    told.add(refusal(stranger, Server.offers.dismiss(id, offer)))
    expect told == Set.of([Text("That cleanup has been deleted, or you aren't in it.")])

    expect stranger.send(Server.housemates.join(id)) fails e and e.kind is :not_found
    expect anonymous().send(Server.boards.one(id)) fails e and e.kind is :signed_out
  })
}

test "housemates aren't sent each other's email addresses" {
  play(() => {
    home = drafted()
    expect not home.ann.post_call(Server.boards.one(home.id)).contains("example.com")
    expect not home.ann.post_call(Server.boards.mine()).contains("example.com")
    expect not home.bo.post_call(Server.housemates.invitation(home.code())).contains("example.com")
  })
}

test "the link is in no reply to a housemate, even one who used to organize" {
  play(() => {
    home = planned()
    (board, code) = (Server.boards.one(home.id), home.code())
    home.ann.send(Server.housemates.make_organizer(home.id, home.id_of("Cy")))
    expect home.cy.post_call(board).contains(code)
    for person in [home.ann, home.bo] {
      for reply in [person.post_call(board), person.post_call(Server.boards.mine())] {
        expect reply.contains("Spring clean") and not reply.contains(code)
      }
    }
  })
}

// This finds each export by itself, and fails if it lets one household see or change another's.
test "each route keeps households apart" {
  set_time_limit(10m)
  access_test.run(play, set_up_household, [
    :shared("/_calls/account/join"),
    :shared("/_calls/reset/*"),

    // An invitation works for whoever has it.
    :shared_input("POST /_calls/housemates/invitation", "code"),
    :shared_input("POST /_calls/housemates/join", "code"),
  ])
}

// This is called for each of two households, on one server. It sends a working request to each
// route, for the test to copy.
fn set_up_household(name: Str) -> Customer {
  (ann, bo, cy, signed_out) =
    (joined(name), joined("bo-{name}"), joined("cy-{name}"), joined("old-{name}"))
  expect signed_out.post("/_calls/sign_out", "").status() == 204

  heading = Heading { title: Title.of(name) else panic("not a title"), day: none }
  for is_drafted in [true, false] {
    home = Household { id: ann.send(Server.cleanups.start(heading)), organizer: ann, ann, bo, cy }
    change_housemates(home)
    change_plan(home, name)
    if is_drafted { run_draft(home, name) }
  }

  Customer { people: [ann, bo], refused: [(signed_out, "/_calls/account/my_name")] }
}

fn change_housemates(home: Household) {
  _ = home.bo.send(Server.housemates.join(home.code()))
  _ = home.cy.send(Server.housemates.join(home.code()))
  order = home.board().order()
  home.bo.send(Server.housemates.leave(home.id))
  home.ann.send(Server.housemates.replace_link(home.id))
  _ = home.bo.send(Server.housemates.join(home.code()))
  home.ann.send(Server.housemates.remove(home.id, order[2]))
  home.ann.send(Server.housemates.make_organizer(home.id, order[1]))
  home.bo.send(Server.housemates.make_organizer(home.id, order[0]))
  home.ann.send(Server.housemates.set_order(home.id, order[..2]))
}

fn change_plan(home: Household, name: Str) {
  for n in 1..=3 {
    home.ann.send(Server.planning.add_job(home.id, kitchen_job("{name} {n}", 10)))
  }

  (first, heading) = (home.job("{name} 1"), home.board().heading)
  _ = home.ann.send(Server.cleanups.rename(home.id, Edit.of(heading, heading)))
  _ = home.ann.send(
    Server.planning.change_job(home.id, first.id, Edit.of(first.details(), first.details()))
  )
  home.remove_job("{name} 3")
  home.ann.send(Server.wishes.wish(home.id, first))
  home.ann.send(Server.wishes.rank(home.id, first.id, :last))
}

fn run_draft(home: Household, name: Str) {
  home.ann.send(home.opening())
  home.ann.send(home.picking("{name} 1"))
  home.ann.send(home.running())
  make_offers(home, name)
  home.ann.send(Server.checklist.set_done(home.id, home.job("{name} 1").id, true))
  home.ann.send(Server.last_time.bring_back(home.next_planned_by(home.ann).id))
}

fn make_offers(home: Household, name: Str) {
  (bo, job) = ("bo-{name}", "{name} 1")
  home.ann.send(Server.offers.withdraw(home.id, home.offer(home.ann, bo, [job], [])))
  declined = home.offer(home.ann, bo, [job], [])
  home.bo.send(Server.offers.decline(home.id, declined))
  home.ann.send(Server.offers.dismiss(home.id, declined))
  home.bo.send(home.accepting(home.offer(home.ann, bo, [], ["{name} 2"])))
  _ = home.offer(home.ann, bo, ["{name} 2"], [])
}
