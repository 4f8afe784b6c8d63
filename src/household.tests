// The household that most scenes start from.
import calls { Edit, ExportCall, Seen }
import tasks
import test_tabs { BrowserTab, css }
import server/scenarios { Reply, TestClient }
import ../share/board { Board }
import ../share/details { Heading, Title }
import ../share/jobs { Job, JobDetails, Minutes }
import ../share/trades { Offer, Terms }
import ./account { joined_as }
import ./boards
import ./checklist
import ./cleanups
import ./housemates
import ./offers
import ./picking
import ./planning
import ./wishes

// `id` is their cleanup's. `organizer` is one of the three, and the helpers act and look as them.
pub data Household {
  id: Text,
  organizer: TestClient,
  ann: TestClient,
  bo: TestClient,
  cy: TestClient,
}

// ## Where a scene starts

// Ann organizes a cleanup with no jobs yet. The order is Ann, Bo, Cy.
pub fn gathered() -> Household { gathered_as("Ann", "Bo", "Cy") }

// The same, but they've joined under these names. A second household needs a `tag` for its
// addresses.
pub fn gathered_as(anns: Str, bos: Str, cys: Str, tag: Str = "") -> Household {
  ann = joined_as(anns, "Ann{tag}")
  id = ann.send(Server.cleanups.start(Heading { title: "Spring clean", day: none }))
  (bo, cy) = (joined_as(bos, "Bo{tag}"), joined_as(cys, "Cy{tag}"))
  home = Household { id, organizer: ann, ann, bo, cy }
  _ = home.bo.send(Server.housemates.join(home.code()))
  _ = home.cy.send(Server.housemates.join(home.code()))
  home
}

// The same household, with six jobs that come to 165 minutes.
pub fn planned() -> Household {
  home = gathered()
  home.list([
    ("Oven", 60), ("Fridge", 30), ("Floor", 20), ("Sink", 10), ("Bins", 10), ("Tiles", 35),
  ])

  home
}

// The same again, with the draft open.
pub fn opened() -> Household {
  home = planned()
  home.ann.send(home.opening())
  home
}

// A finished draft, which leaves Ann with 40 minutes, Bo with 70 and Cy with 55.
pub fn drafted() -> Household {
  home = opened()
  home.wish(home.cy, ["Fridge", "Floor"])
  home.ann.send(home.picking("Fridge"))
  home.bo.send(home.picking("Sink"))
  home.ann.send(home.running())  // Cy's list takes Floor.
  home.bo.send(home.picking("Oven"))
  home.ann.send(home.running())  // It has run out, so Cy gets Tiles.
  home.ann.send(home.picking("Bins"))
  home
}

// The household again, with just two jobs, which differ only in their room.
pub fn with_two_floors() -> Household {
  (home, floor) = (gathered(), kitchen_job("Floor", 20))
  home.ann.send(Server.planning.add_job(home.id, floor))
  home.ann.send(Server.planning.add_job(home.id, JobDetails { ..floor, room: :laundry }))
  home
}

// Just Ann and Bo, in that order, with these jobs in the kitchen. Cy has joined and left.
pub fn two_with(jobs: [(Str, Minutes)]) -> Household {
  home = gathered()
  home.cy.send(Server.housemates.leave(home.id))
  home.list(jobs)
  home
}

// The household in a new cleanup, which this person has planned from their finished one.
pub fn Household.next_planned_by(self, person: TestClient) -> Household {
  id = person.send(Server.cleanups.start_again(@id, @board().heading))
  Household { ..self, id, organizer: person }
}

// The household once its organizer has handed the role to this person.
pub fn Household.handed_to(self, person: TestClient) -> Household {
  @organizer.send(
    Server.housemates.make_organizer(@id, person.send(Server.boards.one(@id)).me().id)
  )
  Household { ..self, organizer: person }
}

// ## The plan

pub fn Household.list(self, jobs: [(Str, Minutes)]) {
  for (title, minutes) in jobs {
    @organizer.send(Server.planning.add_job(@id, kitchen_job(title, minutes)))
  }
}

pub fn Household.rewrite(self, title: Str, details: JobDetails) {
  job = @job(title)
  _ = @organizer.send(Server.planning.change_job(@id, job.id, Edit.of(job.details(), details)))
}

pub fn Household.remove_job(self, title: Str) {
  @organizer.send(Server.planning.remove_job(@id, Seen.of(@job(title))))
}

pub fn kitchen_job(title: Str, minutes: Minutes) -> JobDetails {
  JobDetails { title: Title.of(title) else panic("not a title"), room: :kitchen, minutes }
}

pub fn Household.job(self, title: Str) -> Job {
  @board().jobs.first_where(job => job.title == title) else panic("no such job")
}

pub fn Household.board(self) -> Board { @organizer.send(Server.boards.one(@id)) }

pub fn Household.code(self) -> Text { @board().invitation_code else panic("not the organizer") }

pub fn Household.names(self) -> List<Text> { @board().housemates.map(it => it.name) }

pub fn Household.id_of(self, name: Str) -> Text {
  @board().housemates.first_where(it => it.name == name)?.id else panic("no such housemate")
}

// ## The draft

pub fn Household.opening(self) -> ExportCall<()> {
  Server.planning.open_draft(@id, @board().position())
}

// The call that would take this job with the next pick.
pub fn Household.picking(self, title: Str) -> ExportCall<()> {
  Server.picking.pick(@id, @board().position(), @job(title).id)
}

// The call that would make the next pick from a wish list.
pub fn Household.running(self) -> ExportCall<()> {
  Server.picking.run_wish_list(@id, @board().position())
}

// The organizer runs every turn that's left.
pub fn Household.run_to_the_end(self) {
  for _ in @board().free_jobs() { @organizer.send(@running()) }
}

pub fn Household.picks(self) -> List<Text> {
  @board().picks.map(it => "{it.housemate.name} {it.job.title} {it.method.name}")
}

// Adds these jobs to the end of the person's wish list.
pub fn Household.wish(self, person: TestClient, titles: [Str]) {
  for title in titles { person.send(Server.wishes.wish(@id, @job(title))) }
}

pub fn Household.wishes_of(self, person: TestClient) -> List<Text> {
  titles = Map.of(@board().jobs, job => (job.id, Text(job.title)))
  person.send(Server.wishes.mine(@id)).map(wish => titles.get(wish.job_id) else "an unlisted job")
}

// ## Ticks and trades

pub fn Household.ticking(self, title: Str, is_done: Bool = true) -> ExportCall<()> {
  Server.checklist.set_done(@id, @job(title).id, is_done)
}

pub fn Household.terms(self, gives: [Str], takes: [Str]) -> Terms {
  numbers = Map.of(@board().picks, pick => (Text(pick.job.title), pick.number))
  Terms {
    gives: gives.map(title => numbers.get(title) else panic("not drafted")),
    takes: takes.map(title => numbers.get(title) else panic("not drafted")),
  }
}

pub fn Household.offering(self, name: Str, gives: [Str], takes: [Str]) -> ExportCall<()> {
  Server.offers.make(@id, @id_of(name), @terms(gives, takes))
}

// Makes an offer, and returns it as its two people see it.
pub fn Household.offer(self, sender: TestClient, name: Str, gives: [Str], takes: [Str]) -> Offer {
  sender.send(@offering(name, gives, takes))
  recipient_id = @id_of(name)
  sender.send(Server.offers.mine(@id))
      .first_where(it => it.offer.recipient_id == recipient_id)?.offer
    else panic("the offer isn't shown")
}

pub fn Household.accepting(self, offer: Offer) -> ExportCall<()> {
  Server.offers.accept(@id, offer)
}

// Each housemate's jobs, in the order of the housemates and then of the picks.
pub fn Household.holdings(self) -> List<Text> {
  board = @board()
  board.housemates.map(housemate => {
    titles_of(board, board.picks.filter(it => it.holder_id == housemate.id).map(it => it.number))
  })
}

pub fn Household.offers_of(self, person: TestClient) -> List<Text> {
  board = @board()
  names = Map.of(board.housemates, it => (it.id, it.name))
  person.send(Server.offers.mine(@id)).map(shown => {
    Offer { sender_id, recipient_id, terms, .. } = shown.offer
    trade = "{titles_of(board, terms.gives)} for {titles_of(board, terms.takes)}"
    "{names.get(sender_id) else "?"} to {names.get(recipient_id) else "?"}, {trade}, {shown.status.name}"
  })
}

fn titles_of(board: Board, numbers: [Int]) -> Text {
  if numbers.is_empty() { return "nothing" }
  numbers.map(number => Text(board.pick_numbered(number).job.title)).join(" and ")
}

// ## Pages

pub fn Household.tab_for(self, person: TestClient) -> BrowserTab {
  person.open_tab("/cleanups/{@id}")
}

pub fn Household.wish_tab_for(self, person: TestClient) -> BrowserTab {
  tab = @tab_for(person)
  tab.click("My wish list")
  tab
}

pub fn Household.replay_tab_for(self, person: TestClient) -> BrowserTab {
  person.open_tab("/cleanups/{@id}?tab=replay")
}

pub fn banner(tab: BrowserTab) -> List<Text> { tab.texts(css(".banner p, .banner h2")) }

// ## Any call

// Returns what the person is told, or "" if the call works.
pub fn refusal<T: Owned>(person: TestClient, call: ExportCall<T>) -> Text {
  _ = person.send(call) catch error { return error.message }
  ""
}

// Makes `count` calls at once, and returns each one's reply. A scene is too long for one simulation
// to try many schedules, so the test is repeated for every order in which the calls could start.
pub fn race(count: Int, send: concurrent fn(Int) -> Reply) -> List<Reply> {
  var order = List<Int>()
  for call in 0..count { order.insert(each(0..=call), call) }
  replies = simulate(only: [], () => tasks.map_index(count, i => (order[i], send(order[i]))))
  replies.sorted_by(it => it.0).map(it => it.1)
}
