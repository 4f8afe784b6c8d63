// A cleanup as its housemates see it. Nothing in it depends on what's in a wish list.
import json { Json }
import ./details { Heading }
import ./direction { TypedName }
import ./jobs { Job, Method, Stage }
import ./pick_numbers { number_at, numbered }
import ./trades { Terms, Trade, holder_after }

// `seat` is their place in the order, from 1.
pub data Housemate {
  key id: Text,
  name: Text,  // as it's shown, and followed by their seat if a housemate's reads alike
  typed_name: TypedName,
  seat: Int,
  is_me: Bool,
  is_organizer: Bool,
  has_wish_list: Bool,
}

// Pages and scripts know this field by its earlier name.
Housemate is Json { typed_name as "plain_name" }

// `number` counts from 1, and `made_by` is the name of whoever pressed the button. `housemate`
// drafted the job, and `holder_id` has it now.
pub data ShownPick {
  key number: Int,
  job: Job,
  housemate: Housemate,
  method: Method,
  made_by: Text,
  made_at: Moment,
  holder_id: Text,
  is_done: Bool,
  may_tick: Bool,
}

pub fn ShownPick.is_with_drafter(self) -> Bool { @holder_id == @housemate.id }

pub fn ShownPick.can_be_traded_by(self, housemate_id: Str) -> Bool {
  @holder_id == housemate_id and not @is_done
}

pub data Board {
  id: Text,
  heading: Heading,
  stage: Stage,
  i_organize: Bool,
  invitation_code: Text?,  // only for the organizer
  housemates: List<Housemate>,
  jobs: List<Job>,
  picks: List<ShownPick>,
  trades: List<Trade>,
  turn: Housemate?,  // none unless the draft is under way
}

// The draft as someone saw it when they chose to open it or to make a pick. Picks never change, so
// their count is enough.
pub data Position { order: List<Text>, jobs: List<Job>, pick_count: Int }

pub fn Board.position(self) -> Position {
  Position { order: @order(), jobs: @jobs, pick_count: @picks.size }
}

pub fn Board.order(self) -> List<Text> { @housemates.map(it => it.id) }

pub fn Board.next_pick_number(self) -> Int { number_at(@picks.size) }

pub fn Board.done_count(self) -> Int { @picks.count(pick => pick.is_done) }

pub fn Board.free_jobs(self) -> List<Job> {
  @jobs.filter(job => not @picks.any(pick => pick.job.id == job.id))
}

pub fn Board.me(self) -> Housemate {
  @housemates.first_where(it => it.is_me) else panic("only housemates are sent a board")
}

pub fn Board.housemate(self, id: Str) -> Housemate {
  @housemates.first_where(it => it.id == id) else panic("nobody leaves a draft that has opened")
}

// The picks, in the order of the plan's jobs.
pub fn Board.picks_as_listed(self) -> List<ShownPick> {
  @jobs.filter_map(job => @picks.first_where(pick => pick.job.id == job.id))
}

// The picks, with whoever held each job after the first `trade_count` trades.
pub fn Board.picks_after(self, trade_count: Int) -> List<ShownPick> {
  @picks.map(pick => ShownPick {
    ..pick,
    holder_id: holder_after(@trades[..trade_count], pick.number, pick.housemate.id),
  })
}

pub fn Board.pick_numbered(self, number: Int) -> read ShownPick {
  numbered(@picks, number) else panic("a pick is never taken back")
}

// What these terms add to their sender's total, and so take off their recipient's.
pub fn Board.minutes_gained(self, terms: Terms) -> Int {
  terms.takes.sum(number => Int(@pick_numbered(number).job.minutes))
    - terms.gives.sum(number => Int(@pick_numbered(number).job.minutes))
}

pub fn Board.organizer_name(self) -> Text {
  @housemates.first_where(it => it.is_organizer)?.name else panic("the organizer is a housemate")
}

pub fn total_minutes(jobs: [Job]) -> Int { jobs.sum(job => Int(job.minutes)) }

// What someone took in the draft, whoever has it now.
pub fn drafted_by(picks: [ShownPick], housemate_id: Str) -> List<ShownPick> {
  picks.filter(pick => pick.housemate.id == housemate_id)
}

pub fn minutes_drafted(picks: [ShownPick], housemate_id: Str) -> Int {
  total_minutes(drafted_by(picks, housemate_id).map(pick => pick.job))
}

// What's on someone's checklist, whoever drafted it.
pub fn held_by(picks: [ShownPick], housemate_id: Str) -> List<ShownPick> {
  picks.filter(pick => pick.holder_id == housemate_id)
}

pub fn minutes_held(picks: [ShownPick], housemate_id: Str) -> Int {
  total_minutes(held_by(picks, housemate_id).map(pick => pick.job))
}

pub fn minutes_left(picks: [ShownPick]) -> Int {
  total_minutes(picks.filter(pick => not pick.is_done).map(pick => pick.job))
}
