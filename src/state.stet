// What the server saves. Rows are held in memory, and each change is synced to a log on disk before
// the reply is sent. It first has to pass the rules in rules/.
import calls
import server/members
import server/private_rows { Private }
import server/saved_state
import server/store
import ../share/board { Position }
import ../share/details { Heading }
import ../share/ranking { Wish }
import ../share/trades { Offer, OfferStatus, Terms, Trade, holder_after, max_trades }
import ./draft { Draft }
import ./rules/name_rules
import ./rules/pick_rules
import ./rules/plan_rules
import ./rules/saves { Save }
import ./rules/tick_rules
import ./rules/trade_rules
import ./rules/wish_rules

// A form shows the message that follows each `where`.
pub type UserName = Text
  where not it.is_blank() and it.char_count() <= 100, "Enter a name of up to 100 characters."

// Ticks go by a job's id, and the rest by its pick's number, as share/pick_numbers.stet explains.
pub data Cleanup {
  heading: Heading,
  organizer_id: Text,
  invitation_code: Text,
  draft: Draft,
  done_job_ids: List<Text> = [],
  starter_id: Text? = none,  // none if it was saved before starters were recorded
  trades: List<Trade> = [],  // oldest first

  // The id of a finished cleanup, which may since have been deleted. It's none if this was started
  // afresh, or planned before lists could be brought back.
  planned_from: Text? = none,

  // By pick number, how many times each job has been ticked off or has changed hands. Offers lapse
  // by these, so a tick or a trade never has to look at anyone else's offers.
  versions: Map<Int, Int> = Map(),
} where draft.order.has(organizer_id), Set.of(draft.order).size == draft.order.size

pub fn Cleanup.check_planning(self) {
  if @draft.is_open {
    fail calls.invalid("The draft has opened, so its jobs and housemates are fixed.")
  }
}

// Refuses a call that was made from a screen that's out of date.
pub fn Cleanup.check_still_at(self, seen: Position) {
  claim succeeds == @draft.is_at(seen)

  if seen.pick_count != @draft.picks.size {
    fail calls.invalid("Another pick was made just before that. Look at the board again.")
  }

  if seen.order != @draft.order or seen.jobs != @draft.jobs {
    fail calls.invalid("The plan has just changed. Look at the board again.")
  }
}

// Whose checklist has the job of this pick. It's none if there's no such pick.
pub fn Cleanup.holder_of(self, number: Int) -> Text? {
  holder_after(@trades, number, (try @draft.pick_numbered(number)).housemate_id)
}

pub fn Cleanup.is_done(self, number: Int) -> Bool {
  @draft.pick_numbered(number) is some(pick) and @done_job_ids.has(pick.job.id)
}

// Trades are between housemates, and come after the picks that fix who those are.
fn Cleanup.has_sound_trades(self) -> Bool {
  @trades.all(trade => {
    @draft.is_open
      and not @draft.picks.is_empty()
      and @draft.order.has(trade.sender_id)
      and @draft.order.has(trade.recipient_id)
  })
}

pub fn Cleanup.version_of(self, number: Int) -> Int { @versions.get(number) else 0 }

pub fn Cleanup.versions_of(self, terms: Terms) -> List<Int> {
  terms.numbers().map(number => @version_of(number))
}

pub fn Cleanup.lapse_offers_of(edit self, numbers: [Int]) {
  claim identical(self, Cleanup { ..old self, versions: @versions })
  claim every number: Int {
    (version, old_version) = (@version_of(number), (old self).version_of(number))
    if numbers.has(number) { version > old_version } else { version == old_version }
  }

  for number in numbers { @versions[number] = @version_of(number) + 1 }
}

pub fn Cleanup.set_done(edit self, job_id: Text, is_done: Bool) {
  claim identical(self, Cleanup { ..old self, done_job_ids: @done_job_ids, versions: @versions })
  claim every id: Text {
    @done_job_ids.has(id) == if id == job_id { is_done } else { (old @done_job_ids).has(id) }
  }

  claim trade_rules.counts_ticks_and_trades(old self, self)

  if is_done and not @done_job_ids.has(job_id) { @lapse_offers_of(@draft.pick_numbers_of(job_id)) }
  @done_job_ids = @done_job_ids.filter(other => other != job_id)
  if is_done { @done_job_ids.push(job_id) }
}

pub fn Cleanup.add_trade(edit self, trade: Trade) {
  claim identical(self, Cleanup { ..old self, trades: @trades, versions: @versions })
  claim @trades == old @trades + [trade]
  claim trade_rules.counts_ticks_and_trades(old self, self)
  claim if (old self).has_sound_trades()
      and trade_rules.could_be_traded(old self, trade.sender_id, trade.recipient_id, trade.terms) {
    @has_sound_trades()
  }

  claim every number in 1..=@draft.picks.size {
    @holder_of(number)
      == if trade.terms.gives.has(number) {
        some(trade.recipient_id)
      } else if trade.terms.takes.has(number) {
        some(trade.sender_id)
      } else {
        (old self).holder_of(number)
      }
  }

  @trades.push(trade)
  @lapse_offers_of(trade.terms.numbers())
}

pub data CleanupIndexes {
  housemate: store.Index<Text>,
  invitation_code: store.Index<Text>,
  starter: store.Index<Text>,
}

pub CleanupIndexes is store.Indexes<Text, Cleanup> {
  fn add_keys(edit self, _id: Text, cleanup: Cleanup) {
    claim every id: Text {
      @housemate.has(id) == ((old @housemate).has(id) or cleanup.draft.order.has(id))
    }

    claim every code: Text {
      @invitation_code.has(code)
        == ((old @invitation_code).has(code) or code == cleanup.invitation_code)
    }

    claim every id: Text {
      @starter.has(id) == ((old @starter).has(id) or cleanup.starter_id == id)
    }

    for housemate_id in cleanup.draft.order { @housemate.add(housemate_id) }
    @invitation_code.add_unique(cleanup.invitation_code)
    if cleanup.starter_id is some(starter_id) { @starter.add(starter_id) }
  }
}

pub data WishList { ranking: List<Wish> }  // best first

pub WishList is store.Row {
  version = 2

  fn upgrade(take old: WishListV1) -> WishList {
    WishList { ranking: old.ranking.map(job_id => Wish { job_id, asked_for: none }) }
  }
}

data WishListV1 { ranking: List<Text> }  // job ids

pub WishListV1 is store.Row

// The last offer that one housemate made to another. It's kept once it has ended, so that the next
// can't be given its number. `versions` are its jobs' when it was made.
pub data SavedOffer { number: Int, terms: Terms, versions: List<Int>, answer: Answer = :awaited }

// An offer is dropped when its sender withdraws or dismisses it.
pub type Answer = awaited | accepted | declined | dropped

pub fn SavedOffer.matches(self, seen: Offer) -> Bool {
  @number == seen.number and @terms == seen.terms
}

pub fn SavedOffer.status(self, cleanup: Cleanup) -> OfferStatus {
  match @answer {
    :awaited if cleanup.trades.size >= max_trades or cleanup.versions_of(@terms) != @versions =>
      :lapsed
    :awaited => :open
    :declined => :declined
    :accepted | :dropped => :closed
  }
}

pub type State {
  // By user id, as they were typed. Others are shown these, and not email addresses.
  pub names: store.Table<Text, UserName> = store.Table(),
  pub cleanups: store.Table<Text, Cleanup, store.InMemory, CleanupIndexes> = store.Table(),

  // By cleanup and housemate. Only access.stet can look inside one.
  pub wish_lists: store.Table<(Text, Text), Private<WishList>> = store.Table(),

  // By cleanup, sender and recipient. Get one from access.stet.
  pub offers: store.Table<(Text, Text, Text), SavedOffer> = store.Table(),
}

pub State is store.Tables { removed = ["emptied_lists"] }

pub fn State.cleanup_ids_of(self, user_id: Text) -> List<Text> {
  claim every id: Text { result.has(id) == @has_housemate(id, user_id) }

  @cleanups.all_with_key(it => it.housemate, user_id).keys()
}

pub fn State.count_started_by(self, user_id: Text) -> Int {
  @cleanups.count_by(it => it.starter, user_id)
}

pub spec fn State.has_housemate(self, id: Text, user_id: Text) -> Bool {
  @cleanups.row(id) is some(cleanup) and cleanup.draft.order.has(user_id)
}

// What's on someone's saved wish list. Only claims can ask this, and they never run.
pub spec fn State.wishes_of(self, id: Text, housemate_id: Text) -> [Wish] {
  stored = @wish_lists.row((id, housemate_id)) else return []
  list = stored.read(private_rows.read_as(housemate_id)) else return []
  list.ranking
}

spec fn State.is_valid(self) -> Bool {
  every id: Text {
    if @cleanups.row(id) is some(cleanup) {
      cleanup.draft.is_sound() and cleanup.has_sound_trades()
    }
  }
}

// So every job of a finished draft is on exactly one checklist.
pub proof fn each_job_has_one_holder(db: State, id: Text) {
  require db.is_valid()
  claim if db.cleanups.row(id) is some(cleanup) and cleanup.draft.stage() is :finished {
    (every job in cleanup.draft.jobs {
      cleanup.draft.picks.count(pick => pick.job.id == job.id) == 1
    })
      and every number in 1..=cleanup.draft.picks.size {
        cleanup.holder_of(number) is some(holder_id) and cleanup.draft.order.has(holder_id)
      }
  }
}

pub proof fn new_state_is_valid() { claim State {}.is_valid() }

fn State.has_sound_drafts(self) -> Bool {
  claim if result { @is_valid() }

  for row in @cleanups.all() {
    draft = row.value().draft
    if not (draft.has_sound_picks() and draft.is_even() and row.value().has_sound_trades()) {
      return false
    }
  }

  true
}

pub const database = saved_state.Database<State>.new()

// Users sign in with an email address that they've shown is theirs. Their session is in a cookie.
pub const store_options: saved_state.Options = saved_state.Options {
  members: members.Options { token_transport: :cookie, names: :confirmed_emails },
}

pub State is saved_state.Stored {
  keeps_members = true
  keeps_jobs = true

  // This runs after every change. If a rule is broken, nothing is saved.
  fn rules(before: State, after: State, edit tx: saved_state.Tx) {
    // A new table won't compile until it's listed here.
    State { names: _, cleanups: _, wish_lists: _, offers: _ } = after

    save = Save { before, after, user_id: tx.user_id }
    name_rules.check(save, edit tx)
    pick_rules.check(save, edit tx)
    plan_rules.check(save, edit tx)
    tick_rules.check(save, edit tx)
    wish_rules.check(save, edit tx)
    trade_rules.check(save, edit tx)

    // No mutation is ever stopped by the invariants below.
    if not tx.skips_proof {
      proved require if before.is_valid() { after.is_valid() }
    }
  }

  // This runs after every change too, and on all the rows that another release has saved.
  fn invariants(before: State, after: State, edit checks: saved_state.Checks) {
    pick_rules.check_invariants(before, after, edit checks)

    // A start has an empty `before`. The prover can't follow the guards above there, so this walks
    // the rows for it.
    is_valid = before.cleanups.size() > 0 or after.has_sound_drafts()
    checks.guard_rule("every saved draft is sound", is_valid)

    // These two steps take the prover from that guard to the claim, at a start.
    prove if checks.have_passed() { is_valid }
    prove if is_valid and before.cleanups.size() == 0 { after.is_valid() }
    proved require if before.is_valid() and checks.have_passed() { after.is_valid() }
  }
}
