// What the server saves, and the rules that it follows. Rows are held in memory, and each change is
// synced to a log on disk before the reply is sent.
import calls
import server/members
import server/private_rows { Private }
import server/saved_state
import server/store
import ../share/board { Position }
import ../share/details { Heading, looks_blank }
import ../share/ranking { Wish }
import ../share/trades { Offer, OfferStatus, Terms, Trade, holder_after, max_trades }
import ./draft { Draft }
import ./rules

// A form shows the message that follows each `where`.
pub type UserName = Text
  where not it.is_blank() and it.char_count() <= 100, "Enter a name of up to 100 characters."

pub data Cleanup {
  heading: Heading,
  organizer_id: Text,
  invitation_code: Text,
  draft: Draft,
  done_job_ids: List<Text> = [],
  starter_id: Text? = none,  // none if it was saved before starters were recorded
  trades: List<Trade> = [],  // oldest first

  // The id of a finished cleanup, which may since have been deleted. It's none if this was started
  // afresh, or planned before lists could be brought along.
  planned_from: Text? = none,

  // By pick number, how many times each job has been ticked off or has changed hands. Offers lapse
  // by these, so a tick or a trade never has to look at anyone else's offers.
  versions: Map<Int, Int> = Map(),
} where draft.order.has(organizer_id), Set.of(draft.order).size == draft.order.size

pub fn Cleanup.check_planning(self) {
  if @draft.is_open {
    fail calls.invalid("The draft has opened, so its jobs and housemates are fixed.")
  }
}

// Refuses a call that was made from a screen that's out of date.
pub fn Cleanup.check_still_at(self, seen: Position) {
  claim succeeds == @draft.is_at(seen)

  if seen.pick_count != @draft.picks.size {
    fail calls.invalid("Another pick was made just before that. Look at the board again.")
  }

  if seen.order != @draft.order or seen.jobs != @draft.jobs {
    fail calls.invalid("The plan has just changed. Look at the board again.")
  }
}

// Whose checklist has the job of this pick. It's none if there's no such pick.
pub fn Cleanup.holder_of(self, number: Int) -> Text? {
  holder_after(@trades, number, (try @draft.pick_numbered(number)).housemate_id)
}

pub fn Cleanup.is_done(self, number: Int) -> Bool {
  @draft.pick_numbered(number) is some(pick) and @done_job_ids.has(pick.job.id)
}

// Trades are between housemates, and come after the picks that fix who those are.
fn Cleanup.has_sound_trades(self) -> Bool {
  @trades.all(trade => {
    @draft.is_open
      and not @draft.picks.is_empty()
      and @draft.order.has(trade.sender_id)
      and @draft.order.has(trade.recipient_id)
  })
}

pub fn Cleanup.version_of(self, number: Int) -> Int { @versions.get(number) else 0 }

pub fn Cleanup.versions_of(self, terms: Terms) -> List<Int> {
  terms.numbers().map(number => @version_of(number))
}

pub fn Cleanup.lapse_offers_of(edit self, numbers: [Int]) {
  claim identical(self, Cleanup { ..old self, versions: @versions })
  claim every number: Int {
    (version, old_version) = (@version_of(number), (old self).version_of(number))
    if numbers.has(number) { version > old_version } else { version == old_version }
  }

  for number in numbers { @versions[number] = @version_of(number) + 1 }
}

pub fn Cleanup.set_done(edit self, job_id: Text, is_done: Bool) {
  claim identical(self, Cleanup { ..old self, done_job_ids: @done_job_ids, versions: @versions })
  claim every id: Text {
    @done_job_ids.has(id) == if id == job_id { is_done } else { (old @done_job_ids).has(id) }
  }

  claim rules.counts_ticks_and_trades(old self, self)

  if is_done and not @done_job_ids.has(job_id) { @lapse_offers_of(@draft.numbers_of(job_id)) }
  @done_job_ids = @done_job_ids.filter(other => other != job_id)
  if is_done { @done_job_ids.push(job_id) }
}

pub fn Cleanup.add_trade(edit self, trade: Trade) {
  claim identical(self, Cleanup { ..old self, trades: @trades, versions: @versions })
  claim @trades == old @trades + [trade]
  claim rules.counts_ticks_and_trades(old self, self)
  claim if (old self).has_sound_trades()
      and rules.could_be_traded(old self, trade.sender_id, trade.recipient_id, trade.terms) {
    @has_sound_trades()
  }

  claim every number in 1..=@draft.picks.size {
    @holder_of(number)
      == if trade.terms.gives.has(number) {
        some(trade.recipient_id)
      } else if trade.terms.takes.has(number) {
        some(trade.sender_id)
      } else {
        (old self).holder_of(number)
      }
  }

  @trades.push(trade)
  @lapse_offers_of(trade.terms.numbers())
}

pub data CleanupIndexes {
  housemate: store.Index<Text>,
  invitation_code: store.Index<Text>,
  starter: store.Index<Text>,
}

pub CleanupIndexes is store.Indexes<Text, Cleanup> {
  fn add_keys(edit self, _id: Text, cleanup: Cleanup) {
    claim every id: Text {
      @housemate.has(id) == ((old @housemate).has(id) or cleanup.draft.order.has(id))
    }

    claim every code: Text {
      @invitation_code.has(code)
        == ((old @invitation_code).has(code) or code == cleanup.invitation_code)
    }

    claim every id: Text {
      @starter.has(id) == ((old @starter).has(id) or cleanup.starter_id == id)
    }

    for housemate_id in cleanup.draft.order { @housemate.add(housemate_id) }
    @invitation_code.add_unique(cleanup.invitation_code)
    if cleanup.starter_id is some(starter_id) { @starter.add(starter_id) }
  }
}

pub data WishList { ranking: List<Wish> }  // best first

pub WishList is store.Row {
  version = 2

  fn upgrade(take old: WishListV1) -> WishList {
    WishList { ranking: old.ranking.map(job_id => Wish { job_id, asked_for: none }) }
  }
}

data WishListV1 { ranking: List<Text> }  // job ids

pub WishListV1 is store.Row

// The last offer that one housemate made to another. It's kept once it has ended, so that the next
// can't be given its number. `versions` are its jobs' when it was made.
pub data SavedOffer { number: Int, terms: Terms, versions: List<Int>, answer: Answer = :awaited }

// An offer is dropped when its sender withdraws or dismisses it.
pub type Answer = awaited | accepted | declined | dropped

pub fn SavedOffer.matches(self, seen: Offer) -> Bool {
  @number == seen.number and @terms == seen.terms
}

pub fn SavedOffer.status(self, cleanup: Cleanup) -> OfferStatus {
  match @answer {
    :awaited if cleanup.trades.size >= max_trades or cleanup.versions_of(@terms) != @versions =>
      :lapsed
    :awaited => :open
    :declined => :declined
    :accepted | :dropped => :closed
  }
}

pub type State {
  // By user id. Show these to others, and not email addresses.
  pub names: store.Table<Text, UserName> = store.Table(),
  pub cleanups: store.Table<Text, Cleanup, store.InMemory, CleanupIndexes> = store.Table(),

  // By cleanup and housemate. Only access.stet can look inside one.
  pub wish_lists: store.Table<(Text, Text), Private<WishList>> = store.Table(),

  // By cleanup, sender and recipient. Get one from access.stet.
  pub offers: store.Table<(Text, Text, Text), SavedOffer> = store.Table(),
}

pub State is store.Tables { removed = ["emptied_lists"] }

pub fn State.cleanup_ids_of(self, user_id: Text) -> List<Text> {
  claim every id: Text { result.has(id) == @has_housemate(id, user_id) }

  @cleanups.all_with_key(it => it.housemate, user_id).keys()
}

pub fn State.count_started_by(self, user_id: Text) -> Int {
  @cleanups.count_by(it => it.starter, user_id)
}

pub spec fn State.has_housemate(self, id: Text, user_id: Text) -> Bool {
  @cleanups.row(id) is some(cleanup) and cleanup.draft.order.has(user_id)
}

// What's on someone's saved wish list. Only claims can ask this, and they never run.
pub spec fn State.wishes_of(self, id: Text, housemate_id: Text) -> [Wish] {
  stored = @wish_lists.row((id, housemate_id)) else return []
  list = stored.read(private_rows.read_as(housemate_id)) else return []
  list.ranking
}

spec fn State.is_valid(self) -> Bool {
  every id: Text {
    if @cleanups.row(id) is some(cleanup) {
      cleanup.draft.is_sound() and cleanup.has_sound_trades()
    }
  }
}

// So every job of a finished draft is on exactly one checklist.
pub proof fn each_job_has_one_holder(db: State, id: Text) {
  require db.is_valid()
  claim if db.cleanups.row(id) is some(cleanup) and cleanup.draft.stage() is :finished {
    (every job in cleanup.draft.jobs {
      cleanup.draft.picks.count(pick => pick.job.id == job.id) == 1
    })
      and every number in 1..=cleanup.draft.picks.size {
        cleanup.holder_of(number) is some(holder_id) and cleanup.draft.order.has(holder_id)
      }
  }
}

pub proof fn new_state_is_valid() { claim State {}.is_valid() }

fn State.has_sound_drafts(self) -> Bool {
  claim if result { @is_valid() }

  for row in @cleanups.all() {
    draft = row.value().draft
    if not (draft.has_sound_picks() and draft.is_even() and row.value().has_sound_trades()) {
      return false
    }
  }

  true
}

pub const database = saved_state.Database<State>.new()

// Users sign in with an email address that they've shown is theirs. Their session is in a cookie.
pub const store_options: saved_state.Options = saved_state.Options {
  members: members.Options { token_transport: :cookie, names: :confirmed_emails },
}

pub State is saved_state.Stored {
  keeps_members = true
  keeps_jobs = true

  // This runs after every change. If a rule is broken, nothing is saved. Each `proved require` has
  // the prover show that no mutation ever breaks that rule.
  fn rules(before: State, after: State, edit tx: saved_state.Tx) {
    State { names, cleanups, wish_lists, offers } = after

    only_own_name = names.all_changes(before.names, (user_id, _, _) => user_id == tx.user_id)
    tx.guard_rule("nobody sets someone else's name", only_own_name)

    names_show = names.all_new_values(before.names, name => name, name => not looks_blank(name))
      and cleanups.all_changes(
        before.cleanups,
        (_, was, now) => rules.gives_no_blank_name(was, now),
      )
    tx.guard_rule("no new name looks blank", names_show)

    is_final = cleanups.all_changes(before.cleanups, (_, was, now) => rules.keeps_picks(was, now))
    kept_final = tx.keeps_rule("a pick is final", is_final)
    proved require kept_final

    is_once =
      cleanups.all_changes(before.cleanups, (_, was, now) => rules.picks_a_free_job(was, now))
    kept_once = tx.keeps_rule("a job is drafted only once", is_once)
    proved require kept_once

    is_in_turn =
      cleanups.all_changes(before.cleanups, (_, was, now) => rules.picks_in_turn(was, now))
    kept_in_turn = tx.keeps_rule("each pick goes to whoever has the turn", is_in_turn)
    proved require kept_in_turn

    is_own = cleanups.all_changes(before.cleanups, (_, was, now) => {
      rules.is_pickers_to_make(was, now, tx.user_id)
    })

    kept_own = tx.keeps_rule("only the organizer picks for someone else", is_own)
    proved require kept_own

    is_run = cleanups.all_changes(before.cleanups, (id, was, now) => {
      rules.could_be_a_run(was, now, owner_id => before.wish_lists.has((id, owner_id)))
    })

    kept_run = tx.keeps_rule("a run takes a wish or goes by an even share", is_run)
    proved require kept_run

    is_fixed =
      cleanups.all_changes(before.cleanups, (_, was, now) => rules.keeps_an_open_plan(was, now))
    kept_fixed = tx.keeps_rule("an open draft keeps its jobs and order", is_fixed)
    proved require kept_fixed

    is_organized = cleanups.all_changes(before.cleanups, (_, was, now) => {
      rules.is_planned_by_organizer(was, now, tx.user_id)
    })

    kept_organized = tx.keeps_rule("only the organizer changes the plan", is_organized)
    proved require kept_organized

    has_joined = cleanups.all_changes(before.cleanups, (_, was, now) => {
      rules.seats_only_joiners(before, was, now, tx.user_id)
    })

    kept_joined = tx.keeps_rule("nobody is in the order without having joined", has_joined)
    proved require kept_joined

    is_counted = cleanups.all_changes(before.cleanups, (_, was, now) => {
      rules.counts_against_its_starter(after, was, now, tx.user_id)
    })

    kept_counted = tx.keeps_rule("nobody starts more than their share of cleanups", is_counted)
    proved require kept_counted

    is_relinked = cleanups.all_changes(before.cleanups, (_, was, now) => {
      rules.replaces_link_on_removal(was, now, tx.user_id)
    })

    kept_relinked = tx.keeps_rule("removing a housemate replaces the link", is_relinked)
    proved require kept_relinked

    is_own_tick = cleanups.all_changes(before.cleanups, (_, was, now) => {
      rules.is_ticked_by_holder(was, now, tx.user_id)
    })

    kept_own_tick = tx.keeps_rule("only its holder or the organizer ticks off a job", is_own_tick)
    proved require kept_own_tick

    // Someone else may only delete a list, and only along with its owner's place in the cleanup.
    only_own_list = wish_lists.all_changes(before.wish_lists, ((id, owner_id), _, list) => {
      if list is some(saved) { return owner_id == tx.user_id and saved.owner == owner_id }
      owner_id == tx.user_id or cleanups.get(id)?.draft.order.has(owner_id) != true
    })

    kept_own_list = tx.keeps_rule("only its owner changes a wish list", only_own_list)
    proved require kept_own_list

    is_housemates = wish_lists.all_changes(before.wish_lists, ((id, owner_id), _, list) => {
      list is none or cleanups.get(id)?.draft.order.has(owner_id) == true
    })

    kept_housemates = tx.keeps_rule("only a housemate saves a wish list", is_housemates)
    proved require kept_housemates

    // So a pick, say, can't cost whoever makes it their wishes.
    is_by_itself = wish_lists.all_changes(before.wish_lists, ((id, owner_id), _, _) => {
      cleanups.get(id) == before.cleanups.get(id)
        or cleanups.get(id)?.draft.order.has(owner_id) != true
    })

    kept_by_itself =
      tx.keeps_rule("a change to a cleanup keeps its housemates' lists", is_by_itself)
    proved require kept_by_itself

    is_erased = cleanups.all_changes(before.cleanups, (id, was, now) => {
      rules.leaves_no_list_behind(was, now, owner_id => wish_lists.has((id, owner_id)))
    })

    kept_erased = tx.keeps_rule("a wish list goes when its owner does", is_erased)
    proved require kept_erased

    is_frozen = wish_lists.all_changes(before.wish_lists, ((id, _), _, _) => {
      not cleanups.has(id) or before.cleanups.get(id)?.draft.stage() != :finished
    })

    kept_frozen = tx.keeps_rule("a finished draft keeps its wish lists", is_frozen)
    proved require kept_frozen

    has_origin = cleanups.all_changes(before.cleanups, (_, was, now) => {
      rules.keeps_its_origin(before, was, now, tx.user_id)
    })

    kept_origin = tx.keeps_rule("a cleanup is planned from one finished draft", has_origin)
    proved require kept_origin

    is_own_offer = offers.all_changes(before.offers, ((id, sender_id, recipient_id), was, now) => {
      saved = now else return not cleanups.has(id)
      rules.is_theirs_to_change(was, saved, tx.user_id == sender_id, tx.user_id == recipient_id)
    })

    kept_own_offer =
      tx.keeps_rule("its sender makes an offer, and its recipient answers", is_own_offer)
    proved require kept_own_offer

    is_kept = cleanups.all_changes(before.cleanups, (_, was, now) => rules.keeps_trades(was, now))
    kept_trades = tx.keeps_rule("a trade is final", is_kept)
    proved require kept_trades

    is_tradable = cleanups.all_changes(
      before.cleanups,
      (_, was, now) => rules.trades_own_unticked_jobs(was, now),
    )
    kept_tradable = tx.keeps_rule("two housemates trade their own unticked jobs", is_tradable)
    proved require kept_tradable

    is_agreed = cleanups.all_changes(before.cleanups, (id, was, now) => {
      rules.trades_as_agreed(before, id, was, now, tx.user_id)
    })

    kept_agreed = tx.keeps_rule("a trade is an open offer that its recipient accepts", is_agreed)
    proved require kept_agreed

    is_lapsed = cleanups.all_changes(
      before.cleanups,
      (_, was, now) => rules.counts_ticks_and_trades(was, now),
    )
    kept_lapsed = tx.keeps_rule("a tick or a trade lapses the offers of its jobs", is_lapsed)
    proved require kept_lapsed

    is_current = offers.all_changes(before.offers, ((id, sender_id, recipient_id), was, now) => {
      made = now else return true
      was?.number == made.number
        or (cleanups.get(id) is some(cleanup)
          and rules.is_made_in(cleanup, sender_id, recipient_id, made))
    })

    kept_current = tx.keeps_rule("a new offer is of a trade that could be made now", is_current)
    proved require kept_current

    leaves_no_offer = cleanups.all_changes(
      before.cleanups,
      (id, _, now) => now is not none or offers.count_under(id) == 0,
    )
    kept_no_offer = tx.keeps_rule("offers go when their cleanup does", leaves_no_offer)
    proved require kept_no_offer

    if not tx.skips_proof {
      // These are only proved, since checking them would mean opening someone's wish list.
      proved require every id: Text { rules.calls_it_a_wish_only_if_asked(before, after, id) }
      proved require every id: Text { rules.goes_over_a_share_only_if_it_must(before, after, id) }
      proved require every id: Text { rules.follows_the_wish_list(before, after, id) }
      proved require every key: (Text, Text) { rules.repeats_no_wish(before, after, key.0, key.1) }
      proved require every key: (Text, Text) {
        rules.records_each_new_wish(before, after, key.0, key.1)
      }

      proved require every ids: (Text, Text) {
        rules.changes_one_cleanup(before, after, ids.0, ids.1)
      }

      // No mutation is ever stopped by the invariants below.
      proved require if before.is_valid() { after.is_valid() }
    }
  }

  // This runs after every change too, and on all the rows that another release has saved.
  fn invariants(before: State, after: State, edit checks: saved_state.Checks) {
    State { cleanups, .. } = after

    are_sound =
      cleanups.all_changes(before.cleanups, (_, _, now) => now?.draft.has_sound_picks() != false)
    checks.guard_rule("each pick gives a housemate a different job of an open draft", are_sound)

    are_even = cleanups.all_changes(before.cleanups, (_, _, now) => now?.draft.is_even() != false)
    checks.guard_rule("nobody is ahead by more than the longest job", are_even)

    // A start has an empty `before`. The prover can't follow the guards above there, so this walks
    // the rows for it.
    is_valid = before.cleanups.size() > 0 or after.has_sound_drafts()
    checks.guard_rule("every saved draft is sound", is_valid)
    prove if checks.have_passed() { is_valid }
    prove if is_valid and before.cleanups.size() == 0 { after.is_valid() }
    proved require if before.is_valid() and checks.have_passed() { after.is_valid() }
  }
}
