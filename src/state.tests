// These tests break each rule in rules/ on purpose. The mutations never do, so nothing else would
// notice if a rule were weakened or removed.
import ../share/jobs { Method }
import ./draft { Choice, Pick, job_of, open_draft }

// Returns the name of the rule that stops `user_id` from making this edit, or "" if none does.
fn broken_rule(before: State, user_id: Str, make_edit: fn(edit State)) -> Text {
  var after = copy before, tx = saved_state.fake_tx(user_id, Moment.epoch())
  make_edit(edit after)
  saved_state.run_rules(before, after, edit tx)
  if tx.broken_rule is some(rule) { "{rule.text()}" } else { "" }
}

// A cleanup as it is when they start it, with nobody else in it.
fn started_by(user_id: Str, invitation_code: Str = "next") -> Cleanup {
  (heading, draft) = (Heading { title: "Spring clean", day: none }, Draft { order: [user_id] })
  Cleanup { heading, organizer_id: user_id, invitation_code, draft, starter_id: user_id }
}

// Cy organizes, and has taken job 0. Ann and Bo tie on no minutes, and Ann is earlier in the order.
// She wishes for job 1.
fn mid_draft() -> State {
  var db = State {}, draft = open_draft([30, 30, 30])
  draft.picks.push(pick_of("0", "cy", :in_person, "cy"))
  db.cleanups.insert("1", Cleanup {
    ..started_by("cy", invitation_code: "code"),
    draft,
    starter_id: none,
  })

  db.wish_lists.put(("1", "ann"), Private("ann", list_of("1")))
  db
}

fn still_planning() -> State {
  var db = mid_draft()
  _ = db.cleanups.update("1", it => { it.draft = Draft { ..open_draft([30]), is_open: false } })

  db
}

// Job 0 has been ticked off.
fn after_draft() -> State {
  var db = mid_draft()
  _ = db.cleanups.update("1", it => {
    it.draft.picks.extend([
      pick_of("1", "ann", :in_person, "ann"), pick_of("2", "bo", :in_person, "bo"),
    ])
    it.done_job_ids.push("0")
  })

  db
}

fn list_of(job_id: Str) -> WishList { WishList { ranking: [Wish(job_of(job_id, 30))] } }

fn pick_of(job_id: Str, housemate_id: Str, method: Method, made_by: Str) -> Pick {
  Pick { job: job_of(job_id, 30), housemate_id, method, made_by, made_at: Moment.epoch() }
}

fn rule_against(user_id: Str, before: State = mid_draft(), make_edit: fn(edit Cleanup)) -> Text {
  broken_rule(before, user_id, db => {
    _ = db.cleanups.update("1", cleanup => make_edit(edit cleanup))
  })
}

fn rule_against_adding(user_id: Str, before: State, next: Cleanup) -> Text {
  broken_rule(before, user_id, db => db.cleanups.insert("2", next))
}

// ## Names

test "nobody sets someone else's name" {
  expect broken_rule(State {}, "ann", db => db.names.put("ann", "Ann")) == ""
  expect broken_rule(State {}, "bo", db => db.names.put("ann", "Ann"))
    == "nobody sets someone else's name"
}

test "no new name looks blank, though a saved one may" {
  rule = "no new name looks blank"
  expect broken_rule(State {}, "ann", db => db.names.put("ann", "\u{ad}")) == rule
  expect rule_against("cy", it => { it.heading.title = "\u{200b}" }) == rule
  expect rule_against("cy", still_planning(), it => { it.draft.jobs[0].title = "\u{200b}" }) == rule
  unnamed = Cleanup { ..started_by("di"), heading: Heading { title: "\u{200b}", day: none } }
  expect rule_against_adding("di", State {}, unnamed) == rule

  var saved = still_planning()
  _ = saved.cleanups.update("1", it => {
    it.heading.title = "\u{200b}"
    it.draft.jobs[0].title = "\u{200b}"
  })

  expect rule_against("cy", saved, it => { it.draft.jobs[0].minutes = 5 }) == ""
}

// ## Picks

fn rule_against_pick(job_id: Str, housemate_id: Str, method: Method, made_by: Str) -> Text {
  rule_against(made_by, it => it.draft.picks.push(pick_of(job_id, housemate_id, method, made_by)))
}

test "a pick is final" {
  expect rule_against("cy", it => it.draft.picks.clear()) == "a pick is final"
  expect rule_against("cy", it => { it.draft.picks[0].housemate_id = "bo" }) == "a pick is final"

  // The other rules look at one new pick, so a second would get past them.
  two_picks = [pick_of("1", "ann", :in_person, "ann"), pick_of("2", "bo", :in_person, "ann")]
  expect rule_against("ann", it => it.draft.picks.extend(two_picks)) == "a pick is final"
}

test "a job is drafted only once, and only if it's listed" {
  expect rule_against_pick("1", "ann", :in_person, "ann") == ""
  expect rule_against_pick(each("0", "unlisted"), "ann", :in_person, "ann")
    == "a job is drafted only once"
}

test "a pick can't go to someone with more minutes, or to the later of two who tie" {
  picker = each("cy", "bo")
  expect rule_against_pick("1", picker, :in_person, picker)
    == "each pick goes to whoever has the turn"
}

test "nobody has the turn until the draft opens" {
  first = pick_of("0", "cy", :in_person, "cy")
  expect rule_against("cy", still_planning(), it => it.draft.picks.push(first))
    == "each pick goes to whoever has the turn"
}

test "only the organizer picks for someone else, and never by hand" {
  rule = "only the organizer picks for someone else"
  expect rule_against_pick("1", "ann", :wish_list, "cy") == ""
  expect rule_against_pick("1", "ann", :wish_list, "bo") == rule
  expect rule_against_pick("1", "ann", :in_person, "cy") == rule
  expect rule_against("cy", it => it.draft.picks.push(pick_of("1", "ann", :wish_list, "bo")))
    == rule
}

test "a run can't be put down to a list that isn't there, or misname the job that it took" {
  // Cy has taken 30 minutes. Of the other two jobs, both fit an even share, or one does, or
  // neither.
  (fair, other, fair_method) = each(
    (job_of("1", 11), job_of("2", 10), Method.longest_within_share),
    (job_of("1", 29), job_of("2", 31), Method.longest_within_share),
    (job_of("1", 40), job_of("2", 41), Method.shortest_over_share),
  )

  var before = mid_draft()
  before.wish_lists.remove(("1", "ann"))
  before.wish_lists.put(("1", "cy"), Private("cy", list_of("1")))
  _ = before.cleanups.update("1", it => { it.draft.jobs = [job_of("0", 30), fair, other] })
  for job in [fair, other] {
    for method in Method.all.filter(it => it is not :in_person) {
      pick = Pick { ..pick_of(job.id, "ann", method, "cy"), job }
      is_fair = job == fair and method == fair_method
      expect rule_against("cy", before, it => it.draft.picks.push(pick))
        == if is_fair { "" } else { "a run takes a wish or goes by an even share" }
    }
  }
}

// ## The plan

test "an open draft keeps its jobs and order" {
  rule = "an open draft keeps its jobs and order"
  expect rule_against("cy", it => it.draft.order.reverse()) == rule
  expect rule_against("cy", it => { it.draft.jobs[1].minutes = 5 }) == rule
  expect rule_against("cy", it => { it.draft.is_open = false }) == rule
}

test "only the organizer changes the plan, though others can join it and leave it" {
  planning = still_planning()
  rule = "only the organizer changes the plan"
  expect rule_against("cy", planning, it => it.draft.order.reverse()) == ""
  expect rule_against("di", planning, it => it.draft.order.push("di")) == ""
  expect rule_against("bo", planning, it => it.draft.order.truncate(2)) == ""
  expect rule_against("ann", planning, it => it.draft.order.truncate(2)) == rule
  expect rule_against("bo", planning, it => it.draft.order.reverse()) == rule
  expect rule_against("bo", planning, it => it.draft.jobs.clear()) == rule
  expect rule_against("bo", planning, it => { it.draft.is_open = true }) == rule
  expect rule_against("bo", planning, it => { it.organizer_id = "bo" }) == rule
  expect rule_against("bo", planning, it => { it.heading.title = "Mine now" }) == rule
  expect rule_against("bo", planning, it => { it.invitation_code = "known to Bo" }) == rule
  expect broken_rule(planning, "bo", db => db.cleanups.remove("1")) == rule
}

test "not even the organizer can put someone else in the order" {
  planning = still_planning()
  rule = "nobody is in the order without having joined"
  expect rule_against("cy", planning, it => it.draft.order.push("di")) == rule
  expect rule_against("cy", planning, it => {
    it.draft.order[2] = "di"
    it.invitation_code = "new"
  }) == rule
}

fn rule_against_starting(before: State, organizer_id: Str, order: List<Text>) -> Text {
  rule_against_adding(organizer_id, before, Cleanup {
    ..started_by(organizer_id),
    draft: Draft { order },
  })
}

test "a new cleanup has just its organizer, or the household of a draft that they finished" {
  rule = "nobody is in the order without having joined"
  expect rule_against_starting(mid_draft(), "di", ["di"]) == ""
  expect rule_against_starting(after_draft(), "bo", ["ann", "bo", "cy"]) == ""
  expect rule_against_starting(mid_draft(), "bo", ["ann", "bo", "cy"]) == rule
  expect rule_against_starting(after_draft(), each("bo", "di"), ["ann", "bo", "cy", "di"]) == rule
}

test "a cleanup counts against whoever started it, up to 200" {
  rule = "nobody starts more than their share of cleanups"
  expect rule_against_starting(with_many_by_di(199), "di", ["di"]) == ""
  expect rule_against_starting(with_many_by_di(200), "di", ["di"]) == rule
  expect rule_against_starting(with_many_by_di(200), "bo", ["bo"]) == ""

  starter_id: Text? = each(none, some("bo"))
  expect broken_rule(with_many_by_di(each(0, 1)), "di", db => {
    db.cleanups.put("di-0", Cleanup { ..started_by("di", invitation_code: "0"), starter_id })
  }) == rule
}

fn with_many_by_di(count: Int) -> State {
  var db = State {}
  for n in 0..count {
    db.cleanups.insert("di-{n}", started_by("di", invitation_code: "{n}"))
  }

  db
}

test "a cleanup can't be started for someone else, or with picks or ticks" {
  alone = Draft { ..open_draft([30]), order: ["di"] }
  fresh = Cleanup { ..started_by("di"), draft: alone }
  picked = Draft { ..alone, picks: [pick_of("0", "di", :in_person, "di")] }
  (user_id, next, rule) = each(
    ("bo", fresh, "only the organizer changes the plan"),
    ("di", Cleanup { ..fresh, draft: picked }, "a pick is final"),
    (
      "di",
      Cleanup { ..fresh, done_job_ids: ["0"] },
      "only its holder or the organizer ticks off a job",
    ),
  )

  expect rule_against_adding(user_id, State {}, next) == rule
}

test "removing a housemate replaces the link, though leaving needn't" {
  planning = still_planning()
  expect rule_against("bo", planning, it => it.draft.order.truncate(2)) == ""
  expect rule_against("cy", planning, it => it.draft.order.truncate(2))
    == "removing a housemate replaces the link"
  expect rule_against("cy", planning, it => {
    it.draft.order.truncate(2)
    it.invitation_code = "new"
  }) == ""
}

test "a cleanup is planned from a finished draft of its starter's, and never from another" {
  rule = "a cleanup is planned from one finished draft"
  (before, user_id, earlier_id, broken) = each(
    (after_draft(), "bo", "1", ""),
    (mid_draft(), "bo", "1", rule),
    (after_draft(), "di", "1", rule),
    (after_draft(), "bo", "deleted", rule),
  )

  next = Cleanup { ..started_by(user_id), planned_from: earlier_id }
  expect rule_against_adding(user_id, before, next) == broken
  expect rule_against("cy", it => { it.planned_from = "2" }) == rule
}

// ## Wish lists

test "only its owner changes a wish list" {
  var before = mid_draft()
  before.wish_lists.put(("1", "bo"), Private("bo", list_of("1")))
  changed = list_of("2")

  rule = "only its owner changes a wish list"
  expect broken_rule(before, "bo", db => db.wish_lists.put(("1", "bo"), Private("bo", changed)))
    == ""
  expect broken_rule(before, "cy", db => db.wish_lists.put(("1", "bo"), Private("bo", changed)))
    == rule
  expect broken_rule(before, "bo", db => db.wish_lists.put(("1", "bo"), Private("cy", changed)))
    == rule
  expect broken_rule(before, "cy", db => db.wish_lists.remove(("1", "bo"))) == rule
}

test "only a housemate saves a wish list" {
  (id, user_id) = each(("1", "di"), ("deleted", "bo"))
  list = Private(user_id, list_of("1"))
  expect broken_rule(mid_draft(), user_id, db => db.wish_lists.put((id, user_id), list))
    == "only a housemate saves a wish list"
}

test "picking in person can't erase or change the picker's own wish list" {
  is_erased = each(true, false)
  expect broken_rule(mid_draft(), "ann", db => {
    _ = db.cleanups.update("1", it => it.draft.picks.push(pick_of("2", "ann", :in_person, "ann")))
    db.wish_lists.put(("1", "ann"), Private("ann", list_of("2")))
    if is_erased { db.wish_lists.remove(("1", "ann")) }
  }) == "a change to a cleanup keeps its housemates' lists"
}

test "a wish list goes when its owner leaves or is removed, or the cleanup is deleted" {
  planning = still_planning()
  rule = "a wish list goes when its owner does"
  expect rule_against("ann", planning, it => { it.draft.order = ["cy", "bo"] }) == rule
  expect rule_against("cy", planning, it => {
    it.draft.order = ["cy", "bo"]
    it.invitation_code = "new"
  }) == rule

  expect broken_rule(planning, "cy", db => db.cleanups.remove("1")) == rule
  expect broken_rule(planning, "cy", db => {
    db.cleanups.remove("1")
    db.wish_lists.remove(("1", "ann"))
  }) == ""
}

test "a finished draft keeps its wish lists, until it's deleted" {
  rule = "a finished draft keeps its wish lists"
  expect broken_rule(after_draft(), "ann", db => db.wish_lists.remove(("1", "ann"))) == rule
  for user_id in ["ann", "bo"] {
    list = Private(user_id, list_of("2"))
    expect broken_rule(after_draft(), user_id, db => db.wish_lists.put(("1", user_id), list))
      == rule
  }
}

// ## Ticks

test "only its holder or the organizer ticks off a job, and only after the draft" {
  finished = after_draft()
  rule = "only its holder or the organizer ticks off a job"
  expect rule_against(each("ann", "cy"), finished, it => it.set_done("1", true)) == ""
  expect rule_against("bo", finished, it => it.done_job_ids.push("1")) == rule
  expect rule_against("bo", finished, it => it.done_job_ids.clear()) == rule
  expect rule_against("cy", it => it.done_job_ids.push("0")) == rule
}

// ## Offers and trades

const ann_to_bo: (Text, Text, Text) = ("1", "ann", "bo")

// Ann has offered Bo the job of pick 2, for that of pick 3.
fn with_offer(answer: Answer = :awaited) -> State {
  var db = after_draft()
  db.offers.put(ann_to_bo, SavedOffer {
    number: 1,
    terms: Terms { gives: [2], takes: [3] },
    versions: [0, 0],
    answer,
  })

  db
}

fn rule_against_offer(user_id: Str, before: State, make_edit: fn(edit SavedOffer)) -> Text {
  broken_rule(before, user_id, db => {
    _ = db.offers.update(ann_to_bo, offer => make_edit(edit offer))
  })
}

test "its sender makes an offer, and its recipient answers" {
  (rule, user_id) =
    ("its sender makes an offer, and its recipient answers", each("ann", "bo", "cy"))
  unless_ann = if user_id == "ann" { "" } else { rule }
  unless_bo = if user_id == "bo" { "" } else { rule }
  expect broken_rule(after_draft(), user_id, db => { db.offers = with_offer().offers })
    == unless_ann
  expect rule_against_offer(user_id, with_offer(), it => { it.answer = :dropped }) == unless_ann
  expect rule_against_offer(user_id, with_offer(), it => { it.answer = :declined }) == unless_bo
  expect rule_against_offer(user_id, with_offer(), it => { it.answer = :accepted }) == unless_bo
  expect rule_against_offer(user_id, with_offer(), it => it.terms.gives.clear()) == rule
  expect rule_against_offer(user_id, with_offer(:declined), it => { it.answer = :awaited }) == rule
  expect rule_against_offer(user_id, with_offer(:declined), it => {
    it.answer = :awaited
    it.number += 1
  }) == unless_ann

  expect broken_rule(with_offer(), user_id, db => db.offers.remove(ann_to_bo)) == rule
}

fn trade_of(gives: List<Int>, takes: List<Int>, recipient_id: Str = "bo") -> Trade {
  Trade { sender_id: "ann", recipient_id, terms: Terms { gives, takes }, made_at: Moment.epoch() }
}

fn rule_against_trade(user_id: Str, before: State, trade: Trade) -> Text {
  rule_against(user_id, before, it => it.add_trade(trade))
}

fn changed(take db: State, make_edit: fn(edit Cleanup)) -> State {
  _ = db.cleanups.update("1", cleanup => make_edit(edit cleanup))
  db
}

test "a trade is an open offer that its recipient accepts" {
  (rule, offered) = ("a trade is an open offer that its recipient accepts", trade_of([2], [3]))
  expect rule_against_trade("bo", with_offer(), offered) == ""
  expect rule_against_trade("bo", with_offer(), trade_of([2], [])) == rule
  expect rule_against_trade("bo", after_draft(), offered) == rule
  for user_id in ["ann", "cy"] {
    expect rule_against_trade(user_id, with_offer(), offered) == rule
  }

  lapsed = changed(with_offer(), it => it.lapse_offers_of([3]))
  expect rule_against_trade("bo", lapsed, offered) == rule
  for answer in [Answer.accepted, :declined, :dropped] {
    expect rule_against_trade("bo", with_offer(answer), offered) == rule
  }
}

test "two housemates trade their own unticked jobs, after the draft, up to 200 times" {
  rule = "two housemates trade their own unticked jobs"
  for trade in [
    trade_of([], []), trade_of([3], []), trade_of([], [2]), trade_of([4], []), trade_of([2, 2], []),
    trade_of([2], [], recipient_id: "ann"), trade_of([2], [], recipient_id: "di"),
  ] {
    expect rule_against_trade("bo", with_offer(), trade) == rule
  }

  for before in [
    changed(with_offer(), it => it.done_job_ids.push("1")),
    changed(with_offer(), it => it.done_job_ids.push("2")),
    changed(with_offer(), it => it.draft.jobs.push(job_of("3", 30))),
    changed(with_offer(), it => { it.trades = List.filled(200, trade_of([], [1])) }),
  ] {
    expect rule_against_trade("bo", before, trade_of([2], [3])) == rule
  }
}

test "a trade is final, and takes the right to tick with it" {
  traded = changed(after_draft(), it => it.trades.push(trade_of([2], [3])))
  expect rule_against("cy", traded, it => it.trades.clear()) == "a trade is final"
  expect rule_against("cy", traded, it => it.trades[0].terms.takes.clear()) == "a trade is final"
  expect rule_against("bo", with_offer(), it => it.trades.extend([
    trade_of([2], [3]),
    trade_of([], [2]),
  ])) == "a trade is final"
  with_a_trade = Cleanup { ..started_by("di"), trades: [trade_of([1], [])] }
  expect rule_against_adding("di", State {}, with_a_trade) == "a trade is final"

  expect rule_against("bo", traded, it => it.set_done("1", true)) == ""
  expect rule_against("ann", traded, it => it.done_job_ids.push("1"))
    == "only its holder or the organizer ticks off a job"
}

test "a tick or a trade lapses the offers of its jobs, and nothing else does or undoes that" {
  rule = "a tick or a trade lapses the offers of its jobs"
  expect rule_against("ann", with_offer(), it => it.done_job_ids.push("1")) == rule
  expect rule_against("bo", with_offer(), it => it.trades.push(trade_of([2], [3]))) == rule
  expect rule_against("cy", with_offer(), it => it.lapse_offers_of([2])) == rule
  ticked = changed(with_offer(), it => it.set_done("1", true))
  expect rule_against("cy", ticked, it => it.versions.clear()) == rule
}

test "a new offer is of a trade that could be made now" {
  rule = "a new offer is of a trade that could be made now"
  expect rule_against_offer("ann", with_offer(), it => {
    it.number += 1
    it.versions[0] += 1
  }) == rule

  expect rule_against_offer("ann", with_offer(), it => {
    it.number += 1
    it.terms.gives = [1]
  }) == rule
}

test "offers go when their cleanup does" {
  (is_removed, rule) = each((true, ""), (false, "offers go when their cleanup does"))
  expect broken_rule(with_offer(), "cy", db => {
    db.cleanups.remove("1")
    db.wish_lists.remove(("1", "ann"))
    if is_removed { db.offers.remove(ann_to_bo) }
  }) == rule
}

// ## Invariants
// No fair change could lead to these drafts, so each is planted, and then saved under a new name.

fn rule_against_keeping(plant: fn(edit Draft)) -> Text {
  var before = mid_draft()
  _ = before.cleanups.update("1", it => plant(edit it.draft))
  rule_against("cy", before, it => { it.heading.title = "Renamed" })
}

test "someone may be ahead by the longest job, but not by a minute more" {
  expect rule_against_keeping(_ => {}) == ""
  expect rule_against_keeping(draft => {
    draft.jobs[2] = job_of("2", 1)
    draft.picks.push(pick_of("1", "ann", :in_person, "ann"))
    draft.picks.push(Pick { ..pick_of("2", "cy", :in_person, "cy"), job: job_of("2", 1) })
  }) == "nobody is ahead by more than the longest job"
}

test "each saved pick gives a housemate a different job of an open draft" {
  rule = "each pick gives a housemate a different job of an open draft"
  expect rule_against_keeping(draft => { draft.is_open = false }) == rule
  for pick in [
    pick_of("0", "ann", :in_person, "ann"),
    pick_of("unlisted", "ann", :in_person, "ann"),
    pick_of("1", "di", :wish_list, "cy"),
    pick_of("1", "ann", :wish_list, "di"),
  ] {
    expect rule_against_keeping(draft => draft.picks.push(pick)) == rule
  }
}

// ## Old rows

test "wishes that were saved without their jobs' details keep their order, and stay in force" {
  ranking = WishList.upgrade(WishListV1 { ranking: ["2", "0"] }).ranking
  expect ranking.map(wish => wish.job_id) == ["2", "0"]
  expect open_draft([5, 5, 600]).choice_for("cy", ranking)
    == Choice { job: job_of("2", 600), method: :wish_list }
}
