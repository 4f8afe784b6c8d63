// What housemates are shown of their cleanups.
import server/backend { User }
import ../share/board { Board, Housemate, ShownPick, total_minutes }
import ../share/details { Heading }
import ../share/jobs { Stage }
import ../share/pick_numbers { number_at }
import ../share/trades { holder_after }
import ./access
import ./account { typed_name_of }
import ./draft { Draft }
import ./names { is_name_at, names_in }
import ./state { Cleanup, State }

pub data Summary {
  key id: Text,
  heading: Heading,
  stage: Stage,
  housemates: List<Housemate>,
  job_count: Int,
  done_count: Int,
  minutes: Int,
  turn: Housemate?,
  has_offer_waiting: Bool,
}

// The user's cleanups, newest first.
export query mine(user: User, db: State) -> List<Summary> {
  claim succeeds and result.map(it => it.id) == access.cleanup_ids(db, user)
  claim succeeds and every summary in result { summary.is_true_of(db, user.id) }

  access.cleanup_ids(db, user).map(id => summarize(user, db, id))
}

fn summarize(user: User, db: State, id: Text) -> Summary {
  claim succeeds == db.has_housemate(id, user.id)
  claim if succeeds { result.id == id and result.is_true_of(db, user.id) }

  cleanup = access.as_housemate(db, user, id)
  draft = cleanup.draft
  stage = draft.stage()
  housemates = housemates_of(user, db, id, cleanup)
  received = draft.order.map(sender_id => access.offer_from(db, user, id, sender_id))
  Summary {
    id,
    heading: cleanup.heading,
    stage,
    housemates,
    job_count: draft.jobs.size,
    done_count: draft.picks.count(pick => cleanup.done_job_ids.has(pick.job.id)),
    minutes: total_minutes(draft.jobs),
    turn: shown_turn(draft, stage, housemates),
    has_offer_waiting: received.any(it => it is some(offer) and offer.status(cleanup) is :open),
  }
}

export query one(user: User, db: State, id: Text) -> Board {
  claim succeeds == db.has_housemate(id, user.id)
  claim if succeeds and db.cleanups.row(id) is some(saved) {
    result.id == id
      and shows_the_plan(result, saved, user.id)
      and are_the_housemates(result.housemates, db, id, user.id)
      and shows_the_picks(result, saved, user.id)
      and result.trades == saved.trades
      and is_the_turn(result.turn, result.housemates, saved.draft)
  }

  cleanup = access.as_housemate(db, user, id)
  draft = cleanup.draft
  stage = draft.stage()
  i_organize = access.is_organizer(user, cleanup)
  housemates = housemates_of(user, db, id, cleanup)
  Board {
    id,
    heading: cleanup.heading,
    stage,
    i_organize,
    invitation_code: if i_organize { cleanup.invitation_code } else { none },
    housemates,
    jobs: draft.jobs,
    picks: shown_picks(user, cleanup, housemates),
    trades: cleanup.trades,
    turn: shown_turn(draft, stage, housemates),
  }
}

fn housemates_of(user: User, db: State, id: Text, cleanup: Cleanup) -> List<Housemate> {
  draft = cleanup.draft
  names = names_in(db, draft)
  draft.order.map(housemate_id => Housemate {
    id: housemate_id,
    name: names[draft.place_of(housemate_id)],
    typed_name: typed_name_of(db, housemate_id),
    seat: draft.place_of(housemate_id) + 1,
    is_me: access.is_self(user, housemate_id),
    is_organizer: housemate_id == cleanup.organizer_id,
    has_wish_list: db.wish_lists.has((id, housemate_id)),
  })
}

fn shown_turn(draft: Draft, stage: Stage, housemates: [Housemate]) -> Housemate? {
  if stage is not :drafting { return none }
  housemates[draft.place_of(try draft.turn())]
}

fn shown_picks(user: User, cleanup: Cleanup, housemates: [Housemate]) -> List<ShownPick> {
  draft = cleanup.draft
  List.filled_by(draft.picks.size, index => {
    (number, pick) = (number_at(index), draft.picks[index])
    holder_id = holder_after(cleanup.trades, number, pick.housemate_id)
    ShownPick {
      number,
      job: pick.job,
      housemate: housemates[draft.place_of(pick.housemate_id)],
      method: pick.method,
      made_by: housemates[draft.place_of(pick.made_by)].name,
      made_at: pick.made_at,
      holder_id,
      is_done: cleanup.done_job_ids.has(pick.job.id),
      may_tick: access.may_tick(user, cleanup, holder_id),
    }
  })
}

// ## What a board has to show

spec fn shows_the_plan(board: Board, saved: Cleanup, user_id: Text) -> Bool {
  is_organizer = user_id == saved.organizer_id
  board.heading == saved.heading
    and board.jobs == saved.draft.jobs
    and board.stage == saved.draft.stage()
    and board.i_organize == is_organizer
    and board.invitation_code == (if is_organizer { some(saved.invitation_code) } else { none })
}

spec fn are_the_housemates(housemates: [Housemate], db: State, id: Text, user_id: Text) -> Bool {
  saved = db.cleanups.row(id) else return false
  housemates.size == saved.draft.order.size and every place, shown in housemates {
    shown.id == saved.draft.order[place]
      and shown.seat == place + 1
      and is_name_at(db, saved.draft, place, shown.name)
      and Text(shown.typed_name) == (db.names.row(shown.id) else "")
      and shown.is_me == (shown.id == user_id)
      and shown.is_organizer == (shown.id == saved.organizer_id)
      and shown.has_wish_list == (db.wish_lists.row((id, shown.id)) is not none)
  }
}

spec fn shows_the_picks(board: Board, saved: Cleanup, user_id: Text) -> Bool {
  board.picks.size == saved.draft.picks.size and every index, shown in board.picks {
    pick = saved.draft.picks[index]
    shown.number == index + 1
      and shown.job == pick.job
      and shown.housemate.id == pick.housemate_id
      and board.housemates.has(shown.housemate)
      and shown.method == pick.method
      and (any maker in board.housemates {
        maker.id == pick.made_by and maker.name == shown.made_by
      })
      and shown.made_at == pick.made_at
      and saved.holder_of(index + 1) == shown.holder_id
      and shown.is_done == saved.done_job_ids.has(pick.job.id)
      and shown.may_tick == (user_id == shown.holder_id or user_id == saved.organizer_id)
  }
}

spec fn is_the_turn(shown: Housemate?, housemates: [Housemate], draft: Draft) -> Bool {
  if draft.stage() is not :drafting { return shown is none }
  shown is some(next) and draft.is_due(next.id) and housemates.has(next)
}

pub spec fn Summary.is_true_of(self, db: State, user_id: Text) -> Bool {
  saved = db.cleanups.row(@id) else return false
  @heading == saved.heading
    and @stage == saved.draft.stage()
    and are_the_housemates(@housemates, db, @id, user_id)
    and @job_count == saved.draft.jobs.size
    and @done_count == saved.draft.picks.count(pick => saved.done_job_ids.has(pick.job.id))
    and @minutes == saved.draft.jobs.sum(job => Int(job.minutes))
    and is_the_turn(@turn, @housemates, saved.draft)
    and @has_offer_waiting == any sender_id in saved.draft.order {
      db.offers.row((@id, sender_id, user_id)) is some(offer) and offer.status(saved) is :open
    }
}
