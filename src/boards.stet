// What housemates are shown of their cleanups.
import server/backend { User }
import ../share/board { Board, Housemate, ShownPick, total_minutes }
import ../share/details { Heading }
import ../share/jobs { Stage }
import ./access
import ./account { name_of }
import ./state { Cleanup, State }

pub data Summary {
  key id: Text,
  heading: Heading,
  stage: Stage,
  housemates: List<Housemate>,
  job_count: Int,
  done_count: Int,
  minutes: Int,
  turn: Housemate?,
}

// The user's cleanups, newest first.
export query mine(user: User, db: State) -> List<Summary> {
  access.cleanup_ids(db, user).map(id => summarize(one(user, db, id)))
}

fn summarize(board: Board) -> Summary {
  Summary {
    id: board.id,
    heading: board.heading,
    stage: board.stage,
    housemates: board.housemates,
    job_count: board.jobs.size,
    done_count: board.done_count(),
    minutes: total_minutes(board.jobs),
    turn: board.turn,
  }
}

export query one(user: User, db: State, id: Text) -> Board {
  cleanup = access.as_housemate(db, user, id)
  draft = cleanup.draft
  stage = draft.stage()
  i_organize = access.is_organizer(user, cleanup)
  housemates = draft.order.map(housemate_id => Housemate {
    id: housemate_id,
    name: name_of(db, housemate_id),
    seat: draft.place_of(housemate_id) + 1,
    is_me: access.is_self(user, housemate_id),
    is_organizer: housemate_id == cleanup.organizer_id,
    has_wish_list: db.wish_lists.has((id, housemate_id)),
  })

  Board {
    id,
    heading: cleanup.heading,
    stage,
    i_organize,
    invitation_code: if i_organize { cleanup.invitation_code } else { none },
    housemates,
    jobs: draft.jobs,
    picks: shown_picks(user, cleanup, housemates),
    turn: if stage is :drafting and draft.turn() is some(turn) {
      housemates[draft.place_of(turn)]
    } else {
      none
    },
  }
}

fn shown_picks(user: User, cleanup: Cleanup, housemates: [Housemate]) -> List<ShownPick> {
  draft = cleanup.draft
  List.filled_by(draft.picks.size, index => {
    pick = draft.picks[index]
    ShownPick {
      number: index + 1,
      job: pick.job,
      housemate: housemates[draft.place_of(pick.housemate_id)],
      method: pick.method,
      made_by: housemates[draft.place_of(pick.made_by)].name,
      made_at: pick.made_at,
      is_done: cleanup.done_job_ids.has(pick.job.id),
      may_tick: access.may_tick(user, cleanup, pick),
    }
  })
}
