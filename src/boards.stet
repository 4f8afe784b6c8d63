// What housemates are shown of their cleanups.
import server/backend { User }
import ../share/board { Board, Housemate, ShownPick, total_minutes }
import ../share/details { Heading }
import ../share/jobs { Stage }
import ./access
import ./account { name_of }
import ./state { Cleanup, State }

pub data Summary {
  key id: Text,
  heading: Heading,
  stage: Stage,
  names: List<Text>,
  job_count: Int,
  minutes: Int,
  turn: Housemate?,
}

// The user's cleanups, newest first.
export query mine(user: User, db: State) -> List<Summary> {
  access.cleanup_ids(db, user).map(id => {
    cleanup = access.as_housemate(db, user, id)
    draft = cleanup.draft
    Summary {
      id,
      heading: cleanup.heading,
      stage: draft.stage(),
      names: draft.order.map(housemate_id => name_of(db, housemate_id)),
      job_count: draft.jobs.size,
      minutes: total_minutes(draft.jobs),
      turn: turn(db, user, cleanup),
    }
  })
}

export query one(user: User, db: State, id: Text) -> Board {
  cleanup = access.as_housemate(db, user, id)
  draft = cleanup.draft
  i_organize = access.is_organizer(user, cleanup)
  Board {
    id,
    heading: cleanup.heading,
    stage: draft.stage(),
    i_organize,
    invitation_code: if i_organize { cleanup.invitation_code } else { none },
    housemates: draft.order.map(housemate_id => housemate(db, user, cleanup, housemate_id)),
    jobs: draft.jobs,
    picks: shown_picks(db, user, cleanup),
    turn: turn(db, user, cleanup),
  }
}

fn shown_picks(db: State, user: User, cleanup: Cleanup) -> List<ShownPick> {
  List.filled_by(cleanup.draft.picks.size, index => {
    pick = cleanup.draft.picks[index]
    ShownPick {
      number: index + 1,
      job: pick.job,
      housemate: housemate(db, user, cleanup, pick.housemate_id),
      method: pick.method,
      made_by: name_of(db, pick.made_by),
      made_at: pick.made_at,
    }
  })
}

fn turn(db: State, user: User, cleanup: Cleanup) -> Housemate? {
  if cleanup.draft.stage() is not :drafting { return none }
  housemate(db, user, cleanup, try cleanup.draft.turn())
}

fn housemate(db: State, user: User, cleanup: Cleanup, id: Text) -> Housemate {
  place = cleanup.draft.order.find(id) else panic("only housemates are shown")
  Housemate {
    id,
    name: name_of(db, id),
    seat: place + 1,
    is_me: id == user.id,
    is_organizer: id == cleanup.organizer_id,
  }
}
