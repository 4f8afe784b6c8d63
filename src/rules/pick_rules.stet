// The rules on picks, whether they're made in person or by a run.
import server/saved_state { Checks, Tx }
import ../../share/ranking { Wish }
import ../draft { Draft, Pick }
import ../state { Cleanup, State }
import ./saves { Save }

pub fn check(save: Save, edit tx: Tx) {
  var kept = tx.keeps_rule("a pick is final", picks_are_final(save))
  proved require kept
  kept = tx.keeps_rule("a job is drafted only once", picks_a_free_job(save))
  proved require kept
  kept = tx.keeps_rule("each pick goes to whoever has the turn", picks_in_turn(save))
  proved require kept
  kept = tx.keeps_rule("only the organizer picks for someone else", is_pickers_to_make(save))
  proved require kept
  kept = tx.keeps_rule("a run takes a wish or goes by an even share", could_be_a_run(save))
  proved require kept

  if not tx.skips_proof {
    proved require every_new_pick(save, (_, list, pick) => is_a_wish_only_if_asked(list, pick))
    proved require every_new_pick(save, (draft, _, pick) => goes_over_only_if_it_must(draft, pick))
    proved require every_new_pick(save, (draft, list, pick) => follows_the_list(draft, list, pick))
  }
}

// These are also checked of all the rows that another release has saved.
pub fn check_invariants(before: State, after: State, edit checks: Checks) {
  State { cleanups, .. } = after

  are_sound =
    cleanups.all_changes(before.cleanups, (_, _, now) => now?.draft.has_sound_picks() != false)
  checks.guard_rule("each pick gives a housemate a different job of an open draft", are_sound)

  are_even = cleanups.all_changes(before.cleanups, (_, _, now) => now?.draft.is_even() != false)
  checks.guard_rule("nobody is ahead by more than the longest job", are_even)
}

// ## Checked on every save, and proved

fn picks_are_final(save: Save) -> Bool { save.all_cleanups((_, was, now) => keeps_picks(was, now)) }

pub fn keeps_picks(before: Cleanup?, after: Cleanup?) -> Bool {
  now = after else return true
  was = before else return now.draft.picks.is_empty()
  count = was.draft.picks.size
  count <= now.draft.picks.size <= count + 1 and now.draft.picks[..count] == was.draft.picks
}

// Asks about each pick that the change adds, with its cleanup's id, and that cleanup as it stood
// before the pick.
fn all_new_picks(save: Save, is_fair: fn(Text, Cleanup, Pick) -> Bool) -> Bool {
  save.all_cleanups((id, before, after) => {
    (some(was), some(now)) = (before, after) else return true
    pick = now.draft.picks.get(was.draft.picks.size) else return true
    is_fair(id, was, pick)
  })
}

fn picks_a_free_job(save: Save) -> Bool {
  all_new_picks(save, (_, was, pick) => {
    was.draft.jobs.has(pick.job) and was.draft.picks.all(earlier => earlier.job.id != pick.job.id)
  })
}

fn picks_in_turn(save: Save) -> Bool {
  all_new_picks(save, (_, was, pick) => was.draft.is_open and was.draft.is_due(pick.housemate_id))
}

fn is_pickers_to_make(save: Save) -> Bool {
  all_new_picks(save, (_, was, pick) => {
    may_pick = if pick.method is :in_person {
      save.user_id == pick.housemate_id
    } else {
      save.user_id == was.organizer_id
    }

    may_pick and pick.made_by == save.user_id
  })
}

// As much of a run as can be checked without opening the list.
fn could_be_a_run(save: Save) -> Bool {
  all_new_picks(save, (id, was, pick) => {
    (free, spare) = (was.draft.free_jobs(), was.draft.minutes_to_spare(pick.housemate_id))
    minutes = pick.job.minutes
    match pick.method {
      :in_person => true
      :wish_list => save.before.wish_lists.has((id, pick.housemate_id))
      :shortest_left => false
      :longest_within_share =>
        minutes <= spare and not free.any(job => minutes < job.minutes <= spare)
      :shortest_over_share => minutes > spare and free.all(job => job.minutes >= minutes)
    }
  })
}

// ## Only proved, since a save opens nobody's list

// The pick that a change has added to this cleanup.
pub spec fn new_pick(before: State, after: State, id: Text) -> Pick? {
  (some(was), some(now)) = (before.cleanups.row(id), after.cleanups.row(id)) else return none
  now.draft.picks.get(was.draft.picks.size)
}

// Asks about each pick that the change adds, with the draft and its housemate's list as they stood
// before the pick.
spec fn every_new_pick(save: Save, is_fair: fn(Draft, [Wish], Pick) -> Bool) -> Bool {
  every id: Text {
    if save.before.cleanups.row(id) is some(was)
        and new_pick(save.before, save.after, id) is some(pick) {
      is_fair(was.draft, save.before.wishes_of(id, pick.housemate_id), pick)
    }
  }
}

// However a run chooses, nobody is said to have wished for a job that they didn't ask for.
spec fn is_a_wish_only_if_asked(list: [Wish], pick: Pick) -> Bool {
  if pick.method is :wish_list {
    any wish in list { wish.asks_for(pick.job) }
  }
}

// However a run chooses, a job that they didn't ask for puts nobody over an even share unless every
// free job would.
spec fn goes_over_only_if_it_must(draft: Draft, pick: Pick) -> Bool {
  (pick.method is :in_person | :wish_list)
    or draft.fits_share(pick.housemate_id, pick.job)
    or every job in draft.jobs {
      draft.is_taken(job.id) or not draft.fits_share(pick.housemate_id, job)
    }
}

// A run records what its housemate's saved list chooses.
spec fn follows_the_list(draft: Draft, list: [Wish], pick: Pick) -> Bool {
  pick.method is :in_person or draft.is_chosen_by(pick.housemate_id, list, pick.job, pick.method)
}
