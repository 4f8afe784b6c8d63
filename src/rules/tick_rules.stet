// The rule on who ticks off a job, which is checked on every save, and proved. What a tick does to
// offers is in trade_rules.stet.
import server/saved_state { Tx }
import ../state { Cleanup }
import ./saves { Save }

pub fn check(save: Save, edit tx: Tx) {
  kept =
    tx.keeps_rule("only its holder or the organizer ticks off a job", is_ticked_by_holder(save))
  proved require kept
}

fn is_ticked_by_holder(save: Save) -> Bool {
  save.all_cleanups((_, before, after) => {
    now = after else return true
    was = before else return now.done_job_ids.is_empty()
    now.done_job_ids.all(id => was.done_job_ids.has(id) or answers_for(was, id, save.user_id))
      and was.done_job_ids.all(id => now.done_job_ids.has(id) or answers_for(was, id, save.user_id))
  })
}

fn answers_for(cleanup: Cleanup, job_id: Str, user_id: Str) -> Bool {
  index = cleanup.draft.picks.find_where(pick => pick.job.id == job_id) else return false
  cleanup.draft.stage() is :finished
    and (cleanup.holder_of(index + 1) == user_id or cleanup.organizer_id == user_id)
}
