// The rules on names. These are checked on every save, and aren't proved.
import server/saved_state { Tx }
import ../../share/name_matching { looks_blank }
import ../state { Cleanup }
import ./saves { Save }

pub fn check(save: Save, edit tx: Tx) {
  tx.guard_rule("nobody sets someone else's name", sets_only_own_name(save))
  tx.guard_rule("no new name looks blank", new_names_show(save))
}

fn sets_only_own_name(save: Save) -> Bool {
  save.after.names.all_changes(save.before.names, (user_id, _, _) => user_id == save.user_id)
}

fn new_names_show(save: Save) -> Bool {
  save.after.names.all_new_values(save.before.names, name => name, name => not looks_blank(name))
    and save.all_cleanups((_, was, now) => gives_no_blank_name(was, now))
}

// A name that's already saved may look blank, and a new cleanup's jobs are copies of saved ones.
fn gives_no_blank_name(before: Cleanup?, after: Cleanup?) -> Bool {
  now = after else return true
  was = before else return not looks_blank(now.heading.title)
  (now.heading.title == was.heading.title or not looks_blank(now.heading.title))
    and now.draft.jobs.all(
      job => not looks_blank(job.title) or was.draft.job(job.id)?.title == job.title
    )
}
