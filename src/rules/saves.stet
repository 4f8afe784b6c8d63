// What the rules in this folder share. Each of its other files has all the rules on one subject,
// which its `check` lists. They don't trust the code that made a change, so they repeat some of it.
//
// `tx.keeps_rule` refuses a save that breaks a rule, and the `proved require` after it has the
// prover show that no mutation ever does. Each rule has its own pair of lines, and not a helper's,
// so that `stet prove` and `stet review` can say which rule they mean. A rule that's only proved
// stands under `if not tx.skips_proof`, which leaves out the tests that break rules on purpose.
import ../state { Cleanup, State }

// One change, and who made it.
pub data Save { before: read State, after: read State, user_id: Text }

// Asks about each cleanup that has changed, with its id, as it was and as it is. A cleanup is none
// before it's started, and after it's deleted.
pub fn Save.all_cleanups(self, passes: fn(Text, Cleanup?, Cleanup?) -> Bool) -> Bool {
  @after.cleanups.all_changes(@before.cleanups, passes)
}
