// The rules on wish lists. What a run does with one is in pick_rules.stet.
import server/private_rows { Private }
import server/saved_state { Tx }
import ../../share/ranking { ranks, repeats_no_job }
import ../state { State, WishList }
import ./saves { Save }

pub fn check(save: Save, edit tx: Tx) {
  var kept = tx.keeps_rule("only its owner changes a wish list", is_changed_by_owner(save))
  proved require kept
  kept = tx.keeps_rule("only a housemate saves a wish list", is_saved_by_housemate(save))
  proved require kept
  kept = tx.keeps_rule("a change to a cleanup keeps its housemates' lists", changes_alone(save))
  proved require kept
  kept = tx.keeps_rule("a wish list goes when its owner does", leaves_no_list_behind(save))
  proved require kept
  kept = tx.keeps_rule("a finished draft keeps its wish lists", keeps_finished_lists(save))
  proved require kept

  if not tx.skips_proof {
    proved require every key: (Text, Text) {
      repeats_no_wish(save.before, save.after, key.0, key.1)
    }

    proved require every key: (Text, Text) {
      records_each_new_wish(save.before, save.after, key.0, key.1)
    }
  }
}

// ## Checked on every save, and proved

// Asks about each list that has changed, with its cleanup's id and its owner's. The list is none if
// it has been deleted.
fn all_lists(save: Save, passes: fn(Text, Text, Private<WishList>?) -> Bool) -> Bool {
  save.after.wish_lists.all_changes(save.before.wish_lists, ((id, owner_id), _, list) => {
    passes(id, owner_id, list)
  })
}

fn is_in_order(db: State, id: Text, owner_id: Text) -> Bool {
  db.cleanups.get(id)?.draft.order.has(owner_id) == true
}

// Someone else may only delete a list, and only along with its owner's place in the cleanup.
fn is_changed_by_owner(save: Save) -> Bool {
  all_lists(save, (id, owner_id, list) => {
    if list is some(saved) { return owner_id == save.user_id and saved.owner == owner_id }
    owner_id == save.user_id or not is_in_order(save.after, id, owner_id)
  })
}

fn is_saved_by_housemate(save: Save) -> Bool {
  all_lists(save, (id, owner_id, list) => list is none or is_in_order(save.after, id, owner_id))
}

// So a pick, say, can't cost whoever makes it their wishes.
fn changes_alone(save: Save) -> Bool {
  all_lists(save, (id, owner_id, _) => {
    save.after.cleanups.get(id) == save.before.cleanups.get(id)
      or not is_in_order(save.after, id, owner_id)
  })
}

fn leaves_no_list_behind(save: Save) -> Bool {
  save.all_cleanups((id, before, after) => {
    was = before else return true
    was.draft.order.all(owner_id => {
      after?.draft.order.has(owner_id) == true or not save.after.wish_lists.has((id, owner_id))
    })
  })
}

fn keeps_finished_lists(save: Save) -> Bool {
  all_lists(save, (id, _, _) => {
    not save.after.cleanups.has(id) or save.before.cleanups.get(id)?.draft.stage() != :finished
  })
}

// ## Only proved, since a save opens nobody's list

spec fn repeats_no_wish(before: State, after: State, id: Text, owner_id: Text) -> Bool {
  (was, now) = (before.wishes_of(id, owner_id), after.wishes_of(id, owner_id))
  if repeats_no_job(was) { repeats_no_job(now) }
}

// So no new wish can pass for one that was saved without its job's details. A wish that's brought
// back from last time isn't new, but it never takes the place of one that's already there.
spec fn records_each_new_wish(before: State, after: State, id: Text, owner_id: Text) -> Bool {
  every wish in after.wishes_of(id, owner_id) {
    before.wishes_of(id, owner_id).has(wish)
      or (before.cleanups.row(id) is some(was) and any job in was.draft.jobs { wish.records(job) })
      or (not ranks(before.wishes_of(id, owner_id), wish.job_id)
        and before.cleanups.row(id)?.planned_from is some(earlier_id)
        and before.wishes_of(earlier_id, owner_id).has(wish))
  }
}
