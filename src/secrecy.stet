// Proofs that nobody is told anything of what's in another's wish list, or of an offer between two
// others. Each makes one call on two servers that differ only in those, and compares the replies or
// refusals. None is ever called.
// Add each new query or mutation that takes the State.
import calls { Edit, Seen }
import server/backend { Tx, User }
import ../share/board { Position }
import ../share/details { Heading }
import ../share/jobs { Job, JobDetails }
import ../share/ranking { Spot }
import ../share/trades { Offer }
import ./account
import ./boards { Summary }
import ./checklist
import ./cleanups
import ./draft { Choice }
import ./housemates
import ./last_time
import ./offers
import ./picking
import ./planning
import ./state { State }
import ./wishes

// The secrets are one person's lists, and one person's offers to another. The proofs hold for any
// ids, so someone who is in on one secret is still shown to learn nothing of the other.
//
// `unasked_id` is a cleanup in which the owner hasn't asked for last time's list. Their list there
// is no secret, but is the same on both servers, and each call has to keep it so. That's what shows
// that no call lets the old list into it. So in that cleanup:
// - The owner's call to bring it back is let off, by `is_asking`. No other call is.
// - Their move or removal of a wish is compared, though it's let off wherever `is_secret_list`.
// - Every run is compared, though one is let off elsewhere if the two lists would choose
//   differently, by `may_show_in_a_run`.
pub data Whose { owner_id: Text, unasked_id: Text, sender_id: Text, recipient_id: Text }

fn Whose.is_secret_list(self, id: Text, owner_id: Text) -> Bool {
  owner_id == @owner_id and id != @unasked_id
}

fn Whose.is_asking(self, id: Text, user_id: Text) -> Bool {
  user_id == @owner_id and id == @unasked_id
}

spec fn Whose.may_show_in_a_run(self, one: State, other: State, id: Text) -> Bool {
  id != @unasked_id and would_choose_differently(one, other, id, @owner_id)
}

spec fn would_choose_differently(one: State, other: State, id: Text, owner_id: Text) -> Bool {
  draft = one.cleanups.row(id)?.draft else return false
  (ranking, other_ranking) = (one.wishes_of(id, owner_id), other.wishes_of(id, owner_id))
  draft.is_due(owner_id) and any choice: Choice {
    any other_choice: Choice {
      choice != other_choice
        and draft.is_chosen_by(owner_id, ranking, choice.job, choice.method)
        and draft.is_chosen_by(owner_id, other_ranking, other_choice.job, other_choice.method)
    }
  }
}

fn Whose.is_pair(self, sender_id: Text, recipient_id: Text) -> Bool {
  sender_id == @sender_id and recipient_id == @recipient_id
}

// The owner has saved lists for the same cleanups in both, but may have put anything on
// them. The sender may have made any offers in each, or none.
spec fn differ_only_in_secrets(one: State, other: State, whose: Whose) -> Bool {
  // A new table won't compile until it's listed here.
  State { names, cleanups, wish_lists, offers: _ } = one
  identical(names, other.names)
    and identical(cleanups, other.cleanups)
    and (every key: (Text, Text, Text) {
      whose.is_pair(key.1, key.2) or identical(one.offers.row(key), other.offers.row(key))
    })
    and every key: (Text, Text) {
      (list, other_list) = (wish_lists.row(key), other.wish_lists.row(key))
      if whose.is_secret_list(key.0, key.1) {
        (list is none) == (other_list is none)
      } else {
        identical(list, other_list)
      }
    }
}

type Outcome<T, E> = replied(T) | refused(E)

fn outcome<T, E>(ask: fn() -> T fails E) -> Outcome<T, E> {
  :replied(ask() catch refusal { return :refused(refusal) })
}

// ## Queries

fn reply_alike<T, E>(one: State, other: State, ask: fn(State) -> T fails E) -> ProofOnly<Bool> {
  (reply, other_reply) = (outcome(() => ask(one)), outcome(() => ask(other)))
  proof_only(identical(reply, other_reply))
}

pub fn queries_hide_secrets(
  one: State,
  other: State,
  whose: Whose,
  user: User,
  id: Text,
  code: Text,
) -> ProofOnly<Bool> fails nothing {
  proved require differ_only_in_secrets(one, other, whose)
  claim result

  name = reply_alike(one, other, db => account.my_name(user, db))
  board = reply_alike(one, other, db => boards.one(user, db, id))
  invitation = reply_alike(one, other, db => housemates.invitation(user, db, code))
  wish_list = reply_alike(one, other, db => wishes.mine(user, db, id))
  button = reply_alike(one, other, db => last_time.is_offered(user, db, id))
  proof_only(
    name and board and invitation and ((wish_list and button) or user.id == whose.owner_id)
  )
}

pub fn offer_list_hides_secrets(
  one: State,
  other: State,
  whose: Whose,
  user: User,
  id: Text,
) -> ProofOnly<Bool> fails nothing {
  proved require differ_only_in_secrets(one, other, whose)
  proved require user.id != whose.sender_id and user.id != whose.recipient_id
  claim result

  reply_alike(one, other, db => offers.mine(user, db, id))
}

// There's no refusal to compare here, since `boards.mine` claims that it always succeeds.
pub proof fn home_screen_hides_secrets(one: State, other: State, whose: Whose, user: User) {
  require differ_only_in_secrets(one, other, whose), user.id != whose.recipient_id
  claim if boards.mine(user, one) returns reply and boards.mine(user, other) returns other_reply {
    identical(reply, other_reply)
  }

  // Both replies list the same cleanups, so it's enough that each summary agrees with its twin.
  if boards.mine(user, one) returns reply and boards.mine(user, other) returns other_reply {
    prove every i in 0..reply.size { identical(reply[i], other_reply[i]) } by {
      summaries_agree(one, other, whose, user.id, reply[i], other_reply[i])
    }
  }
}

proof fn summaries_agree(
  one: State,
  other: State,
  whose: Whose,
  user_id: Text,
  summary: Summary,
  other_summary: Summary,
) {
  require differ_only_in_secrets(one, other, whose), summary.id == other_summary.id
  require user_id != whose.recipient_id
  require summary.is_true_of(one, user_id), other_summary.is_true_of(other, user_id)
  claim identical(summary, other_summary)

  // The prover only finds two lists identical from their sizes and each pair of their items.
  prove summary.housemates.size == other_summary.housemates.size
  prove every place, housemate in summary.housemates {
    identical(housemate, other_summary.housemates[place])
  }

  prove identical(summary.housemates, other_summary.housemates)
}

// ## Mutations

// The two servers, each about to make a change in a copy of `tx`.
pub type Servers { one: State, other: State, whose: Whose, tx: Tx }
  claim differ_only_in_secrets(@one, @other, @whose)

// They also have to be left differing only in those secrets. So a mutation can't copy one to where
// a later call would show it.
fn Servers.agree<T, E>(self, call: fn(edit State, edit Tx) -> T fails E) -> ProofOnly<Bool> {
  (reply, one) = tried(copy @one, copy @tx, call)
  (other_reply, other) = tried(copy @other, copy @tx, call)
  proof_only(identical(reply, other_reply) and differ_only_in_secrets(one, other, @whose))
}

fn tried<T, E>(
  take db: State,
  take tx: Tx,
  call: fn(edit State, edit Tx) -> T fails E,
) -> (Outcome<T, E>, State) {
  // allow(lost-edit): nothing here is meant to be saved.
  reply = outcome(() => call(edit db, edit tx))
  (reply, db)
}

pub fn starting_hides_secrets(
  both: Servers,
  user: User,
  id: Text,
  heading: Heading,
) -> ProofOnly<Bool> fails nothing {
  claim result

  start = both.agree((db, tx) => cleanups.start(user, edit db, edit tx, heading))
  start_again = both.agree((db, tx) => cleanups.start_again(user, edit db, edit tx, id, heading))
  proof_only(start and start_again)
}

pub fn renaming_and_deleting_hide_secrets(
  both: Servers,
  user: User,
  id: Text,
  change: Edit<Heading>,
) -> ProofOnly<Bool> fails nothing {
  claim result

  rename = both.agree((db, _) => cleanups.rename(user, edit db, id, change))
  delete = both.agree((db, _) => cleanups.delete(user, edit db, id))
  proof_only(rename and delete)
}

pub fn joining_hides_secrets(both: Servers, user: User, code: Text) -> ProofOnly<Bool>
    fails nothing {
  claim result

  both.agree((db, _) => housemates.join(user, edit db, code))
}

pub fn leaving_and_removing_hide_secrets(
  both: Servers,
  user: User,
  id: Text,
  who: Text,
) -> ProofOnly<Bool> fails nothing {
  claim result

  leave = both.agree((db, _) => housemates.leave(user, edit db, id))
  remove = both.agree((db, tx) => housemates.remove(user, edit db, edit tx, id, who))
  proof_only(leave and remove)
}

pub fn organizing_hides_secrets(
  both: Servers,
  user: User,
  id: Text,
  order: List<Text>,
  who: Text,
) -> ProofOnly<Bool> fails nothing {
  claim result

  set_order = both.agree((db, _) => housemates.set_order(user, edit db, id, order))
  make_organizer = both.agree((db, _) => housemates.make_organizer(user, edit db, id, who))
  replace_link = both.agree((db, tx) => housemates.replace_link(user, edit db, edit tx, id))
  proof_only(set_order and make_organizer and replace_link)
}

pub fn planning_hides_secrets(
  both: Servers,
  user: User,
  id: Text,
  job_id: Text,
  details: JobDetails,
  change: Edit<JobDetails>,
  seen: Seen<Job>,
  position: Position,
) -> ProofOnly<Bool> fails nothing {
  claim result

  add_job = both.agree((db, tx) => planning.add_job(user, edit db, edit tx, id, details))
  change_job = both.agree((db, _) => planning.change_job(user, edit db, id, job_id, change))
  remove_job = both.agree((db, _) => planning.remove_job(user, edit db, id, seen))
  open_draft = both.agree((db, _) => planning.open_draft(user, edit db, id, position))
  back_to_planning = both.agree((db, _) => planning.back_to_planning(user, edit db, id))
  proof_only(add_job and change_job and remove_job and open_draft and back_to_planning)
}

pub fn picking_in_person_hides_secrets(
  both: Servers,
  user: User,
  id: Text,
  seen: Position,
  job_id: Text,
) -> ProofOnly<Bool> fails nothing {
  claim result

  both.agree((db, tx) => picking.pick(user, tx.now, edit db, id, seen, job_id))
}

// A run shows the job that it chose and how, and nothing more.
pub fn run_shows_only_its_choice(
  both: Servers,
  user: User,
  id: Text,
  seen: Position,
) -> ProofOnly<Bool> fails nothing {
  proved require not both.whose.may_show_in_a_run(both.one, both.other, id)
  claim result

  both.agree((db, tx) => picking.run_wish_list(user, tx.now, edit db, id, seen))
}

// Even lists that would choose differently get the same refusal, so a list can't be sounded out.
pub fn refused_run_hides_secrets(
  both: Servers,
  user: User,
  id: Text,
  seen: Position,
) -> ProofOnly<Bool> fails nothing {
  claim result

  reply_alike(both.one, both.other, saved => {
    var db = copy saved

    // allow(lost-edit): only the reply is compared.
    picking.run_wish_list(user, both.tx.now, edit db, id, seen)
  })
}

pub fn ticking_hides_secrets(
  both: Servers,
  user: User,
  id: Text,
  job_id: Text,
  is_done: Bool,
) -> ProofOnly<Bool> fails nothing {
  claim result

  both.agree((db, _) => checklist.set_done(user, edit db, id, job_id, is_done))
}

pub fn wishing_hides_secrets(
  both: Servers,
  user: User,
  id: Text,
  job: Job,
  spot: Spot,
) -> ProofOnly<Bool> fails nothing {
  claim result

  wish = both.agree((db, _) => wishes.wish(user, edit db, id, job))
  rank = both.agree((db, _) => wishes.rank(user, edit db, id, job.id, spot))

  // Its owner may empty a list on just one server. `rank` claims that it changes nothing else.
  proof_only(wish and (rank or both.whose.is_secret_list(id, user.id)))
}

// This holds of the list's owner too, so that they have a list afterwards says nothing of its jobs.
pub fn bringing_back_hides_secrets(both: Servers, user: User, id: Text) -> ProofOnly<Bool>
    fails nothing {
  proved require not both.whose.is_asking(id, user.id)
  claim result

  both.agree((db, _) => last_time.bring_back(user, edit db, id))
}

// Only the pair's own calls about their offer are let off. Each but `accept` claims that it changes
// nothing else.
pub fn offering_hides_secrets(both: Servers, user: User, id: Text, seen: Offer) -> ProofOnly<Bool>
    fails nothing {
  proved require not both.whose.is_pair(user.id, seen.recipient_id)
  claim result

  make = both.agree((db, _) => offers.make(user, edit db, id, seen.recipient_id, seen.terms))
  withdraw = both.agree((db, _) => offers.withdraw(user, edit db, id, seen))
  dismiss = both.agree((db, _) => offers.dismiss(user, edit db, id, seen))
  proof_only(make and withdraw and dismiss)
}

pub fn answering_hides_secrets(both: Servers, user: User, id: Text, seen: Offer) -> ProofOnly<Bool>
    fails nothing {
  proved require not both.whose.is_pair(seen.sender_id, user.id)
  claim result

  accept = both.agree((db, tx) => offers.accept(user, tx.now, edit db, id, seen))
  decline = both.agree((db, _) => offers.decline(user, edit db, id, seen))
  proof_only(accept and decline)
}
