// Proofs that nobody is told anything of what's in another's wish list. Each makes one call on two
// servers that differ only in that, and compares the replies or refusals. None is ever called.
import server/backend { User }
import ./account
import ./boards { Summary }
import ./housemates
import ./state { State }
import ./wishes

// The owner has saved a list for the same cleanups in both, but may have put anything on them.
spec fn differ_only_in_wishes(one: State, other: State, owner_id: Text) -> Bool {
  State { names, cleanups, wish_lists } = one  // A new table won't compile until it's listed here.
  identical(names, other.names)
    and identical(cleanups, other.cleanups)
    and every key: (Text, Text) {
      (list, other_list) = (wish_lists.row(key), other.wish_lists.row(key))
      if key.1 == owner_id {
        (list is none) == (other_list is none)
      } else {
        identical(list, other_list)
      }
    }
}

type Outcome<T, E> = replied(T) | refused(E)

fn outcome<T, E>(ask: fn() -> T fails E) -> Outcome<T, E> {
  :replied(ask() catch refusal { return :refused(refusal) })
}

// ## Queries

fn reply_alike<T, E>(one: State, other: State, ask: fn(State) -> T fails E) -> ProofOnly<Bool> {
  (reply, other_reply) = (outcome(() => ask(one)), outcome(() => ask(other)))
  proof_only(identical(reply, other_reply))
}

pub fn queries_hide_wishes(
  one: State,
  other: State,
  owner_id: Text,
  user: User,
  id: Text,
  code: Text,
) -> ProofOnly<Bool> fails nothing {
  proved require differ_only_in_wishes(one, other, owner_id)
  claim result

  name = reply_alike(one, other, db => account.my_name(user, db))
  board = reply_alike(one, other, db => boards.one(user, db, id))
  invitation = reply_alike(one, other, db => housemates.invitation(user, db, code))
  wish_list = reply_alike(one, other, db => wishes.mine(user, db, id))
  proof_only(name and board and invitation and (wish_list or user.id == owner_id))
}

// There's no refusal to compare here, since `boards.mine` claims that it always succeeds.
pub proof fn home_screen_hides_wishes(one: State, other: State, owner_id: Text, user: User) {
  require differ_only_in_wishes(one, other, owner_id)
  claim if boards.mine(user, one) returns reply and boards.mine(user, other) returns other_reply {
    identical(reply, other_reply)
  }

  if boards.mine(user, one) returns reply and boards.mine(user, other) returns other_reply {
    prove reply.map(it => it.id) == other_reply.map(it => it.id)
    prove reply.size == other_reply.size
    prove every i in 0..reply.size { identical(reply[i], other_reply[i]) } by {
      prove reply[i].id == other_reply[i].id
      summaries_agree(one, other, owner_id, user.id, reply[i], other_reply[i])
    }
  }
}

proof fn summaries_agree(
  one: State,
  other: State,
  owner_id: Text,
  user_id: Text,
  summary: Summary,
  other_summary: Summary,
) {
  require differ_only_in_wishes(one, other, owner_id), summary.id == other_summary.id
  require summary.is_true_of(one, user_id), other_summary.is_true_of(other, user_id)
  claim identical(summary, other_summary)

  prove identical(summary.housemates, other_summary.housemates)
}
