// A proof that nobody is shown anything of what's in another's wish list. It's never called.
import server/backend { User }
import server/private_rows { Private }
import ./boards
import ./state { State, WishList }
import ./wishes

type Outcome<T, E> = replied(T) | refused(E)

fn outcome<T, E>(ask: fn() -> T fails E) -> Outcome<T, E> {
  :replied(ask() catch refusal { return :refused(refusal) })
}

// Swapping someone else's saved list for any other makes no difference to the list that the user is
// sent, or to how they're refused.
pub fn wish_list_hides_others(
  edit db: State,
  user: User,
  asked_id: Text,
  key: (Text, Text),
  other: Private<WishList>,
) -> ProofOnly<Bool> fails nothing {
  claim result

  saved = db.wish_lists.get(key) else return proof_only(true)
  if saved.owner == user.id or other.owner == user.id { return proof_only(true) }
  before = outcome(() => wishes.mine(user, db, asked_id))
  db.wish_lists.put(key, other)
  after = outcome(() => wishes.mine(user, db, asked_id))
  proof_only(identical(before, after))
}

// The same for the board, whoever's list it is.
pub fn board_hides_wishes(
  edit db: State,
  user: User,
  asked_id: Text,
  key: (Text, Text),
  other: Private<WishList>,
) -> ProofOnly<Bool> fails nothing {
  claim result

  if not db.wish_lists.has(key) { return proof_only(true) }
  before = outcome(() => boards.one(user, db, asked_id))
  db.wish_lists.put(key, other)
  after = outcome(() => boards.one(user, db, asked_id))
  proof_only(identical(before, after))
}
