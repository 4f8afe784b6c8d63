// Who may see and do what. Queries and mutations get their rows from these functions, and don't
// test the user themselves.
import calls
import server/backend { User }
import server/private_rows
import ../share/ranking { Wish }
import ../share/trades { Offer }
import ./draft { Choice }
import ./state { Cleanup, SavedOffer, State }

pub fn is_self(user: User, housemate_id: Str) -> Bool { housemate_id == user.id }

pub fn is_housemate(user: User, saved: Cleanup) -> Bool { saved.draft.order.has(user.id) }

pub fn is_organizer(user: User, saved: Cleanup) -> Bool { saved.organizer_id == user.id }

pub fn may_tick(user: User, saved: Cleanup, holder_id: Str) -> Bool {
  is_self(user, holder_id) or is_organizer(user, saved)
}

// A stranger gets the same answer as if there were no such cleanup.
pub fn as_housemate(db: State, user: User, id: Str) -> Cleanup {
  claim succeeds == (db.cleanups.row(id) is some(row) and row.draft.order.has(user.id))

  if db.cleanups.get(id) is some(saved) and is_housemate(user, saved) { return saved }
  fail calls.not_found("That cleanup has been deleted, or you aren't in it.")
}

pub fn as_organizer(db: State, user: User, id: Str) -> Cleanup {
  saved = as_housemate(db, user, id)
  if not is_organizer(user, saved) { fail calls.forbidden("Only the organizer can do that.") }
  saved
}

// For the organizer's changes that have to come before the draft opens.
pub fn as_planner(db: State, user: User, id: Str) -> Cleanup {
  saved = as_organizer(db, user, id)
  saved.check_planning()
  saved
}

// A link works for whoever has it. This returns its cleanup, and that cleanup's id.
pub fn by_invitation(db: State, code: Str) -> (Text, Cleanup) {
  claim if succeeds {
    identical(db.cleanups.row(result.0), some(result.1)) and result.1.invitation_code == code
  }

  db.cleanups.find(it => it.invitation_code, code)
    else fail calls.not_found("That invitation no longer works. Ask the organizer for a new link.")
}

// The ids of the cleanups that the user is in, newest first.
pub fn cleanup_ids(db: State, user: User) -> List<Text> {
  claim every id: Text { result.has(id) == db.has_housemate(id, user.id) }

  db.cleanup_ids_of(user.id).sorted().reversed()
}

// ## Offers
// The user is always one of the two people in the key, so nobody else's offer is even looked for.

pub fn offer_from(db: State, user: User, id: Text, sender_id: Text) -> SavedOffer? {
  db.offers.get((id, sender_id, user.id))
}

pub fn offer_to(db: State, user: User, id: Text, recipient_id: Text) -> SavedOffer? {
  db.offers.get((id, user.id, recipient_id))
}

// These two return the last offer between the people in `seen`, which may be a later one.
pub fn as_recipient(db: State, user: User, id: Text, seen: Offer) -> SavedOffer? {
  if not is_self(user, seen.recipient_id) {
    fail calls.forbidden("Only the housemate who was offered a trade can answer it.")
  }

  offer_from(db, user, id, seen.sender_id)
}

pub fn as_sender(db: State, user: User, id: Text, seen: Offer) -> SavedOffer? {
  if not is_self(user, seen.sender_id) {
    fail calls.forbidden("Only the housemate who made an offer can take it back.")
  }

  offer_to(db, user, id, seen.recipient_id)
}

// ## Wish lists
// main.stet claims that no other code can look inside one.

pub fn has_list(db: State, user: User, id: Str) -> Bool { db.wish_lists.has((id, user.id)) }

pub fn own_ranking(db: State, user: User, id: Str) -> List<Wish> {
  claim if not result.is_empty() { db.wish_lists.row((id, user.id))?.owner == user.id }
  claim result == db.wishes_of(id, user.id)

  stored = db.wish_lists.get((id, user.id)) else return []
  stored.read(private_rows.read_as(user.id))?.ranking else []
}

// The one job that the list of whoever has the turn would pick. The list itself stays in here.
pub fn choice_for_turn(db: State, user: User, id: Str) -> Choice? {
  claim if succeeds { db.cleanups.row(id)?.organizer_id == user.id }
  claim if succeeds and result is none {
    db.cleanups.row(id) is some(saved) and saved.draft.stage() is not :drafting
  }

  claim if succeeds and result is some(choice) {
    db.cleanups.row(id) is some(saved)
      and saved.draft.turn() is some(owner_id)
      and saved.draft.is_chosen_by(owner_id, db.wishes_of(id, owner_id), choice.job, choice.method)
  }

  draft = as_organizer(db, user, id).draft
  turn = try draft.turn()
  stored = db.wish_lists.get((id, turn)) else return draft.choice_for(turn, [])
  draft.choice_for(turn, stored.read(private_rows.read_as(turn))?.ranking else [])
}
