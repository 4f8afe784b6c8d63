// A cleanup's housemates' names, as they're shown. Those that read alike get their places in the
// order.
import ../share/direction { shown_name }
import ../share/name_matching { name_key }
import ./account { typed_name_of }
import ./draft { Draft }
import ./state { State }

pub fn names_in(db: State, draft: Draft) -> List<Text> {
  claim result.size == draft.order.size
  claim every place, name in result { is_name_at(db, draft, place, name) }

  typed_names = draft.order.map(id => typed_name_of(db, id))
  keys = typed_names.map(typed => name_key(Str(typed)))
  List.filled_by(typed_names.size, place => {
    has_namesake = keys[..place].has(keys[place]) or keys[place + 1..].has(keys[place])
    name = typed_names[place].shown()
    if has_namesake { "{name} ({place + 1})" } else { name }
  })
}

pub fn name_in(db: State, draft: Draft, housemate_id: Text) -> Text {
  names_in(db, draft)[draft.place_of(housemate_id)]
}

pub spec fn is_name_at(db: State, draft: Draft, place: Int, shown: Text) -> Bool {
  own = db.names.row(draft.order[place]) else ""
  is_shared = any other in 0..draft.order.size {
    other != place and name_key(db.names.row(draft.order[other]) else "") == name_key(own)
  }

  name = shown_name(own)
  if is_shared { shown == "{name} ({place + 1})" } else { shown == name }
}
