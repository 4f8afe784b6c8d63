import ../../share/board { Housemate }
import ../../share/jobs { Job }
import ./wording { method_label }

test "a pick from before runs went by an even share keeps its explanation" {
  bo = Housemate {
    id: "bo",
    name: "Bo",
    typed_name: "Bo",
    seat: 2,
    is_me: false,
    is_organizer: false,
    has_wish_list: false,
  }

  pick = ShownPick {
    number: 2,
    job: Job { id: "1", title: "Bins", room: :kitchen, minutes: 10 },
    housemate: bo,
    method: :shortest_left,
    made_by: "Ann",
    made_at: Moment.epoch(),
    holder_id: "bo",
    is_done: false,
    may_tick: false,
  }

  expect how_chosen(pick)
    == "The shortest job left, as they had no free wish when Ann picked for them."
  expect method_label(pick.method) == "shortest job left"
}
