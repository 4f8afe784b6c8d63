import server/access_test { Customer }
import server/scenarios
import ./account { joined }
import ./main { play }

// This finds each export by itself, and fails if it lets one household see or change another's.
test "each route keeps households apart" with scenarios {
  set_time_limit(5m)
  access_test.run(play, set_up_household, [
    :shared("/_calls/account/join"),
    :shared("/_calls/reset/*"),

    // An invitation works for whoever has it.
    :shared_input("POST /_calls/housemates/invitation", "code"),
    :shared_input("POST /_calls/housemates/join", "code"),
  ])
}

// This is called for each of two households, on one server.
fn set_up_household(name: Str) -> Customer {
  (organizer, signed_out) = (joined(name), joined("old-{name}"))
  expect signed_out.post("/_calls/sign_out", "").status() == 204
  Customer { people: [organizer], refused: [(signed_out, "/_calls/account/my_name")] }
}
