import server/access_test { Customer }
import server/scenarios
import ./account { joined }
import ./helpers { started }
import ./main { play }
import ./rounds

with scenarios

// This fails if a user can see or change what's another's. It finds each export by itself.
test "each route keeps users apart" {
  set_time_limit(5m)
  access_test.run(play, set_up_users, [
    :shared("/_calls/account/join"),
    :shared("/_calls/reset/*"),
    :shared_input("/_calls/players/invitation /_calls/players/join", "code"),
  ])
}

// This is called for each of two users, on one server.
fn set_up_users(name: Str) -> Customer {
  party = started([name, "second-{name}", "third-{name}"])
  party.play_out(1, 2, clue: name)
  party.deal()
  party.host().send(Server.rounds.call_off(party.id, 2))
  party.deal()

  signed_out = joined("old-{name}")
  expect signed_out.post("/_calls/sign_out", "").status() == 204
  Customer { people: party.clients, refused: [(signed_out, "/_calls/account/my_name")] }
}
