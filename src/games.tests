import server/scenarios { anonymous }
import ./account { joined }
import ./main { play }

with scenarios

test "anyone with an account can host a game" {
  play(() => {
    expect not joined("Ann").send(Server.games.host("Friday")).is_empty()
    expect anonymous().send(Server.games.host("Friday")) fails e and e.kind is :signed_out
  })
}
