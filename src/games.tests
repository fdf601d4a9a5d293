import server/scenarios { anonymous }
import ./helpers { gather }
import ./main { play }

with scenarios

test "anyone with an account can host a game, and their newest is listed first" {
  play(() => {
    bo = gather(["Ann", "Bo"]).client("Bo")
    _ = bo.send(Server.games.host("Saturday"))
    listed = bo.send(Server.games.mine())
    expect listed.map(game => game.name) == ["Saturday", "Friday night"]
    expect listed[0].player_names == ["Bo"] and listed[1].player_names == ["Ann", "Bo"]
    expect anonymous().send(Server.games.host("Friday")) fails e and e.kind is :signed_out
  })
}
