// What the scenes share.
import server/scenarios { TestClient }
import ./account { joined }
import ./game_view { GameView }
import ./games
import ./players

// A game, and a client for each of its players. The first is the host.
pub data Party { id: Text, code: Text, names: List<Text>, clients: List<TestClient> }

// Signs everyone up, has the first of them host "Friday night", and has the rest join it.
pub fn gather(names: List<Text>) -> Party {
  clients = names.map(name => joined(name))
  id = clients[0].send(Server.games.host("Friday night"))
  code = clients[0].send(Server.game_view.show(id)).code
  for guest in clients[1..] { _ = guest.send(Server.players.join(code)) }
  Party { id, code, names, clients }
}

pub fn Party.host(self) -> TestClient { @clients[0] }

pub fn Party.client(self, name: Str) -> TestClient {
  @clients[@names.find(name) else panic("{name} isn't in the party")]
}

pub fn Party.seen_by(self, client: TestClient) -> GameView {
  client.send(Server.game_view.show(@id))
}
