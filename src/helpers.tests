// What the scenes share.
import calls { Edit, Seen }
import test_tabs { BrowserTab }
import server/scenarios { TestClient }
import ./account { joined }
import ./game_view { GameView }
import ./games
import ./players
import ./pool
import ./rounds { Explanation }
import ./sight { Role, Sight }

// A game, and a client for each of its players. The first is the host.
pub data Party { id: Text, code: Text, names: List<Text>, clients: List<TestClient> }

// Signs everyone up, has the first of them host "Friday night", and has the rest join it.
pub fn gather(names: List<Text>) -> Party {
  clients = names.map(name => joined(name))
  id = clients[0].send(Server.games.host("Friday night"))
  code = clients[0].send(Server.game_view.show(id)).code
  for guest in clients[1..] { _ = guest.send(Server.players.join(code)) }
  Party { id, code, names, clients }
}

pub fn Party.host(self) -> TestClient { @clients[0] }

pub fn Party.client(self, name: Str) -> TestClient {
  @clients[@names.find(name) else panic("{name} isn't in the party")]
}

pub fn Party.seen_by(self, client: TestClient) -> GameView {
  client.send(Server.game_view.show(@id))
}

// The same, with a full pool and the first round dealt.
pub fn started(names: List<Text> = ["Ann", "Bo", "Cy", "Di"]) -> Party {
  party = gather(names)
  _ = party.host().send(Server.pool.add_pack(party.id, :outdoors))
  party.deal()
  party
}

pub fn Party.number(self) -> Int { @seen_by(@host()).rounds.size }

pub fn Party.deal(self) { @host().send(Server.rounds.deal(@id, @number() + 1)) }

// What this player sees of the latest round.
pub fn Party.sight(self, client: TestClient) -> Sight {
  @seen_by(client).rounds.last() else panic("no round has been dealt")
}

// The first player who has this role in the latest round. It asks everyone, since the access test
// needs the same requests whatever was dealt.
pub fn Party.name_of(self, role: Role) -> Text {
  roles = @clients.map(client => @sight(client).role)
  @names[roles.find(role) else panic("nobody has that role")]
}

pub fn Party.who_is(self, role: Role) -> TestClient { @client(@name_of(role)) }

// One of the latest round's lists, as its giver sees it.
pub data Answer { words: List<Text>, target: Text }

pub fn Party.answer(self, side: Role) -> Answer { answer_in(@sight(@who_is(:giver)), side) }

fn answer_in(seen: Sight, side: Role) -> Answer {
  hand = if side is :head { seen.head } else { seen.belly }
  Answer { words: hand.words else [], target: hand.target else "" }
}

pub fn Answer.with_target_at(self, rank: Int) -> List<Text> {
  var order = @words.filter(word => word != @target)
  order.insert(rank - 1, @target)
  order
}

pub fn Party.give_clue(self, word: Str = "hint", explanation: Explanation = "") {
  @who_is(:giver).send(Server.rounds.give_clue(@id, @number(), word, explanation))
}

pub fn Party.lock(self, side: Role, rank: Int) {
  @who_is(side).send(Server.rounds.lock(@id, @number(), @answer(side).with_target_at(rank)))
}

// Plays the latest round to its end, with the targets at these ranks.
pub fn Party.play_out(self, head_rank: Int, belly_rank: Int, clue: Str = "hint") {
  @give_clue(clue)
  @lock(:head, head_rank)
  @lock(:belly, belly_rank)
}

pub fn Party.open(self, name: Str) -> BrowserTab { @client(name).open_tab("/games/{@id}") }

pub fn Party.tab_of(self, role: Role) -> BrowserTab { @open(@name_of(role)) }

pub fn Party.id_of(self, name: Str) -> Text {
  @seen_by(@host()).seats.first_where(seat => seat.name == name)?.id
    else panic("{name} has no seat")
}

// The party still knows them by the name that they signed up with.
pub fn Party.rename(self, name: Str, new_name: account.UserName) {
  client = @client(name)
  _ = client.send(Server.account.rename(Edit.of(client.send(Server.account.my_name()), new_name)))
}

// What the host's page would send to remove the used words.
pub fn Party.used_words(self) -> Seen<List<Text>> {
  listed = @host().send(Server.pool.list(@id))
  Seen.of(listed.filter(entry => entry.count > 0).map(entry => entry.word))
}

// ## Laps

// A game that's ready to deal, with this many words in its pool.
pub fn stocked(names: List<Text>, word_count: Int) -> Party {
  party = gather(names)
  typed = List.filled_by(word_count, i => "w{i.zero_pad(3)}x").join(" ")
  _ = party.host().send(Server.pool.add(party.id, typed))
  party
}

// A new game with a lap in play.
pub fn lapping(names: List<Text> = ["Ann", "Bo", "Cy", "Di"]) -> Party {
  party = stocked(names, 10 * names.size + 10)
  party.deal_lap()
  party
}

pub fn Party.deal_lap(self) { @host().send(Server.rounds.deal(@id, @number() + 1, :lap)) }

pub fn Party.rounds_of(self, name: Str) -> List<Sight> { @seen_by(@client(name)).rounds }

// The number of the last round in which this player has this role.
pub fn Party.number_for(self, name: Str, role: Role) -> Int {
  1 + (@rounds_of(name).find_last_where(seen => seen.role == role) else panic("they never have it"))
}

// Whoever has this role in the round, and what they see of it.
fn Party.member(self, number: Int, role: Role) -> (TestClient, Sight) {
  views = @clients.map(client => (client, @seen_by(client).rounds[number - 1]))
  views.first_where(((_, seen)) => seen.role == role) else panic("nobody has that role")
}

pub fn Party.give_clue_in(self, number: Int, word: Str = "hint") {
  @member(number, :giver).0.send(Server.rounds.give_clue(@id, number, word))
}

pub fn Party.lock_in(self, number: Int, side: Role, rank: Int) {
  order = answer_in(@member(number, :giver).1, side).with_target_at(rank)
  @member(number, side).0.send(Server.rounds.lock(@id, number, order))
}

pub fn Party.play_round(self, number: Int, head_rank: Int, belly_rank: Int) {
  @give_clue_in(number)
  @lock_in(number, :head, head_rank)
  @lock_in(number, :belly, belly_rank)
}
