// What the scenes share.
import calls { Edit, Seen }
import test_tabs { BrowserTab, css }
import server/scenarios { TestClient }
import ../share/round_state { Role, Sight }
import ./account { joined }
import ./game_view { GameView }
import ./games
import ./players
import ./pool
import ./rounds { Explanation }
import ./word_packs { Pack }

// A game, and a client for each of its players. The first is the host.
pub data Party { id: Text, code: Text, names: List<Text>, clients: List<TestClient> }

// ## Setting up

// Signs everyone up, has the first of them host "Friday night", and has the rest join it.
pub fn gather(names: List<Text>) -> Party {
  new_game("Friday night", names, names.map(name => joined(name)))
}

fn new_game(title: games.GameName, names: List<Text>, clients: List<TestClient>) -> Party {
  id = clients[0].send(Server.games.host(title))
  code = clients[0].send(Server.game_view.show(id)).code
  for guest in clients[1..] { _ = guest.send(Server.players.join(code)) }
  Party { id, code, names, clients }
}

// A new game with a full pool, and the first round dealt.
pub fn started(names: List<Text> = ["Ann", "Bo", "Cy", "Di"]) -> Party {
  party = gather(names)
  _ = party.host().send(Server.pool.add_pack(party.id, :outdoors))
  party.deal()
  party
}

// A new game that's ready to deal, with this many words in its pool.
pub fn stocked(names: List<Text>, word_count: Int) -> Party {
  party = gather(names)
  typed = List.filled_by(word_count, i => "w{i.zero_pad(3)}x").join(" ")
  _ = party.host().send(Server.pool.add(party.id, typed))
  party
}

// A new game with a lap in play.
pub fn lapping(names: List<Text> = ["Ann", "Bo", "Cy", "Di"]) -> Party {
  party = stocked(names, 10 * names.size + 10)
  party.deal_lap()
  party
}

// Four players with 60 words have scored all of a lap.
pub fn after_a_lap() -> Party {
  party = stocked(["Ann", "Bo", "Cy", "Di"], 60)
  party.deal_lap()
  for number in 1..=4 { party.play_out(1, number, round: number) }
  party
}

// Another game of the same people, which is ready to deal from this pack.
pub fn Party.another_game(self, pack: Pack) -> Party {
  other = new_game("Saturday", @names, @clients)
  _ = other.host().send(Server.pool.add_pack(other.id, pack))
  other
}

// ## Its people

pub fn Party.host(self) -> TestClient { @clients[0] }

pub fn Party.client(self, name: Str) -> TestClient {
  @clients[@names.find(name) else panic("{name} isn't in the party")]
}

pub fn Party.id_of(self, name: Str) -> Text {
  @seen_by(@host()).seats.first_where(seat => seat.name == name)?.id
    else panic("{name} has no seat")
}

pub fn Party.open(self, name: Str) -> BrowserTab { @client(name).open_tab("/games/{@id}") }

pub fn Party.seen_by(self, client: TestClient) -> GameView {
  client.send(Server.game_view.show(@id))
}

pub fn Party.rounds_of(self, name: Str) -> List<Sight> { @seen_by(@client(name)).rounds }

// The party still knows them by the name that they signed up with.
pub fn Party.rename(self, name: Str, new_name: account.UserName) {
  client = @client(name)
  _ = client.send(Server.account.rename(Edit.of(client.send(Server.account.my_name()), new_name)))
}

// ## Its rounds
// `round` is a round's number. If it's left out, that means the latest.

pub fn Party.number(self) -> Int { @seen_by(@host()).rounds.size }

// The number of the last round in which this player has this role.
pub fn Party.number_for(self, name: Str, role: Role) -> Int {
  1 + (@rounds_of(name).find_last_where(seen => seen.role == role) else panic("they never have it"))
}

pub fn Party.deal(self) { @host().send(Server.rounds.deal(@id, @number() + 1)) }

pub fn Party.deal_lap(self) { @host().send(Server.rounds.deal(@id, @number() + 1, :lap)) }

pub fn Party.sight(self, client: TestClient, round: Int? = none) -> Sight {
  seen = @seen_by(client).rounds
  seen.get((round else seen.size) - 1) else panic("that round hasn't been dealt")
}

// The first player who has this role. It asks everyone, since the access test needs the same
// requests whatever was dealt.
pub fn Party.name_of(self, role: Role, round: Int? = none) -> Text {
  roles = @clients.map(client => @sight(client, round).role)
  @names[roles.find(role) else panic("nobody has that role")]
}

pub fn Party.who_is(self, role: Role, round: Int? = none) -> TestClient {
  @client(@name_of(role, round))
}

pub fn Party.tab_of(self, role: Role) -> BrowserTab { @open(@name_of(role)) }

// One of a round's lists, as its giver sees it.
pub data Answer { words: List<Text>, target: Text }

pub fn Party.answer(self, side: Role, round: Int? = none) -> Answer {
  seen = @sight(@who_is(:giver, round), round)
  hand = if side is :head { seen.head } else { seen.belly }
  Answer { words: hand.words else [], target: hand.target else "" }
}

pub fn Answer.with_target_at(self, rank: Int) -> List<Text> {
  var order = @words.filter(word => word != @target)
  order.insert(rank - 1, @target)
  order
}

pub fn Party.give_clue(
  self,
  word: Str = "hint",
  explanation: Explanation = "",
  round: Int? = none,
) {
  number = round else @number()
  @who_is(:giver, number).send(Server.rounds.give_clue(@id, number, word, explanation))
}

// Locks one side's list, with its target at this rank.
pub fn Party.lock(self, side: Role, rank: Int, round: Int? = none) {
  number = round else @number()
  order = @answer(side, number).with_target_at(rank)
  @who_is(side, number).send(Server.rounds.lock(@id, number, order))
}

pub fn Party.play_out(
  self,
  head_rank: Int,
  belly_rank: Int,
  clue: Str = "hint",
  round: Int? = none,
) {
  @give_clue(clue, round: round)
  @lock(:head, head_rank, round)
  @lock(:belly, belly_rank, round)
}

// ## Its words

// The words of whichever lists this shows, which is all ten once the round is scored.
pub fn words_in(seen: Sight) -> List<Text> {
  (seen.head.words else []) + (seen.belly.words else [])
}

pub fn Party.revealed_words(self, round: Int) -> List<Text> { words_in(@sight(@host(), round)) }

// What the host's page would send to remove the used words.
pub fn Party.used_words(self) -> Seen<List<Text>> {
  listed = @host().send(Server.pool.list(@id))
  Seen.of(listed.filter(entry => entry.count > 0).map(entry => entry.word))
}

// ## On the page

// Presses the arrows until the tab's list is in this order.
pub fn arrange(tab: BrowserTab, order: [Text]) {
  for place, word in order {
    for _ in place..(tab.texts(css(".mine .word")).find(word) else 0) {
      tab.click("Move {word} up")
    }
  }
}
