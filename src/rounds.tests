import server/scenarios
import ./helpers { gather, started }
import ./main { play }
import ./account
import ./players
import ./pool

with scenarios

test "a round is dealt, clued, ranked and scored, and then any player deals the next" {
  play(() => {
    party = started()
    party.play_out(head_rank: 1, belly_rank: 3)
    expect party.clients.all(client => party.sight(client).points == 2)
    (watcher, giver) = (party.name_of(:audience), party.name_of(:giver))

    party.client("Di").send(Server.rounds.deal(party.id, 2))
    expect party.name_of(:giver) != giver and party.name_of(:audience) != watcher
  })
}

test "the first round waits for three players, twenty words and the host" {
  play(() => {
    party = gather(["Ann", "Bo"])
    (ann, dealing) = (party.host(), Server.rounds.deal(party.id, 1))
    expect ann.send(dealing) fails e and e.message == "A round needs 3 players who are ready."

    _ = account.joined("Cy").send(Server.players.join(party.code))
    _ = ann.send(Server.pool.add(party.id, List.filled_by(19, i => "w{i}").join(" ")))
    expect ann.send(dealing) fails e and e.message == "The pool needs at least 20 words."

    _ = ann.send(Server.pool.add(party.id, "owl"))
    expect party.client("Bo").send(dealing) fails e
      and e.message == "The host deals the first round."
    ann.send(dealing)
    expect party.deal() fails e and e.message == "Round 1 is still being played."
  })
}
