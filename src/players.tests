import tasks
import server/scenarios
import ./account { joined }
import ./helpers { gather }
import ./main { play }
import ./games

with scenarios

test "a friend sees what a code is for, and joins once however they type it" {
  play(() => {
    (party, cy) = (gather(["Ann", "Bo"]), joined("Cy"))
    expect cy.send(Server.players.invitation(party.code))
      == Invitation { game_name: "Friday night", host_name: "Ann", player_count: 2, game_id: none }
    expect cy.send(Server.players.join(party.code.lower_ascii().replace("-", " "))) == party.id
    expect cy.send(Server.players.join(party.code)) == party.id
    expect party.seen_by(cy).seats.map(seat => seat.name) == ["Ann", "Bo", "Cy"]
  })
}

test "without the code, a stranger can't see a game or join it" {
  play(() => {
    (party, stranger) = (gather(["Ann"]), joined("Mal"))
    expect party.seen_by(stranger) fails e and e.kind is :not_found
    expect stranger.send(Server.players.join(each("", "AAAA-AAAA", party.id))) fails e
      and e.message.contains("No game has that code")
    expect stranger.send(Server.games.mine()).is_empty()
  })
}

test "of three people who race for the last seat, one gets it" {
  play(() => {
    party = gather(List.filled_by(11, i => "p{i}"))
    latecomers = ["x", "y", "z"].map(name => joined(name))
    replies = tasks.map_index(3, i => latecomers[i].post_call(Server.players.join(party.code)))
    expect replies.count(reply => reply.contains("That game is full")) == 2
    expect party.seen_by(party.host()).seats.size == 12
  })
}
