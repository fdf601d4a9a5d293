#!/usr/bin/env python3
"""Plays the largest game there can be against the built server, started with no settings or data.

That's twelve players, 500 words of the greatest length, and 100 rounds, dealt first singly and then
in laps. The points and the words' counts are worked out here too, and compared with the server's.
"""
import collections
import random
import time

from support.server import Client, running


class Player(Client):
    def __init__(self, name):
        super().__init__()
        self.name, self.points = name, 0
        self.call("account/join", name=name, email=f"{name}@example.com", password="a-long-password")


def play_round(game, number, kind, players, rng):
    """Returns what the round should have scored."""
    host = next(iter(players.values()))
    host.call("rounds/deal", id=game, number=number, kind=kind)  # In mid-lap, this does nothing.
    giver = players[host.call("game_view/show", id=game)["rounds"][number - 1]["giver_id"]]
    dealt = giver.call("game_view/show", id=game)["rounds"][number - 1]
    giver.call("rounds/give_clue", id=game, number=number, word="hint", explanation="é" * 200)

    trio, ranks = [giver], []
    for hand in dealt["head"], dealt["belly"]:
        guesser, ranking = players[hand["guesser_id"]], rng.sample(hand["words"], 5)
        guesser.call("rounds/lock", id=game, number=number, ranking=ranking)
        trio.append(guesser)
        ranks.append(ranking.index(hand["target"]) + 1)

    for player in trio:
        player.points += 5 - max(ranks)
    return 5 - max(ranks)


def count_and_remove_words(host, game, history):
    uses = collections.Counter(word for seen in history for word in seen["head"]["words"] + seen["belly"]["words"])
    started = time.monotonic()
    listed = host.call("pool/list", id=game)
    counted = time.monotonic()
    assert len(listed) == 500 and all(entry["count"] == uses[entry["word"]] for entry in listed), listed

    host.call("pool/remove_used", id=game, shown=[entry["word"] for entry in listed if entry["count"] > 0])
    removed = time.monotonic()
    print(f"Counting took {1000 * (counted - started):.0f} ms, and removing {1000 * (removed - counted):.0f} ms.")
    assert host.call("pool/list", id=game) == [entry for entry in listed if entry["count"] == 0]


def play_game(everyone, kinds):
    host = everyone[0]
    game = host.call("games/host", name="The long one")
    code = host.call("game_view/show", id=game)["code"]
    for player in everyone[1:]:
        player.call("players/join", code=code)
    host.call("pool/add", id=game, typed=" ".join(f"{'é' * 21}{i:03}" for i in range(500)))

    for player in everyone:
        player.points = 0
    by_name = {player.name: player for player in everyone}
    seats = host.call("game_view/show", id=game)["seats"]
    players, rng = {seat["id"]: by_name[seat["name"]] for seat in seats}, random.Random(1)
    total = sum(play_round(game, number, kind, players, rng) for number, kind in enumerate(kinds, 1))

    started = time.monotonic()
    shown = host.call("game_view/show", id=game)
    print(f"Reading the whole game took {1000 * (time.monotonic() - started):.0f} ms.")
    assert (shown["score"]["points"], shown["score"]["possible"]) == (total, 400), shown["score"]
    points = {row["id"]: row["tally"]["points"] for row in shown["standings"]}
    assert points == {id: player.points for id, player in players.items()}, points
    assert len(shown["laps"]) == kinds.count("lap") // 12
    count_and_remove_words(host, game, shown["rounds"])

    host.call("endings/delete", id=game)
    assert everyone[-1].call("games/mine") == []


with running():
    twelve = [Player(f"player{i}") for i in range(12)]
    play_game(twelve, ["single"] * 100)
    play_game(twelve, ["single"] * 4 + ["lap"] * 96)
