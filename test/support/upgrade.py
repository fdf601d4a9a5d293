"""What the upgrade scripts share. They're numbered by the age of their data, with the oldest first."""
import os
import pathlib
import tarfile


def unpack(name):
    """Puts the data that an earlier release saved where the server will open it."""
    os.mkdir("data", 0o700)
    with tarfile.open(pathlib.Path(__file__).parent / f"{name}.tar.gz") as saved:
        saved.extractall()


def views(players, game):
    return [player.call("game_view/show", id=game) for player in players]


def who_is(players, game, number, role):
    """Returns whoever has this role in the round, and what they see of it."""
    sights = [view["rounds"][number - 1] for view in views(players, game)]
    return next((player, seen) for player, seen in zip(players, sights) if seen["role"] == role)


def lock_target_first(players, game, number, side):
    hand = who_is(players, game, number, "giver")[1][side]
    ranking = sorted(hand["words"], key=lambda word: word != hand["target"])
    who_is(players, game, number, side)[0].call("rounds/lock", id=game, number=number, ranking=ranking)
