#!/usr/bin/env python3
"""Starts the built server, with a door phrase, on data that the build of commit d1c31d2 saved.

That data has what today's rules would refuse, so no scene can make it:
- Four accounts, whose names are "Ann", "Bo", "bo" and U+3164. Ann hosts 51 games.
- "Finished", where Ann, Bo and bo scored 3 points, and bo then left.
- "Unfinished", with "tent" listed, the clue "tents", and the head list locked with its target 2nd.
"""
import os
import urllib.error

from support.server import running, signed_in
from support.upgrade import lock_target_first, unpack, who_is


def check_the_leaver_is_back_in_the_standings(ann, game):
    rows = ann.call("game_view/show", id=game)["standings"]
    shown = [(row["name"], row["tally"]["points"], row["has_left"]) for row in rows]
    assert shown == [("Ann", 3, False), ("Bo", 3, False), ("bo (2)", 3, True)], shown


def check_the_round_plays_on(trio, game):
    lock_target_first(trio, game, 1, "belly")
    _, seen = who_is(trio, game, 1, "belly")
    assert (seen["clue"], seen["points"]) == ("tents", 3), seen


def check_the_host_keeps_their_games(ann):
    try:
        ann.call("games/host", name="One more")
    except urllib.error.HTTPError as refusal:
        assert b"Delete one" in refusal.read()
    assert len(ann.call("games/mine")) == 51


unpack("1_before_door")
os.environ["DOOR_PHRASE"] = "purple walrus at noon"
with running():
    ann, bo, di = signed_in("ann"), signed_in("bo"), signed_in("di")
    ids = {game["name"]: game["id"] for game in ann.call("games/mine")}
    check_the_leaver_is_back_in_the_standings(ann, ids["Finished"])
    check_the_round_plays_on([ann, bo, di], ids["Unfinished"])
    check_the_host_keeps_their_games(ann)
    assert di.call("account/my_name") == "\u3164"
