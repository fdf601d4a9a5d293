#!/usr/bin/env python3
"""Plays on, and deals a lap, in a game that the build of commit 05067b1 saved.

Ann, Bo, Cy and Di have 50 words. Rounds 1 and 2 scored 4 and 2, and round 3 has its head list
locked, with its target 2nd.
"""
from support.server import running, signed_in
from support.upgrade import lock_target_first, unpack, views, who_is

unpack("2_before_laps")
with running():
    players = [signed_in(login) for login in ["ann", "bo", "cy", "di"]]
    game = players[0].call("games/mine")[0]["id"]
    points = {row["name"]: row["tally"]["points"] for row in views(players, game)[0]["standings"]}
    assert points == {"Ann": 6, "Bo": 6, "Cy": 2, "Di": 4}, points

    lock_target_first(players, game, 3, "belly")
    players[1].call("rounds/deal", id=game, number=4, kind="lap")
    who_is(players, game, 5, "giver")[0].call("rounds/give_clue", id=game, number=5, word="hint")
    lock_target_first(players, game, 5, "head")
    before = views(players, game)
    shown = [(seen.get("points"), seen.get("lap_start")) for seen in before[0]["rounds"]]
    assert shown == [(4, None), (2, None), (3, None)] + [(None, 4)] * 4, shown

with running():
    assert views(players, game) == before
