#!/usr/bin/env python3
"""Counts and removes the used words in a game that the build of commit 92e6d46 saved.

Ann, Bo and Cy have 20 words, and have scored three rounds. "egg" and "owl" were never dealt.
"""
from support.server import running, signed_in
from support.upgrade import unpack

unpack("3_before_counts")
with running():
    ann = signed_in("ann")
    game = ann.call("games/mine")[0]["id"]
    history = ann.call("game_view/show", id=game)["rounds"]
    lists = [seen["head"]["words"] + seen["belly"]["words"] for seen in history]
    counts = {entry["word"]: entry["count"] for entry in ann.call("pool/list", id=game)}
    assert len(counts) == 20 and sum(counts.values()) == 30, counts
    assert counts == {word: sum(word in listed for listed in lists) for word in counts}, counts
    ann.call("pool/remove_used", id=game, shown=[word for word in counts if counts[word] > 0])

with running():
    assert ann.call("pool/list", id=game) == [{"word": "owl", "count": 0}, {"word": "egg", "count": 0}]
    assert ann.call("game_view/show", id=game)["rounds"] == history
