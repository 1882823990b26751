#!/usr/bin/env python3
"""Releases two patches of a large game on the built server, and checks the second's notes against
fights and an order that are worked out here."""
import random
from fractions import Fraction
from built_server import admin_and_visitor

WEAPONS, CREATURES = 100, 200


def random_stats(name):
    if name.startswith("Weapon"):
        return {"weapon": {"damage": random.randint(0, 60)}}
    return {"creature": {"health": random.randint(1, 400), "armor": random.randint(0, 20)}}


def fights(game):
    outcomes = {}
    for weapon in (name for name in game if "weapon" in game[name]):
        for creature in (name for name in game if "creature" in game[name]):
            body = game[creature]["creature"]
            dealt = game[weapon]["weapon"]["damage"] - body["armor"]
            hits = {"hits": len(range(0, body["health"], dealt))} if dealt > 0 else "cannot_win"
            outcomes[frozenset([weapon, creature])] = hits
    return outcomes


def release_first(admin):
    names = [f"Weapon {n}" for n in range(WEAPONS)] + [f"Creature {n}" for n in range(CREATURES)]
    game = {name: random_stats(name) for name in names}
    draft_id = admin.call("drafts/start", title="Launch")
    for name, stats in game.items():
        admin.add(draft_id, name, stats)
    admin.release(draft_id)
    return game


def release_second(admin, game):
    game, draft_id = dict(game), admin.call("drafts/start", title="Rebalance")
    for shown in random.sample(admin.call("drafts/one", id=draft_id)["entries"], 60):
        name = shown["plan"]["entry"]["name"]
        game[name] = random_stats(name)
        admin.change(draft_id, shown, {"entry": {"name": name, "stats": game[name]}})
    admin.release(draft_id)
    return game


def place(matchup):
    ends, name = [matchup["before"], matchup["after"]], matchup["opponent_name"]
    if "cannot_win" in ends:
        return (1, 0, name)
    hits = [end["hits"] for end in ends]
    return (2, -Fraction(max(hits), min(hits)), name)


def check_notes(notes, before, after):
    edited = {note["change"]["after"]["name"] for note in notes}
    assert edited == {name for name in after if after[name] != before[name]}

    listed = {}
    for note in notes:
        assert note["matchups"] == sorted(note["matchups"], key=place)
        for matchup in note["matchups"]:
            pair = frozenset([note["change"]["after"]["name"], matchup["opponent_name"]])
            listed[pair] = (matchup["before"], matchup["after"])

    was, now = fights(before), fights(after)
    moved = {pair: (was[pair], now[pair]) for pair in now if was[pair] != now[pair]}
    assert moved and listed == moved


def main():
    random.seed(1)
    with admin_and_visitor() as (admin, visitor):
        before = release_first(admin)
        after = release_second(admin, before)
        check_notes(visitor.call("patches/one", number=2)["patch"]["notes"], before, after)


main()
