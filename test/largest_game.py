#!/usr/bin/env python3
"""Opens the largest notes that the limits allow, on the built server. Those are for a patch that
retires a full game and adds another, since each fight is then under both of its sides."""
import gc
from built_server import admin_and_visitor

WEAPONS, CREATURES = 200, 400
ENTRIES, FIGHTS = WEAPONS + CREATURES, WEAPONS * CREATURES

# Each fight takes millions of hits, so that its numbers are as long as they can be.
WEAPON = {"weapon": {"damage": 9_999_998}}
CREATURE = {"creature": {"health": 9_999_999, "armor": 9_999_997}}

FOUR_BYTES = "\U00020000"
SIX_BYTES = "\x01"  # JSON has to escape this.


def add_full_game(admin, draft_id, filler, first):
    for n in range(ENTRIES):
        name = chr(ord(FOUR_BYTES) + first + n) + filler * 39
        admin.add(draft_id, name, WEAPON if n < WEAPONS else CREATURE, reason=filler * 500)


def draft_replacement(admin, filler):
    draft_id = admin.call("drafts/start", title="All new")
    for shown in admin.call("drafts/one", id=draft_id)["entries"]:
        admin.change(draft_id, shown, shown["plan"] | {"is_retired": True, "reason": filler * 500})
    add_full_game(admin, draft_id, filler, first=ENTRIES)
    return draft_id


def check(patch, edits, lines, new_fights):
    assert len(patch["notes"]) == edits
    assert sum(len(note["matchups"]) for note in patch["notes"]) == lines
    assert new_fights == len({
        frozenset([note["change"]["id"], matchup["opponent_id"]])
        for note in patch["notes"] for matchup in note["matchups"]
        if matchup["before"] == "no_fight"})


def replace_a_full_game(admin, visitor, filler):
    launch = admin.call("drafts/start", title="Launch")
    add_full_game(admin, launch, filler, first=0)
    admin.release(launch)

    draft_id, due = draft_replacement(admin, filler), (2 * ENTRIES, 4 * FIGHTS, FIGHTS)
    check(admin.call("drafts/one", id=draft_id)["patch"], *due)
    preview = admin.preview(draft_id)
    check(preview["patch"], *due)
    admin.call("releases/release", seen=preview["stamp"])
    check(visitor.call("patches/one", number=1)["patch"], ENTRIES, 2 * FIGHTS, FIGHTS)
    check(visitor.call("patches/one", number=2)["patch"], *due)
    check(visitor.call("patches/latest")["patch"], *due)
    check(visitor.call("patches/since", number=1), *due)


gc.disable()  # Searching these replies for cycles would take longer than all the rest.
for filler in [FOUR_BYTES, SIX_BYTES]:
    with admin_and_visitor() as (admin, visitor):
        replace_a_full_game(admin, visitor, filler)
