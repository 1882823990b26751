#!/usr/bin/env python3
"""Opens the largest notes that the limits allow, on the built server. Those are for a patch that
retires a full game and adds another, since each fight is then under both of its sides."""
import concurrent.futures, gc
from built_server import admin_and_visitor

WEAPONS, CREATURES = 200, 400
ENTRIES, FIGHTS = WEAPONS + CREATURES, WEAPONS * CREATURES

# Each fight takes millions of hits, so that its numbers are as long as they can be.
WEAPON = {"weapon": {"damage": 9_999_998}}
CREATURE = {"creature": {"health": 9_999_999, "armor": 9_999_997}}
STRONGER_WEAPON = {"weapon": {"damage": 9_999_999}}
SOFTER_CREATURE = {"creature": {"health": 9_999_998, "armor": 9_999_997}}

FOUR_BYTES = "\U00020000"
SIX_BYTES = "\x01"  # JSON has to escape this.


def add_full_game(admin, draft_id, filler, first):
    for n in range(ENTRIES):
        name = chr(ord(FOUR_BYTES) + first + n) + filler * 39
        admin.add(draft_id, name, WEAPON if n < WEAPONS else CREATURE, reason=filler * 500)


def release_full_game(admin, filler):
    draft_id = admin.call("drafts/start", title="Launch")
    add_full_game(admin, draft_id, filler, first=0)
    admin.release(draft_id)


def draft_replacement(admin, filler):
    draft_id = admin.call("drafts/start", title="All new")
    for shown in admin.call("drafts/one", id=draft_id)["entries"]:
        admin.change(draft_id, shown, shown["plan"] | {"is_retired": True, "reason": filler * 500})
    add_full_game(admin, draft_id, filler, first=ENTRIES)
    return draft_id


def check(patch, edits, lines, new_fights):
    assert len(patch["notes"]) == edits
    assert sum(len(note["matchups"]) for note in patch["notes"]) == lines
    assert new_fights == len({
        frozenset([note["change"]["id"], matchup["opponent_id"]])
        for note in patch["notes"] for matchup in note["matchups"]
        if matchup["before"] == "no_fight"})


def replace_a_full_game(admin, visitor, filler):
    release_full_game(admin, filler)
    draft_id, due = draft_replacement(admin, filler), (2 * ENTRIES, 4 * FIGHTS, FIGHTS)
    check(admin.call("drafts/one", id=draft_id)["patch"], *due)
    preview = admin.preview(draft_id)
    check(preview["patch"], *due)
    admin.call("releases/release", seen=preview["stamp"])
    check(visitor.call("patches/one", number=1)["patch"], ENTRIES, 2 * FIGHTS, FIGHTS)
    check(visitor.call("patches/one", number=2)["patch"], *due)
    check(visitor.call("patches/latest")["patch"], *due)
    check(visitor.call("patches/since", number=1), *due)


# No draft gets further over the limits than this. It adds as much as it may, takes back every
# retirement, and then changes every old fight from both sides.
def overfill_a_draft(admin, _visitor, filler):
    release_full_game(admin, filler)
    draft_id = draft_replacement(admin, filler)
    for shown in admin.call("drafts/one", id=draft_id)["entries"]:
        if current := shown.get("current"):
            stats = STRONGER_WEAPON if "weapon" in current["stats"] else SOFTER_CREATURE
            plan = {"entry": current | {"stats": stats}, "reason": filler * 500}
            admin.change(draft_id, shown, plan)

    over = "200 weapons over the limit of 200 and 400 creatures over the limit of 400"
    draft, preview = admin.call("drafts/one", id=draft_id), admin.preview(draft_id)
    assert over in draft["over_limits"] and over in preview["refusal"]
    for patch in [draft["patch"], preview["patch"]]:
        check(patch, 2 * ENTRIES, 6 * FIGHTS, 3 * FIGHTS)
    admin.call("drafts/discard", seen=draft["version"])


TRIALS = [(replace_a_full_game, FOUR_BYTES), (replace_a_full_game, SIX_BYTES),
          (overfill_a_draft, SIX_BYTES)]


def run_trial(n):
    gc.disable()  # Searching these replies for cycles would take longer than all the rest.
    trial, filler = TRIALS[n]
    with admin_and_visitor(port_offset=n) as (admin, visitor):
        trial(admin, visitor, filler)


if __name__ == "__main__":
    with concurrent.futures.ProcessPoolExecutor(len(TRIALS)) as pool:
        list(pool.map(run_trial, range(len(TRIALS))))
