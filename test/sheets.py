#!/usr/bin/env python3
"""Imports a full game on the built server, and then the largest and oddest sheets that fit."""
import csv, io, time
from built_server import admin_and_visitor

HEADER = "kind,name,damage,health,armor,retire,reason"
MOST_BYTES = 5_000_000


def review(admin, draft_id, text):
    start = time.monotonic()
    shown = admin.call("imports/review", draft_id=draft_id, text=text)
    print(f"reviewed {len(text.encode()):,} bytes in {time.monotonic() - start:.2f} s")
    return shown


def import_sheet(admin, draft_id, text):
    shown = review(admin, draft_id, text)
    assert shown["problems"] == [], shown["problems"]
    admin.call("imports/confirm", seen=shown["basis"], text=text)
    return shown["effects"]


def full_game(name, reason=""):
    return [f"weapon,{name(n)},{n + 1},,,,{reason}" if n < 200
            else f"creature,{name(n)},,{n},{n % 9},,{reason}" for n in range(600)]


def sheet_of(rows):
    return "\n".join([HEADER] + rows)


def launch_and_swap_a_weapon(admin, visitor):
    draft_id = admin.call("drafts/start", title="Launch")
    assert len(import_sheet(admin, draft_id, sheet_of(full_game(lambda n: f"Entry {n}")))) == 600
    admin.release(draft_id)
    notes = visitor.call("patches/one", number=1)["patch"]["notes"]
    assert 80_000 == len({frozenset([note["change"]["id"], matchup["opponent_id"]])
                          for note in notes for matchup in note["matchups"]
                          if matchup["before"] == "no_fight"})
    assert len(list(csv.reader(io.StringIO(visitor.call("patches/sheet", number=1))))) == 601

    draft_id = admin.call("drafts/start", title="Pikes")
    [problem] = review(admin, draft_id, sheet_of(["weapon,Pike,8"]))["problems"]
    assert "at most 200 weapons" in problem["message"]
    assert len(import_sheet(admin, draft_id, sheet_of(["weapon,Pike,8", "weapon,Entry 0,,,,yes"]))) == 2


# No download is larger than a draft's that retires a full game and adds another.
def replace_the_game(admin, filler):
    draft_id = admin.call("drafts/start", title="All new")
    reason = filler * 500
    retired = [f"{'weapon' if n < 200 else 'creature'},Entry {n},,,,yes,{reason}" for n in range(600)]
    added = full_game(lambda n: chr(0x20000 + n) + filler * 39, reason)
    assert len(import_sheet(admin, draft_id, sheet_of(retired + added))) == 1_200
    download = admin.call("drafts/sheet", id=draft_id)
    pasted = "\n".join("\t".join(row) for row in csv.reader(io.StringIO(download)))
    for text in [download, pasted]:
        assert not import_sheet(admin, draft_id, text)


def filled_up(start, filler):
    return start + filler * ((MOST_BYTES - len(start.encode())) // len(filler.encode()))


def send_odd_sheets(admin):
    draft_id = admin.call("drafts/start", title="Odd")
    rows = [f"weapon,Blade {n},1,,,,{'é' * 485}" for n in range(5_000)]
    shown = review(admin, draft_id, sheet_of(rows))
    assert len(shown["effects"]) == 5_000 and len(shown["problems"]) == 1
    shown = review(admin, draft_id, sheet_of(["weapon,Blade,x,x,x,x"] * 5_000))
    assert len(shown["problems"]) == 100 and shown["more_problems"] == 24_899

    one_edit = "kind,name,damage,notes\nweapon,Entry 1,77,"
    tabbed = "kind\tname\treason\tref\tnotes\n"
    for start, filler, problems in [
        (tabbed, "\n", 0), (tabbed, "\t", 0), (tabbed, "\t\n", 0), (tabbed, '\t""\n', 0),
        (tabbed, "\t\t\t\tx\n", 0), (tabbed + "\t", " \n", 0), (tabbed, '\t"\n"', 0),
        (tabbed, '\t"x', 1), (tabbed, "\t\t\t_\n", 1), (tabbed[:-1], "\tx", 0),
        ("kind,name", ",", 0), ("kind,name", ",x", 0), ("kind,name", ",name", 1),
        (one_edit, "\n", 0), (one_edit, ",", 0), (one_edit, "\n,,,x", 0),
        ("kind,damage,name\nweapon,1,a", "\u0301\u0323", 1), (one_edit + "x", '"', 0),
        ("kind,damage,name\nweapon,1,", "a ", 1), (one_edit + '"', "x", 1),
    ]:
        assert len(review(admin, draft_id, filled_up(start, filler))["problems"]) == problems

    ref = admin.call("drafts/sheet", id=draft_id).split(",")[-1]
    for start, filler in [(tabbed, "\t" * 500 + ref + "\t\t\t" + ref), (tabbed, "\t\t\t" + ref)]:
        assert review(admin, draft_id, filled_up(start, filler))["problems"]

    # JSON writes each of these in six bytes.
    assert len(import_sheet(admin, draft_id, filled_up(one_edit, "\x01"))) == 1
    [problem] = review(admin, draft_id, filled_up(one_edit, "x") + "x")["problems"]
    assert "at most 5 MB" in problem["message"]


with admin_and_visitor() as (admin, visitor):
    launch_and_swap_a_weapon(admin, visitor)
    for filler in ["\U00020000", "\x01"]:
        replace_the_game(admin, filler)
    send_odd_sheets(admin)
