#!/usr/bin/env python3
"""Releases two patches of a large game on the built server, and checks the second's notes against
fights that are worked out here."""
import json, os, random, subprocess, tempfile, time, urllib.request, uuid

WEAPONS, CREATURES = 100, 200


class Client:
    def __init__(self):
        self.url = os.environ["URL"]
        self.opener = urllib.request.build_opener(
            urllib.request.ProxyHandler({}), urllib.request.HTTPCookieProcessor())

    def call(self, name, **arguments):
        headers = {"Content-Type": "application/json", "Origin": self.url,
                   "Idempotency-Key": str(uuid.uuid4())}
        request = urllib.request.Request(
            f"{self.url}/_calls/{name}", json.dumps(arguments).encode(), headers)
        return json.loads(self.opener.open(request, timeout=60).read() or "null")

    def wait_until_up(self):
        for _ in range(300):
            try:
                return self.opener.open(f"{self.url}/healthz", timeout=5)
            except OSError:
                time.sleep(0.1)
        raise SystemExit("the server didn't start")

    def release(self, draft_id):
        self.call("releases/take_preview", draft_id=draft_id)
        preview = self.call("releases/my_preview", draft_id=draft_id)
        self.call("releases/release", seen=preview["stamp"])


def random_stats(name):
    if name.startswith("Weapon"):
        return {"weapon": {"damage": random.randint(0, 60)}}
    return {"creature": {"health": random.randint(1, 400), "armor": random.randint(0, 20)}}


def fights(game):
    outcomes = {}
    for weapon in (name for name in game if "weapon" in game[name]):
        for creature in (name for name in game if "creature" in game[name]):
            body = game[creature]["creature"]
            dealt = game[weapon]["weapon"]["damage"] - body["armor"]
            hits = {"hits": len(range(0, body["health"], dealt))} if dealt > 0 else "cannot_win"
            outcomes[frozenset([weapon, creature])] = hits
    return outcomes


def release_first(admin):
    names = [f"Weapon {n}" for n in range(WEAPONS)] + [f"Creature {n}" for n in range(CREATURES)]
    game = {name: random_stats(name) for name in names}
    draft_id = admin.call("drafts/start", title="Launch")
    for name, stats in game.items():
        admin.call("edits/add", draft_id=draft_id, plan={"entry": {"name": name, "stats": stats}})
    admin.release(draft_id)
    return game


def release_second(admin, game):
    game, draft_id = dict(game), admin.call("drafts/start", title="Rebalance")
    for shown in random.sample(admin.call("drafts/one", id=draft_id)["entries"], 60):
        name = shown["plan"]["entry"]["name"]
        game[name] = random_stats(name)
        typed = {"was": shown, "now": shown | {"plan": {"entry": {"name": name, "stats": game[name]}}}}
        admin.call("edits/change", draft_id=draft_id, id=shown["id"], typed=typed)
    admin.release(draft_id)
    return game


def check_notes(notes, before, after):
    edited = {note["change"]["after"]["name"] for note in notes}
    assert edited == {name for name in after if after[name] != before[name]}

    listed = {}
    for note in notes:
        for matchup in note["matchups"]:
            pair = frozenset([note["change"]["after"]["name"], matchup["opponent_name"]])
            listed[pair] = (matchup["before"], matchup["after"])

    was, now = fights(before), fights(after)
    moved = {pair: (was[pair], now[pair]) for pair in now if was[pair] != now[pair]}
    assert moved and listed == moved


def main():
    random.seed(1)
    with tempfile.TemporaryDirectory() as folder:
        settings = {"DATA": f"{folder}/data",
                    "ADMIN_EMAIL": "admin@example.com", "ADMIN_PASSWORD": "a-long-password"}
        server = subprocess.Popen([os.environ["PROGRAM"]], env=os.environ | settings)
        try:
            admin, visitor = Client(), Client()
            admin.wait_until_up()
            admin.call("account/sign_in", email="admin@example.com", password="a-long-password")
            before = release_first(admin)
            after = release_second(admin, before)
            check_notes(visitor.call("patches/one", number=2)["patch"]["notes"], before, after)
        finally:
            server.terminate()
            server.wait()


main()
