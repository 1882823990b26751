#!/usr/bin/env python3
"""Starts, builds and tests the app as a newcomer would: each once, on a new clone of what's
committed, with an empty build cache. It needs ports 8080 and 8081, and takes a few minutes."""
import contextlib, json, os, pathlib, re, signal, subprocess, tempfile, time, urllib.request, uuid

PROJECT = pathlib.Path(__file__).resolve().parent.parent
SECONDS_TO_START = 300


@contextlib.contextmanager
def new_machine():
    with tempfile.TemporaryDirectory() as folder:
        clone = pathlib.Path(folder, "clone")
        subprocess.run(["git", "clone", "--quiet", PROJECT, clone], check=True)
        yield clone, os.environ | {"STET_CACHE": f"{folder}/cache"}


class Visitor:
    def __init__(self, url):
        self.url = url
        self.opener = urllib.request.build_opener(
            urllib.request.ProxyHandler({}), urllib.request.HTTPCookieProcessor())

    def call(self, name, **arguments):
        headers = {"Content-Type": "application/json", "Origin": self.url,
                   "Idempotency-Key": str(uuid.uuid4())}
        request = urllib.request.Request(
            f"{self.url}/_calls/{name}", json.dumps(arguments).encode(), headers)
        return json.loads(self.opener.open(request, timeout=60).read() or "null")

    def is_served(self, path):
        try:
            return self.opener.open(self.url + path, timeout=60).status == 200
        except OSError:
            return False

    def release(self, draft_id):
        self.call("releases/take_preview", draft_id=draft_id)
        preview = self.call("releases/my_preview", draft_id=draft_id)
        self.call("releases/release", seen=preview["stamp"])


# README.md's example. src/main.tests presses its buttons.
def release_a_weaker_sword(admin):
    admin.release(admin.call("sample/start"))
    draft_id = admin.call("drafts/start", title="Dull blades")
    [sword] = [shown for shown in admin.call("drafts/one", id=draft_id)["entries"]
               if shown["plan"]["entry"]["name"] == "Sword"]
    weaker = {"entry": {"name": "Sword", "stats": {"weapon": {"damage": 11}}}}
    admin.call("edits/change", draft_id=draft_id, id=sword["id"],
               typed={"was": sword, "now": sword | {"plan": weaker}})
    admin.release(draft_id)

    [note] = Visitor(admin.url).call("patches/one", number=2)["patch"]["notes"]
    hits = [(it["opponent_name"], it["before"]["hits"], it["after"]["hits"])
            for it in note["matchups"]]
    assert hits == [("Dire Wolf", 2, 3), ("Stone Golem", 12, 16), ("Troll", 3, 4),
                    ("Ember Drake", 18, 20)], hits


def start(clone, settings):
    instructions = (clone / "README.md").read_text().split("## Starting it")[1]
    command = re.search(r"^    (.+)", instructions, re.MULTILINE)[1]
    admin = dict(re.findall(r"(\w+)=(\S+)", command))
    visitor = Visitor(re.search(r"Open (http\S+)", instructions)[1])
    assert not visitor.is_served("/"), f"something else is already at {visitor.url}"

    server = subprocess.Popen(command, shell=True, cwd=clone, env=settings, start_new_session=True)
    try:
        deadline = time.monotonic() + SECONDS_TO_START
        while not (visitor.is_served("/") and visitor.is_served("/healthz")):
            assert server.poll() is None and time.monotonic() < deadline, "the app wasn't served"
            time.sleep(1)

        assert visitor.call("patches/latest") is None
        visitor.call("account/sign_in", email=admin["ADMIN_EMAIL"], password=admin["ADMIN_PASSWORD"])
        assert visitor.call("account/me")["role"] == "admin"
        release_a_weaker_sword(visitor)
    finally:
        with contextlib.suppress(ProcessLookupError):
            os.killpg(server.pid, signal.SIGTERM)
        server.wait()


def build(clone, settings):
    subprocess.run(["stet", "build"], cwd=clone, env=settings, check=True)
    assert os.access(clone / "tmp/main", os.X_OK), "no program was written"


def test(clone, settings):
    subprocess.run(["stet", "test"], cwd=clone, env=settings, check=True)


for step in [start, build, test]:
    with new_machine() as (clone, settings):
        step(clone, settings)
    print(f"{step.__name__} worked at the first try", flush=True)
