#!/usr/bin/env python3
"""Starts, builds and tests the app as a newcomer would: each once, on a new clone of what's
committed, with an empty build cache. It needs ports 8080 and 8081, and takes a few minutes."""
import contextlib, json, os, pathlib, re, signal, subprocess, tempfile, time, urllib.request, uuid

PROJECT = pathlib.Path(__file__).resolve().parent.parent
SECONDS_TO_START = 300


@contextlib.contextmanager
def new_machine():
    with tempfile.TemporaryDirectory() as folder:
        clone = pathlib.Path(folder, "clone")
        subprocess.run(["git", "clone", "--quiet", PROJECT, clone], check=True)
        yield clone, os.environ | {"STET_CACHE": f"{folder}/cache"}


class Visitor:
    def __init__(self, url):
        self.url = url
        self.opener = urllib.request.build_opener(
            urllib.request.ProxyHandler({}), urllib.request.HTTPCookieProcessor())

    def call(self, name, **arguments):
        headers = {"Content-Type": "application/json", "Origin": self.url,
                   "Idempotency-Key": str(uuid.uuid4())}
        request = urllib.request.Request(
            f"{self.url}/_calls/{name}", json.dumps(arguments).encode(), headers)
        return json.loads(self.opener.open(request, timeout=60).read() or "null")

    def is_served(self, path):
        try:
            return self.opener.open(self.url + path, timeout=60).status == 200
        except OSError:
            return False


def start(clone, settings):
    instructions = (clone / "README.md").read_text().split("## Starting it")[1]
    command = re.search(r"^    (.+)", instructions, re.MULTILINE)[1]
    admin = dict(re.findall(r"(\w+)=(\S+)", command))
    visitor = Visitor(re.search(r"Open (http\S+)", instructions)[1])
    assert not visitor.is_served("/"), f"something else is already at {visitor.url}"

    server = subprocess.Popen(command, shell=True, cwd=clone, env=settings, start_new_session=True)
    try:
        deadline = time.monotonic() + SECONDS_TO_START
        while not (visitor.is_served("/") and visitor.is_served("/healthz")):
            assert server.poll() is None and time.monotonic() < deadline, "the app wasn't served"
            time.sleep(1)

        assert visitor.call("patches/latest") is None
        visitor.call("account/sign_in", email=admin["ADMIN_EMAIL"], password=admin["ADMIN_PASSWORD"])
        assert visitor.call("account/me")["role"] == "admin"
    finally:
        with contextlib.suppress(ProcessLookupError):
            os.killpg(server.pid, signal.SIGTERM)
        server.wait()


def build(clone, settings):
    subprocess.run(["stet", "build"], cwd=clone, env=settings, check=True)
    assert os.access(clone / "tmp/main", os.X_OK), "no program was written"


def test(clone, settings):
    subprocess.run(["stet", "test"], cwd=clone, env=settings, check=True)


for step in [start, build, test]:
    with new_machine() as (clone, settings):
        step(clone, settings)
    print(f"{step.__name__} worked at the first try", flush=True)
