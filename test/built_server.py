"""Starts the built server for the scripts beside this file, and calls it as the page does."""
import contextlib, json, os, subprocess, tempfile, time, urllib.request, uuid


class Client:
    def __init__(self, port):
        self.url = f"http://127.0.0.1:{port}"
        self.opener = urllib.request.build_opener(
            urllib.request.ProxyHandler({}), urllib.request.HTTPCookieProcessor())

    def call(self, name, **arguments):
        headers = {"Content-Type": "application/json", "Origin": self.url,
                   "Idempotency-Key": str(uuid.uuid4())}
        request = urllib.request.Request(
            f"{self.url}/_calls/{name}", json.dumps(arguments).encode(), headers)
        reply = self.opener.open(request, timeout=60).read()
        if len(reply) > 10_000_000:
            print(f"{name} sent {len(reply) / 1e6:.0f} MB")
        return json.loads(reply or "null")

    def wait_until_up(self):
        for _ in range(300):
            try:
                return self.opener.open(f"{self.url}/healthz", timeout=5)
            except OSError:
                time.sleep(0.1)
        raise SystemExit("the server didn't start")

    def add(self, draft_id, name, stats, reason=""):
        plan = {"entry": {"name": name, "stats": stats}, "reason": reason}
        self.call("edits/add", draft_id=draft_id, plan=plan)

    def change(self, draft_id, shown, plan):
        typed = {"was": shown, "now": shown | {"plan": plan}}
        return self.call("edits/change", draft_id=draft_id, id=shown["id"], typed=typed)

    def preview(self, draft_id):
        self.call("releases/take_preview", draft_id=draft_id)
        return self.call("releases/my_preview", draft_id=draft_id)

    def release(self, draft_id):
        self.call("releases/release", seen=self.preview(draft_id)["stamp"])


@contextlib.contextmanager
def admin_and_visitor(port_offset=0):
    port = int(os.environ["PORT"]) + port_offset
    with tempfile.TemporaryDirectory() as folder:
        settings = {"PORT": str(port), "DATA": f"{folder}/data",
                    "ADMIN_EMAIL": "admin@example.com", "ADMIN_PASSWORD": "a-long-password"}
        server = subprocess.Popen([os.environ["PROGRAM"]], env=os.environ | settings)
        try:
            admin, visitor = Client(port), Client(port)
            admin.wait_until_up()
            admin.call("account/sign_in", email="admin@example.com", password="a-long-password")
            yield admin, visitor
        finally:
            server.terminate()
            server.wait()
