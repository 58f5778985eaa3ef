"""What the scripts share: two copies of the built server on one database, and calls to them."""
import datetime
import json
import os
import subprocess
import time
import urllib.error
import urllib.request

TOKEN = "a token for this script alone"
PORTS = [int(os.environ["PORT"]), int(os.environ["PORT"]) + 1]
TODAY = datetime.datetime.now(datetime.timezone.utc).date()
LAST_YEAR = TODAY.year - 1
DAY = f"{LAST_YEAR}-09-12"


def call(method, path, body=None, copy=0, token=TOKEN):
    request = urllib.request.Request(
        f"http://127.0.0.1:{PORTS[copy]}{path}",
        data=None if body is None else json.dumps(body, separators=(",", ":")).encode(),
        headers={"authorization": f"Bearer {token}", "content-type": "application/json"},
        method=method,
    )
    try:
        with urllib.request.urlopen(request, timeout=60) as reply:
            return json.loads(reply.read() or "null")
    except urllib.error.HTTPError as refusal:
        raise AssertionError(f"{method} {path}: {refusal.code} {refusal.read()}") from None


def wait_for(copy):
    for _ in range(600):
        try:
            return call("GET", "/kits", copy=copy)
        except OSError:
            time.sleep(0.1)
    raise AssertionError("the server didn't start")


def stock_kit(kit, first, count):
    string = call("POST", "/strings", {"size": "1", "first": first, "count": count, "received_on": DAY})
    call("POST", "/checkouts", {"string_id": string["id"], "kit_id": kit, "out_on": DAY})


def fit(kit, band, copy=0):
    entry = {"kind": "fitted", "day": DAY, "kit_id": kit, "band": band, "species": "S0"}
    return call("POST", "/entries", entry, copy)


def run(checks):
    servers = []
    try:
        for copy, port in enumerate(PORTS):
            settings = {**os.environ, "PORT": str(port), "ADMIN_TOKEN": TOKEN}
            servers.append(subprocess.Popen([os.environ["PROGRAM"]], env=settings))
            wait_for(copy)
        for n in range(110):
            call("PUT", f"/species/S{n}", {"name": f"Species {n}", "sizes": ["1"]})
        for check in checks:
            started = time.monotonic()
            check()
            print(f"{check.__name__}: {time.monotonic() - started:.1f} s")
    finally:
        for server in servers:
            server.terminate()
            server.wait()
