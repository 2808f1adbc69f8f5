#!/usr/bin/env python3
"""Runs the built program on 5,000 features and 50 services, one with a page of 15 MB.

Another of the services has 500 replicas, whose list is edited while the dimmer runs.
"""
import contextlib
import json
import os
import random
import subprocess
import threading
import time
from http.server import BaseHTTPRequestHandler, ThreadingHTTPServer
from pathlib import Path

program, port = os.environ["PROGRAM"], int(os.environ["PORT"])
services = [f"s{n}" for n in range(50)]
began = time.monotonic()
asked = set()
filler = b'other_seconds_bucket{route="/some/route",le="0.1"} 12345\n' * 260_000


class Metrics(BaseHTTPRequestHandler):
    def do_GET(self):
        asked.add(self.path)
        total = int((time.monotonic() - began) * 1000)
        fast = total // 2 if self.path == "/s0" else total
        page = f'time_bucket{{le="1"}} {fast}\ntime_bucket{{le="+Inf"}} {total}\n'.encode()
        page = filler * {"/s0": 1, "/huge": 2}.get(self.path, 0) + page
        self.send_response(200)
        self.send_header("Content-Length", str(len(page)))
        with contextlib.suppress(ConnectionError):  # It hangs up on the huge page, and as it stops.
            self.end_headers()
            self.wfile.write(page)

    def log_message(self, *_):
        pass


class Server(ThreadingHTTPServer):
    request_queue_size = 1024


threading.Thread(target=Server(("127.0.0.1", port), Metrics).serve_forever, daemon=True).start()

# Every feature leans on s0 and one other service. The first thousand form one chain of needs, each
# on the row below it, and the rest need one of those or nothing.
rng = random.Random(1)
needs, loads = {}, {}
rows = ["feature,kind,value,needs," + ",".join(f"load:{name}" for name in services)]
for n in range(5000):
    name = f"f{n}"
    needs[name] = f"f{n + 1}" if n < 999 else f"f{rng.randrange(1000)}" if n > 3000 else ""
    loads[name] = rng.randint(1, 1000)
    cells = [str(loads[name])] + [""] * 49
    cells[rng.randint(1, 49)] = "1"
    rows.append(f"{name},optional,{rng.randint(1, 1000)},{needs[name]},{','.join(cells)}")

Path("features.csv").write_text("\n".join(rows) + "\n")


def write_settings(replicas):
    address = f"http://127.0.0.1:{port}"
    places = {name: {"url": f"{address}/{name}"} for name in services}
    places["s1"] = {"replicas": [{"name": f"r{n}", "url": f"{address}/r{n}"} for n in replicas]}
    Path("edited").write_text(json.dumps({
        "services": [
            {"name": name, **place, "metric": "time", "slow_seconds": 1}
            for name, place in places.items()
        ],
        "window_seconds": 4,
        "settle_seconds": 0,
    }))
    Path("edited").rename("dimmer.json")


def command(*arguments):
    return subprocess.run([program, *arguments], check=True, capture_output=True, text=True).stdout


def read_switches():
    switches = json.loads(Path("state/switches.json").read_text())["switches"]
    assert all(switches[need] for name, need in needs.items() if need and switches[name])
    return switches


write_settings(range(500))
assert len(command("check").splitlines()) == 1 + 49 + 500
command("pin", "f2000", "on")
with subprocess.Popen([program, "run"], stderr=subprocess.DEVNULL) as dimmer:
    try:
        while all(read_switches().values()):
            assert time.monotonic() - began < 90, "nothing was switched off"
            time.sleep(0.2)

        write_settings(range(250, 750))
        while not all(f"/r{n}" in asked for n in range(750)):
            assert time.monotonic() - began < 120, "the new replicas weren't asked"
            time.sleep(0.2)
    finally:
        dimmer.terminate()

assert dimmer.returncode == 0
shed = sum(loads[name] for name, is_on in read_switches().items() if not is_on)
assert shed * 5 >= sum(loads.values())

command("pin", "f999", "off")
assert not read_switches()["f0"] and read_switches()["f2000"]
assert len(command("status").splitlines()) == 5000

# Every feature's pin has run out at once, apart from one in the middle of the chain.
saved = json.loads(Path("state/switches.json").read_text())
timed = [name for name in needs if name != "f500"]
saved["switches"] = {name: True for name in needs}
saved["pinned"], saved["untried"] = list(needs), timed
saved["deadlines"] = {name: "2020-01-01T00:00:00.000Z" for name in timed}
Path("state/switches.json").write_text(json.dumps(saved))
began_again = time.monotonic()
with subprocess.Popen([program, "run"], stderr=subprocess.DEVNULL) as dimmer:
    try:
        while all(read_switches().values()):
            assert time.monotonic() - began_again < 60, "no pin ran out"
            time.sleep(0.2)
    finally:
        dimmer.terminate()

assert dimmer.returncode == 0
left_on = {name for name, is_on in read_switches().items() if is_on}
assert left_on == {f"f{n}" for n in range(500, 1000)}

# A page over 16 MiB says nothing of the load, so it mustn't be taken for a service's silence.
Path("dimmer.json").write_text(Path("dimmer.json").read_text().replace('/s0"', '/huge"'))
checked = subprocess.run([program, "check"], capture_output=True, text=True)
assert checked.returncode == 1 and "s0: its counts can't be read" in checked.stdout, checked.stdout
