"""A pretend shop for trying the dimmer: python3 shop.py [PORT]

It serves each service's counts for ten minutes. While there's a file named rush beside it, the
catalog can carry a load of only 80, and is slow if the features that are on cause more.
"""
import csv
import json
import sys
import threading
from http.server import BaseHTTPRequestHandler, ThreadingHTTPServer
from pathlib import Path

folder = Path(__file__).parent
counts = {"catalog": [0, 0], "stock": [0, 0]}


def load_on(service):
    try:
        switches = json.loads((folder / "state/switches.json").read_text())["switches"]
    except FileNotFoundError:
        switches = {}
    rows = csv.DictReader((folder / "features.csv").read_text().splitlines())
    return sum(int(row[f"load:{service}"] or 0) for row in rows if switches.get(row["feature"], True))


class Metrics(BaseHTTPRequestHandler):
    def do_GET(self):
        service = self.path.strip("/")
        capacity = 80 if service == "catalog" and (folder / "rush").exists() else 100
        counts[service][0] += 60 if load_on(service) > capacity else 99
        counts[service][1] += 100
        fast, total = counts[service]
        page = f'request_seconds_bucket{{le="0.25"}} {fast}\nrequest_seconds_bucket{{le="+Inf"}} {total}\n'
        self.send_response(200)
        self.send_header("Content-Length", str(len(page)))
        self.end_headers()
        self.wfile.write(page.encode())

    def log_message(self, *_):
        pass


port = int(sys.argv[1]) if len(sys.argv) > 1 else 9400
server = ThreadingHTTPServer(("127.0.0.1", port), Metrics)
closing_time = threading.Timer(600, server.shutdown)
closing_time.daemon = True
closing_time.start()
server.serve_forever()
