#!/usr/bin/env python3
"""Has the built program read a page over TLS that only ends when its connection closes."""
import json
import os
import ssl
import subprocess
import threading
from http.server import BaseHTTPRequestHandler, HTTPServer
from pathlib import Path

program, port = os.environ["PROGRAM"], int(os.environ["PORT"])
page = b'time_bucket{le="1"} 99\ntime_bucket{le="+Inf"} 100\n'


class Metrics(BaseHTTPRequestHandler):
    def do_GET(self):
        self.send_response(200)
        self.end_headers()
        self.wfile.write(page[:-2] if self.path == "/cut" else page)

    def log_message(self, *_):
        pass


def make_certificate(name, options):
    command = f"openssl req -x509 -newkey rsa:2048 -nodes -keyout {name}.key -out {name}.pem"
    subprocess.run(f"{command} -subj /CN={name} {options}".split(), check=True, capture_output=True)


make_certificate("ca", "")
make_certificate(
    "service",
    "-CA ca.pem -CAkey ca.key -addext subjectAltName=IP:127.0.0.1 -addext basicConstraints=CA:FALSE",
)
tls = ssl.SSLContext(ssl.PROTOCOL_TLS_SERVER)
tls.load_cert_chain("service.pem", "service.key")
server = HTTPServer(("127.0.0.1", port), Metrics)
server.socket = tls.wrap_socket(server.socket, server_side=True)
threading.Thread(target=server.serve_forever, daemon=True).start()

Path("features.csv").write_text("feature,kind,value,needs\n")
Path("dimmer.json").write_text(json.dumps({
    "services": [
        {"name": name, "url": f"https://127.0.0.1:{port}/{name}", "metric": "time", "slow_seconds": 1}
        for name in ["whole", "cut"]
    ],
}))

trusting = {**os.environ, "SSL_CERT_FILE": str(Path("ca.pem").resolve())}
checked = subprocess.run([program, "check"], env=trusting, capture_output=True, text=True)
assert checked.stdout.splitlines()[1:] == [
    "whole: 1 of 100 responses have been slow",
    "cut: its counts can't be read: its page isn't metrics, or was cut short",
], checked
