#!/usr/bin/env python3
"""Runs the built program on a repository whose reply claims to be larger than any memory."""
import http.server
import os
import subprocess
import threading
from pathlib import Path


class Handler(http.server.BaseHTTPRequestHandler):
    def do_GET(self):
        self.wfile.write(b"HTTP/1.1 200 OK\r\nContent-Length: 900000000000000\r\n\r\n{")


server = http.server.HTTPServer(("127.0.0.1", int(os.environ["PORT"])), Handler)
threading.Thread(target=server.serve_forever, daemon=True).start()

Path("license.json").write_text('{"customer": "Ann", "as_of": "2022-01-01", "laws": ["bees"]}')
command = [os.environ["PROGRAM"], "license.json", "--repository", os.environ["URL"], "-o", "out"]
run = subprocess.run(command, capture_output=True, text=True, timeout=60)
assert run.returncode == 3 and run.stderr.startswith("statutes: can't fetch bees: "), run
assert not Path("out").exists()
