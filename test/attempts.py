#!/usr/bin/env python3
"""Counts the attempts that the built program makes, where that depends on real connections."""
import collections
import http.client
import json
import os
import socketserver
import subprocess
import sys
import threading
import time
from concurrent.futures import ThreadPoolExecutor
from pathlib import Path

sys.dont_write_bytecode = True
sys.path.insert(0, str(Path(__file__).resolve().parent.parent / "sample"))
import serve

LAWS = [f"law-{i}" for i in range(2000)]


def start(handler):
    server = serve.Server(("127.0.0.1", 0), handler)
    threading.Thread(target=server.serve_forever, daemon=True).start()
    return f"127.0.0.1:{server.server_port}"


def repository(failure):
    """Keeps connections open, unless `failure(law, attempt)` gives bytes to hang up after."""
    asked_at = collections.defaultdict(list)

    class Handler(socketserver.StreamRequestHandler):
        def handle(self):
            while line := self.rfile.readline():
                law = Path(line.split()[1].decode()).stem
                http.client.parse_headers(self.rfile)
                asked_at[law].append(time.monotonic())
                if (reply := failure(law, len(asked_at[law]))) is not None:
                    return self.wfile.write(reply)
                sections = {"1": {"text": "Pay 10."}}
                act = json.dumps({"id": law, "title": law, "effective": "2010-01-01", "sections": sections})
                self.wfile.write(f"HTTP/1.1 200 OK\r\nContent-Length: {len(act)}\r\n\r\n{act}".encode())

    return f"http://{start(Handler)}", asked_at


def deliver(name, laws, *options):
    Path(f"{name}.json").write_text(json.dumps({"customer": "Ann", "as_of": "2022-01-01", "laws": laws}))
    command = [os.environ["PROGRAM"], f"{name}.json", "-o", name, *options]
    return subprocess.run(command, capture_output=True, text=True, timeout=200)


def check_long_run_of_failures():
    unavailable = b"HTTP/1.1 503 Down\r\nContent-Length: 0\r\nConnection: close\r\n\r\n"
    failing = set(LAWS[::3])
    url, asked_at = repository(lambda law, attempt: unavailable if law in failing and attempt == 1 else None)
    run = deliver("long", LAWS, "--repository", url)
    assert (run.returncode, run.stdout) == (0, "As of 2022-01-01: 2000 delivered, 0 withheld.\n"), run
    assert sum(map(len, asked_at.values())) == 2667


def check_reused_connection():
    url, asked_at = repository(lambda law, _: b"" if law == "law-1" else None)
    run = deliver("reused", LAWS[:2], "--repository", url, "--jobs", "1")
    assert run.returncode == 3 and len(asked_at["law-1"]) == 4, (run, asked_at)


def check_wait_after_broken_reply():
    broken = b"HTTP/1.1 503 Down\r\nRetry-After: 3\r\nContent-Length: 99\r\n\r\n<"
    url, asked_at = repository(lambda _, attempt: broken if attempt == 1 else None)
    run = deliver("broken", LAWS[:1], "--repository", url)
    first, second = asked_at["law-0"]
    assert run.returncode == 0 and second - first >= 3, (run, asked_at)


def check_stalled_handshakes():
    connections = []

    class Silent(socketserver.StreamRequestHandler):
        def handle(self):
            connections.append(self.client_address)
            self.rfile.read()

    mirror, _ = repository(lambda *_: None)
    options = ["--repository", f"https://{start(Silent)}", "--mirror", mirror]
    run = deliver("stalled", LAWS[:40], *options, "--jobs", "40", "--timeout", "3s")
    assert run.returncode == 0 and len(connections) == 4 * 40, (len(connections), run)


checks = [
    check_long_run_of_failures,
    check_reused_connection,
    check_wait_after_broken_reply,
    check_stalled_handshakes,
]
with ThreadPoolExecutor() as pool:
    results = [pool.submit(check) for check in checks]
failures = [(check.__name__, result.exception()) for check, result in zip(checks, results) if result.exception()]
assert not failures, failures
