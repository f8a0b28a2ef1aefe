#!/usr/bin/env python3
"""Runs the built program with a mirror, on a repository that fails in ways that need real sockets."""
import http.server
import json
import os
import resource
import socket
import socketserver
import subprocess
import sys
import threading
import time
from concurrent.futures import ThreadPoolExecutor
from pathlib import Path

sys.dont_write_bytecode = True
sys.path.insert(0, str(Path(__file__).resolve().parent.parent / "sample"))
import serve

OK = b"HTTP/1.1 200 OK\r\n"
CHUNKED = OK + b"Transfer-Encoding: chunked\r\n\r\n"

# What the repository sends for each law, before it hangs up.
DOWN = {
    "no-reply": b"",
    "cut-headers": OK + b"Content-Le",
    "cut-body": OK + b"Content-Length: 99\r\n\r\n{",
    "cut-chunk": CHUNKED + b"99\r\n{",
    "stalled-body": OK + b"Content-Length: 99\r\n\r\n{",
    "cut-503": b"HTTP/1.1 503 Down\r\nContent-Length: 99\r\n\r\n<",
}
NOT_DOWN = {
    "cut-403": b"HTTP/1.1 403 Forbidden\r\nContent-Length: 99\r\n\r\n<",
    "cut-404": b"HTTP/1.1 404 Not Found\r\nContent-Length: 99\r\n\r\n<",
    "redirect": b"HTTP/1.1 302 Found\r\nLocation: /sign-in\r\nContent-Length: 0\r\n\r\n",
    "no-length": OK + b"\r\nSign in",
    "bad-chunk": CHUNKED + b"Sign in\r\n",
    "huge": OK + b"Content-Length: 900000000000000\r\n\r\n{",
}
# What a server sends when it's asked for a TLS handshake, before it hangs up.
REFUSALS = {
    "access-denied": b"\x15\x03\x03\x00\x02\x02\x31",
    "no-cipher": b"\x15\x03\x03\x00\x02\x02\x28",
    "unrecognized-name": b"\x15\x03\x03\x00\x02\x02\x70",
    "hang-up": b"",
}
MANY = [f"law-{i}" for i in range(2000)]


class Repository(http.server.BaseHTTPRequestHandler):
    def do_GET(self):
        law = Path(self.path).stem
        self.wfile.write({**DOWN, **NOT_DOWN}.get(law, b""))
        if law == "stalled-body":
            time.sleep(3)


def start(handler):
    server = serve.Server(("127.0.0.1", 0), handler)
    threading.Thread(target=server.serve_forever, daemon=True).start()
    return server.server_port


def answering(reply, delay=0):
    class Handler(socketserver.BaseRequestHandler):
        def handle(self):
            self.request.recv(65536)
            time.sleep(delay)
            self.request.sendall(reply)

    return Handler


def deliver(name, laws, *options, **how):
    Path(f"{name}.json").write_text(json.dumps({"customer": "Ann", "as_of": "2022-01-01", "laws": laws}))
    command = [os.environ["PROGRAM"], f"{name}.json", "-o", name, *options]
    return subprocess.run(command, capture_output=True, text=True, timeout=120, **how)


def files_in(name):
    return {path.relative_to(name): path.read_bytes() for path in Path(name).rglob("*.txt")}


def check_down(name, laws, repository, *options):
    run = deliver(name, laws, "--repository", repository, *MIRROR, *options)
    usual = deliver(f"{name}-usual", laws, "--repository", os.environ["URL"])
    assert (run.returncode, run.stdout) == (0, usual.stdout), run
    lines = [f"statutes: {law} came from the mirror" for law in laws]
    assert sorted(run.stderr.splitlines()) == sorted(lines), run
    assert files_in(name) == files_in(f"{name}-usual"), name


def check_not_down(law, repository):
    run = deliver(law, [law], "--repository", repository, *MIRROR)
    assert run.returncode == 3 and "mirror" not in run.stderr and not Path(law).exists(), run

    # The runtime adds a warning of its own about a failed handshake.
    lines = [line for line in run.stderr.splitlines() if "Tls.connect was rejected" not in line]
    assert len(lines) == 1 and lines[0].startswith(f"statutes: can't fetch {law}: "), run


def check_out_of_files():
    slow = f"http://localhost:{start(answering(b'', delay=30))}"
    options = ["--repository", slow, *MIRROR, "--jobs", "300"]
    run = deliver("few-files", MANY[:300], *options,
                  preexec_fn=lambda: resource.setrlimit(resource.RLIMIT_NOFILE, (256, 256)))
    assert run.returncode == 3 and "mirror" not in run.stderr, run


Path("acts").mkdir()
for law in [*DOWN, *NOT_DOWN, *REFUSALS, "harbor", *MANY]:
    act = {"id": law, "title": law, "effective": "2010-01-01", "sections": {"1": {"text": "Pay 10."}}}
    Path(f"acts/{law}.json").write_text(json.dumps(act))

serve.start(".", int(os.environ["PORT"]), max_delay=0)
MIRROR = ["--mirror", os.environ["URL"]]
failing = f"http://127.0.0.1:{start(Repository)}"

check_down("down", list(DOWN), failing, "--timeout", "2s")
for law in NOT_DOWN:
    check_not_down(law, failing)
check_down("many", MANY, failing, "--jobs", "400")

check_not_down("harbor", os.environ["URL"].replace("http:", "https:"))
refusing = [f"HTTPS://127.0.0.1:{start(answering(refusal))}" for refusal in REFUSALS.values()]
with ThreadPoolExecutor() as pool:
    list(pool.map(check_not_down, REFUSALS, refusing))
with socket.socket() as not_listening:
    not_listening.bind(("127.0.0.1", 0))
    check_down("absent", MANY[:3], f"https://127.0.0.1:{not_listening.getsockname()[1]}")
check_out_of_files()
