#!/usr/bin/env python3
"""Runs the built program with a mirror, on a repository that fails in ways that need real sockets."""
import http.server
import json
import os
import subprocess
import sys
import threading
import time
from pathlib import Path

sys.dont_write_bytecode = True
sys.path.insert(0, str(Path(__file__).resolve().parent.parent / "sample"))
import serve

OK = b"HTTP/1.1 200 OK\r\n"
CHUNKED = OK + b"Transfer-Encoding: chunked\r\n\r\n"

# What the repository sends for each law, before it hangs up.
DOWN = {
    "no-reply": b"",
    "cut-headers": OK + b"Content-Le",
    "cut-body": OK + b"Content-Length: 99\r\n\r\n{",
    "cut-chunk": CHUNKED + b"99\r\n{",
    "stalled-body": OK + b"Content-Length: 99\r\n\r\n{",
    "cut-503": b"HTTP/1.1 503 Down\r\nContent-Length: 99\r\n\r\n<",
}
NOT_DOWN = {
    "cut-403": b"HTTP/1.1 403 Forbidden\r\nContent-Length: 99\r\n\r\n<",
    "redirect": b"HTTP/1.1 302 Found\r\nLocation: /sign-in\r\nContent-Length: 0\r\n\r\n",
    "no-length": OK + b"\r\nSign in",
    "bad-chunk": CHUNKED + b"Sign in\r\n",
    "huge": OK + b"Content-Length: 900000000000000\r\n\r\n{",
}
MANY = [f"law-{i}" for i in range(2000)]


class Repository(http.server.BaseHTTPRequestHandler):
    def do_GET(self):
        law = Path(self.path).stem
        self.wfile.write({**DOWN, **NOT_DOWN}.get(law, b""))
        if law == "stalled-body":
            time.sleep(3)


def deliver(name, laws, *options):
    Path(f"{name}.json").write_text(json.dumps({"customer": "Ann", "as_of": "2022-01-01", "laws": laws}))
    command = [os.environ["PROGRAM"], f"{name}.json", "-o", name, *options]
    return subprocess.run(command, capture_output=True, text=True, timeout=120)


def files_in(name):
    return {path.relative_to(name): path.read_bytes() for path in Path(name).rglob("*.txt")}


def check_down(name, laws, *options):
    run = deliver(name, laws, *BOTH, *options)
    usual = deliver(f"{name}-usual", laws, "--repository", os.environ["URL"])
    assert (run.returncode, run.stdout) == (0, usual.stdout), run
    lines = [f"statutes: {law} came from the mirror" for law in laws]
    assert sorted(run.stderr.splitlines()) == sorted(lines), run
    assert files_in(name) == files_in(f"{name}-usual"), name


def check_not_down(law):
    run = deliver(law, [law], *BOTH)
    assert run.returncode == 3 and run.stderr.startswith(f"statutes: can't fetch {law}: "), run
    assert "mirror" not in run.stderr and not Path(law).exists(), run


Path("acts").mkdir()
for law in [*DOWN, *NOT_DOWN, *MANY]:
    act = {"id": law, "title": law, "effective": "2010-01-01", "sections": {"1": {"text": "Pay 10."}}}
    Path(f"acts/{law}.json").write_text(json.dumps(act))

serve.start(".", int(os.environ["PORT"]), max_delay=0)
repository = serve.Server(("127.0.0.1", 0), Repository)
threading.Thread(target=repository.serve_forever, daemon=True).start()
BOTH = ["--repository", f"http://127.0.0.1:{repository.server_port}", "--mirror", os.environ["URL"]]

check_down("down", list(DOWN), "--timeout", "2s")
for law in NOT_DOWN:
    check_not_down(law)
check_down("many", MANY, "--jobs", "400")
