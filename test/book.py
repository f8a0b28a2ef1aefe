#!/usr/bin/env python3
"""Runs the built program on licenses for many laws that amend each other."""
import http.client
import json
import os
import resource
import socketserver
import subprocess
import sys
import threading
from pathlib import Path

sys.dont_write_bytecode = True
sys.path.insert(0, str(Path(__file__).resolve().parent.parent / "sample"))
import serve

served = {}


class Repository(socketserver.StreamRequestHandler):
    def handle(self):
        while line := self.rfile.readline():
            http.client.parse_headers(self.rfile)
            body = served.get(Path(line.split()[1].decode()).stem, "")
            status = "200 OK" if body else "404 Not Found"
            self.wfile.write(f"HTTP/1.1 {status}\r\nContent-Length: {len(body)}\r\n\r\n{body}".encode())


def publish_book(size, missing=()):
    """Each act replaces section 1 of the ten acts before it."""
    served.clear()
    for k in set(range(size)) - set(missing):
        targets = ids(range(max(k - 10, 0), k))
        change = {"replace": {"text": f"By {k}."}}
        contents = [{"text": "Text."}] + [{"amend": {"act": act, "section": "1", "change": change}} for act in targets]
        served[f"act-{k}"] = json.dumps({
            "id": f"act-{k}",
            "title": f"Act {k}",
            "effective": "2010-01-01",
            "amends": targets,
            "amended_by": ids(range(k + 1, min(k + 11, size))),
            "sections": {str(number): content for number, content in enumerate(contents, 1)},
        })


def ids(numbers):
    return [f"act-{k}" for k in numbers]


def deliver(name, laws, withheld):
    """Returns the processor time that the program's own code took."""
    Path("license.json").write_text(json.dumps({"customer": "Ann", "as_of": "2022-01-01", "laws": laws}))
    command = [os.environ["PROGRAM"], "license.json", "--repository", os.environ["URL"], "-o", name]
    before = resource.getrusage(resource.RUSAGE_CHILDREN).ru_utime
    run = subprocess.run(command, capture_output=True, text=True, timeout=600)
    seconds = resource.getrusage(resource.RUSAGE_CHILDREN).ru_utime - before
    print(f"{name}: {seconds:.1f} s", flush=True)
    assert run.stdout == f"As of 2022-01-01: {len(laws) - withheld} delivered, {withheld} withheld.\n", run
    return seconds


server = serve.Server(("127.0.0.1", int(os.environ["PORT"])), Repository)
threading.Thread(target=server.serve_forever, daemon=True).start()

book = ids(range(20_000))
publish_book(len(book))
assert deliver("whole", book, withheld=0) < 30
assert "\n1. By 10.\n" in Path("whole/laws/act-0.txt").read_text()

del served["act-19999"]
assert deliver("last-missing", book, withheld=len(book)) < 30
assert Path("last-missing/withheld.txt").read_text().count(": because of act-19999\n") == len(book)
