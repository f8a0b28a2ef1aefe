#!/usr/bin/env python3
"""Runs the built program on licenses for many laws that amend each other."""
import http.client
import json
import os
import resource
import socketserver
import subprocess
import sys
import threading
from pathlib import Path

sys.dont_write_bytecode = True
sys.path.insert(0, str(Path(__file__).resolve().parent.parent / "sample"))
import serve

served = {}


class Repository(socketserver.StreamRequestHandler):
    def handle(self):
        while line := self.rfile.readline():
            http.client.parse_headers(self.rfile)
            body = served.get(Path(line.split()[1].decode()).stem, "")
            status = "200 OK" if body else "404 Not Found"
            self.wfile.write(f"HTTP/1.1 {status}\r\nContent-Length: {len(body)}\r\n\r\n{body}".encode())


def publish_book(size, missing=(), with_lost_amendments=False):
    """Each act replaces section 1 of the ten acts before it."""
    served.clear()
    for k in set(range(size)) - set(missing):
        targets = ids(range(max(k - 10, 0), k))
        change = {"replace": {"text": f"By {k}."}}
        contents = [{"text": "Text."}] + [{"amend": {"act": act, "section": "1", "change": change}} for act in targets]
        served[f"act-{k}"] = json.dumps({
            "id": f"act-{k}",
            "title": f"Act {k}",
            "effective": "2010-01-01",
            "amends": targets,
            "amended_by": ids(range(k + 1, min(k + 11, size))) + [f"lost-{k}"] * with_lost_amendments,
            "sections": {str(number): content for number, content in enumerate(contents, 1)},
        })


def ids(numbers):
    return [f"act-{k}" for k in numbers]


def deliver(name, laws, withheld):
    """Returns the processor time that the program's own code took."""
    Path("license.json").write_text(json.dumps({"customer": "Ann", "as_of": "2022-01-01", "laws": laws}))
    command = [os.environ["PROGRAM"], "license.json", "--repository", os.environ["URL"], "-o", name]
    before = resource.getrusage(resource.RUSAGE_CHILDREN).ru_utime
    run = subprocess.run(command, capture_output=True, text=True, timeout=600)
    seconds = resource.getrusage(resource.RUSAGE_CHILDREN).ru_utime - before
    print(f"{name}: {seconds:.1f} s", flush=True)
    assert run.stdout == f"As of 2022-01-01: {len(laws) - withheld} delivered, {withheld} withheld.\n", run
    return seconds


server = serve.Server(("127.0.0.1", int(os.environ["PORT"])), Repository)
threading.Thread(target=server.serve_forever, daemon=True).start()

# Four times the acts take about four times as long, whichever are licensed and whichever are at fault.
# For a book of n acts, each shape gives the licensed ones and what's wrong with it.
SHAPES = {
    "all": lambda n: (range(n), {}),
    "first-half": lambda n: (range(n // 2), {}),
    "all-with-three-faults": lambda n: (range(n), {"missing": [n - 1, n - 2, n // 2]}),
    "every-other-with-two-faults": lambda n: (range(0, n, 2), {"missing": [n - 1, n - 2]}),
    "one-with-all-at-fault": lambda n: ([0], {"with_lost_amendments": True}),
    "all-missing": lambda n: (range(n), {"missing": range(n)}),
}
too_slow = []
for name, shape in SHAPES.items():
    seconds = []
    for size in [1500, 6000]:
        licensed, damage = shape(size)
        publish_book(size, **damage)
        seconds.append(deliver(f"{name}-{size}", ids(licensed), withheld=len(licensed) if damage else 0))

    # Time that grew with the square would be 16 times as long. The second allows for noise.
    if seconds[1] > 8 * seconds[0] + 1:
        too_slow.append(name)
assert not too_slow, too_slow

book = ids(range(20_000))
publish_book(len(book))
assert deliver("whole", book, withheld=0) < 30
assert "\n1. By 10.\n" in Path("whole/laws/act-0.txt").read_text()

del served["act-19999"]
assert deliver("last-missing", book, withheld=len(book)) < 30
assert Path("last-missing/withheld.txt").read_text().count(": because of act-19999\n") == len(book)
