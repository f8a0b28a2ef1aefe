#!/usr/bin/env -S python3 -B
"""Runs the built program on licenses for many laws that amend each other."""
import resource
from pathlib import Path

from harness import Server, amend, deliver, summary

server = Server()


def publish_book(size, missing=(), with_lost_amendments=False):
    """Each act replaces section 1 of the ten acts before it."""
    server.acts.clear()
    for k in set(range(size)) - set(missing):
        change = {"replace": {"text": f"By {k}."}}
        contents = [{"text": "Text."}] + [amend(act, 1, change) for act in ids(range(max(k - 10, 0), k))]
        amended_by = ids(range(k + 1, min(k + 11, size))) + [f"lost-{k}"] * with_lost_amendments
        server.publish(f"act-{k}", contents, amended_by)


def ids(numbers):
    return [f"act-{k}" for k in numbers]


def time_delivery(name, laws, withheld):
    """Returns the processor time that the program's own code took."""
    before = resource.getrusage(resource.RUSAGE_CHILDREN).ru_utime
    run = deliver(name, laws, server.url, timeout=600)
    seconds = resource.getrusage(resource.RUSAGE_CHILDREN).ru_utime - before
    print(f"{name}: {seconds:.1f} s", flush=True)
    assert run.stdout == summary(len(laws) - withheld, withheld), run
    return seconds


# Four times the acts take about four times as long, whichever are licensed and whichever are at fault.
# For a book of n acts, each shape gives the licensed ones and what's wrong with it.
SHAPES = {
    "all": lambda n: (range(n), {}),
    "first-half": lambda n: (range(n // 2), {}),
    "all-with-three-faults": lambda n: (range(n), {"missing": [n - 1, n - 2, n // 2]}),
    "every-other-with-two-faults": lambda n: (range(0, n, 2), {"missing": [n - 1, n - 2]}),
    "one-with-all-at-fault": lambda n: ([0], {"with_lost_amendments": True}),
    "all-missing": lambda n: (range(n), {"missing": range(n)}),
}
too_slow = []
for name, shape in SHAPES.items():
    seconds = []
    for size in [1500, 6000]:
        licensed, damage = shape(size)
        publish_book(size, **damage)
        seconds.append(time_delivery(f"{name}-{size}", ids(licensed), withheld=len(licensed) if damage else 0))

    # Time that grew with the square would be 16 times as long. The second allows for noise.
    if seconds[1] > 8 * seconds[0] + 1:
        too_slow.append(name)
assert not too_slow, too_slow

book = ids(range(20_000))
publish_book(len(book))
assert time_delivery("whole", book, withheld=0) < 30
assert "\n1. By 10.\n" in Path("whole/laws/act-0.txt").read_text()

del server.acts["act-19999"]
assert time_delivery("last-missing", book, withheld=len(book)) < 30
assert Path("last-missing/withheld.txt").read_text().count(": because of act-19999\n") == len(book)
