#!/usr/bin/env -S python3 -B
"""Runs the built program on repositories that are large in each way: test/large.py [SIZE]"""
import functools
import sys
import time
from pathlib import Path

from harness import Server, amend, deliver

SIZE = int(sys.argv[1]) if len(sys.argv) > 1 else 2000

server = Server()
publish = functools.partial(server.publish, effective="2020-01-01")


def replace(act_id, find, put, section=1):
    return amend(act_id, section, {"replace_words": {"find": str(find), "put": str(put)}})


def check(name, laws, last_line):
    start = time.monotonic()
    run = deliver(name, laws, server.url, timeout=300)
    assert run.returncode == 0, run
    print(f"{name}: {time.monotonic() - start:.1f} s", flush=True)
    for law in laws:
        assert Path(f"{name}/laws/{law}.txt").read_text().splitlines()[-1] == last_line, law


fee = {"text": "Pay 0."}

laws = [f"law-{i}" for i in range(SIZE)]
for law in laws:
    publish(law, [fee], ["omnibus"])
publish("omnibus", [replace(law, 0, 1) for law in laws])
check("many-laws", laws, "1. Pay 1.")

rises = [f"rise-{i}" for i in range(SIZE)]
publish("busy", [fee], reversed(rises))
for i, rise in enumerate(rises):
    publish(rise, [replace("busy", i, i + 1)])
check("many-amendments", ["busy"], f"1. Pay {SIZE}.")

publish("link-0", [fee], ["link-1"])
for i in range(1, SIZE + 1):
    publish(f"link-{i}", [replace(f"link-{i - 1}", i - 1, i)], [f"link-{i + 1}"] if i < SIZE else [])
check("long-chain", ["link-0"], f"1. Pay {SIZE}.")

# Each rise is inserted as section 1 of one amendment, and then repealed.
publish("tariff", [fee], ["spent"])
publish("spent", [replace("tariff", 0, 1)], ["churn"])
changes = ["repeal"]
for i in range(1, 10 * SIZE):
    changes += [{"insert": replace("tariff", i, i + 1)}, "repeal"]
churn = [amend("spent", 1, change) for change in changes]
publish("churn", churn, effective="2021-01-01")
check("many-repeals", ["tariff"], f"1. Pay {10 * SIZE}.")

sections = range(1, 10 * SIZE + 1)
publish("code", [fee for _ in sections], ["revision"])
publish("revision", [replace("code", 0, 1, section) for section in sections])
check("many-sections", ["code"], f"{sections[-1]}. Pay 1.")

# Every instruction waits for an order, which starts the even ones and puts off the rest.
publish("staged", [fee for _ in sections], ["stages"])
stages = [{**replace("staged", 0, 1, section), "effective": "by order"} for section in sections]
publish("stages", stages, ["order"])
changes = {section: {"commence": f"{2021 + section % 2 * 9}-01-01"} for section in sections}
publish("order", [amend("stages", n, changes[n]) for n in sections])
check("many-orders", ["staged"], f"{sections[-1]}. Pay 1.")
assert Path("many-orders/histories/staged.txt").read_text().count("\n  2030-01-01 stages") == 5 * SIZE
