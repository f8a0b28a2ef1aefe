#!/usr/bin/env python3
"""Runs the built program on the sample, whose acts arrive in a different order each time."""
import os
import subprocess
import sys
from pathlib import Path

SAMPLE = Path(__file__).resolve().parent.parent / "sample"
sys.dont_write_bytecode = True
sys.path.insert(0, str(SAMPLE))
import serve

HARBOR_ACT = """\
Harbor Act
As of 2022-01-01. Licensed to Quill & Tern LLP.

1. This Act applies to every harbor in Orrow.

2. A ship pays twelve crowns for each night at a berth.

2A. A ship that shelters from a storm pays nothing.

3. The harbor master keeps a register of ships.
"""

WITHHELD = """\
Laws withheld
As of 2022-01-01. Licensed to Quill & Tern LLP.

mills-act: because of mills-2018
roads-act: because of tolls-2019

Acts at fault
  mills-2018 s. 1 can't be applied to mills-act: section 1 doesn't have the words "one sack in twelve"
  tolls-2019 is missing from the repository
"""


def deliver(jobs):
    out = Path(f"delivery-{jobs}")
    command = [os.environ["PROGRAM"], SAMPLE / "license.json", "--repository", os.environ["URL"]]
    run = subprocess.run([*command, "-o", out, "-j", str(jobs)], capture_output=True, text=True)
    summary = "As of 2022-01-01: 3 delivered, 2 withheld.\n"
    assert (run.returncode, run.stdout, run.stderr) == (1, summary, ""), run
    return {str(path.relative_to(out)): path.read_text() for path in out.rglob("*") if path.is_file()}


serve.start(SAMPLE / "repository", int(os.environ["PORT"]), max_delay=0.1)
files = deliver(jobs=1)
laws = ["beekeeping-act", "harbor-act", "lighthouse-act"]
texts = [f"{folder}/{law}.txt" for folder in ["histories", "laws"] for law in laws]
assert sorted(files) == ["contents.txt", *texts, "withheld.txt"], sorted(files)
assert files["laws/harbor-act.txt"] == HARBOR_ACT, files
assert files["withheld.txt"] == WITHHELD, files
for jobs in [2, 8, 1000]:
    assert deliver(jobs) == files, f"the delivery is different with {jobs} jobs"
