#!/usr/bin/env -S python3 -B
"""Runs the built program on the sample, whose acts arrive in a different order each time."""
import textwrap

from harness import PROJECT, SAMPLE, files_in, run_program, serve_sample, summary

HARBOR_ACT = """\
Harbor Act
As of 2022-01-01. Licensed to Quill & Tern LLP.

1. This Act applies to every harbor in Orrow.

2. A ship pays twelve crowns for each night at a berth.

2A. A ship that shelters from a storm pays nothing.

3. The harbor master keeps a register of ships.
"""

WITHHELD = """\
Laws withheld
As of 2022-01-01. Licensed to Quill & Tern LLP.

mills-act: because of mills-2018
roads-act: because of tolls-2019

Acts at fault
  mills-2018 s. 1 can't be applied to mills-act: section 1 doesn't have the words "one sack in twelve"
  tolls-2019 is missing from the repository
"""


def deliver_sample(jobs):
    out = f"delivery-{jobs}"
    run = run_program(SAMPLE / "license.json", out, repository, "-j", str(jobs))
    assert (run.returncode, run.stdout, run.stderr) == (1, summary(3, withheld=2), ""), run
    return files_in(out)


repository = serve_sample(max_delay=0.1)
files = deliver_sample(jobs=1)
laws = ["beekeeping-act", "harbor-act", "lighthouse-act"]
texts = [f"{folder}/{law}.txt" for folder in ["histories", "laws"] for law in laws]
assert sorted(files) == ["contents.txt", *texts, "withheld.txt"], sorted(files)
assert files["laws/harbor-act.txt"] == HARBOR_ACT, files
assert files["withheld.txt"] == WITHHELD, files
for jobs in [2, 8, 1000]:
    assert deliver_sample(jobs) == files, f"the delivery is different with {jobs} jobs"

readme = (PROJECT / "README.md").read_text(encoding="utf-8")
for name in ["laws/harbor-act.txt", "histories/harbor-act.txt", "withheld.txt"]:
    assert textwrap.indent(files[name], "    ") in readme, f"README.md doesn't show {name} as it is"
