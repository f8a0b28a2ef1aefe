import sim
import ./acts { Act }
import ./findings { Findings }
import ./helpers { amend, date, findings_for, new_act, new_law, source_in, words }
import ./invented

fn gather_slowly(
  library: [Act],
  laws: [ActId],
  fetchers: FetcherCount,
  delay: concurrent fn(Str) -> Duration,
  day: Date = date("2022-01-01"),
) -> Findings {
  gather(laws, day, fetchers, id => {
    if tasks.sleep(delay(id)) is not :woke { fail NoAnswer {} }
    source_in(library, id)
  })
}

test "independent laws are fetched together, up to the limit" {
  sim.set_max_delay(0ms)
  library = List.filled_by(12, i => new_law("law-{i}"))
  (fetchers, seconds) = each((1, 12), (4, 3), (5, 3), (12, 1))

  start = Clock.monotonic()
  findings = gather_slowly(library, library.map(law => law.id), fetchers, _ => 1s)
  expect (Clock.monotonic() - start).seconds() == seconds and findings.consolidated.size == 12
}

test "a chain of amendments is followed while a slow law is still being fetched" {
  sim.set_max_delay(0ms)
  library = [
    new_law("bees"),
    new_law("harbor", ["fees"]),
    new_act("fees", "2020-01-01", [amend("harbor", "1", words("10", "20"))], ["correction"]),
    new_act("correction", "2021-01-01", [amend("fees", "1", words("20", "12"))]),
  ]

  start = Clock.monotonic()
  findings =
    gather_slowly(library, ["bees", "harbor"], 2, id => if id == "bees" { 10s } else { 3s })
  expect (Clock.monotonic() - start).seconds() == 10
  expect findings.consolidated["harbor"].sections.current["1"].content == :text("Pay 12.")
}

test "many tasks find just what one would" (seed: u32, delays: [u8; 8]) {
  case = invented.case(seed)
  (laws, day) = (case.license.laws.keys(), case.license.as_of)
  together = gather_slowly(case.library, laws, 3, id => 1ms * Int(delays[id[0] % 8]), day)
  expect together == findings_for(case.library, laws, day)
  expect together.sources.keys().is_sorted()
}

test "no order of the tasks loses work or hangs" {
  library = invented.case(1).library
  laws = library.map(act => act.id)
  together = simulate(only: [], () => gather_slowly(library, laws, 3, _ => 1ms))
  expect together == findings_for(library, laws, date("2022-01-01"))
}

type Unplugged {}

test "a failed fetch ends the run without waiting for the others" {
  start = Clock.monotonic()
  expect gather(["bees", "harbor"], date("2022-01-01"), 4, id => {
    if id == "harbor" { fail Unplugged {} }
    _ = tasks.sleep(1h)
    :missing
  }) fails Unplugged {}

  expect Clock.monotonic() - start < 1m
}
