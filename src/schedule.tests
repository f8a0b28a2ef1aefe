import ./acts { Act }
import ./helpers { amend, date, new_act, new_law, source_in, words }

fn library() -> List<Act> {
  [
    new_law("harbor", ["fees"]),
    new_law("mills", ["fees"]),
    new_law("bees"),
    new_act(
      "fees",
      "2020-01-01",
      [amend("harbor", "1", words("10", "20")), amend("mills", "1", :repeal)],
      ["correction"],
    ),
    new_act("correction", "2021-01-01", [amend("fees", "1", words("20", "12"))]),
  ]
}

// Does all the work that it can without the slow act, and returns the ids that were asked for.
fn Schedule.work(edit self, slow: Str = "") -> List<ActId> {
  var asked = List<ActId>()
  loop {
    if @next_job() is some(job) {
      @finish_job(job.run())
      continue
    }

    id = @next_fetch() else return asked
    if id != slow { @finish_fetch(id, source_in(library(), id)) }
    asked.push(id)
  }
}

test "a law waits for its amended amendment, and an independent law doesn't" {
  var schedule = Schedule.new(["harbor", "bees"], date("2022-01-01"))
  _ = schedule.work(slow: "correction")
  expect schedule.ledger.findings.consolidated.keys() == ["bees"] and not schedule.is_done()

  schedule.finish_fetch("correction", source_in(library(), "correction"))
  _ = schedule.work()
  expect schedule.ledger.findings.consolidated.keys() == ["bees", "correction", "fees", "harbor"]
  expect schedule.ledger.findings.consolidated["harbor"].sections.current["1"].content
    == :text("Pay 12.")
  expect schedule.is_done()
}

test "an amendment that two laws share is fetched once" {
  var schedule = Schedule.new(["harbor", "mills"], date("2022-01-01"))
  expect schedule.work() == ["harbor", "mills", "fees", "correction"]
}

test "what alters an amendment that isn't in force isn't fetched" {
  var schedule = Schedule.new(["harbor"], date("2019-12-31"))
  expect schedule.work() == ["harbor", "fees"]
  expect schedule.ledger.findings.consolidated.has("harbor")
}

test "the work ends even though a law can never be ready" {
  var schedule = Schedule.new(["harbor"], date("2022-01-01"))
  _ = schedule.work(slow: "correction")

  circular = new_act("correction", "2021-01-01", [], ["fees"])
  schedule.finish_fetch("correction", each(Source.missing, Source.found(Frozen.of(circular))))
  expect schedule.is_done() and schedule.ledger.findings.consolidated.is_empty()
}

test "the findings don't show what arrived first" {
  var schedule = Schedule.new(["mills", "harbor", "bees"], date("2022-01-01"))
  _ = schedule.work()
  ids: List<ActId> = ["bees", "correction", "fees", "harbor", "mills"]
  expect schedule.findings().sources.keys() == ids
    and schedule.findings().consolidated.keys() == ids
}
