// Decides which acts can be fetched or consolidated next. It uses no ports, so a test can finish
// its jobs in any order.
//
// An act is ready once all its prerequisites are consolidated. One that's behind a missing act, a
// conflict or a cycle never gets ready, and the work ends when no job is left.
import time { Date }
import ./acts { ActId, Source }
import ./findings { Findings }
import ./ledger { Job, Ledger, Report }
import ./waits { Waits }

pub type Schedule {
  // It's in order of arrival, so its findings are only given out sorted.
  ledger: Ledger,
  fetching: Backlog = Backlog {},
  running: Backlog = Backlog {},
  waits: Waits = Waits(),
}
  // An act waits for its own amendments, and for nothing else.
  claim every id: ActId {
    @running.has(id) == (@ledger.findings.is_ready(id) and not @ledger.findings.is_finished(id))
  }
  claim every id: ActId {
    @ledger.findings.is_ready(id) or not @ledger.findings.is_finished(id)
  }
  claim every id: ActId {
    every amendment: ActId {
      @waits.has(id, amendment) == @ledger.findings.lacks(id, amendment)
    }
  }
  // Every act that's needed is fetched, once.
  claim every law in @ledger.laws { @ledger.findings.sources.has(law) or @fetching.has(law) }
  claim every id: ActId {
    every amendment: ActId {
      not @ledger.findings.needs(id, amendment)
        or @ledger.findings.sources.has(amendment)
        or @fetching.has(amendment)
    }
  }
  claim every id in @fetching.open { @ledger.wants(id) and not @ledger.findings.sources.has(id) }
  claim every method {
    @ledger.laws == old @ledger.laws and @ledger.findings.day == old @ledger.findings.day
  }
  // An answer is never changed or lost.
  claim every method {
    every id, source in old @ledger.findings.sources {
      identical(@ledger.findings.sources.get(id), some(source))
    }
  }
  // A job stays right while it's under way, whatever else arrives.
  claim every method { @ledger.extends(old @ledger) }
  claim every method except [finish_job] {
    if (old self).is_faithful() { @is_faithful() }
  }

pub fn Schedule.new(laws: [ActId], day: Date) -> Schedule {
  claim result.is_faithful(), result.ledger.laws == laws, result.ledger.findings.day == day

  var fetching = Backlog {}
  fetching.add(laws)
  Schedule { ledger: Ledger(laws, day), fetching }
}

pub fn Schedule.is_done(self) -> Bool {
  claim if result { @ledger.findings.is_complete(@ledger.laws) }

  @fetching.open.is_empty() and @running.open.is_empty()
}

pub fn Schedule.findings(self) -> Findings {
  claim result.agrees_with(@ledger.findings)
  claim if @is_done() { result.is_complete(@ledger.laws) }

  // What's filed under an id is the consolidation of the act that was fetched for it.
  claim if @is_faithful() {
    every id, done in result.consolidated {
      result.sources.get(id) is some(:found(act)) and identical(act, done.act)
    }
  }

  proof ledger.consolidations_are_their_own(@ledger)
  @ledger.findings.in_order_of_id()
}

pub fn Schedule.next_fetch(edit self) -> ActId? { @fetching.queued.pop_front() }

pub fn Schedule.next_job(edit self) -> Job? {
  claim if result is some(job) { @calls_for(job) }

  @ledger.job_for(try @running.queued.pop_front())
}

pub fn Schedule.finish_fetch(edit self, id: ActId, source: Source) {
  claim identical(@ledger.findings.sources.get(id), some(source))

  @fetching.finish(id)
  @ledger.add_source(id, source)
  if source is not :found(_) { return }

  (lacking, unfetched) = @ledger.outstanding(id)
  @waits.add(id, lacking)
  @fetching.add(unfetched)
  if lacking.is_empty() { @running.add([id]) }
}

pub fn Schedule.finish_job(edit self, report: Report) {
  claim if (old self).is_faithful() and (old self).calls_for(report.job) { @is_faithful() }

  id = report.job.act.id
  @running.finish(id)
  @ledger.add_report(report)
  if report.outcome is :consolidated(_) { @running.add(@waits.end(id)) }
}

// Whether every report so far was of one of this schedule's own jobs.
pub spec fn Schedule.is_faithful(self) -> Bool { @ledger.is_faithful() }

pub spec fn Schedule.calls_for(self, job: Job) -> Bool { @ledger.calls_for(job) }

// Whether both are done, with the same laws, the same day and the same answers from the repository.
pub spec fn are_alike_and_done(a: Schedule, b: Schedule) -> Bool {
  a.is_done() and b.is_done() and ledger.are_alike(a.ledger, b.ledger)
}

pub proof fn findings_ignore_arrival(a: Schedule, b: Schedule) {
  require are_alike_and_done(a, b), a.is_faithful(), b.is_faithful()

  claim identical(a.findings(), b.findings())

  ledger.runs_agree(a.ledger, b.ledger)
  findings.sorting_hides_arrival(a.ledger.findings, b.ledger.findings)
}

// ## Work of one kind

// The work that's open is either queued or under way.
type Backlog { open: Set<ActId> = Set(), queued: Deque<ActId> = Deque() }

spec fn Backlog.has(self, id: ActId) -> Bool { @open.has(id) }

fn Backlog.add(edit self, ids: [ActId]) {
  claim every id: ActId { @has(id) == ((old self).has(id) or ids.has(id)) }
  claim every id in ids { (old self).has(id) or @queued.items().has(id) }

  for id in ids {
    if @open.add(id) { @queued.push_back(id) }
  }
}

fn Backlog.finish(edit self, id: ActId) {
  require @open.has(id)

  @open.swap_remove(id)
}
