// Records what a run learns, in order of arrival, and makes up the job for each act that's ready.
part proofs/ledger

import time { Date }
import ./acts { Act, ActId, Source }
import ./consolidation { Conflicts, Consolidated }
import ./findings { Findings }

pub type Ledger {
  pub readonly laws: ProofOnly<List<ActId>>,
  pub readonly findings: Findings,
  // The job that each outcome came from.
  reports: ProofOnly<SpecMap<ActId, Report>> = proof_only(SpecMap<ActId, Report>()),
}
  // These let a proof go through a run's findings in the order that they arrived.
  claim is_fetched_in_turn(@findings, @laws), is_finished_in_turn(@findings)
  // Each act and each outcome is kept under the act's own id.
  claim is_filed_by_id(@findings), is_reported(@findings, @reports)

// A consolidation, with all that it needs to run on another thread.
pub type Job { pub readonly act: Frozen<Act>, amendments: List<Frozen<Consolidated>>, day: Date }
  claim consolidation.are_distinct(@amendments)

pub type Outcome = consolidated(Frozen<Consolidated>) | conflicts(Conflicts)

// A job that has been run.
pub type Report { pub readonly job: Job, pub readonly outcome: Outcome }
  claim identical(@outcome, @job.outcome())
  claim @outcome is not :consolidated(done) or identical(done.act, @job.act)

pub fn Job.run(self) -> Report {
  claim identical(result.job, self)

  Report { job: self, outcome: @outcome() }
}

fn Job.outcome(self) -> Outcome {
  // A conflict is never dropped or made up.
  claim if result is :conflicts(conflicts) {
    consolidation.consolidate(@act, @amendments, @day) fails conflicts
  }

  claim if result is :consolidated(done) {
    identical(done.value, consolidation.consolidate(@act, @amendments, @day))
  }

  done = consolidation.consolidate(@act, @amendments, @day) catch conflicts {
    return :conflicts(conflicts)
  }

  :consolidated(Frozen.of(done))
}

pub fn Ledger.new(laws: [ActId], day: Date) -> Ledger {
  claim result.laws == laws, identical(result.findings, Findings { day })
  claim every law in laws { result.wants(law) }
  claim result.is_faithful()

  Ledger { laws: proof_only(laws), findings: Findings { day } }
}

pub fn Ledger.add_source(edit self, id: ActId, source: Source) {
  require source is not :found(act) or act.id == id
  proved require @wants(id), not @findings.sources.has(id)

  spec was = old @findings
  claim @laws == old @laws, identical(@findings, Findings { ..was, sources: @findings.sources })
  claim identical(@findings.sources.get(id), some(source))
  claim every other: ActId {
    other == id or identical(@findings.sources.get(other), was.sources.get(other))
  }

  claim every other: ActId {
    if (old self).wants(other) or @findings.needs(id, other) { @wants(other) }
  }

  claim not @findings.is_finished(id)
  claim @extends(old self), if (old self).is_faithful() { @is_faithful() }
  claim every a: ActId {
    every b: ActId {
      a == id
        or (@findings.needs(a, b) == was.needs(a, b) and @findings.lacks(a, b) == was.lacks(a, b))
    }
  }

  claim every other: ActId {
    other == id or @findings.is_ready(other) == was.is_ready(other)
  }

  @findings.sources[id] = source
}

// Returns the act's amendments that aren't consolidated yet, and those that aren't even fetched.
pub fn Ledger.outstanding(self, id: ActId) -> (List<ActId>, List<ActId>) {
  claim every other: ActId { result.0.has(other) == @findings.lacks(id, other) }
  claim every other: ActId {
    result.1.has(other) == (@findings.needs(id, other) and not @findings.sources.has(other))
  }

  needed = @findings.prerequisites(id)
  (
    needed.filter(other => not @findings.consolidated.has(other)),
    needed.filter(other => not @findings.sources.has(other)),
  )
}

pub fn Ledger.job_for(self, id: ActId) -> Job {
  claim @calls_for(result)

  act = @findings.act(id) else panic("an act that's ready has been found")
  amendments = act.prerequisites(@findings.day).map(amendment => @findings.consolidated[amendment])
  Job { act, amendments, day: @findings.day }
}

pub fn Ledger.add_report(edit self, report: Report) {
  proved require @findings.is_ready(report.job.act.id), not @findings.is_finished(report.job.act.id)

  spec was = old @findings
  spec act = report.job.act.id
  claim @extends(old self)
  claim if (old self).is_faithful() and (old self).calls_for(report.job) { @is_faithful() }
  claim @laws == old @laws, @findings.day == was.day, identical(@findings.sources, was.sources)
  claim every other: ActId {
    @findings.is_finished(other) == (other == act or was.is_finished(other))
  }

  claim every other: ActId { @wants(other) == (old self).wants(other) }
  claim every a: ActId {
    every b: ActId {
      @findings.needs(a, b) == was.needs(a, b)
        and @findings.lacks(a, b)
          == (was.lacks(a, b) and not (b == act and report.outcome is :consolidated(_)))
    }
  }

  id = report.job.act.id
  @reports = proof_only(@reports.with_entry(id, report))
  match report.outcome {
    :conflicts(conflicts) => @findings.conflicts[id] = conflicts
    :consolidated(done) => @findings.consolidated[id] = done
  }
}

// ## Terms for claims

// Whether the job has the act that was fetched, and each of its amendments as consolidated.
pub spec fn Ledger.calls_for(self, job: Job) -> Bool {
  opaque
  needed = job.act.amended_by.keys()
  job.day == @findings.day
    and @findings.sources.get(job.act.id) is some(:found(act))
    and identical(act, job.act)
    and job.amendments.size == (if act.effective <= job.day { needed.size } else { 0 })
    and every at, amendment in job.amendments {
      identical(@findings.consolidated.get(needed[at]), some(amendment))
    }
}

// Whether each outcome came from the job that this ledger calls for, and not from another run's.
pub spec fn Ledger.is_faithful(self) -> Bool {
  opaque
  every id: ActId {
    @reports.get(id) is not some(report) or @calls_for(report.job)
  }
}

// Whether a job that the earlier ledger called for is still called for.
pub spec fn Ledger.extends(self, earlier: Ledger) -> Bool {
  opaque
  every job: Job { not earlier.calls_for(job) or @calls_for(job) }
}

// Whether two runs are for the same laws and day, and got the same answer for any act that both
// have fetched.
pub spec fn are_alike(a: Ledger, b: Ledger) -> Bool {
  a.findings.day == b.findings.day
    and (every law: ActId { a.laws.has(law) == b.laws.has(law) })
    and every id, source in a.findings.sources {
      b.findings.sources.get(id) is not some(other) or identical(source, other)
    }
}

// Whether it's one of the laws, or an act that has been fetched needs it.
pub spec fn Ledger.wants(self, id: ActId) -> Bool {
  opaque
  @laws.has(id) or any other in @findings.sources.keys() { @findings.needs(other, id) }
}

// Whether each source is one of the laws, or is needed by one that came earlier.
spec fn is_fetched_in_turn(findings: Findings, laws: [ActId]) -> Bool {
  opaque
  ids = findings.sources.keys()
  every at, id in ids {
    laws.has(id) or any earlier in 0..at { findings.needs(ids[earlier], id) }
  }
}

// Whether each act that's finished had one outcome, after its amendments were consolidated.
spec fn is_finished_in_turn(findings: Findings) -> Bool {
  opaque
  ids = findings.consolidated.keys()
  (every at, id in ids {
    findings.sources.get(id) is some(:found(_)) and every amendment: ActId {
      not findings.needs(id, amendment) or any earlier in 0..at { ids[earlier] == amendment }
    }
  })
    and every id, _ in findings.conflicts {
      findings.is_ready(id) and not findings.consolidated.has(id)
    }
}

spec fn is_filed_by_id(findings: Findings) -> Bool {
  opaque
  (every id, source in findings.sources { source is not :found(act) or act.id == id })
    and every id, done in findings.consolidated { done.act.id == id }
}

spec fn is_reported(findings: Findings, reports: SpecMap<ActId, Report>) -> Bool {
  opaque
  every id: ActId {
    match reports.get(id) {
      none => not findings.is_finished(id)
      some(report) => report.job.act.id == id and match report.outcome {
        :consolidated(done) =>
          identical(findings.consolidated.get(id), some(done)) and not findings.conflicts.has(id)
        :conflicts(conflicts) => identical(findings.conflicts.get(id), some(conflicts))
          and not findings.consolidated.has(id)
      }
    }
  }
}
