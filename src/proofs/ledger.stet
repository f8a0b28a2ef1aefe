part of ledger

pub proof fn consolidations_are_their_own(ledger: Ledger) {
  claim if ledger.is_faithful() {
    every id, done in ledger.findings.consolidated {
      ledger.findings.sources.get(id) is some(:found(act)) and identical(act, done.act)
    }
  }
}

// Two runs that got the same answers learn the same, whatever order those arrived in.
pub proof fn runs_agree(a: Ledger, b: Ledger) {
  require are_alike(a, b), a.is_faithful(), b.is_faithful()
  require a.findings.is_complete(a.laws), b.findings.is_complete(b.laws)

  claim a.findings.agrees_with(b.findings)

  has_sources_of(b, a, a.findings.sources.size)
  has_sources_of(a, b, b.findings.sources.size)

  has_consolidations_of(b, a, a.findings.consolidated.size)
  has_consolidations_of(a, b, b.findings.consolidated.size)
  prove every id: ActId {
    identical(a.findings.consolidated.get(id), b.findings.consolidated.get(id))
  }

  prove every id: ActId {
    identical(a.findings.conflicts.get(id), b.findings.conflicts.get(id))
  } by {
    if a.findings.is_finished(id) { has_outcome_of(b, a, id) }
  }
}

spec fn have_same_sources(a: Ledger, b: Ledger) -> Bool {
  a.findings.day == b.findings.day and every id: ActId {
    identical(a.findings.sources.get(id), b.findings.sources.get(id))
  }
}

// A complete run has fetched the first sources of any other.
proof fn has_sources_of(complete: Ledger, other: Ledger, count: Int) {
  require are_alike(other, complete), complete.findings.is_complete(complete.laws)
  require 0 <= count <= other.findings.sources.size

  claim every at in 0..count {
    complete.findings.sources.has(other.findings.sources.keys()[at])
  }

  if count > 0 { has_sources_of(complete, other, count - 1) }
}

// A complete run has made the first consolidations of any other.
proof fn has_consolidations_of(complete: Ledger, other: Ledger, count: Int) {
  require have_same_sources(other, complete), complete.findings.is_complete(complete.laws)
  require complete.is_faithful(), other.is_faithful()
  require 0 <= count <= other.findings.consolidated.size

  spec ids = other.findings.consolidated.keys()
  claim every at in 0..count {
    identical(complete.findings.consolidated.get(ids[at]), other.findings.consolidated.get(ids[at]))
  }

  if count > 0 {
    has_consolidations_of(complete, other, count - 1)
    has_outcome_of(complete, other, ids[count - 1])
  }
}

// If two runs agree on an act's amendments, they gave it the same job, with the same outcome.
proof fn has_outcome_of(complete: Ledger, other: Ledger, id: ActId) {
  require have_same_sources(other, complete), complete.findings.is_complete(complete.laws)
  require complete.is_faithful(), other.is_faithful(), other.findings.is_finished(id)
  require every amendment: ActId {
    not other.findings.needs(id, amendment)
      or (other.findings.consolidated.has(amendment)
        and identical(
          complete.findings.consolidated.get(amendment),
          other.findings.consolidated.get(amendment),
        ))
  }

  claim identical(complete.findings.consolidated.get(id), other.findings.consolidated.get(id))
  claim identical(complete.findings.conflicts.get(id), other.findings.conflicts.get(id))

  prove complete.findings.is_ready(id)
  prove complete.findings.is_finished(id)
  prove complete.reports.has(id) and other.reports.has(id)

  if complete.reports.get(id) is some(mine) and other.reports.get(id) is some(theirs) {
    prove complete.calls_for(mine.job) and other.calls_for(theirs.job)
    prove identical(mine.job.act, theirs.job.act)
    prove identical(mine.job.amendments, theirs.job.amendments)
    prove identical(mine.job, theirs.job)
    prove identical(mine.outcome, theirs.outcome)
  }
}
