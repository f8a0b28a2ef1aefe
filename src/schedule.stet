// Decides which acts can be fetched or consolidated next. It uses no ports, so a test can finish
// its jobs in any order.
//
// An act is ready once all its prerequisites are consolidated. One that's behind a missing act, a
// conflict or a cycle never gets ready, and the work ends when no job is left.
import time { Date }
import ./acts { Act, ActId, Source }
import ./consolidation { Conflict, Consolidated }
import ./findings { Findings }
import ./waits { Waits }

pub type Schedule {
  pub readonly laws: ProofOnly<List<ActId>>,
  // Its maps are in order of arrival, so it's only given out sorted.
  known: Findings,
  // The fetches and the consolidations that are queued or under way.
  fetching: Set<ActId> = Set(),
  running: Set<ActId> = Set(),
  // Those that are still queued.
  to_fetch: Deque<ActId> = Deque(),
  to_consolidate: Deque<ActId> = Deque(),
  waits: Waits = Waits(),
}
  // An act waits for its own amendments, and for nothing else.
  claim every id: ActId {
    @running.has(id) == (@known.is_ready(id) and not @known.is_finished(id))
  }
  claim every id: ActId { @known.is_ready(id) or not @known.is_finished(id) }
  claim every id: ActId {
    every amendment: ActId { @waits.has(id, amendment) == @known.lacks(id, amendment) }
  }
  // Every act that's needed is fetched, once.
  claim every law in @laws { @known.sources.has(law) or @fetching.has(law) }
  claim every id: ActId {
    every amendment: ActId {
      not @known.needs(id, amendment) or @known.sources.has(amendment) or @fetching.has(amendment)
    }
  }
  claim every id in @fetching { not @known.sources.has(id) }

// A consolidation, with all that it needs to run on another thread.
pub data Job { act: Frozen<Act>, amendments: List<Frozen<Consolidated>>, day: Date }
pub type Outcome = consolidated(Frozen<Consolidated>) | conflict(Conflict)

pub fn Job.run(self) -> Outcome {
  done = consolidation.consolidate(@act, @amendments, @day) catch conflict {
    return :conflict(conflict)
  }

  :consolidated(Frozen.of(done))
}

pub fn Schedule.new(laws: [ActId], day: Date) -> Schedule {
  fetching = Set.of(laws)
  var to_fetch = Deque<ActId>()
  for law in fetching { to_fetch.push_back(law) }
  Schedule { laws: proof_only(laws), known: Findings { day }, fetching, to_fetch }
}

pub fn Schedule.is_done(self) -> Bool {
  claim if result { @known.is_complete(@laws) }

  @fetching.is_empty() and @running.is_empty()
}

pub fn Schedule.findings(self) -> Findings { @known.in_order_of_id() }
pub fn Schedule.next_fetch(edit self) -> ActId? { @to_fetch.pop_front() }

pub fn Schedule.next_job(edit self) -> Job? {
  id = try @to_consolidate.pop_front()
  act = @known.act(id) else panic("an act that's ready has been found")
  amendments = act.prerequisites(@known.day).map(amendment => @known.consolidated[amendment])
  Job { act, amendments, day: @known.day }
}

pub fn Schedule.finish_fetch(edit self, id: ActId, source: Source) {
  require @fetching.has(id)
  require source is not :found(act) or act.id == id

  @fetching.swap_remove(id)
  @known.sources[id] = source
  if source is not :found(_) { return }

  lacking = @known.prerequisites(id).filter(amendment => not @known.consolidated.has(amendment))
  spec before = self
  for at, amendment in lacking {
    invariant every a: ActId {
      every b: ActId {
        @waits.has(a, b) == (before.waits.has(a, b) or (a == id and lacking[..at].has(b)))
      }
    }

    invariant every a: ActId {
      @fetching.has(a)
        == (before.fetching.has(a) or (lacking[..at].has(a) and not @known.sources.has(a)))
    }

    @waits.add(id, amendment)
    if not @known.sources.has(amendment) and @fetching.add(amendment) {
      @to_fetch.push_back(amendment)
    }
  }

  if lacking.is_empty() {
    @running.add(id)
    @to_consolidate.push_back(id)
  }
}

pub fn Schedule.finish_job(edit self, id: ActId, outcome: Outcome) {
  require @running.has(id)

  @running.swap_remove(id)
  match outcome {
    :conflict(conflict) => @known.conflicts[id] = conflict
    :consolidated(done) => {
      @known.consolidated[id] = done
      ready = @waits.end(id)
      @running.extend(ready)
      for waiter in ready { @to_consolidate.push_back(waiter) }
    }
  }
}
