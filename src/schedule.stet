// Decides which acts can be fetched or consolidated next. It uses no ports, so a test can finish
// its jobs in any order.
//
// An act is ready once all its prerequisites are consolidated. One that's behind a missing act, a
// conflict or a cycle never gets ready, and the work ends when no job is left.
import time { Date }
import ./acts { Act, ActId, Source }
import ./consolidation { Conflict, Consolidated }
import ./findings { Findings }

pub type Schedule {
  // Its maps are in order of arrival, so it's only given out sorted.
  known: Findings,
  // The fetches and the consolidations that are queued or under way.
  fetching: Set<ActId> = Set(),
  running: Set<ActId> = Set(),
  // Those that are still queued.
  to_fetch: Deque<ActId> = Deque(),
  to_consolidate: Deque<ActId> = Deque(),
  // For each act that isn't ready, the amendments that it lacks.
  lacking: Map<ActId, Set<ActId>> = Map(),
  // For each amendment, the acts that lack it.
  waiting_for: Map<ActId, Set<ActId>> = Map(),
}

// A consolidation, with all that it needs to run on another thread.
pub data Job { act: Frozen<Act>, amendments: List<Frozen<Consolidated>>, day: Date }
pub type Outcome = consolidated(Frozen<Consolidated>) | conflict(Conflict)

pub fn Job.run(self) -> Outcome {
  done = consolidation.consolidate(@act, @amendments, @day) catch conflict {
    return :conflict(conflict)
  }

  :consolidated(Frozen.of(done))
}

pub fn Schedule.new(laws: [ActId], day: Date) -> Schedule {
  fetching = Set.of(laws)
  var to_fetch = Deque<ActId>()
  for law in fetching { to_fetch.push_back(law) }
  Schedule { known: Findings { day }, fetching, to_fetch }
}

pub fn Schedule.is_done(self) -> Bool { @fetching.is_empty() and @running.is_empty() }
pub fn Schedule.findings(self) -> Findings { @known.in_order_of_id() }
pub fn Schedule.next_fetch(edit self) -> ActId? { @to_fetch.pop_front() }

pub fn Schedule.next_job(edit self) -> Job? {
  id = try @to_consolidate.pop_front()
  act = @known.act(id) else panic("an act that's ready has been found")
  amendments = act.prerequisites(@known.day).map(amendment => @known.consolidated[amendment])
  Job { act, amendments, day: @known.day }
}

pub fn Schedule.finish_fetch(edit self, id: ActId, source: Source) {
  require @fetching.has(id)
  require source is not :found(act) or act.id == id

  @fetching.swap_remove(id)
  @known.sources[id] = source
  if source is not :found(_) { return }

  lacking =
    Set.of(@known.prerequisites(id).filter(amendment => not @known.consolidated.has(amendment)))
  for amendment in lacking {
    @waiting_for.get_or_insert(amendment, Set()).add(id)
    if not @known.sources.has(amendment) and @fetching.add(amendment) {
      @to_fetch.push_back(amendment)
    }
  }

  if lacking.is_empty() {
    @running.add(id)
    @to_consolidate.push_back(id)
  } else {
    @lacking[id] = lacking
  }
}

pub fn Schedule.finish_job(edit self, id: ActId, outcome: Outcome) {
  require @running.has(id)

  @running.swap_remove(id)
  match outcome {
    :conflict(conflict) => @known.conflicts[id] = conflict
    :consolidated(done) => {
      @known.consolidated[id] = done
      for waiter in @waiting_for.swap_remove(id) else Set() {
        edit lacking = @lacking.get(waiter) else panic("an act that waits lacks something")
        lacking.swap_remove(id)
        if lacking.is_empty() {
          @lacking.swap_remove(waiter)
          @running.add(waiter)
          @to_consolidate.push_back(waiter)
        }
      }
    }
  }
}
