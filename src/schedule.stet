// Decides which acts can be fetched or consolidated next. It uses no ports, so a test can finish
// its jobs in any order.
//
// An act is ready once all its prerequisites are consolidated. One that's behind a missing act, a
// conflict or a cycle never gets ready, and the work ends when no job is left.
import time { Date }
import ./acts { Act, ActId, Source }
import ./consolidation { Conflict, Consolidated }

// All that a run has learned. The maps are in order of arrival, so sort whatever is shown of them.
pub data Findings {
  day: Date,
  sources: Map<ActId, Source> = Map(),
  consolidated: Map<ActId, Frozen<Consolidated>> = Map(),
  conflicts: Map<ActId, Conflict> = Map(),
}

pub fn Findings.act(self, id: Str) -> Frozen<Act>? {
  if @sources.get(id) is some(:found(act)) { act } else { none }
}

pub fn Findings.prerequisites(self, id: Str) -> List<ActId> {
  if @act(id) is some(act) { act.prerequisites(@day) } else { [] }
}

pub type Schedule {
  pub readonly findings: Findings,
  wanted: Set<ActId> = Set(),
  to_fetch: Deque<ActId> = Deque(),
  to_consolidate: Deque<Job> = Deque(),
  // The jobs that still lack some of their amendments, by the id of their act.
  blocked: Map<ActId, BlockedJob> = Map(),
  // For each amendment, the acts whose jobs lack it.
  waiting_for: Map<ActId, List<ActId>> = Map(),
  // The fetches and consolidations that are queued or under way.
  unfinished: Size = 0,
}

// A consolidation, with all that it needs to run on another thread.
pub data Job { act: Frozen<Act>, amendments: List<Frozen<Consolidated>> = [], day: Date }
pub type Outcome = consolidated(Frozen<Consolidated>) | conflict(Conflict)
data BlockedJob { job: Job, lacking: Size }

pub fn Job.run(self) -> Outcome {
  done = consolidation.consolidate(@act, @amendments, @day) catch conflict {
    return :conflict(conflict)
  }

  :consolidated(Frozen.of(done))
}

pub fn Schedule.new(laws: [ActId], day: Date) -> Schedule {
  var schedule = Schedule { findings: Findings { day } }
  for law in laws { schedule.want(law) }
  schedule
}

pub fn Schedule.next_fetch(edit self) -> ActId? { @to_fetch.pop_front() }
pub fn Schedule.next_job(edit self) -> Job? { @to_consolidate.pop_front() }
pub fn Schedule.is_done(self) -> Bool { @unfinished == 0 }

pub fn Schedule.finish_fetch(edit self, id: ActId, source: Source) {
  @unfinished -= 1
  @findings.sources[id] = source
  :found(act) = source else return

  var job = Job { act, day: @findings.day }, lacking = 0
  for amendment in act.prerequisites(@findings.day) {
    if @findings.consolidated.get(amendment) is some(done) {
      job.amendments.push(done)
    } else {
      @want(amendment)
      @waiting_for.get_or_insert(amendment, []).push(id)
      lacking += 1
    }
  }

  @place(job, lacking)
}

pub fn Schedule.finish_job(edit self, id: ActId, outcome: Outcome) {
  @unfinished -= 1
  match outcome {
    :conflict(conflict) => @findings.conflicts[id] = conflict
    :consolidated(done) => {
      @findings.consolidated[id] = done
      for waiter in @waiting_for.swap_remove(id) else [] {
        var blocked = @blocked.swap_remove(waiter) else panic("an act that waits has a blocked job")
        blocked.job.amendments.push(done)
        @place(take blocked.job, blocked.lacking - 1)
      }
    }
  }
}

fn Schedule.want(edit self, id: ActId) {
  if not @wanted.add(id) { return }
  @to_fetch.push_back(id)
  @unfinished += 1
}

fn Schedule.place(edit self, take job: Job, lacking: Size) {
  if lacking > 0 {
    id = job.act.id
    @blocked[id] = BlockedJob { job, lacking }
  } else {
    @to_consolidate.push_back(job)
    @unfinished += 1
  }
}
