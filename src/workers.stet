// Carries out a schedule with two pools of tasks. One fetches, and the other consolidates on helper
// threads, so a law that's ready never queues behind a slow fetch.
import cores
import tasks
import time { Date }
import ./acts { ActId, Source }
import ./findings { Findings }
import ./ledger { Job, Report }
import ./schedule { Schedule }

pub type FetcherCount = Int where 1 <= it <= 1000

// Fetches and consolidates the laws, and all that they depend on. The first failure of `fetch`
// cancels the rest of the work.
pub fn gather<E>(
  laws: [ActId],
  day: Date,
  fetchers: FetcherCount,
  fetch: concurrent fn(ActId) -> Source fails E,
) -> Findings {
  with Board = SharedSchedule { plan: Schedule.new(laws, day) } {
    _ = tasks.all(
      () => tasks.each_index(fetchers, _ => {
        while wait_for(() => Board.next_fetch()) is some(id) { Board.finish_fetch(id, fetch(id)) }
      }),
      () => tasks.each_index(cores.count(), _ => {
        while wait_for(() => Board.next_job()) is some(job) {
          report = cores.compute(() => job.run()) else fail NoAnswer {}
          Board.finish_job(report)
        }
      }),
    )
    Board.findings()
  }
}

// Waits for a piece of work, or returns none once there will never be another.
fn wait_for<T: Owned>(next: nonblocking fn() -> T?) -> T? {
  var work: T? = none
  is_settled = changed.wait_until(() => {
    work = next()
    work is not none or Board.is_done()
  })

  if not is_settled { fail NoAnswer {} }

  work
}

// ## The schedule that the tasks share

shared port Board = SharedSchedule {
  next_fetch,
  next_job,
  finish_fetch,
  finish_job,
  is_done,
  findings,
}

type SharedSchedule { plan: Schedule }

const changed = tasks.Notify.new()

fn SharedSchedule.next_fetch(edit self) -> ActId? { @plan.next_fetch() }
fn SharedSchedule.next_job(edit self) -> Job? { @plan.next_job() }
fn SharedSchedule.is_done(self) -> Bool { @plan.is_done() }
fn SharedSchedule.findings(self) -> Findings { @plan.findings() }

fn SharedSchedule.finish_fetch(edit self, id: ActId, source: Source) {
  @plan.finish_fetch(id, source)
  changed.wake_all()
}

fn SharedSchedule.finish_job(edit self, report: Report) {
  @plan.finish_job(report)
  changed.wake_all()
}
