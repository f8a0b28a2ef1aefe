// What a run has learned about the acts.
import time { Date }
import ./acts { Act, ActId, Source }
import ./consolidation { Conflicts, Consolidated }

pub data Findings {
  day: Date,
  sources: Map<ActId, Source> = Map(),
  consolidated: Map<ActId, Frozen<Consolidated>> = Map(),
  conflicts: Map<ActId, Conflicts> = Map(),
}

pub fn Findings.act(self, id: Str) -> Frozen<Act>? {
  if @sources.get(id) is some(:found(act)) { act } else { none }
}

pub fn Findings.prerequisites(self, id: Str) -> List<ActId> {
  claim every amendment: ActId { result.has(amendment) == @needs(id, amendment) }

  if @act(id) is some(act) { act.prerequisites(@day) } else { [] }
}

// The acts that this one has an instruction for.
pub fn Findings.targets(self, id: ActId) -> List<ActId> {
  claim every target: ActId { result.has(target) == @instructs(id, target) }

  act = @act(id) else return []
  if not act.is_in_force(@day) { return [] }
  if @consolidated.get(id) is some(done) { return done.steps_by_target.keys() }

  var targets = Set<ActId>()
  for provision in act.sections.values() {
    if provision.content is :amend(instruction) { targets.add(instruction.act) }
  }

  targets.keys()
}

// The same findings, with no trace of the order in which they arrived.
pub fn Findings.in_order_of_id(self) -> Findings {
  claim result.agrees_with(self), result.is_sorted()

  Findings {
    day: @day,
    sources: sorted_by_id(@sources),
    consolidated: sorted_by_id(@consolidated),
    conflicts: sorted_by_id(@conflicts),
  }
}

fn sorted_by_id<T: Copy + Owned>(by_id: Map<ActId, T>) -> Map<ActId, T> {
  claim have_same_entries(result, by_id), are_ascending(result)

  Map.of(by_id.keys().sorted(), id => (id, by_id[id]))
}

// Findings have only one order by id.
pub proof fn sorting_hides_arrival(a: Findings, b: Findings) {
  require a.agrees_with(b)

  claim identical(a.in_order_of_id(), b.in_order_of_id())

  (x, y) = (a.in_order_of_id(), b.in_order_of_id())
  one_order(x.sources, y.sources)
  one_order(x.consolidated, y.consolidated)
  one_order(x.conflicts, y.conflicts)
}

proof fn one_order<T: Copy + Owned>(a: Map<ActId, T>, b: Map<ActId, T>) {
  require have_same_entries(a, b), are_ascending(a), are_ascending(b)

  claim identical(a, b)

  maps_go_by_entries()
  same_members_sorted(a.keys(), b.keys(), (x, y) => x < y)
}

// ## Terms for claims

// Whether they're the same, but for the order of their maps.
pub spec fn Findings.agrees_with(self, other: Findings) -> Bool {
  @day == other.day
    and have_same_entries(@sources, other.sources)
    and have_same_entries(@consolidated, other.consolidated)
    and have_same_entries(@conflicts, other.conflicts)
}

spec fn Findings.is_sorted(self) -> Bool {
  are_ascending(@sources) and are_ascending(@consolidated) and are_ascending(@conflicts)
}

spec fn have_same_entries<T: Copy + Owned>(a: Map<ActId, T>, b: Map<ActId, T>) -> Bool {
  every id: ActId { identical(a.get(id), b.get(id)) }
}

spec fn are_ascending<T: Copy + Owned>(by_id: Map<ActId, T>) -> Bool {
  by_id.keys().strictly_sorted((a, b) => a < b)
}

// Whether the act was found, is in force and lists the amendment.
pub spec fn Findings.needs(self, id: Str, amendment: ActId) -> Bool {
  @sources.get(id) is some(:found(act)) and act.effective <= @day and act.amended_by.has(amendment)
}

// Whether the act is in force and has an instruction for the target, whatever the index says. It's
// read as amended, or as enacted if it couldn't be finished.
pub spec fn Findings.instructs(self, id: ActId, target: ActId) -> Bool {
  some(:found(act)) = @sources.get(id) else return false
  act.effective <= @day
    and if @consolidated.get(id) is some(done) {
      done.steps_by_target.has(target)
    } else {
      any provision in act.sections.values() {
        provision.content is :amend(instruction) and instruction.act == target
      }
    }
}

pub spec fn Findings.lacks(self, id: ActId, amendment: ActId) -> Bool {
  @needs(id, amendment) and not @consolidated.has(amendment)
}

pub spec fn Findings.is_ready(self, id: ActId) -> Bool {
  @sources.get(id) is some(:found(_)) and every amendment: ActId { not @lacks(id, amendment) }
}

pub spec fn Findings.is_finished(self, id: ActId) -> Bool {
  @consolidated.has(id) or @conflicts.has(id)
}

// Whether the laws have been fetched with all that they need, and nothing that's ready is
// unfinished.
pub spec fn Findings.is_complete(self, laws: [ActId]) -> Bool {
  (every law in laws { @sources.has(law) })
    and (every id: ActId {
      every amendment: ActId { not @needs(id, amendment) or @sources.has(amendment) }
    })
    and every id: ActId { @is_ready(id) == @is_finished(id) }
}
