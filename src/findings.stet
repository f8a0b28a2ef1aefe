// What a run has learned about the acts.
import time { Date }
import ./acts { Act, ActId, Source }
import ./consolidation { Conflict, Consolidated }

pub data Findings {
  day: Date,
  sources: Map<ActId, Source> = Map(),
  consolidated: Map<ActId, Frozen<Consolidated>> = Map(),
  conflicts: Map<ActId, Conflict> = Map(),
}

pub fn Findings.act(self, id: Str) -> Frozen<Act>? {
  if @sources.get(id) is some(:found(act)) { act } else { none }
}

pub fn Findings.prerequisites(self, id: Str) -> List<ActId> {
  claim every amendment: ActId { result.has(amendment) == @needs(id, amendment) }

  if @act(id) is some(act) { act.prerequisites(@day) } else { [] }
}

// The same findings, with no trace of the order in which they arrived.
pub fn Findings.in_order_of_id(self) -> Findings {
  Findings {
    day: @day,
    sources: sorted_by_id(@sources),
    consolidated: sorted_by_id(@consolidated),
    conflicts: sorted_by_id(@conflicts),
  }
}

fn sorted_by_id<T: Copy + Owned>(by_id: Map<ActId, T>) -> Map<ActId, T> {
  Map.of(by_id.keys().sorted(), id => (id, by_id[id]))
}

// ## Terms for claims

// Whether the act was found, is in force and lists the amendment.
pub spec fn Findings.needs(self, id: Str, amendment: ActId) -> Bool {
  @sources.get(id) is some(:found(act)) and act.effective <= @day and act.amended_by.has(amendment)
}

pub spec fn Findings.lacks(self, id: ActId, amendment: ActId) -> Bool {
  @needs(id, amendment) and not @consolidated.has(amendment)
}

pub spec fn Findings.is_ready(self, id: ActId) -> Bool {
  @sources.get(id) is some(:found(_)) and every amendment: ActId { not @lacks(id, amendment) }
}

pub spec fn Findings.is_finished(self, id: ActId) -> Bool {
  @consolidated.has(id) or @conflicts.has(id)
}

// Whether the laws have been fetched with all that they need, and nothing that's ready is
// unfinished.
pub spec fn Findings.is_complete(self, laws: [ActId]) -> Bool {
  (every law in laws { @sources.has(law) })
    and (every id: ActId {
      every amendment: ActId { not @needs(id, amendment) or @sources.has(amendment) }
    })
    and every id: ActId { @is_ready(id) == @is_finished(id) }
}
