// What a run has learned about the acts.
import time { Date }
import ./acts { Act, ActId, Source }
import ./consolidation { Conflict, Consolidated }

pub data Findings {
  day: Date,
  sources: Map<ActId, Source> = Map(),
  consolidated: Map<ActId, Frozen<Consolidated>> = Map(),
  conflicts: Map<ActId, Conflict> = Map(),
}

pub fn Findings.act(self, id: Str) -> Frozen<Act>? {
  if @sources.get(id) is some(:found(act)) { act } else { none }
}

pub fn Findings.prerequisites(self, id: Str) -> List<ActId> {
  if @act(id) is some(act) { act.prerequisites(@day) } else { [] }
}

// The same findings, with no trace of the order in which they arrived.
pub fn Findings.in_order_of_id(self) -> Findings {
  Findings {
    day: @day,
    sources: sorted_by_id(@sources),
    consolidated: sorted_by_id(@consolidated),
    conflicts: sorted_by_id(@conflicts),
  }
}

fn sorted_by_id<T: Copy + Owned>(by_id: Map<ActId, T>) -> Map<ActId, T> {
  Map.of(by_id.keys().sorted(), id => (id, by_id[id]))
}
