// Finds the acts that can't be relied on, once all the work has ended. Judging them no earlier is
// what keeps the result from depending on the order of arrival.
import graph
import ./acts { Act, ActId }
import ./consolidation { Conflict }
import ./findings { Findings }

pub type Fault =
  | missing
  | unreadable(Text)
  | conflict(target: ActId, Conflict)  // One of its steps doesn't fit the target.
  | circular                           // It amends itself, perhaps through other acts.
  | omits_amendment(ActId)             // Its `amended_by` lacks an act that says it amends it.
  | lists_unrelated(ActId)             // Its `amended_by` has an act that doesn't say so.
  | omits_target(ActId)                // Its `amends` lacks the target of one of its instructions.

// An act that's sound has no entry.
pub type Faults = Map<ActId, List<Fault>>

pub fn find(findings: Findings) -> Faults {
  claim every id, source in findings.sources { source is :found(_) or result.has(id) }
  claim every _, conflict in findings.conflicts { result.has(conflict.step.source.act) }

  var faults = index_faults(findings)
  for id in acts_on_cycles(findings) { add(edit faults, id, :circular) }

  for id, source in findings.sources {
    match source {
      :missing => add(edit faults, id, :missing)
      :unreadable(reason) => add(edit faults, id, :unreadable(reason))
      :found(_) => {}
    }
  }

  // A conflict counts against the amendment, so that it reaches the amendment's other targets too.
  for target, conflict in findings.conflicts {
    add(edit faults, conflict.step.source.act, :conflict(target, conflict))
  }

  faults
}

fn add(edit faults: Faults, id: ActId, take fault: Fault) {
  faults.get_or_insert(id, []).push(fault)
}

// Where the repository's index disagrees with itself, a change may have been left out.
fn index_faults(findings: Findings) -> Faults {
  var faults: Faults = Map()
  for id, _ in findings.sources {
    act = act_in_force(findings, id) else continue
    for target in act.amends {
      if act_in_force(findings, target) is some(other) and not other.amended_by.has(id) {
        add(edit faults, target, :omits_amendment(id))
      }
    }

    for amendment in act.amended_by {
      if act_in_force(findings, amendment) is some(other) and not other.amends.has(id) {
        add(edit faults, id, :lists_unrelated(amendment))
      }
    }

    consolidated = findings.consolidated.get(id) else continue
    for target, _ in consolidated.steps_by_target {
      if not act.amends.has(target) { add(edit faults, id, :omits_target(target)) }
    }
  }

  faults
}

fn act_in_force(findings: Findings, id: Str) -> Frozen<Act>? {
  act = try findings.act(id)
  if act.is_in_force(findings.day) { act } else { none }
}

fn acts_on_cycles(findings: Findings) -> List<ActId> {
  ids = findings.sources.keys()
  edges = ids.flat_map(id => findings.prerequisites(id).map(amendment => (id, amendment)))
  graph.strongly_connected_components(ids, edges)
    .filter(group => group.size > 1 or findings.prerequisites(group[0]).has(group[0]))
    .flat_map(group => group)
}
