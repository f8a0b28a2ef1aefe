// Finds the acts that can't be relied on, once all the work has ended. Judging them no earlier is
// what keeps the result from depending on the order of arrival.
import graph
import ./acts { Act, ActId }
import ./consolidation { Conflict }
import ./findings { Findings }

pub type Fault =
  | missing
  | unreadable(Text)
  | conflict(target: ActId, Conflict)  // One of its steps doesn't fit the target.
  | circular                           // It amends itself, perhaps through other acts.
  | omits_amendment(ActId)             // Its `amended_by` lacks an act that says it amends it.
  | overlooks(ActId)                   // It lacks one that doesn't say so, but has an instruction.
  | lists_unrelated(ActId)             // Its `amended_by` has an act that doesn't say so.
  | omits_target(ActId)                // Its `amends` lacks the target of one of its instructions.

// An act that's sound has no entry.
pub type Faults = Map<ActId, List<Fault>>

pub fn find(findings: Findings) -> Faults {
  claim every id, source in findings.sources { source is :found(_) or result.has(id) }
  claim every _, conflicts in findings.conflicts {
    every conflict in conflicts.found { result.has(conflict.step.source.act) }
  }

  claim every id: ActId { not is_misindexed(id, findings) or result.has(id) }

  // An act in force that isn't blamed lists every act that has an instruction for it.
  claim every id: ActId {
    every amendment: ActId {
      if act_in_force(findings, id) is not none and findings.instructs(amendment, id) {
        result.has(id) or findings.needs(id, amendment)
      }
    }
  }

  // No other act is blamed, unless it was never consolidated.
  claim every id, _ in result {
    is_broken(id, findings) or is_misindexed(id, findings) or not findings.consolidated.has(id)
  }

  var faults = index_faults(findings)
  for id in acts_on_cycles(findings) { add(edit faults, id, :circular) }

  for id, source in findings.sources {
    match source {
      :missing => add(edit faults, id, :missing)
      :unreadable(reason) => add(edit faults, id, :unreadable(reason))
      :found(_) => {}
    }
  }

  // A conflict counts against the amendment, so that it reaches the amendment's other targets too.
  for target, conflicts in findings.conflicts {
    add_conflicts(edit faults, target, conflicts.found)
  }

  faults
}

// Whether the act is missing or unreadable, or has a step that didn't fit its target.
pub spec fn is_broken(id: ActId, findings: Findings) -> Bool {
  findings.sources.get(id) is some(:missing | :unreadable(_))
    or any _, conflicts in findings.conflicts {
      any conflict in conflicts.found { conflict.step.source.act == id }
    }
}

pub spec fn is_misindexed(id: ActId, findings: Findings) -> Bool {
  opaque
  has_unlisted_target(id, findings) or any other in findings.sources.keys() {
    disagree(id, other, findings) or overlooks(id, other, findings)
  }
}

// Whether both acts are in force, and just one of them says that the second amends the first.
spec fn disagree(id: ActId, other_id: ActId, findings: Findings) -> Bool {
  opaque
  findings.sources.get(id) is some(:found(act))
    and findings.sources.get(other_id) is some(:found(other))
    and act.effective <= findings.day
    and other.effective <= findings.day
    and act.amended_by.has(other_id) != other.amends.has(id)
}

// Whether both acts are in force, and the second amends the first though neither of them says so.
spec fn overlooks(id: ActId, other_id: ActId, findings: Findings) -> Bool {
  opaque
  findings.instructs(other_id, id)
    and findings.sources.get(id) is some(:found(act))
    and findings.sources.get(other_id) is some(:found(other))
    and act.effective <= findings.day
    and not act.amended_by.has(other_id)
    and not other.amends.has(id)
}

// Whether the act is in force, and has an instruction for an act that it doesn't say it amends.
spec fn has_unlisted_target(id: ActId, findings: Findings) -> Bool {
  opaque
  findings.sources.get(id) is some(:found(act))
    and act.effective <= findings.day
    and findings.consolidated.get(id) is some(done)
    and any target, _ in done.steps_by_target { not act.amends.has(target) }
}

fn add(edit faults: Faults, id: ActId, take fault: Fault) {
  claim every other: ActId {
    faults.has(other) == (other == id or (old faults).has(other))
  }

  faults.get_or_insert(id, []).push(fault)
}

fn add_each(edit faults: Faults, ids: [ActId], fault: Fault) {
  claim every other: ActId {
    faults.has(other) == (ids.has(other) or (old faults).has(other))
  }

  for id in ids { add(edit faults, id, fault) }
}

fn add_all(edit faults: Faults, id: ActId, more: [Fault]) {
  claim every other: ActId {
    faults.has(other) == ((other == id and not more.is_empty()) or (old faults).has(other))
  }

  for fault in more { add(edit faults, id, fault) }
}

fn add_conflicts(edit faults: Faults, target: ActId, conflicts: [Conflict]) {
  claim every id: ActId {
    faults.has(id)
      == ((old faults).has(id) or any conflict in conflicts { conflict.step.source.act == id })
  }

  for conflict in conflicts {
    add(edit faults, conflict.step.source.act, :conflict(target, conflict))
  }
}

// Where the repository's index disagrees with itself, a change may have been left out.
fn index_faults(findings: Findings) -> Faults {
  claim every id: ActId { result.has(id) == is_misindexed(id, findings) }

  var faults: Faults = Map()
  for id, _ in findings.sources {
    invariant every blamed, _ in faults { is_misindexed(blamed, findings) }
    invariant every done in findings.sources.keys() {
      _rest.has(done) or is_checked(done, faults, findings)
    }

    invariant every done in findings.sources.keys() {
      every target: ActId {
        _rest.has(done) or faults.has(target) or not overlooks(target, done, findings)
      }
    }

    add_each(edit faults, acts_overlooking(id, findings), :overlooks(id))
    check_index(edit faults, id, findings)
  }

  faults
}

// Whether the faults that show in this act's own entries have been found.
spec fn is_checked(id: ActId, faults: Faults, findings: Findings) -> Bool {
  act = findings.act(id) else return true
  (faults.has(id) or not has_unlisted_target(id, findings))
    and (every target in act.amends { faults.has(target) or not disagree(target, id, findings) })
    and every amendment in act.amended_by {
      faults.has(id) or not disagree(id, amendment, findings)
    }
}

fn check_index(edit faults: Faults, id: ActId, findings: Findings) {
  claim every other: ActId { not (old faults).has(other) or faults.has(other) }
  claim every other: ActId {
    not faults.has(other) or (old faults).has(other) or is_misindexed(other, findings)
  }

  claim is_checked(id, faults, findings)

  act = act_in_force(findings, id) else return
  omitting = act.amends.keys().filter(
    target => act_in_force(findings, target) is some(other) and not other.amended_by.has(id)
  )
  unrelated = act.amended_by.keys().filter(
    amendment => act_in_force(findings, amendment) is some(other) and not other.amends.has(id)
  )
  targets = findings.consolidated.get(id)?.steps_by_target.keys() else []
  unlisted = targets.filter(target => not act.amends.has(target))

  prove every target in act.amends { omitting.has(target) == disagree(target, id, findings) }
  prove every amendment in act.amended_by {
    unrelated.has(amendment) == disagree(id, amendment, findings)
  }

  prove unlisted.is_empty() != has_unlisted_target(id, findings)
  prove every target in omitting { is_misindexed(target, findings) }
  prove (unrelated.is_empty() and unlisted.is_empty()) or is_misindexed(id, findings)

  add_each(edit faults, omitting, :omits_amendment(id))
  add_all(edit faults, id, unrelated.map(amendment => Fault.lists_unrelated(amendment)))
  add_all(edit faults, id, unlisted.map(target => Fault.omits_target(target)))

  prove every target in act.amends { faults.has(target) or not omitting.has(target) }
  prove faults.has(id) or (unrelated.is_empty() and unlisted.is_empty())
}

fn acts_overlooking(id: ActId, findings: Findings) -> List<ActId> {
  claim every target: ActId { result.has(target) == overlooks(target, id, findings) }

  act = findings.act(id) else return []
  findings.targets(id).filter(target => {
    other = act_in_force(findings, target) else return false
    not act.amends.has(target) and not other.amended_by.has(id)
  })
}

fn act_in_force(findings: Findings, id: Str) -> Frozen<Act>? {
  act = try findings.act(id)
  if act.is_in_force(findings.day) { act } else { none }
}

fn acts_on_cycles(findings: Findings) -> List<ActId> {
  claim every id in result { not findings.consolidated.has(id) }

  ids = findings.sources.keys()
  edges = ids.flat_map(id => findings.prerequisites(id).map(amendment => (id, amendment)))

  // An act on a cycle never gets ready, so the last filter drops none. It spares the proof that a
  // sound law is delivered from trusting the search.
  graph.strongly_connected_components(ids, edges)
    .filter(group => group.size > 1 or findings.prerequisites(group[0]).has(group[0]))
    .flat_map(group => group)
    .filter(id => not findings.consolidated.has(id))
}
