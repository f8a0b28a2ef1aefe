// Finds the acts that can't be relied on, once all the work has ended. Judging them no earlier is
// what keeps the result from depending on the order of arrival.
import graph
import ./acts { Act, ActId }
import ./consolidation { Conflict }
import ./findings { Findings }

pub type Fault =
  | missing
  | unreadable(Text)
  | conflict(target: ActId, Conflict)  // One of its steps doesn't fit the target.
  | circular                           // It amends itself, perhaps through other acts.
  | omits_amendment(ActId, Evidence)   // Its `amended_by` lacks an act that amends it.
  | lists_unrelated(ActId)             // Its `amended_by` has an act that doesn't say so.
  | omits_target(ActId)                // Its `amends` lacks the target of one of its instructions.

// How one act is known to amend another.
pub type Evidence =
  | says_so          // Its `amends` has the other.
  | has_instruction  // It doesn't say so, but has an instruction for the other.

// An act that's sound has no entry.
pub type Faults = Map<ActId, List<Fault>>

pub fn find(findings: Findings) -> Faults {
  claim every id, source in findings.sources { source is :found(_) or result.has(id) }
  claim every _, conflicts in findings.conflicts {
    every conflict in conflicts.found { result.has(conflict.step.source.act) }
  }

  claim every id: ActId { not is_misindexed(id, findings) or result.has(id) }

  // An act in force that isn't blamed lists every act that has an instruction for it.
  claim every id: ActId {
    every amendment: ActId {
      if act_in_force(findings, id) is not none and findings.instructs(amendment, id) {
        result.has(id) or findings.needs(id, amendment)
      }
    }
  }

  // No other act is blamed, unless it was never consolidated.
  claim every id, _ in result {
    is_broken(id, findings) or is_misindexed(id, findings) or not findings.consolidated.has(id)
  }

  var faults = index_faults(findings)
  for id in acts_on_cycles(findings) { blame(edit faults, id, :circular) }

  for id, source in findings.sources {
    match source {
      :missing => blame(edit faults, id, :missing)
      :unreadable(reason) => blame(edit faults, id, :unreadable(reason))
      :found(_) => {}
    }
  }

  // A conflict counts against the amendment, so that it reaches the amendment's other targets too.
  for target, conflicts in findings.conflicts {
    for conflict in conflicts.found {
      blame(edit faults, conflict.step.source.act, :conflict(target, conflict))
    }
  }

  faults
}

fn blame(edit faults: Faults, id: ActId, take fault: Fault) {
  claim every other: ActId {
    faults.has(other) == (other == id or (old faults).has(other))
  }

  faults.get_or_insert(id, []).push(fault)
}

fn blame_for_each(edit faults: Faults, id: ActId, more: [Fault]) {
  claim every other: ActId {
    faults.has(other) == ((other == id and not more.is_empty()) or (old faults).has(other))
  }

  for fault in more { blame(edit faults, id, fault) }
}

// Where the repository's index disagrees with itself, a change may have been left out.
fn index_faults(findings: Findings) -> Faults {
  claim every id: ActId { result.has(id) == is_misindexed(id, findings) }

  var faults: Faults = Map()
  for id, _ in findings.sources {
    invariant every blamed: ActId {
      faults.has(blamed) == any done in findings.sources.keys() {
        not _rest.has(done) and shows_misindexed(done, blamed, findings)
      }
    }

    check_index(edit faults, id, findings)
  }

  faults
}

// Records what this act's entries and instructions show to be wrong, in its own index or another's.
fn check_index(edit faults: Faults, id: ActId, findings: Findings) {
  claim every other: ActId {
    faults.has(other) == ((old faults).has(other) or shows_misindexed(id, other, findings))
  }

  blame_acts_omitting(edit faults, id, findings)

  unrelated = unrelated_amendments(id, findings).map(amendment => Fault.lists_unrelated(amendment))
  unlisted = unlisted_targets(id, findings).map(target => Fault.omits_target(target))
  blame_for_each(edit faults, id, unrelated + unlisted)
}

// Blames each act that this one amends, if its `amended_by` leaves this one out.
fn blame_acts_omitting(edit faults: Faults, id: ActId, findings: Findings) {
  claim every target: ActId {
    faults.has(target) == ((old faults).has(target) or omits_amendment(target, id, findings))
  }

  act = act_in_force(findings, id) else return
  targets = act.amends.keys() + findings.targets(id).filter(target => not act.amends.has(target))
  for at, target in targets {
    invariant every other: ActId {
      faults.has(other)
        == ((old faults).has(other)
          or (targets[..at].has(other) and omits_amendment(other, id, findings)))
    }

    amended = act_in_force(findings, target) else continue
    if amended.amended_by.has(id) { continue }

    evidence: Evidence = if act.amends.has(target) { :says_so } else { :has_instruction }
    blame(edit faults, target, :omits_amendment(id, evidence))
  }
}

fn unrelated_amendments(id: ActId, findings: Findings) -> List<ActId> {
  claim every other: ActId { result.has(other) == lists_unrelated(id, other, findings) }

  act = act_in_force(findings, id) else return []
  act.amended_by.keys().filter(
    amendment => act_in_force(findings, amendment) is some(other) and not other.amends.has(id)
  )
}

fn unlisted_targets(id: ActId, findings: Findings) -> List<ActId> {
  claim result.is_empty() != has_unlisted_target(id, findings)

  act = act_in_force(findings, id) else return []
  done = findings.consolidated.get(id) else return []
  done.steps_by_target.keys().filter(target => not act.amends.has(target))
}

fn act_in_force(findings: Findings, id: Str) -> Frozen<Act>? {
  act = try findings.act(id)
  if act.is_in_force(findings.day) { act } else { none }
}

fn acts_on_cycles(findings: Findings) -> List<ActId> {
  claim every id in result { not findings.consolidated.has(id) }

  ids = findings.sources.keys()
  edges = ids.flat_map(id => findings.prerequisites(id).map(amendment => (id, amendment)))

  // An act on a cycle never gets ready, so the last filter drops none. It spares the proof that a
  // sound law is delivered from trusting the search.
  graph.strongly_connected_components(ids, edges)
    .filter(group => group.size > 1 or findings.prerequisites(group[0]).has(group[0]))
    .flat_map(group => group)
    .filter(id => not findings.consolidated.has(id))
}

// ## Terms for claims

// Whether the act is missing or unreadable, or has a step that didn't fit its target.
pub spec fn is_broken(id: ActId, findings: Findings) -> Bool {
  findings.sources.get(id) is some(:missing | :unreadable(_))
    or any _, conflicts in findings.conflicts {
      any conflict in conflicts.found { conflict.step.source.act == id }
    }
}

// Whether the act's `amends` or `amended_by` disagrees with the acts that were fetched.
pub spec fn is_misindexed(id: ActId, findings: Findings) -> Bool {
  opaque
  has_unlisted_target(id, findings) or any other in findings.sources.keys() {
    omits_amendment(id, other, findings) or lists_unrelated(id, other, findings)
  }
}

// Whether both acts are in force, and the first doesn't list the second, which either says that it
// amends it or has an instruction for it.
spec fn omits_amendment(id: ActId, other_id: ActId, findings: Findings) -> Bool {
  opaque
  findings.sources.get(id) is some(:found(act))
    and findings.sources.get(other_id) is some(:found(other))
    and act.effective <= findings.day
    and other.effective <= findings.day
    and not act.amended_by.has(other_id)
    and (other.amends.has(id) or findings.instructs(other_id, id))
}

// Whether both acts are in force, and the first lists the second, which doesn't say that it amends
// it.
spec fn lists_unrelated(id: ActId, other_id: ActId, findings: Findings) -> Bool {
  opaque
  findings.sources.get(id) is some(:found(act))
    and findings.sources.get(other_id) is some(:found(other))
    and act.effective <= findings.day
    and other.effective <= findings.day
    and act.amended_by.has(other_id)
    and not other.amends.has(id)
}

// Whether the act is in force, and has an instruction for an act that it doesn't say it amends.
spec fn has_unlisted_target(id: ActId, findings: Findings) -> Bool {
  opaque
  findings.sources.get(id) is some(:found(act))
    and act.effective <= findings.day
    and findings.consolidated.get(id) is some(done)
    and any target, _ in done.steps_by_target { not act.amends.has(target) }
}

// Whether a look at the first act shows that the second, which may be the same, has a wrong index.
spec fn shows_misindexed(id: ActId, blamed: ActId, findings: Findings) -> Bool {
  omits_amendment(blamed, id, findings)
    or (blamed == id
      and (has_unlisted_target(id, findings)
        or any other: ActId { lists_unrelated(id, other, findings) }))
}
