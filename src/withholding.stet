// Follows the faults to the laws that have to be withheld, and names the acts at fault behind each.
part proofs/withholding

import graph
import ./acts { ActId }
import ./dependents { Dependents }
import ./faults { Faults }
import ./findings { Findings }

// The acts at fault, the acts that they amend, the acts that those amend, and so on.
pub fn spoiled_acts(at_fault: Faults, findings: Findings) -> Set<ActId> {
  claim every id, _ in at_fault { result.has(id) }
  claim every law: ActId {
    every chain: [ActId] {
      if is_chain(chain, law, findings) and at_fault.has(chain[chain.size - 1]) { result.has(law) }
    }
  }

  claim every ids: [ActId] {
    if lead_to_no_fault(ids, at_fault, findings) {
      every id in ids { not result.has(id) }
    }
  }

  index = dependents_in(findings)
  spoiled = graph.reachable(at_fault.keys(), id => index.on(id))

  prove every amendment in spoiled.keys() {
    every id in index.on(amendment) { spoiled.has(id) }
  }

  prove every law: ActId {
    every chain: [ActId] {
      if is_chain(chain, law, findings) and at_fault.has(chain[chain.size - 1]) { spoiled.has(law) }
    }
  } by {
    if is_chain(chain, law, findings) and at_fault.has(chain[chain.size - 1]) {
      chain_is_spoiled(spoiled, chain, law, findings, 0)
    }
  }

  prove every ids: [ActId] {
    if lead_to_no_fault(ids, at_fault, findings) {
      every id in spoiled.keys() { not ids.has(id) }
    }
  } by {
    search_stays_outside(spoiled.keys(), ids, at_fault, findings, spoiled.size)
  }

  spoiled
}

fn dependents_in(findings: Findings) -> Dependents {
  claim every id: ActId {
    every amendment: ActId { result.has(id, amendment) == findings.needs(id, amendment) }
  }

  var index = Dependents()
  ids = findings.sources.keys()
  for at, id in ids {
    invariant every a: ActId {
      every b: ActId {
        index.has(a, b) == (ids[..at].has(a) and findings.needs(a, b))
      }
    }

    index.add(id, findings.prerequisites(id))
  }

  index
}

// For each spoiled law, the acts at fault among it and all that it depends on, in order of id.
// `spoiled` is the result of `spoiled_acts`.
//
// A search from each law, or from each act at fault, would cross the same amendments again and
// again. So one pass over them carries 64 acts at fault, as a bit each.
pub fn culprits_by_law(
  laws: [ActId],
  spoiled: Set<ActId>,
  at_fault: Faults,
  findings: Findings,
) -> Map<ActId, List<ActId>> {
  // An act's node is its position in `spoiled`, and has an edge to each of its spoiled amendments.
  needs = graph.Graph.of_lists(
    spoiled.map(
      id => findings.prerequisites(id).filter_map(amendment => spoiled.position(amendment))
    )
  )
  law_nodes = laws.filter_map(law => spoiled.position(law))

  // A pass has to finish an act's amendments before the act, which a cycle doesn't allow. But the
  // acts on a cycle all have the same culprits, so it treats each such component as one act.
  components = needs.strongly_connected_components()

  var named = List.filled(spoiled.size, List<ActId>())
  for batch in at_fault.keys().sorted().chunks(64) {
    // Bit i stands for batch[i]. `own` sets it for just that act's node, and `reached` also sets it
    // for every node that depends on that act.
    var own = List.filled(spoiled.size, u64(0))
    for bit, id in batch {
      own[spoiled.position(id) else panic("an act at fault is spoiled")] = u64(1) << bit
    }

    reached = needs.gather_bits(components, own)
    for node in law_nodes {
      var bits = reached[node]
      while bits != 0 {
        named[node].push(batch[bits.trailing_zeros()])
        bits &= bits - 1
      }
    }
  }

  ids = spoiled.keys()
  Map.of(law_nodes, node => (ids[node], named[node]))
}

// ## Terms for claims

// Whether it starts at the law, and each act but the last is in force and is amended by the next.
pub spec fn is_chain(chain: [ActId], law: ActId, findings: Findings) -> Bool {
  chain.size > 0 and chain[0] == law and every i in 1..chain.size {
    findings.sources.get(chain[i - 1]) is some(:found(act))
      and act.effective <= findings.day
      and act.amended_by.has(chain[i])
  }
}

// Whether none of these acts is at fault, and none has an amendment outside the list.
pub spec fn lead_to_no_fault(ids: [ActId], at_fault: Faults, findings: Findings) -> Bool {
  opaque
  is_closed(ids, findings) and every id in ids { not at_fault.has(id) }
}

// Whether the list has the amendments of each of its acts.
spec fn is_closed(ids: [ActId], findings: Findings) -> Bool {
  every id in ids {
    every amendment: ActId { not findings.needs(id, amendment) or ids.has(amendment) }
  }
}
