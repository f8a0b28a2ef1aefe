part of withholding

proof fn search_stays_outside(
  reached: [ActId],
  ids: [ActId],
  at_fault: Faults,
  findings: Findings,
  count: Int,
) {
  require lead_to_no_fault(ids, at_fault, findings), 0 <= count <= reached.size
  require every at, id in reached {
    at_fault.has(id) or any earlier in 0..at { findings.needs(id, reached[earlier]) }
  }

  claim every at in 0..count { not ids.has(reached[at]) }

  if count > 0 {
    search_stays_outside(reached, ids, at_fault, findings, count - 1)
  }
}

proof fn chain_is_spoiled(
  spoiled: Set<ActId>,
  chain: [ActId],
  law: ActId,
  findings: Findings,
  at: Int,
) {
  require 0 <= at < chain.size, is_chain(chain, law, findings), spoiled.has(chain[chain.size - 1])
  require every amendment in spoiled.keys() {
    every id: ActId { not findings.needs(id, amendment) or spoiled.has(id) }
  }

  claim spoiled.has(chain[at])

  if at < chain.size - 1 { chain_is_spoiled(spoiled, chain, law, findings, at + 1) }
}
