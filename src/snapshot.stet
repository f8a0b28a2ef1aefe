// Decides which of the licensed laws are delivered, and why the others are withheld.
import graph
import json { Json }
import time { Date }
import ./acts { ActId, Name }
import ./consolidation { Consolidated }
import ./faults { Faults, is_broken, is_misindexed }
import ./findings { Findings }

// What the customer has been promised.
pub data License is Json { customer: Name, as_of: Date, laws: Set<ActId> }

pub type Verdict =
  | delivered(Frozen<Consolidated>)
  | not_in_force(Date)
  | faulty(List<ActId>)  // The acts at fault, among the law and all that it depends on.

// The verdicts are in order of id.
pub data Snapshot {
  customer: Name,
  verdicts: List<(ActId, Verdict)>,
  faults: Faults,
  findings: Findings,
}

pub fn judge(license: License, take findings: Findings) -> Snapshot {
  // Each licensed law gets one verdict, and no other law gets any.
  claim is_permutation(result.verdicts.map(entry => entry.0), license.laws.keys())

  // A law is withheld if any chain of amendments, however long, leads from it to a broken act.
  claim every entry in result.verdicts {
    every chain: [ActId] {
      if is_chain(chain, entry.0, old findings) and is_broken(chain[chain.size - 1], old findings) {
        entry.1 is :faulty(_)
      }
    }
  }

  at_fault = faults.find(findings)
  verdicts = license.laws.keys().sorted().map(law => (law, verdict_on(law, findings, at_fault)))
  Snapshot { customer: license.customer, verdicts, faults: at_fault, findings }
}

fn verdict_on(law: ActId, findings: Findings, at_fault: Faults) -> Verdict {
  claim every chain: [ActId] {
    if is_chain(chain, law, findings) and at_fault.has(chain[chain.size - 1]) {
      result is :faulty(_)
    }
  }

  claim if result is :delivered(_) and findings.act(law) is some(act) {
    act.effective <= findings.day
  }

  culprits = dependencies(law, findings).filter(id => at_fault.has(id))
  if not culprits.is_empty() { return :faulty(culprits.sorted()) }

  act = findings.act(law) else panic("a law that wasn't found is at fault")
  if not act.is_in_force(findings.day) { return :not_in_force(act.effective) }

  :delivered(findings.consolidated.get(law) else panic("only a fault holds a law back"))
}

// The law, its amendments, their amendments, and so on.
fn dependencies(law: ActId, findings: Findings) -> List<ActId> {
  claim every chain: [ActId] {
    if is_chain(chain, law, findings) { result.has(chain[chain.size - 1]) }
  }

  reached = graph.reachable([law], id => findings.prerequisites(id))

  prove every chain: [ActId] {
    if is_chain(chain, law, findings) { reached.has(chain[chain.size - 1]) }
  } by {
    if is_chain(chain, law, findings) {
      chain_stays_within(reached, chain, law, findings, chain.size - 1)
    }
  }

  reached.keys()
}

// Whether it starts at the law, and each act but the last is in force and is amended by the next.
spec fn is_chain(chain: [ActId], law: ActId, findings: Findings) -> Bool {
  chain.size > 0 and chain[0] == law and every i in 1..chain.size {
    findings.sources.get(chain[i - 1]) is some(:found(act))
      and act.effective <= findings.day
      and act.amended_by.has(chain[i])
  }
}

proof fn chain_stays_within(
  reached: Set<ActId>,
  chain: [ActId],
  law: ActId,
  findings: Findings,
  at: Int,
) {
  require 0 <= at < chain.size, is_chain(chain, law, findings), reached.has(law)
  require every id in reached.keys() {
    every amendment in findings.prerequisites(id) { reached.has(amendment) }
  }

  claim reached.has(chain[at])

  if at > 0 { chain_stays_within(reached, chain, law, findings, at - 1) }
}
