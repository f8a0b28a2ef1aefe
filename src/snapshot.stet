// Decides which of the licensed laws are delivered, and why the others are withheld.
import graph
import json { Json }
import time { Date }
import ./acts { ActId, Name }
import ./consolidation { Consolidated }
import ./faults { Faults, is_broken, is_misindexed }
import ./findings { Findings }

// What the customer has been promised.
pub data License is Json { customer: Name, as_of: Date, laws: Set<ActId> }

pub type Verdict =
  | delivered(Frozen<Consolidated>)
  | not_in_force(Date)
  | faulty(List<ActId>)  // The acts at fault, among the law and all that it depends on.

// The verdicts are in order of id.
pub data Snapshot {
  customer: Name,
  verdicts: List<(ActId, Verdict)>,
  faults: Faults,
  findings: Findings,
}

pub fn judge(license: License, take findings: Findings) -> Snapshot {
  // Each licensed law gets one verdict, and no other law gets any.
  claim is_permutation(result.verdicts.map(entry => entry.0), license.laws.keys())

  // A law is withheld if any chain of amendments, however long, leads from it to an act that's
  // broken or misindexed.
  claim every entry in result.verdicts {
    every chain: [ActId] {
      if is_chain(chain, entry.0, old findings)
          and is_unsound(chain[chain.size - 1], old findings) {
        entry.1 is :faulty(_)
      }
    }
  }

  // No law is delivered without an amendment that the run has read.
  claim every entry in result.verdicts {
    every amendment: ActId {
      if entry.1 is :delivered(_) and (old findings).instructs(amendment, entry.0) {
        (old findings).needs(entry.0, amendment)
      }
    }
  }

  // A law that's sound, with all that it depends on, is never withheld for a fault.
  claim if (old findings).is_complete(license.laws.keys()) {
    every entry in result.verdicts {
      every ids: [ActId] {
        not are_sound(ids, old findings) or not ids.has(entry.0) or entry.1 is not :faulty(_)
      }
    }
  }

  // Such a law is delivered, as itself, if it's in force.
  claim every entry in result.verdicts {
    entry.1 is :faulty(_) or suits(entry.1, entry.0, old findings)
  }

  claim identical(result.findings, old findings), result.customer == license.customer

  at_fault = faults.find(findings)
  prove every ids: [ActId] {
    if findings.is_complete(license.laws.keys()) and are_sound(ids, findings) {
      are_clear(ids, at_fault, findings)
    }
  } by {
    sound_acts_are_consolidated(ids, license.laws.keys(), findings, ids.size)
  }

  verdicts = license.laws.keys().sorted().map(law => (law, verdict_on(law, findings, at_fault)))
  Snapshot { customer: license.customer, verdicts, faults: at_fault, findings }
}

fn verdict_on(law: ActId, findings: Findings, at_fault: Faults) -> Verdict {
  claim every chain: [ActId] {
    if is_chain(chain, law, findings) and at_fault.has(chain[chain.size - 1]) {
      result is :faulty(_)
    }
  }

  claim if result is :delivered(_) and findings.act(law) is some(act) {
    act.effective <= findings.day
  }

  claim result is :faulty(_) or not at_fault.has(law)
  claim result is :faulty(_) or suits(result, law, findings)
  claim every ids: [ActId] {
    not are_clear(ids, at_fault, findings) or not ids.has(law) or result is not :faulty(_)
  }

  culprits = dependencies(law, findings).filter(id => at_fault.has(id))
  if not culprits.is_empty() { return :faulty(culprits.sorted()) }

  act = findings.act(law) else panic("a law that wasn't found is at fault")
  if not act.is_in_force(findings.day) { return :not_in_force(act.effective) }

  :delivered(findings.consolidated.get(law) else panic("only a fault holds a law back"))
}

// The law, its amendments, their amendments, and so on.
fn dependencies(law: ActId, findings: Findings) -> List<ActId> {
  claim result.has(law)
  claim every chain: [ActId] {
    if is_chain(chain, law, findings) { result.has(chain[chain.size - 1]) }
  }

  claim every ids: [ActId] {
    if is_closed(ids, findings) and ids.has(law) {
      every id in result { ids.has(id) }
    }
  }

  reached = graph.reachable([law], id => findings.prerequisites(id))

  prove every ids: [ActId] {
    if is_closed(ids, findings) and ids.has(law) {
      every id in reached.keys() { ids.has(id) }
    }
  } by {
    search_stays_within(reached.keys(), ids, law, findings, reached.size)
  }

  prove every chain: [ActId] {
    if is_chain(chain, law, findings) { reached.has(chain[chain.size - 1]) }
  } by {
    if is_chain(chain, law, findings) {
      chain_stays_within(reached, chain, law, findings, chain.size - 1)
    }
  }

  reached.keys()
}

// Whether it starts at the law, and each act but the last is in force and is amended by the next.
spec fn is_chain(chain: [ActId], law: ActId, findings: Findings) -> Bool {
  chain.size > 0 and chain[0] == law and every i in 1..chain.size {
    findings.sources.get(chain[i - 1]) is some(:found(act))
      and act.effective <= findings.day
      and act.amended_by.has(chain[i])
  }
}

spec fn is_unsound(id: ActId, findings: Findings) -> Bool {
  is_broken(id, findings) or is_misindexed(id, findings)
}

// Whether each of these acts was found, comes after its amendments in the list, has a true index,
// and has no part in a conflict.
spec fn are_sound(ids: [ActId], findings: Findings) -> Bool {
  opaque
  every at, id in ids {
    findings.sources.has(id)
      and not is_unsound(id, findings)
      and not findings.conflicts.has(id)
      and every amendment: ActId {
        not findings.needs(id, amendment) or ids[..at].has(amendment)
      }
  }
}

// Whether it's the right verdict on a law that has no fault.
spec fn suits(verdict: Verdict, law: ActId, findings: Findings) -> Bool {
  some(:found(act)) = findings.sources.get(law) else return false
  if act.effective > findings.day {
    return verdict is :not_in_force(from) and from == act.effective
  }

  verdict is :delivered(done) and identical(findings.consolidated.get(law), some(done))
}

// Whether the list has the amendments of each of its acts.
spec fn is_closed(ids: [ActId], findings: Findings) -> Bool {
  every id in ids {
    every amendment: ActId { not findings.needs(id, amendment) or ids.has(amendment) }
  }
}

spec fn are_clear(ids: [ActId], at_fault: Faults, findings: Findings) -> Bool {
  opaque
  is_closed(ids, findings) and every id in ids { not at_fault.has(id) }
}

proof fn sound_acts_are_consolidated(ids: [ActId], laws: [ActId], findings: Findings, count: Int) {
  require findings.is_complete(laws), are_sound(ids, findings), 0 <= count <= ids.size

  claim every id in ids[..count] { findings.consolidated.has(id) }

  if count > 0 { sound_acts_are_consolidated(ids, laws, findings, count - 1) }
}

proof fn search_stays_within(
  reached: [ActId],
  ids: [ActId],
  law: ActId,
  findings: Findings,
  count: Int,
) {
  require is_closed(ids, findings), ids.has(law), 0 <= count <= reached.size
  require every at, id in reached {
    id == law or any earlier in 0..at { findings.needs(reached[earlier], id) }
  }

  claim every at in 0..count { ids.has(reached[at]) }

  if count > 0 { search_stays_within(reached, ids, law, findings, count - 1) }
}

proof fn chain_stays_within(
  reached: Set<ActId>,
  chain: [ActId],
  law: ActId,
  findings: Findings,
  at: Int,
) {
  require 0 <= at < chain.size, is_chain(chain, law, findings), reached.has(law)
  require every id in reached.keys() {
    every amendment in findings.prerequisites(id) { reached.has(amendment) }
  }

  claim reached.has(chain[at])

  if at > 0 { chain_stays_within(reached, chain, law, findings, at - 1) }
}
