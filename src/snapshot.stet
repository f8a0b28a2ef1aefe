// Decides which of the licensed laws are delivered, and why the others are withheld.
import graph
import json { Json }
import time { Date }
import ./acts { ActId, Name }
import ./consolidation { Consolidated }
import ./culprits
import ./dependents { Dependents }
import ./faults { Faults, is_broken, is_misindexed }
import ./findings { Findings }

// What the customer has been promised.
pub data License is Json { customer: Name, as_of: Date, laws: Set<ActId> }

pub type Verdict =
  | delivered(Frozen<Consolidated>)
  | not_in_force(Date)
  | faulty(List<ActId>)  // The acts at fault, among the law and all that it depends on.

// The verdicts are in order of id.
pub data Snapshot {
  customer: Name,
  verdicts: List<(ActId, Verdict)>,
  faults: Faults,
  findings: Findings,
}

pub fn judge(license: License, take findings: Findings) -> Snapshot {
  // Each licensed law gets one verdict, and no other law gets any.
  claim is_permutation(result.verdicts.map(entry => entry.0), license.laws.keys())

  // A law is withheld if any chain of amendments, however long, leads from it to an act that's
  // broken or misindexed.
  claim every entry in result.verdicts {
    every chain: [ActId] {
      if is_chain(chain, entry.0, old findings)
          and is_unsound(chain[chain.size - 1], old findings) {
        entry.1 is :faulty(_)
      }
    }
  }

  // No law is delivered without an amendment that the run has read.
  claim every entry in result.verdicts {
    every amendment: ActId {
      if entry.1 is :delivered(_) and (old findings).instructs(amendment, entry.0) {
        (old findings).needs(entry.0, amendment)
      }
    }
  }

  // A law that's sound, with all that it depends on, is never withheld for a fault.
  claim if (old findings).is_complete(license.laws.keys()) {
    every entry in result.verdicts {
      every ids: [ActId] {
        not are_sound(ids, old findings) or not ids.has(entry.0) or entry.1 is not :faulty(_)
      }
    }
  }

  // Such a law is delivered, as itself, if it's in force.
  claim every entry in result.verdicts {
    entry.1 is :faulty(_) or suits(entry.1, entry.0, old findings)
  }

  claim identical(result.findings, old findings), result.customer == license.customer

  at_fault = faults.find(findings)
  prove every ids: [ActId] {
    if findings.is_complete(license.laws.keys()) and are_sound(ids, findings) {
      are_clear(ids, at_fault, findings)
    }
  } by {
    sound_acts_are_consolidated(ids, license.laws.keys(), findings, ids.size)
  }

  laws = license.laws.keys().sorted()
  spoiled = spoiled_acts(at_fault, findings)
  blamed = culprits.by_law(laws, spoiled, at_fault, findings)
  verdicts = laws.map(
    law => (
      law,
      if spoiled.has(law) { Verdict.faulty(blamed[law]) } else { verdict_on_sound(law, findings) },
    )
  )
  Snapshot { customer: license.customer, verdicts, faults: at_fault, findings }
}

fn verdict_on_sound(law: ActId, findings: Findings) -> Verdict {
  claim suits(result, law, findings)

  act = findings.act(law) else panic("a law that wasn't found is at fault")
  if not act.is_in_force(findings.day) { return :not_in_force(act.effective) }

  :delivered(findings.consolidated.get(law) else panic("only a fault holds a law back"))
}

// The acts at fault, the acts that they amend, the acts that those amend, and so on.
fn spoiled_acts(at_fault: Faults, findings: Findings) -> Set<ActId> {
  claim every id, _ in at_fault { result.has(id) }
  claim every law: ActId {
    every chain: [ActId] {
      if is_chain(chain, law, findings) and at_fault.has(chain[chain.size - 1]) { result.has(law) }
    }
  }

  claim every ids: [ActId] {
    if are_clear(ids, at_fault, findings) {
      every id in ids { not result.has(id) }
    }
  }

  index = dependents_in(findings)
  spoiled = graph.reachable(at_fault.keys(), id => index.on(id))

  prove every amendment in spoiled.keys() {
    every id in index.on(amendment) { spoiled.has(id) }
  }

  prove every law: ActId {
    every chain: [ActId] {
      if is_chain(chain, law, findings) and at_fault.has(chain[chain.size - 1]) { spoiled.has(law) }
    }
  } by {
    if is_chain(chain, law, findings) and at_fault.has(chain[chain.size - 1]) {
      chain_is_spoiled(spoiled, chain, law, findings, 0)
    }
  }

  prove every ids: [ActId] {
    if are_clear(ids, at_fault, findings) {
      every id in spoiled.keys() { not ids.has(id) }
    }
  } by {
    search_stays_outside(spoiled.keys(), ids, at_fault, findings, spoiled.size)
  }

  spoiled
}

fn dependents_in(findings: Findings) -> Dependents {
  claim every id: ActId {
    every amendment: ActId { result.has(id, amendment) == findings.needs(id, amendment) }
  }

  var index = Dependents()
  ids = findings.sources.keys()
  for at, id in ids {
    invariant every a: ActId {
      every b: ActId {
        index.has(a, b) == (ids[..at].has(a) and findings.needs(a, b))
      }
    }

    index.add(id, findings.prerequisites(id))
  }

  index
}

// Whether it starts at the law, and each act but the last is in force and is amended by the next.
spec fn is_chain(chain: [ActId], law: ActId, findings: Findings) -> Bool {
  chain.size > 0 and chain[0] == law and every i in 1..chain.size {
    findings.sources.get(chain[i - 1]) is some(:found(act))
      and act.effective <= findings.day
      and act.amended_by.has(chain[i])
  }
}

spec fn is_unsound(id: ActId, findings: Findings) -> Bool {
  is_broken(id, findings) or is_misindexed(id, findings)
}

// Whether each of these acts was found, comes after its amendments in the list, has a true index,
// and has no part in a conflict.
spec fn are_sound(ids: [ActId], findings: Findings) -> Bool {
  opaque
  every at, id in ids {
    findings.sources.has(id)
      and not is_unsound(id, findings)
      and not findings.conflicts.has(id)
      and every amendment: ActId {
        not findings.needs(id, amendment) or ids[..at].has(amendment)
      }
  }
}

// Whether it's the right verdict on a law that has no fault.
spec fn suits(verdict: Verdict, law: ActId, findings: Findings) -> Bool {
  some(:found(act)) = findings.sources.get(law) else return false
  if act.effective > findings.day {
    return verdict is :not_in_force(from) and from == act.effective
  }

  verdict is :delivered(done) and identical(findings.consolidated.get(law), some(done))
}

// Whether the list has the amendments of each of its acts.
spec fn is_closed(ids: [ActId], findings: Findings) -> Bool {
  every id in ids {
    every amendment: ActId { not findings.needs(id, amendment) or ids.has(amendment) }
  }
}

spec fn are_clear(ids: [ActId], at_fault: Faults, findings: Findings) -> Bool {
  opaque
  is_closed(ids, findings) and every id in ids { not at_fault.has(id) }
}

proof fn sound_acts_are_consolidated(ids: [ActId], laws: [ActId], findings: Findings, count: Int) {
  require findings.is_complete(laws), are_sound(ids, findings), 0 <= count <= ids.size

  claim every id in ids[..count] { findings.consolidated.has(id) }

  if count > 0 { sound_acts_are_consolidated(ids, laws, findings, count - 1) }
}

proof fn search_stays_outside(
  reached: [ActId],
  ids: [ActId],
  at_fault: Faults,
  findings: Findings,
  count: Int,
) {
  require are_clear(ids, at_fault, findings), 0 <= count <= reached.size
  require every at, id in reached {
    at_fault.has(id) or any earlier in 0..at { findings.needs(id, reached[earlier]) }
  }

  claim every at in 0..count { not ids.has(reached[at]) }

  if count > 0 {
    search_stays_outside(reached, ids, at_fault, findings, count - 1)
  }
}

proof fn chain_is_spoiled(
  spoiled: Set<ActId>,
  chain: [ActId],
  law: ActId,
  findings: Findings,
  at: Int,
) {
  require 0 <= at < chain.size, is_chain(chain, law, findings), spoiled.has(chain[chain.size - 1])
  require every amendment in spoiled.keys() {
    every id: ActId { not findings.needs(id, amendment) or spoiled.has(id) }
  }

  claim spoiled.has(chain[at])

  if at < chain.size - 1 { chain_is_spoiled(spoiled, chain, law, findings, at + 1) }
}
