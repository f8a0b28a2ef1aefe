// Decides which of the licensed laws are delivered, and why the others are withheld.
import json { Json }
import time { Date }
import ./acts { ActId, Name }
import ./consolidation { Consolidated }
import ./faults { Faults, is_broken, is_misindexed }
import ./findings { Findings }
import ./withholding { is_chain, lead_to_no_fault }

// What the customer has been promised.
pub data License is Json { customer: Name, as_of: Date, laws: Set<ActId> }

pub type Verdict =
  | delivered(Frozen<Consolidated>)
  | not_in_force(Date)
  | faulty(List<ActId>)  // The acts at fault, among the law and all that it depends on.

// The verdicts are in order of id.
pub data Snapshot {
  customer: Name,
  verdicts: List<(ActId, Verdict)>,
  faults: Faults,
  findings: Findings,
}

pub fn judge(license: License, take findings: Findings) -> Snapshot {
  // Each licensed law gets one verdict, and no other law gets any.
  claim is_permutation(result.verdicts.map(entry => entry.0), license.laws.keys())

  // A law is withheld if any chain of amendments, however long, leads from it to an act that's
  // broken or misindexed.
  claim every entry in result.verdicts {
    every chain: [ActId] {
      if is_chain(chain, entry.0, old findings)
          and is_broken_or_misindexed(chain[chain.size - 1], old findings) {
        entry.1 is :faulty(_)
      }
    }
  }

  // No law is delivered without an amendment that the run has read.
  claim every entry in result.verdicts {
    every amendment: ActId {
      if entry.1 is :delivered(_) and (old findings).instructs(amendment, entry.0) {
        (old findings).needs(entry.0, amendment)
      }
    }
  }

  // A law that's sound, with all that it depends on, is never withheld for a fault.
  claim if (old findings).is_complete(license.laws.keys()) {
    every entry in result.verdicts {
      every ids: [ActId] {
        not are_sound_in_order(ids, old findings)
          or not ids.has(entry.0)
          or entry.1 is not :faulty(_)
      }
    }
  }

  // Such a law is delivered, as itself, if it's in force.
  claim every entry in result.verdicts {
    entry.1 is :faulty(_) or suits(entry.1, entry.0, old findings)
  }

  claim identical(result.findings, old findings), result.customer == license.customer

  at_fault = faults.find(findings)
  prove every ids: [ActId] {
    if findings.is_complete(license.laws.keys()) and are_sound_in_order(ids, findings) {
      lead_to_no_fault(ids, at_fault, findings)
    }
  } by {
    sound_acts_are_consolidated(ids, license.laws.keys(), findings, ids.size)
  }

  laws = license.laws.keys().sorted()
  spoiled = withholding.spoiled_acts(at_fault, findings)
  culprits = withholding.culprits_by_law(laws, spoiled, at_fault, findings)
  verdicts = laws.map(
    law => (
      law,
      if spoiled.has(law) {
        Verdict.faulty(culprits[law])
      } else {
        verdict_on_sound(law, findings)
      },
    )
  )
  Snapshot { customer: license.customer, verdicts, faults: at_fault, findings }
}

fn verdict_on_sound(law: ActId, findings: Findings) -> Verdict {
  claim suits(result, law, findings)

  act = findings.act(law) else panic("a law that wasn't found is at fault")
  if not act.is_in_force(findings.day) { return :not_in_force(act.effective) }

  :delivered(findings.consolidated.get(law) else panic("only a fault holds a law back"))
}

// ## Terms for claims

spec fn is_broken_or_misindexed(id: ActId, findings: Findings) -> Bool {
  is_broken(id, findings) or is_misindexed(id, findings)
}

// Whether each of these acts was found, comes after its amendments in the list, has a true index,
// and has no part in a conflict.
spec fn are_sound_in_order(ids: [ActId], findings: Findings) -> Bool {
  opaque
  every at, id in ids {
    findings.sources.has(id)
      and not is_broken_or_misindexed(id, findings)
      and not findings.conflicts.has(id)
      and every amendment: ActId {
        not findings.needs(id, amendment) or ids[..at].has(amendment)
      }
  }
}

// Whether it's the right verdict on a law that has no fault.
spec fn suits(verdict: Verdict, law: ActId, findings: Findings) -> Bool {
  some(:found(act)) = findings.sources.get(law) else return false
  if act.effective > findings.day {
    return verdict is :not_in_force(from) and from == act.effective
  }

  verdict is :delivered(done) and identical(findings.consolidated.get(law), some(done))
}

proof fn sound_acts_are_consolidated(ids: [ActId], laws: [ActId], findings: Findings, count: Int) {
  require findings.is_complete(laws), are_sound_in_order(ids, findings), 0 <= count <= ids.size

  claim every id in ids[..count] { findings.consolidated.has(id) }

  if count > 0 { sound_acts_are_consolidated(ids, laws, findings, count - 1) }
}
