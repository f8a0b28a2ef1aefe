import graph
import random
import ./acts { Act, Words }
import ./helpers { amend, anns_license, new_act, new_law, snapshot_for, words }

fn verdicts(library: [Act], laws: [ActId], day: Str = "2022-01-01") -> Text {
  snapshot = snapshot_for(library, anns_license(laws, day))
  lines = snapshot.verdicts.map(((law, verdict)) => match verdict {
    :delivered(_) => "{law} delivered"
    :not_in_force(from) => "{law} from {from}"
    :faulty(culprits) => "{law} lacks {culprits.join("+")}"
  })

  lines.join(", ")
}

// One amendment changes two laws, and is itself amended, by an act that's amended too.
fn library(in_mills: Words = "10", in_correction: Words = "12") -> List<Act> {
  [
    new_law("bees"),
    new_law("harbor", ["fees"]),
    new_law("mills", ["fees"]),
    new_act(
      "fees",
      "2020-01-01",
      [amend("harbor", "1", words("10", "20")), amend("mills", "1", words(in_mills, "30"))],
      ["correction"],
    ),
    new_act("correction", "2021-01-01", [amend("fees", "1", words("20", "12"))], ["errata"]),
    new_act("errata", "2021-06-01", [amend("correction", "1", words(in_correction, "13"))]),
  ]
}

const all_laws: List<ActId> = ["mills", "bees", "harbor"]

test "sound laws are delivered, and only if they're licensed" {
  expect verdicts(library(), all_laws) == "bees delivered, harbor delivered, mills delivered"
  expect verdicts(library(), ["mills"]) == "mills delivered"
  expect verdicts(library(), []) == ""
}

test "a missing act withholds every law that depends on it, and no other" {
  missing = each("fees", "correction", "errata")
  expect verdicts(library().filter(act => act.id != missing), all_laws)
    == "bees delivered, harbor lacks {missing}, mills lacks {missing}"
}

test "absent words in an amendment withhold its laws, from the day that they're needed" {
  expect verdicts(library(in_correction: "99"), all_laws, day: "2021-06-01")
    == "bees delivered, harbor lacks errata, mills lacks errata"
  expect verdicts(library(in_correction: "99"), all_laws, day: "2021-05-31")
    == "bees delivered, harbor delivered, mills delivered"
}

test "absent words in one licensed law withhold the amendment's other laws" {
  expect verdicts(library(in_mills: "99"), all_laws)
    == "bees delivered, harbor lacks fees, mills lacks fees"
  expect verdicts(library(in_mills: "99"), ["harbor"]) == "harbor delivered"
}

test "a misfit in one section doesn't hide absent words in another" {
  var damaged = library(in_mills: "99")
  damaged[2] = new_law("mills", ["fees", "tolls"])
  damaged.push(new_act("tolls", "2019-01-01", [amend("mills", "7", :repeal)]))
  expect verdicts(damaged, all_laws) == "bees delivered, harbor lacks fees, mills lacks fees+tolls"
}

test "words aren't looked for in a law whose text isn't known" {
  var damaged = library(in_mills: "99")
  damaged[2] = new_law("mills", ["fees", "tolls"])
  expect verdicts(damaged, all_laws) == "bees delivered, harbor delivered, mills lacks tolls"
}

test "a law is withheld if it's missing, or not in force yet" {
  expect verdicts(library(), ["bees", "roads"], day: "2009-12-31")
    == "bees from 2010-01-01, roads lacks roads"
}

test "every act at fault is named" {
  expect verdicts([new_law("harbor", ["b", "a"])], ["harbor"]) == "harbor lacks a+b"
}

test "each law names just the acts at fault behind it, however many there are" (seed: u32) {
  // Every act lists a few others at random, which makes cycles and wrong indexes. Some are missing.
  var rng = random.new(seed)
  ids = List.filled_by(250, i => new_law("act-{i}").id)
  acts = ids
    .filter(_ => rng.below(10) > 0)
    .map(id => new_law(id, List.filled_by(rng.below(4), _ => ids[rng.below(ids.size)])))
  laws = ids.filter(_ => rng.below(3) == 0)
  snapshot = snapshot_for(acts, anns_license(laws))
  expect snapshot.faults.size > 64
  for (law, verdict) in snapshot.verdicts {
    behind = graph.reachable([law], id => snapshot.findings.prerequisites(id)).keys()
    expected = behind.filter(id => snapshot.faults.has(id)).sorted()
    expect if expected.is_empty() { verdict is :delivered(_) } else { verdict == :faulty(expected) }
  }
}

test "a law isn't delivered without a change that both indexes leave out" {
  var damaged = library()
  damaged[2].amended_by = Set()
  damaged[3].amends = Set.of(["harbor"])
  expect verdicts(damaged, all_laws) == "bees delivered, harbor lacks fees, mills lacks mills"

  // Nor does it help if the amendment can't be finished.
  expect verdicts(damaged.filter(act => act.id != "errata"), all_laws)
    == "bees delivered, harbor lacks errata, mills lacks mills"
}
