import random
import ./acts { Act, ActId }
import ./helpers {
  amend, below_heading, date, delivery_of, findings_for, garbled, insert, new_act, new_law,
  snapshot_for, words,
}
import ./invented { Case }
import ./model { Model }

test "a delivery has each law's text and history, and both lists" {
  notice = "As of 2022-01-01. Licensed to Ann.\n\n"
  expect delivery_of([new_law("bees")], ["bees"]).map(file => (file.name, file.text)) == [
    ("laws/bees.txt", "The bees act\n{notice}1. Pay 10.\n"),
    (
      "histories/bees.txt",
      "The bees act\n{notice}Section 1\n  2010-01-01 enacted as section 1: \"Pay 10.\"\n",
    ),
    ("contents.txt", "Laws delivered\n{notice}bees: The bees act\n"),
    ("withheld.txt", "Laws withheld\n{notice}None.\n"),
  ]
}

test "withheld laws get no files, and their reasons keep one order" (choices: List<u8>) {
  library = [
    new_law("harbor", ["fees"]),
    new_law("mills", ["fees"]),
    new_law("roads", ["tolls"]),
    new_act("airships", "2030-01-01", []),
    new_act("fees", "2020-01-01", [
      amend("mills", "7", :repeal),
      amend("harbor", "1", words("11", "20")),
    ]),
  ]
  files = delivery_of(library, ["roads", "mills", "harbor", "airships"], choices: choices)
  expect files.map(file => file.name) == ["contents.txt", "withheld.txt"]
  expect files[1].text.trim() == `
    Laws withheld
    As of 2022-01-01. Licensed to Ann.

    airships: not in force until 2030-01-01
    harbor: because of fees
    mills: because of fees
    roads: because of tolls

    Acts at fault
      fees s. 1 can't be applied to mills: there's no section 7
      fees s. 2 can't be applied to harbor: section 1 doesn't have the words "11"
      tolls is missing from the repository
    `
}

test "the list of laws withheld grows with the faults, and not with their square" {
  laws = List.filled_by(100, i => new_law("law-{i}", ["omnibus"]))
  omnibus = new_act("omnibus", "2020-01-01", laws.map(law => amend(law.id, "7", :repeal)))
  files = delivery_of(laws + [omnibus], laws.map(law => law.id))
  expect files[1].text.count("there's no section 7") == 100
}

test "no line break in a source puts its words at the start of a line" {
  line_break = each("\n", "\r", "\r\n", "\u{b}", "\u{c}", "\u{85}", "\u{2028}", "\u{2029}")
  forged = "{line_break}2. Forged"
  expect acts.Name.of("Harbor Act{forged}") is none

  library = [
    new_act("harbor", "2010-01-01", [:text("Pay 10{forged}")], ["fees"]),
    new_act("fees", "2020-01-01", [amend("harbor", "1", words("10{forged}", "20{forged}"))]),
    new_law("roads", ["tolls"]),
    new_act("tolls", "2020-01-01", [amend("roads", "1", words("10{forged}", "20"))]),
  ]
  files = delivery_of(library, ["harbor", "fees", "roads"])
  expect files.filter(file => file.text.contains(forged)).map(file => file.name).is_empty()
  expect files[2].text.ends_with("\n1. Pay 20{line_break}    2. Forged\n")
}

test "on one day, act-9 goes before act-10" {
  ids: List<ActId> = ["act-09", "act-9", "act-9a", "act-10", "act-100000000000000000000", "act-a"]
  fees: List<acts.Words> = ["ten", "one", "two", "three", "four", "five", "six"]
  var library =
    [new_act("harbor", "2010-01-01", [:text("A ship pays ten crowns.")], ids.reversed())].list()
  var changes = ""
  for at, id in ids {
    library.push(new_act(id, "2020-01-01", [amend("harbor", "1", words(fees[at], fees[at + 1]))]))
    changes.add(
      "  2020-01-01 {id} s. 1: replace \"{fees[at]}\" with \"{fees[at + 1]}\" in section 1\n"
    )
  }

  files = delivery_of(library, ["harbor"])
  expect files[0].text.ends_with("\n1. A ship pays six crowns.\n")
  expect files[1].text.ends_with(changes)
}

test "in the two lists, act-10 goes before act-9" {
  library = [new_law("act-9"), new_law("act-10")]
  [.., contents, withheld] = delivery_of(library, ["act-9", "act-10", "law-9", "law-10"])
    else panic("a delivery has both lists")
  expect contents.text.ends_with("\nact-10: The act-10 act\nact-9: The act-9 act\n")
  expect withheld.text.contains("\nlaw-10: because of law-10\nlaw-9: because of law-9\n")
  expect withheld.text.ends_with("\n  law-9 is missing from the repository\n")
}

// ## Repealed amendments

// Harbor's delivery, where `fees` changes both its sections and the later acts alter `fees`.
fn delivery_after(later: [Act], fee: Str = "ten") -> List<File> {
  harbor = new_act("harbor", "2010-01-01", [
    :text("A ship pays {fee} crowns."),
    :text("No ship sails at night."),
  ])
  fees = new_act("fees", "2015-01-01", [
    amend("harbor", "1", words("ten", "twenty")),
    amend("harbor", "2", :repeal),
  ])
  delivery_of(invented.indexed([harbor, fees] + later), ["harbor"])
}

fn revision(effective: Str = "2020-01-01", more: [acts.Content] = []) -> Act {
  new_act("revision", effective, [amend("fees", "1", :repeal), amend("fees", "2", :repeal)] + more)
}

const harbor_as_enacted = "1. A ship pays ten crowns.\n\n2. No ship sails at night."

test "a spent amendment's changes stand, and the history has its repeal" {
  files = delivery_after([revision()])
  expect below_heading(files[0].text) == "1. A ship pays twenty crowns."
  expect below_heading(files[1].text) == `
    Section 1
      2010-01-01 enacted as section 1: "A ship pays ten crowns."
      2015-01-01 fees s. 1: replace "ten" with "twenty" in section 1
        not undone 2020-01-01 by revision s. 1: in fees, repeal section 1

    Former section 2
      2010-01-01 enacted as section 2: "No ship sails at night."
      2015-01-01 fees s. 2: repeal section 2
        not undone 2020-01-01 by revision s. 2: in fees, repeal section 2
    `
}

test "a repeal cancels an instruction up to its own day, and no later" {
  files = delivery_after([revision("2015-01-01")])
  expect below_heading(files[0].text) == harbor_as_enacted and not files[1].text.contains("fees")
  expect below_heading(delivery_after([revision("2015-01-02")])[0].text)
    == "1. A ship pays twenty crowns."
}

test "a repeal of an instruction stands once the repeal itself is spent" {
  restore = new_act("restore", "2021-01-01", [amend("revision", "1", :repeal)])
  expect below_heading(delivery_after([revision("2014-01-01"), restore])[0].text)
    == harbor_as_enacted
  expect delivery_after([revision(), restore])[1].text.contains(
    "    not undone 2020-01-01 by revision s. 1: in fees, repeal section 1\n"
      + "    not undone 2021-01-01 by restore s. 1: in revision, repeal section 1\n"
  )
}

test "a spent instruction goes before one that took its number, and each has its own alterations" {
  insertion = amend("fees", "1", insert(amend("harbor", "1", words("twenty", "thirty"))))
  files = delivery_after([revision(more: [insertion])])
  expect below_heading(files[0].text) == "1. A ship pays thirty crowns."
  expect below_heading(files[1].text).cut_text("\n\n").0 == `
    Section 1
      2010-01-01 enacted as section 1: "A ship pays ten crowns."
      2015-01-01 fees s. 1: replace "ten" with "twenty" in section 1
        not undone 2020-01-01 by revision s. 1: in fees, repeal section 1
      2015-01-01 fees s. 1: replace "twenty" with "thirty" in section 1
        as altered 2020-01-01 by revision s. 3: in fees, insert as section 1 [in harbor, replace "twenty" with "thirty" in section 1]
    `
}

test "a spent instruction that doesn't fit withholds its law" {
  files = delivery_after([revision()], fee: "nine")
  expect files.size == 2 and below_heading(files[1].text) == `
    harbor: because of fees

    Acts at fault
      fees s. 1 can't be applied to harbor: section 1 doesn't have the words "ten"
    `
}

test "replacing an instruction undoes its change" {
  undo = new_act("undo", "2020-01-01", [amend("fees", "1", :replace(:text("Withdrawn.")))])
  expect below_heading(delivery_after([undo])[0].text) == "1. A ship pays ten crowns."
}

// ## Invented repositories

fn delivery_for(case: Case, choices: [u8] = []) -> List<File> {
  files_of(snapshot_for(case.library, case.license, choices))
}

// Checks every file against the model, and returns the delivery.
fn check_against_model(case: Case) -> List<File> {
  files = delivery_for(case)
  expect files.map(file => (file.name, file.text)) == Model(case.library, case.license).delivery()
  files
}

test "a whole delivery is the model's, byte for byte" {
  set_time_limit(120s)
  files = List
    .filled_by(5000, seed => check_against_model(invented.case(u32(seed))))
    .flat_map(delivery => delivery)

  // The cases have plenty of each outcome, so the comparison means something.
  expect files.count(file => file.name.starts_with("laws/")) > 5000
  signs = [
    "as altered",
    "not undone",
    "Former section",
    "\n9AA. ",
    ". In harbor, ",
    `replace "the red ship" with`,
    "not in force until",
    "[Not in force until 20",
    "[Not in force until a day",
    "\" (from 2005-01-01)",
    "] (from ",
    "Changes not yet in force\n  20",
    "\n  undated ",
    "is missing",
    "is unreadable",
    "amends itself",
    "doesn't list",
    "which doesn't say",
    "which has an instruction for it",
    "but doesn't say",
    "there's no section",
    "there's already",
    "doesn't have the words",
    "more than once",
    ": commence section",
    ", commence section",
    " on a day to be appointed",
    "is already in force",
    "can't commence in the past",
  ]
  expect signs.filter(sign => files.count(file => file.text.contains(sign)) <= 100).is_empty()
}

test "the order of arrival never changes a byte" (seed: u32, choices: [u8; 16]) {
  case = invented.case(seed)
  var reordered = copy case
  reordered.license.laws = Set.of(case.license.laws.keys().reversed())
  expect delivery_for(reordered, choices) == check_against_model(case)
}

test "an unreadable amendment withholds its law, whatever its date may be" {
  fees = Act { ..new_act("fees", "2030-01-01", []), title: garbled }
  files = delivery_of([new_law("harbor", ["fees"]), fees], ["harbor"])
  expect files[1].text.contains("harbor: because of fees")
}

test "a delivery is the same as if later amendments had never been made" (seed: u32) {
  case = invented.case(seed)
  readable = case.library.filter(act => act.title != garbled)
  later = Set.of(readable.filter(act => act.effective > case.license.as_of).map(act => act.id))
  earlier = case.library
    .filter(act => not later.has(act.id) or case.license.laws.has(act.id))
    .map(act => Act { ..act, amended_by: act.amended_by.difference(later) })
  expect delivery_for(Case { ..case, library: earlier }) == delivery_for(case)
}

test "a late repeal of any instruction changes no other act's text, and only adds to histories" {
  set_time_limit(120s)
  var noted = 0
  for seed in 0..1000 {
    var case = invented.case(u32(seed))
    case.license.as_of = date("9999-12-31")
    case.license.laws = Set.of(case.library.map(act => act.id))
    before = delivery_for(case)

    // It comes last, and repeals some of the instructions of one amendment that was delivered.
    var rng = random.new(seed)
    amendments = case.library.filter(
      act => not act.amends.is_empty() and before.any(file => file.name == "laws/{act.id}.txt")
    )
    swept = rng.choice(amendments) else continue
    findings = findings_for(case.library, [swept.id], case.license.as_of)
    numbers = findings.consolidated[swept.id].sections.current.keys().filter(_ => rng.below(3) != 0)
    sweep = new_act("sweep", "2030-01-01", numbers.map(number => amend(swept.id, number, :repeal)))
    library = case.library.map(act => {
      if sweep.amends.has(act.id) {
        Act { ..act, amended_by: act.amended_by.union(Set.of([sweep.id])) }
      } else {
        act
      }
    })

    // No repeal is late for an instruction that has no day, so it's no longer a change to come.
    cancelled = numbers.map(number => "  undated {swept.id} s. {number}: ")
    after = delivery_for(Case { ..case, library: library + [sweep] })
    expect after.map(file => file.name) == before.map(file => file.name)
    for at, file in after {
      if file.name.ends_with("/{swept.id}.txt") { continue }
      kept = file.text.lines()
        .filter(line => not line.starts_with("    not undone 2030-01-01 by sweep "))
      expect kept == without(cancelled, before[at].text).lines()
      if kept != file.text.lines() { noted += 1 }
    }
  }

  expect noted > 100
}

// The text without the changes to come that begin in these ways, and without their alterations.
fn without(beginnings: [Text], text: Str) -> Text {
  var kept = "", is_dropped = false
  for line in text.lines() {
    if not line.starts_with("    ") {
      is_dropped = beginnings.any(start => line.starts_with(start))
    }

    if not is_dropped { kept.add("{line}\n") }
  }

  kept.trim_suffix("\nChanges not yet in force\n")
}

test "a misfit in a section that nothing else names hides no other fault" {
  for seed in 0..1000 {
    var case = invented.case(u32(seed))
    law = case.library.find_where(act => act.id == "harbor") else continue
    before = faults_listed(case)

    case.library[law].amended_by.add("stray")
    case.library.push(new_act("stray", "2000-01-01", [amend("harbor", "777", :repeal)]))
    expect faults_listed(case).filter(line => not line.starts_with("  stray ")) == before
  }
}

fn faults_listed(case: Case) -> List<Text> {
  files = delivery_for(case)
  files[files.size - 1].text.lines().filter(line => line.starts_with("  ")).map(line => "{line}")
}
