import ./acts { Act, ActId }
import ./helpers { amend, date, findings_for, new_act, new_law, words }
import ./model { Model }

fn delivery_of(library: [Act], laws: [ActId], choices: [u8] = []) -> List<File> {
  license = snapshot.License { customer: "Ann", as_of: date("2022-01-01"), laws: Set.of(laws) }
  files_of(snapshot.judge(license, findings_for(library, laws, license.as_of, choices)))
}

test "a delivery has each law's text and history, and both lists" {
  notice = "As of 2022-01-01. Licensed to Ann.\n\n"
  expect delivery_of([new_law("bees")], ["bees"]).map(file => (file.name, file.text)) == [
    ("laws/bees.txt", "The bees act\n{notice}1. Pay 10.\n"),
    (
      "histories/bees.txt",
      "The bees act\n{notice}Section 1\n  2010-01-01 enacted as section 1: \"Pay 10.\"\n",
    ),
    ("contents.txt", "Laws delivered\n{notice}bees: The bees act\n"),
    ("withheld.txt", "Laws withheld\n{notice}None.\n"),
  ]
}

test "withheld laws get no files, and their reasons keep one order" (choices: List<u8>) {
  library = [
    new_law("harbor", ["fees"]),
    new_law("mills", ["fees"]),
    new_law("roads", ["tolls"]),
    new_act("airships", "2030-01-01", []),
    new_act("fees", "2020-01-01", [
      amend("mills", "7", :repeal),
      amend("harbor", "1", words("11", "20")),
    ]),
  ]
  files = delivery_of(library, ["roads", "mills", "harbor", "airships"], choices)
  expect files.map(file => file.name) == ["contents.txt", "withheld.txt"]
  expect files[1].text.trim() == `
    Laws withheld
    As of 2022-01-01. Licensed to Ann.

    airships: not in force until 2030-01-01
    harbor: because of fees
    mills: because of fees
    roads: because of tolls

    Acts at fault
      fees s. 1 can't be applied to mills: there's no section 7
      fees s. 2 can't be applied to harbor: section 1 doesn't have the words "11"
      tolls is missing from the repository
    `
}

test "the list of laws withheld grows with the faults, and not with their square" {
  laws = List.filled_by(100, i => new_law("law-{i}", ["omnibus"]))
  omnibus = new_act("omnibus", "2020-01-01", laws.map(law => amend(law.id, "7", :repeal)))
  files = delivery_of(laws + [omnibus], laws.map(law => law.id))
  expect files[1].text.count("there's no section 7") == 100
}

// ## Invented libraries

// Checks each law against the model, and returns the delivery.
fn check_against_model(library: List<Act>) -> List<File> {
  files = delivery_of(library, model.laws)
  for law in model.laws {
    heading = "The {law} act\nAs of 2022-01-01. Licensed to Ann.\n"
    expected = Model { library, day: date("2022-01-01") }.delivered(law)
    expect files.first_where(file => file.name == "laws/{law}.txt")?.text
      == expected.map(((wording, _)) => heading + wording)
    expect files.first_where(file => file.name == "histories/{law}.txt")?.text
      == expected.map(((_, history)) => heading + history)
    expect files[files.size - 1].text.contains("\n{law}: because of ") == (expected is none)
  }

  files
}

test "the laws delivered, their texts and their histories are the model's" {
  var delivered = 0, altered = 0
  for seed in 0..1000 {
    files = check_against_model(model.invent_library(u32(seed)))
    delivered += files.count(file => file.name.starts_with("laws/"))
    altered += files.count(file => file.text.contains("as altered"))
  }

  // The libraries have plenty of each outcome, so the comparison means something.
  expect 1000 < delivered < 2500 and altered > 100
}

test "the order of arrival never changes a byte" (seed: u32, choices: [u8; 16]) {
  library = model.invent_library(seed)
  expect delivery_of(library, model.laws.reversed(), choices) == check_against_model(library)
}

test "a delivery is the same as if later amendments had never been made" (seed: u32) {
  library = model.invent_library(seed)
  later = Set.of(library.filter(act => act.effective.year > 2022).map(act => act.id))
  earlier = library
    .filter(act => not later.has(act.id))
    .map(act => Act { ..act, amended_by: act.amended_by.difference(later) })
  expect delivery_of(earlier, model.laws) == delivery_of(library, model.laws)
}
