import ./acts { Act, ActId }
import ./helpers { amend, date, findings_for, new_act, new_law, words }

fn delivery_of(library: [Act], laws: [ActId], choices: [u8] = []) -> List<File> {
  license = snapshot.License { customer: "Ann", as_of: date("2022-01-01"), laws: Set.of(laws) }
  files_of(snapshot.judge(license, findings_for(library, laws, license.as_of, choices)))
}

test "a delivery has each law's text and history, and both lists" {
  notice = "As of 2022-01-01. Licensed to Ann.\n\n"
  expect delivery_of([new_law("bees")], ["bees"]).map(file => (file.name, file.text)) == [
    ("laws/bees.txt", "The bees act\n{notice}1. Pay 10.\n"),
    (
      "histories/bees.txt",
      "The bees act\n{notice}Section 1\n  2010-01-01 enacted as section 1: \"Pay 10.\"\n",
    ),
    ("contents.txt", "Laws delivered\n{notice}bees: The bees act\n"),
    ("withheld.txt", "Laws withheld\n{notice}None.\n"),
  ]
}

test "withheld laws get no files, and their reasons keep one order" (choices: List<u8>) {
  library = [
    new_law("harbor", ["fees"]),
    new_law("mills", ["fees"]),
    new_law("roads", ["tolls"]),
    new_act("airships", "2030-01-01", []),
    new_act("fees", "2020-01-01", [
      amend("mills", "7", :repeal),
      amend("harbor", "1", words("11", "20")),
    ]),
  ]
  files = delivery_of(library, ["roads", "mills", "harbor", "airships"], choices)
  expect files.map(file => file.name) == ["contents.txt", "withheld.txt"]
  expect files[1].text.trim() == `
    Laws withheld
    As of 2022-01-01. Licensed to Ann.

    airships
      airships takes effect on 2030-01-01
    harbor
      fees s. 1 can't be applied to mills: there's no section 7
      fees s. 2 can't be applied to harbor: section 1 doesn't have the words "11"
    mills
      fees s. 1 can't be applied to mills: there's no section 7
      fees s. 2 can't be applied to harbor: section 1 doesn't have the words "11"
    roads
      tolls is missing from the repository
    `
}
