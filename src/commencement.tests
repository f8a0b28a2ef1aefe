// Staged acts, from the JSON that the repository holds to the files that the customer gets.
import ./acts { Act, ActId }
import ./helpers { amend, below_heading, day, delivery_of, insert, new_act, words }
import ./invented

const harbor_json = `
  {"id": "harbor", "title": "Harbor Act", "effective": "2010-01-01", "amended_by": ["fees"],
  "sections": {
  "1": {"text": "A ship pays ten crowns."},
  "2": {"text": "No ship sails at night."},
  "3": {"text": "Pilots need a permit.", "effective": "by order"}}}
  `

pub const fees_json = `
  {"id": "fees", "title": "Fees Act", "effective": "2015-01-01", "amends": ["harbor"], "sections": {
  "1": {"amend": {"act": "harbor", "section": "1",
    "change": {"replace_words": {"find": "ten", "put": "twenty"}}}},
  "2": {"effective": "2023-01-01", "amend": {"act": "harbor", "section": "1",
    "change": {"replace_words": {"find": "twenty", "put": "thirty"}}}},
  "3": {"amend": {"act": "harbor", "section": "2", "change": "repeal"}, "effective": "by order"}}}
  `

fn parsed(id: Str, body: Str) -> Act {
  :found(act) = acts.parse(id, body) else panic("the test's act is readable")
  act.value
}

fn library_with(later: [Act]) -> List<Act> {
  invented.indexed([parsed("harbor", harbor_json), parsed("fees", fees_json)] + later)
}

// What each file has below its heading.
fn files_from(library: [Act], as_of: Str, laws: [ActId] = ["harbor"]) -> Map<Text, Text> {
  Map.of(delivery_of(library, laws, as_of), file => (file.name, copy below_heading(file.text)))
}

fn text(as_of: Str, later: [Act] = []) -> Text {
  files_from(library_with(later), as_of)["laws/harbor.txt"]
}

fn history(as_of: Str, later: [Act] = []) -> Text {
  files_from(library_with(later), as_of)["histories/harbor.txt"]
}

fn withheld(as_of: Str, later: [Act]) -> Text {
  files_from(library_with(later), as_of)["withheld.txt"]
}

// ## Sections' days

test "a section and an instruction each wait for their own day" {
  expect text("2022-01-01") == `
    1. A ship pays twenty crowns.

    2. No ship sails at night.

    3. [Not in force until a day to be appointed.]
    `
  expect history("2022-01-01") == `
    Section 1
      2010-01-01 enacted as section 1: "A ship pays ten crowns."
      2015-01-01 fees s. 1: replace "ten" with "twenty" in section 1

    Section 2
      2010-01-01 enacted as section 2: "No ship sails at night."

    Section 3
      2010-01-01 enacted as section 3: "Pilots need a permit." (from a day to be appointed)

    Changes not yet in force
      2023-01-01 fees s. 2: replace "twenty" with "thirty" in section 1
      undated fees s. 3: repeal section 2
    `
  expect text("2023-01-01").starts_with("1. A ship pays thirty crowns.")
  expect history("2023-01-01")
    .ends_with("\n\nChanges not yet in force\n  undated fees s. 3: repeal section 2")
  expect not history("2014-12-31").contains("not yet in force")
  expect text("2014-12-31").starts_with("1. A ship pays ten crowns.")
}

fn rise(put: Text) -> Act {
  new_act("rise", "2020-01-01", [amend("harbor", "1", words("twenty crowns", put))])
}

test "another act's change may come between two stages" {
  later = [rise("twenty marks")]
  expect text("2023-01-01", later).starts_with("1. A ship pays thirty marks.")
  expect history("2023-01-01", later).cut_text("\n\n").0 == `
    Section 1
      2010-01-01 enacted as section 1: "A ship pays ten crowns."
      2015-01-01 fees s. 1: replace "ten" with "twenty" in section 1
      2020-01-01 rise s. 1: replace "twenty crowns" with "twenty marks" in section 1
      2023-01-01 fees s. 2: replace "twenty" with "thirty" in section 1
    `
}

test "an instruction needn't fit until its day" {
  later = [rise("forty marks")]
  expect text("2022-12-31", later).starts_with("1. A ship pays forty marks.")
  expect withheld("2023-01-01", later).starts_with("harbor: because of fees\n")
}

test "a repeal cancels an instruction up to its own day, or while it has none" {
  (effective, fee, spent) = each(("2023-01-01", "twenty", 1), ("2023-01-02", "thirty", 2))
  later = [
    new_act("revision", effective, List.filled_by(3, i => amend("fees", "{i + 1}", :repeal))),
  ]
  expect text("2024-01-01", later).starts_with("1. A ship pays {fee} crowns.\n\n2. No ship")
  expect history("2024-01-01", later).count("\n    not undone {effective} by revision") == spent
  expect not history("2024-01-01", later).contains("not yet in force")
}

fn late(effective: Str) -> Act {
  dusk = amend("harbor", "2", words("night", "dusk"))
  new_act("late", "2020-01-01", [amend("fees", "4", insert(dusk, day(effective)))])
}

test "an inserted instruction has its own day, but none before the act in which it stands" {
  expect text("2020-12-31", [late("2021-01-01")]).contains("2. No ship sails at night.")

  (given, counted) = each(("2021-01-01", "2021-01-01"), ("2012-01-01", "2015-01-01"))
  expect text("2021-01-01", [late(given)]).contains("2. No ship sails at dusk.")
  expect history("2021-01-01", [late(given)]).contains(
    "\n  {counted} fees s. 4: replace \"night\" with \"dusk\" in section 2\n"
      + "    as altered 2020-01-01 by late s. 1: in fees, insert as section 4"
      + " [in harbor, replace \"night\" with \"dusk\" in section 2] (from {given})\n\nSection 3\n"
  )
}

test "replacing or renumbering a section keeps its day" {
  redo = new_act("redo", "2020-01-01", [
    amend("fees", "2", :replace(amend("harbor", "1", words("twenty", "fifty")))),
    amend("fees", "2", :renumber("9")),
  ])
  (as_of, fee, ending) = each(
    ("2022-01-01", "twenty", "\n9. [Not in force until 2023-01-01.]"),
    ("2023-01-01", "fifty", "\n9. In harbor, replace \"twenty\" with \"fifty\" in section 1."),
  )
  files = files_from(library_with([redo]), as_of, ["harbor", "fees"])
  expect files["laws/harbor.txt"].starts_with("1. A ship pays {fee} crowns.")
  expect files["laws/fees.txt"].ends_with(ending)
}

test "changes to come are in order of effect, with their alterations, and needn't fit" {
  var bill = new_act("bill", "2020-01-01", [
    amend("harbor", "7", :repeal),
    amend("harbor", "8", :repeal),
    amend("fees", "2", words("thirty", "forty")),
    amend("fees", "3", :repeal),
  ])
  bill.sections["1"].effective = day("by order")
  bill.sections["2"].effective = day("9999-12-31")
  bill.sections["4"].effective = day("2022-01-02")
  expect history("2022-01-01", [bill]).ends_with(`
    Changes not yet in force
      2023-01-01 fees s. 2: replace "twenty" with "forty" in section 1
        as altered 2020-01-01 by bill s. 3: in fees, replace "thirty" with "forty" in section 2
      9999-12-31 bill s. 2: repeal section 8
      undated bill s. 1: repeal section 7
      undated fees s. 3: repeal section 2
    `)
}

test "the indexes have to cover an instruction whose day hasn't come" {
  var stray =
    new_act("stray", "2020-01-01", [amend("harbor", "1", :repeal), amend("mills", "1", :repeal)])
  for number in ["1", "2"] { stray.sections[number].effective = day("by order") }
  expect withheld("2022-01-01", [stray]) == "None."

  stray.amends.swap_remove("mills")
  expect withheld("2022-01-01", [stray])
    .ends_with("stray has an instruction for mills, but doesn't say that it amends it")
}

// ## Orders

fn order_and_pilots() -> List<Act> {
  [
    new_act("order", "2016-01-01", [
      amend("fees", "3", :commence(day("2017-01-01"))),
      amend("harbor", "3", :commence(day("2018-01-01"))),
    ]),
    new_act("pilots", "2017-06-01", [amend("harbor", "3", words("permit", "license"))]),
  ]
}

test "an order commences a section of a law or of an amendment" {
  later = order_and_pilots()
  expect text("2016-12-31", later).contains("2. No ship sails at night.")
  expect text("2017-12-31", later)
    == "1. A ship pays twenty crowns.\n\n3. [Not in force until 2018-01-01.]"
  expect text("2018-01-01", later) == "1. A ship pays twenty crowns.\n\n3. Pilots need a license."
  expect history("2018-01-01", later).ends_with(`
    Section 3
      2010-01-01 enacted as section 3: "Pilots need a permit." (from a day to be appointed)
      2016-01-01 order s. 2: commence section 3 on 2018-01-01
      2017-06-01 pilots s. 1: replace "permit" with "license" in section 3

    Former section 2
      2010-01-01 enacted as section 2: "No ship sails at night."
      2017-01-01 fees s. 3: repeal section 2
        as altered 2016-01-01 by order s. 1: in fees, commence section 3 on 2017-01-01

    Changes not yet in force
      2023-01-01 fees s. 2: replace "twenty" with "thirty" in section 1
    `)
}

test "a missing order withholds the law" {
  library = library_with(order_and_pilots()).filter(act => act.id != "order")
  expect files_from(library, "2022-01-01")["withheld.txt"].starts_with("harbor: because of order\n")
}

fn delay(effective: Str, until: Str) -> List<Act> {
  [new_act("delay", effective, [amend("fees", "2", :commence(day(until)))])]
}

test "an order can put a section off, up to the day that it would start" {
  (until, dated, described) = each(
    ("2025-01-01", "2025-01-01", "2025-01-01"),
    ("by order", "undated", "a day to be appointed"),
  )
  later = delay("2023-01-01", until)
  expect text("2024-01-01", later).starts_with("1. A ship pays twenty crowns.")
  expect history("2024-01-01", later).ends_with(
    "\nChanges not yet in force\n"
      + "  {dated} fees s. 2: replace \"twenty\" with \"thirty\" in section 1\n"
      + "    as altered 2023-01-01 by delay s. 1: in fees, commence section 2 on {described}\n"
      + "  undated fees s. 3: repeal section 2"
  )
}

test "an order that comes too late, or gives a day in the past, withholds the law" {
  (effective, until, reason) = each(
    ("2023-01-02", "2025-01-01", "is already in force"),
    ("2022-06-01", "2022-05-31", "can't commence in the past"),
  )
  expect withheld("2024-01-01", delay(effective, until))
    == "harbor: because of delay\n\n"
      + "Acts at fault\n  delay s. 1 can't be applied to fees: section 2 {reason}"
}

test "an order's date counts as the act's if it's earlier, but is described as written" {
  expect history("2022-01-01", delay("2014-01-01", each("2013-01-01", "2014-06-01")))
    .contains("\n  2015-01-01 fees s. 2: ")
  expect history("2022-01-01", delay("2014-01-01", "2014-06-01")).contains("2 on 2014-06-01\n")
}

test "an order may give a date before its own, if the act that it commences is later" {
  var harbor = new_act("harbor", "2015-01-01", [:text("Pilots need a permit.")], ["order"])
  harbor.sections["1"].effective = day("by order")
  order = new_act("order", "2014-01-01", [amend("harbor", "1", :commence(day("2013-01-01")))])
  files = files_from([harbor, order], "2015-01-01")
  expect files["laws/harbor.txt"] == "1. Pilots need a permit." and files["withheld.txt"] == "None."
}

test "an order has its own day, and can be altered, cancelled or spent" {
  var order = new_act("order", "2016-01-01", [amend("harbor", "3", :commence(day("2019-01-01")))])
  order.sections["1"].effective = day("2018-01-01")
  expect text("2017-12-31", [order]).ends_with("until a day to be appointed.]")
  expect history("2017-12-31", [order])
    .contains("in force\n  2018-01-01 order s. 1: commence section 3 on 2019-01-01\n")

  altered = acts.Change.replace(amend("harbor", "3", :commence(day("2030-01-01"))))
  (effective, change, ending) = each(
    ("2018-01-01", acts.Change.repeal, "3. [Not in force until a day to be appointed.]"),
    ("2018-01-02", acts.Change.repeal, "3. Pilots need a permit."),
    ("2020-01-01", altered, "3. [Not in force until 2030-01-01.]"),
  )
  revision = new_act("revision", effective, [amend("order", "1", change)])
  expect text("2022-01-01", [order, revision]).ends_with(ending)
}
