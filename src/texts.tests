import ./findings { Findings }
import ./helpers { amend, date, findings_for, new_act, insert, words }

fn amended_harbor() -> Findings {
  library = [
    new_act(
      "harbor",
      "2010-01-01",
      [:text("Pay 10."), :text("No rafts."), :text("Give way.")],
      ["fees"],
    ),
    new_act(
      "fees",
      "2020-01-01",
      [
        amend("harbor", "1", words("10", "20")),
        amend("harbor", "1", :renumber("10")),
        amend("harbor", "2", :repeal),
      ],
      ["correction"],
    ),
    new_act(
      "correction",
      "2021-01-01",
      [
        amend("fees", "1", words("20", "12")),
        amend("fees", "4", insert(amend("harbor", "2", insert(:text("Show:\n1. a lamp."))))),
      ],
      ["errata"],
    ),
    new_act("errata", "2021-06-01", [amend("correction", "1", words("12", "13"))]),
  ]
  findings_for(library, ["harbor"], date("2022-01-01"))
}

test "a law's sections are written in order of number" {
  expect law_text(amended_harbor().consolidated["harbor"], date("2022-01-01"))
    == "\n2. Show:\n    1. a lamp.\n\n3. Give way.\n\n10. Pay 13.\n"
}

test "a section that amends another act is written as an instruction" {
  expect law_text(amended_harbor().consolidated["errata"], date("2022-01-01"))
    == "\n1. In correction, replace \"12\" with \"13\" in section 1.\n"
}

test "a history has each change, and each alteration behind it" {
  findings = amended_harbor()
  expect history_text(findings.consolidated["harbor"], findings).trim() == `
    Section 2
      2020-01-01 fees s. 4: insert as section 2 "Show:\n1. a lamp."
        as altered 2021-01-01 by correction s. 2: in fees, insert as section 4 [in harbor, insert as section 2 "Show:\n1. a lamp."]

    Section 3
      2010-01-01 enacted as section 3: "Give way."

    Section 10
      2010-01-01 enacted as section 1: "Pay 10."
      2020-01-01 fees s. 1: replace "10" with "13" in section 1
        as altered 2021-01-01 by correction s. 1: in fees, replace "20" with "13" in section 1
        as altered 2021-06-01 by errata s. 1: in correction, replace "12" with "13" in section 1
      2020-01-01 fees s. 2: renumber section 1 as 10

    Former section 2
      2010-01-01 enacted as section 2: "No rafts."
      2020-01-01 fees s. 3: repeal section 2
    `
}

test "words after a carriage return don't pass for a section" {
  law = new_act("harbor", "2010-01-01", [:text("Show:\r2. a lamp.")])
  findings = findings_for([law], ["harbor"], date("2022-01-01"))
  expect law_text(findings.consolidated["harbor"], date("2022-01-01"))
    == "\n1. Show:\r    2. a lamp.\n"
}
