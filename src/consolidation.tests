import ./helpers { amend, date, new_act, words }

fn as_of(day: Str, act: Act, amendments: [Frozen<Consolidated>] = []) -> Frozen<Consolidated> {
  Frozen.of(consolidate(Frozen.of(act), amendments, date(day)))
}

fn harbor() -> Act { new_act("harbor", "2010-01-01", [:text("Pay 1.")]) }

fn new_fee(from: Int, to: Int) -> acts.Content { amend("harbor", "1", words("{from}", "{to}")) }

fn fee_as_of(day: Str, amendments: [Act]) -> acts.Content {
  as_of(day, harbor(), amendments.map(act => as_of(day, act))).sections.current["1"].content
}

test "amendments apply by date, up to and including the chosen day" {
  amendments = [
    new_act("a", "9999-12-31", [new_fee(3, 4)]),
    new_act("b", "2021-01-01", [new_fee(2, 3)]),
    new_act("c", "2020-02-29", [new_fee(1, 2)]),
  ]
  expect fee_as_of("2020-02-28", amendments) == :text("Pay 1.")
  expect fee_as_of("2020-02-29", amendments) == :text("Pay 2.")
  expect fee_as_of("2020-12-31", amendments) == :text("Pay 2.")
  expect fee_as_of("9999-12-30", amendments) == :text("Pay 3.")
  expect fee_as_of("9999-12-31", amendments) == :text("Pay 4.")
}

test "within a day, amendments go by id, and their sections by number" {
  amendments = [
    new_act("b", "2020-01-01", [new_fee(13, 99)]),
    new_act("a", "2020-01-01", List.filled_by(12, i => new_fee(i + 1, i + 2))),
  ]
  expect fee_as_of("2020-01-01", amendments) == :text("Pay 99.")
}

test "an amendment is read as altered, once the alteration is in force" {
  fees = new_act("fees", "2020-01-01", [new_fee(1, 20)])
  (change, expected) = each(
    (words("20", "12"), "Pay 12."),
    (acts.Change.replace(:text("Withdrawn.")), "Pay 1."),
    (acts.Change.repeal, "Pay 20."),
  )
  correction = new_act("correction", "2021-01-01", [amend("fees", "1", change)])

  for (day, text) in [("2020-12-31", "Pay 20."), ("2021-01-01", expected)] {
    law = as_of(day, harbor(), [as_of(day, fees, [as_of(day, correction)])])
    expect law.sections.current["1"].content == :text(text)
  }
}

test "absent words are a conflict only once their amendment is in force" {
  amendments = [new_act("fees", "2020-01-01", [new_fee(1, 2), new_fee(7, 8)])]
  expect fee_as_of("2019-12-31", amendments) == :text("Pay 1.")
  expect fee_as_of("2020-01-01", amendments) fails Conflicts {
    found: [
      Conflict {
        step: Step { source: Citation { act: "fees", section: "2", former: none }, .. },
        misfit: :words_absent("7"),
      },
    ],
  }
}

test "after a misfit, a step is judged only if its sections are still known" {
  fees = new_act("fees", "2020-01-01", [
    amend("harbor", "5", :renumber("6")),
    amend("harbor", "6", :renumber("7")),
    amend("harbor", "7", :repeal),
    new_fee(1, 2),
    new_fee(2, 3),
    new_fee(9, 4),
    new_fee(4, 5),
  ])
  expect fee_as_of("2020-01-01", [fees]) fails Conflicts {
    found: [Conflict { misfit: :no_such_section, .. }, Conflict { misfit: :words_absent("9"), .. }],
  }
}
