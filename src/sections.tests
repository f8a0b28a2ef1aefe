import ./helpers { amend, day, insert, new_act, words }

fn step(section: SectionNumber, change: Change) -> Step {
  Step {
    effective: day("2020-01-01"),
    source: Citation { act: "fees", section: "1" },
    section,
    change,
  }
}

fn starting_with(first: Content) -> Sections {
  act = new_act("harbor", "2010-01-01", [
    first,
    :text("Ships give way to ships under sail, and to rafts."),
  ])
  Sections.as_enacted(act.effective, act.sections)
}

test "a section's history follows it from insertion to repeal" {
  steps = [
    step("1A", insert(:text("Pay at once."))),
    step("1A", :replace(:text("Pay in ten days."))),
    step("1A", :renumber("3")),
    step("3", words("ten", "five")),
    step("3", :repeal),
  ]
  original = starting_with(:text("Pay ten crowns."))
  var sections = copy original
  for next in steps { sections.apply(next) }

  expect sections.current == original.current
  expect sections.repealed == [
    (
      "3",
      Section {
        content: :text("Pay in five days."),
        day: day("2010-01-01"),
        history: copy steps[..],
      },
    ),
  ]
}

test "a repealed section's number can be used again, with a history of its own" {
  var sections = starting_with(:text("Old."))
  sections.apply(step("1", :repeal))
  expect sections.apply(step("1", :repeal)) fails :no_such_section

  insertion = step("1", insert(:text("New.")))
  sections.apply(insertion)
  expect sections.current["1"]
    == Section { content: :text("New."), day: day("2010-01-01"), history: [insertion] }
}

test "a step that doesn't fit is refused" {
  var sections = starting_with(:text("Pay ten crowns."))
  expect sections.apply(step("1", insert(:text("New.")))) fails :number_taken("1")
  expect sections.apply(step("1", :renumber("2"))) fails :number_taken("2")
  expect sections.apply(step("3", :replace(:text("New.")))) fails :no_such_section
  expect sections.apply(step("3", :renumber("4"))) fails :no_such_section
  expect sections.apply(step("1", words("ships", "boats"))) fails :words_absent("ships")
  expect sections.apply(step("2", words("to", "for"))) fails :words_ambiguous("to")
}

// Each kind of instruction that puts this text into a law.
fn instructions_that_put(text: Text) -> List<Content> {
  [
    amend("harbor", "1", insert(:text(text))),
    amend("harbor", "1", :replace(:text(text))),
    amend("harbor", "1", words("ten marks", text)),
    amend("tolls", "2", insert(amend("harbor", "1", words("ten marks", text)))),
  ]
}

test "in an instruction, only the words that it would put are replaced" {
  index = each(0..4)
  var sections = starting_with(instructions_that_put("ten crowns")[index])
  sections.apply(step("1", words("ten", "six")))
  expect sections.current["1"].content == instructions_that_put("six crowns")[index]
}

test "a repeal has no words to replace" {
  var sections = starting_with(amend("harbor", "1", :repeal))
  expect sections.apply(step("1", words("harbor", "mills"))) fails :words_absent("harbor")
}

test "an order has no words to replace" {
  var sections = starting_with(amend("harbor", "1", :commence(:by_order)))
  expect sections.apply(step("1", words("order", "decree"))) fails :words_absent("order")
}

test "an order needs a section, then one that isn't in force, and then a day that isn't past" {
  var sections = starting_with(:text("Pay ten crowns."))
  sections.apply(step("3", insert(:text("New."), day("2020-01-01"))))

  backdated = Change.commence(day("2019-12-31"))
  expect sections.apply(step("4", backdated)) fails :no_such_section
  expect sections.apply(step("1", backdated)) fails :already_in_force
  expect sections.apply(step("3", backdated)) fails :in_the_past

  for new_day in ["2020-01-01", "9999-12-31", "by order", "2020-01-01"].map(day) {
    sections.apply(step("3", :commence(new_day)))
    expect sections.current["3"].day == new_day
  }
}
