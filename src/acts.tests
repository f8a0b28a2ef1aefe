import ./helpers { day, insert }
import ./model

const fees = `
  {"id": "fees", "title": "Fees Act", "effective": "2020-04-01",
  "amends": ["harbor"], "amended_by": ["correction"], "sections": {
  "1": {"text": "This is the Fees Act."},
  "2": {"amend": {"act": "harbor", "section": "2A", "change": {"insert": {"text": "New."}}}},
  "3": {"amend": {"act": "harbor", "section": "3", "change": {"replace": {"text": "Other."}}}},
  "4": {"amend": {"act": "harbor", "section": "4",
    "change": {"replace_words": {"find": "ten", "put": "twenty"}}}},
  "5": {"amend": {"act": "harbor", "section": "5", "change": {"renumber": "7"}}},
  "6": {"amend": {"act": "harbor", "section": "6", "change": "repeal"}},
  "7": {"amend": {"act": "harbor", "section": "8", "change": {"commence": "2021-06-01"}}},
  "8": {"amend": {"act": "harbor", "section": "9", "change": {"commence": "by order"}}}}}
  `

test "an act is read with each kind of change" {
  :found(act) = parse("fees", fees) else panic("the sample is readable")
  expect "{act.effective}" == "2020-04-01"
  expect act.amends.keys() == ["harbor"] and act.amended_by.keys() == ["correction"]

  changes = act.sections.filter_map((_, provision) => {
    if provision.content is :amend(instruction) { some(instruction.change) } else { none }
  })

  expect changes == [
    insert(:text("New.")),
    :replace(:text("Other.")),
    :replace_words(Replacement { find: "ten", put: "twenty" }),
    :renumber("7"),
    :repeal,
    :commence(day("2021-06-01")),
    :commence(:by_order),
  ]
}

test "a doubtful act is unreadable" {
  (good, bad) = each(
    (`"id": "fees"`, `"id": "other"`),
    (`"amended_by"`, `"ammended_by"`),
    (`"correction"`, `"../correction"`),
    (`"correction"`, `"Correction"`),
    (`"2020-04-01"`, `"2020-02-30"`),
    (`"Fees Act"`, `"Fees\nAct"`),
    (`"2": `, `"1": `),
    (`"2A"`, `"02"`),
    (`"2A"`, `"2A1"`),
    (`"2A"`, `""`),
    (`"ten"`, `" "`),
    (`"repeal"`, `"suspend"`),
    (`{"text": "New."}`, `{}`),
    (`{"text": "New."}`, `{"effective": "by order"}`),
    (`"New."`, `"New.", "amend": null`),
    (`"New."`, `"New.", "amend": {"act": "a", "section": "1", "change": "repeal"}`),
    (`"New."`, `"New.", "efective": "by order"`),
    (`"New."`, `"New.", "effective": "by order", "effective": "by order"`),
    (`"New."`, `"New.", "effective": "By order"`),
    (`"New."`, `"New.", "effective": "2021-1-1"`),
    (`"New."`, `"New.", "effective": null`),
    (`"Other."`, `"Other.", "effective": "2021-01-01"`),
  )
  expect parse("fees", fees.replace(good, bad)) is :unreadable(_)
}

test "a section may be given a day, and so may what an insert adds, at any depth" {
  staged = fees
    .replace(`"This is the Fees Act."`, `"This is the Fees Act.", "effective": "2021-01-01"`)
    .replace(
      `{"text": "Other."}`,
      `{"amend": {"act": "a", "section": "1", "change": {"insert": {"effective": "by order", "text": "Deep."}}}}`,
    )
  :found(act) = parse("fees", staged) else panic("the sample is readable")
  expect act.sections["1"].effective == day("2021-01-01") and act.sections["2"].effective is none
  expect act.sections["3"].content == helpers.amend(
    "harbor",
    "3",
    :replace(helpers.amend("a", "1", insert(:text("Deep."), day("by order")))),
  )
}

test "an act that's cut short is unreadable" {
  for size in 0..fees.size { expect parse("fees", fees.bytes[..size]) is :unreadable(_) }
}

test "instructions nested without end are unreadable, and don't overflow the stack" {
  opening = `{"amend": {"act": "a", "section": "1", "change": {"insert": `
  nested = opening.repeat(20_000) + `{"text": "New."}` + `}}}`.repeat(20_000)
  expect parse("fees", fees.replace(`{"text": "New."}`, nested)) is :unreadable(_)
}

test "instructions nested 85 deep can be read, as they could before sections had days" {
  opening = `{"amend": {"act": "a", "section": "1", "change": {"insert": `
  nested = opening.repeat(84) + `{"text": "New."}` + `}}}`.repeat(84)
  expect parse("fees", fees.replace(`{"text": "New."}`, nested)) is :found(_)
}

test "sections sort by number, and then by letters" {
  numbers: List<Text> = ["10", "9B", "100", "9", "9AA", "9A"]
  expect numbers.sorted_by(number => section_order(number)) == ["9", "9A", "9AA", "9B", "10", "100"]
}

test "any two ids compare as if their digits were padded, and then as written" {
  pieces = ["", "-", "a", "0", "1", "9", "10", "9".repeat(47), "0".repeat(20)]
  var ids = Set.of<ActId>(["9".repeat(200), "1" + "0".repeat(199), "0".repeat(199) + "9"])
  for first in pieces[1..] {
    for second in pieces {
      for third in pieces { ids.add("{first}{second}{third}") }
    }
  }

  expected = ids.keys().sorted_by(id => (model.padded(id), id))
  for at in 1..expected.size { expect id_order(expected[at - 1]) < id_order(expected[at]) }
}
