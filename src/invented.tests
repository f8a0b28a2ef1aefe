// Invents repositories, and licenses for them, to compare the program with the model.
import random
import ./acts { Act, ActId, Content, Provision, SectionNumber, Words }
import ./days { Day }
import ./helpers { amend, date, day, garbled, new_act, words }
import ./snapshot { License }

pub data Case { library: List<Act>, license: License }

const laws: List<ActId> = ["harbor", "bees", "mills"]
const amendments: List<ActId> = ["d", "a-9", "a-09", "a-10", "b"]
const revisions: List<ActId> = ["revision-9", "revision-10"]
const orders: List<ActId> = ["order-9", "order-10"]

// There are few dates, so there are many ties. Some days are one of them, or the day before.
const dates: List<Text> = ["2020-01-01", "2020-02-29", "2020-02-29", "2021-01-01", "2023-01-01"]

const license_days: List<Text> = [
  "2019-12-31", "2020-02-28", "2020-02-29", "2020-12-31", "2021-01-01", "2022-01-01", "2023-01-01",
  "9999-12-31",
]

// A section's day may be before its act's date or on it, and may tie with any other day.
const section_days: List<Text> = [
  "2005-01-01", "2020-02-29", "2020-03-01", "2020-12-31", "2021-01-01", "2023-01-01", "by order",
  "by order",
]

// Neither of these is in order, either as it stands or as plain text.
const enacted_numbers: List<SectionNumber> = ["10", "9A", "9"]
const spare_numbers: List<SectionNumber> = ["2", "9AA", "9B", "10A", "100"]

// Each text has some of the targets once. It has others twice, or only as part of a word.
const wordings: List<Text> = ["the red ship", "the red ship bred", "red-hot or the red ship or"]
const targets: List<Words> = ["red", "red", "red", "red", "red ship", "the red ship", "ship", "or"]

pub fn case(seed: u32) -> Case {
  var rng = random.new(seed)
  var library = laws.map(id => invent_law(edit rng, id))
  for id in amendments { library.push(invent_amendment(edit rng, id, library)) }
  for id in revisions.first_items(rng.below(4)) {
    library.push(invent_revision(edit rng, id, pick(edit rng, library[laws.size..])))
  }

  for id in orders.first_items(rng.below(3)) { library.push(invent_order(edit rng, id, library)) }

  // An entry that's dropped before the index is made is missing from both its sides.
  if rng.below(10) == 0 {
    edit act = library[laws.size + rng.below(amendments.size)]
    act.amends.swap_remove(pick(edit rng, act.amends.keys()))
  }

  var licensed = laws.filter(_ => rng.below(5) != 0) + amendments.filter(_ => rng.below(8) == 0)
  rng.shuffle(edit licensed)
  Case {
    library: indexed(library).filter_map(act => perhaps_damaged(edit rng, act)),
    license: License {
      customer: "Ann",
      as_of: date(pick(edit rng, license_days)),
      laws: Set.of(licensed),
    },
  }
}

fn pick<T: Copy>(edit rng: random.Rng, choices: [T]) -> T { choices[rng.below(choices.size)] }

fn perhaps_staged(edit rng: random.Rng, content: Content) -> Provision {
  effective: Day? = if rng.below(4) == 0 { day(pick(edit rng, section_days)) } else { none }
  Provision { content, effective }
}

// A few laws come into force late, and may be amended before that.
fn invent_law(edit rng: random.Rng, id: ActId) -> Act {
  var law = new_act(id, if rng.below(8) == 0 { pick(edit rng, dates) } else { "2010-01-01" }, [])
  for number in enacted_numbers {
    text = pick(edit rng, wordings)
    law.sections[number] = perhaps_staged(edit rng, :text(text))
  }

  law
}

// It amends earlier acts, apart from a rare instruction that may close a circle.
fn invent_amendment(edit rng: random.Rng, id: ActId, earlier: [Act]) -> Act {
  var act = new_act(id, pick(edit rng, dates), [])
  for number in enacted_numbers[..1 + rng.below(3)] {
    content = if rng.below(60) == 0 {
      amend(pick(edit rng, amendments), "10", :repeal)
    } else {
      invent_instruction(edit rng, pick(edit rng, earlier))
    }

    if content is :amend(instruction) { act.amends.add(instruction.act) }
    act.sections[number] = perhaps_staged(edit rng, content)
  }

  act
}

// It repeals a section of an amendment, and may fill that number and repeal it again.
fn invent_revision(edit rng: random.Rng, id: ActId, target: Act) -> Act {
  number = pick(edit rng, target.sections.keys())
  other = pick(edit rng, target.sections.keys())
  repeal = amend(target.id, number, :repeal)
  insertion = amend(target.id, number, :insert(target.sections[other]))
  refill = if other == number { insertion } else { amend(target.id, other, :renumber(number)) }
  contents = [repeal, refill, repeal, insertion]
  effective = pick(edit rng, ["{target.effective}", "2020-03-01", "2020-12-31", "2021-01-02"])
  var act = new_act(id, effective, contents[..1 + rng.below(4)])
  for section in act.sections.keys() {
    act.sections[section] = perhaps_staged(edit rng, act.sections[section].content)
  }

  act
}

// It mostly commences sections that were given a late day, and may commence one twice.
fn invent_order(edit rng: random.Rng, id: ActId, earlier: [Act]) -> Act {
  var contents = List<Content>()
  for target in earlier {
    for number, provision in target.sections {
      is_late = provision.effective is some(given) and not given.has_come_by(date("2020-12-31"))
      while rng.below(if is_late { 4 } else { 200 }) == 0 {
        contents.push(amend(target.id, number, :commence(day(pick(edit rng, section_days[1..])))))
      }
    }
  }

  new_act(id, pick(edit rng, ["2019-01-01", "2020-02-29", "2020-03-01", "2021-01-01"]), contents)
}

fn invent_instruction(edit rng: random.Rng, target: Act) -> Content {
  // A few name a section that only another instruction could have made, or one that's in the way.
  is_rash = rng.below(30) == 0
  existing = pick(edit rng, if is_rash { spare_numbers } else { target.sections.keys() })
  unused = pick(edit rng, if is_rash { target.sections.keys() } else { spare_numbers })
  content = pick(edit rng, target.sections.values()).content
  find = pick(edit rng, targets)
  amend(target.id, existing, match rng.below(9) {
    0 if rng.below(4) == 0 => :commence(day(pick(edit rng, section_days)))
    0 | 1 => return amend(target.id, unused, :insert(perhaps_staged(edit rng, content)))
    2 => :replace(content)
    3 => :renumber(unused)
    4 => :repeal
    5 => words(find, pick(edit rng, ["blue", ""]))
    else => words(find, "{find} x{rng.below(100)}")
  })
}

pub fn indexed(library: [Act]) -> List<Act> {
  library.map(act => {
    amended_by = library.filter(other => other.amends.has(act.id)).map(other => other.id)
    Act { ..act, amended_by: Set.of(amended_by) }
  })
}

// A few acts are lost or unreadable, or have an entry too many or too few in their index.
fn perhaps_damaged(edit rng: random.Rng, take act: Act) -> Act? {
  other = pick(edit rng, laws + amendments)
  match rng.below(100) {
    0 | 1 => return none
    2 => act.title = garbled
    3 => _ = act.amends.add(other)
    4 => _ = act.amended_by.add(other)
    5 | 6 => act.amends = Set.of(act.amends.keys().filter(_ => rng.below(2) == 0))
    7 => act.amended_by = Set.of(act.amended_by.keys().filter(_ => rng.below(2) == 0))
    else => {}
  }

  act
}
