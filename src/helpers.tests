// Short ways to write the acts and licenses that tests need, and to run them without a server.
import time { Date }
import ./acts {
  Act, ActId, Change, Content, Instruction, Provision, Replacement, SectionNumber, Words,
}
import ./days { Day }
import ./delivery { File }
import ./findings { Findings }
import ./ledger { Job }
import ./schedule { Schedule }
import ./snapshot { License, Snapshot }

pub fn date(text: Str) -> Date { Date.read(text) else panic("a test's date is valid") }

pub fn day(text: Str) -> Day { Day.read(text) else panic("a test's day is valid") }

pub fn words(find: Words, put: Text) -> Change { :replace_words(Replacement { find, put }) }

pub fn insert(content: Content, effective: Day? = none) -> Change {
  :insert(Provision { content, effective })
}

pub fn amend(act: ActId, section: SectionNumber, change: Change) -> Content {
  :amend(Instruction { act, section, change })
}

// The sections are numbered from 1, and `amends` lists their targets.
pub fn new_act(id: ActId, effective: Str, contents: [Content], amended_by: [ActId] = []) -> Act {
  var act = Act {
    id,
    title: "The {id} act",
    effective: date(effective),
    amended_by: Set.of(amended_by),
    sections: Map(),
  }

  for index, content in contents {
    act.sections["{index + 1}"] = Provision { content }
    if content is :amend(instruction) { act.amends.add(instruction.act) }
  }

  act
}

// A law whose one section says "Pay 10."
pub fn new_law(id: ActId, amended_by: [ActId] = []) -> Act {
  new_act(id, "2010-01-01", [:text("Pay 10.")], amended_by)
}

// An act with this title stands for one that the repository has, but that can't be read.
pub const garbled = "Garbled"

pub fn source_in(library: [Act], id: Str) -> acts.Source {
  found = library.first_where(act => act.id == id) else return :missing
  if found.title == garbled {
    :unreadable("it calls itself garbled")
  } else {
    :found(Frozen.of(found))
  }
}

// Runs a schedule to its end. Each choice picks which of the fetches and consolidations that are
// under way finishes next. When the choices run out, the oldest does.
pub fn findings_for(library: [Act], laws: [ActId], as_of: Date, choices: [u8] = []) -> Findings {
  var plan = Schedule.new(laws, as_of), fetches = List<ActId>(), jobs = List<Job>(), turn = 0
  while not plan.is_done() {
    while plan.next_fetch() is some(id) { fetches.push(id) }
    while plan.next_job() is some(job) { jobs.push(job) }

    choice = Int(choices.get(turn) else 0) % (fetches.size + jobs.size)
    turn += 1
    if choice < fetches.size {
      id = fetches.remove(choice)
      plan.finish_fetch(id, source_in(library, id))
    } else {
      job = jobs.remove(choice - fetches.size)
      plan.finish_job(job.run())
    }
  }

  plan.findings()
}

pub fn anns_license(laws: [ActId], as_of: Str = "2022-01-01") -> License {
  License { customer: "Ann", as_of: date(as_of), laws: Set.of(laws) }
}

pub fn snapshot_for(library: [Act], license: License, choices: [u8] = []) -> Snapshot {
  snapshot.judge(license, findings_for(library, license.laws.keys(), license.as_of, choices))
}

// The files that Ann gets for these laws.
pub fn delivery_of(
  library: [Act],
  laws: [ActId],
  as_of: Str = "2022-01-01",
  choices: [u8] = [],
) -> List<File> {
  delivery.files_of(snapshot_for(library, anns_license(laws, as_of), choices))
}

pub fn below_heading(text: Str) -> Str { (text.cut_text("\n\n").1 else "").trim() }
