// A slow, recursive reading of the spec, and invented libraries to try it on. It shares only its
// types with the program. It knows only plain section numbers, and words with spaces between them.
import random
import time { Date }
import ./acts { Act, ActId, Change, Content, Instruction, Replacement, SectionNumber }
import ./helpers { amend, new_act, words }

// ## Invented libraries

pub const laws: List<ActId> = ["harbor", "bees", "mills"]
const amendments: List<ActId> = ["d", "a", "e", "c", "b"]

// Amendments take effect on New Year's Day of 2020 to 2023, so there are many ties. A few are
// missing or circular.
pub fn invent_library(seed: u32) -> List<Act> {
  var rng = random.new(seed)
  var library = laws.map(id => new_act(id, "2010-01-01", List.filled(3, Content.text("red blue"))))
  for id in amendments {
    contents = List.filled_by(1 + rng.below(2), _ => {
      target = library[rng.below(library.size)]
      if rng.below(40) == 0 {
        return amend(amendments[rng.below(amendments.size)], "1", :repeal)
      }

      invent_instruction(edit rng, target)
    })

    library.push(new_act(id, "{2020 + rng.below(4)}-01-01", contents))
  }

  indexed = library.map(act => {
    amended_by = library.filter(other => other.amends.has(act.id)).map(other => other.id)
    Act { ..act, amended_by: Set.of(amended_by) }
  })

  indexed.filter(_ => rng.below(30) != 0)
}

fn invent_instruction(edit rng: random.Rng, target: Act) -> Content {
  existing: SectionNumber = "{1 + rng.below(target.sections.size)}"
  unused: SectionNumber = "{9 + rng.below(2)}"
  word = if rng.below(4) == 0 { "blue" } else { "red" }
  match rng.below(9) {
    0 => amend(target.id, unused, :insert(target.sections["1"]))
    1 => amend(target.id, existing, :replace(target.sections["1"]))
    2 => amend(target.id, existing, :renumber(unused))
    3 => amend(target.id, existing, :repeal)
    4 => amend(target.id, existing, words(word, "blue"))
    else => amend(target.id, existing, words(word, "{word} x{rng.below(100)}"))
  }
}

// ## The model

pub data Model { library: List<Act>, day: Date }

// A section as it stands. `enacted` is the line that its history begins with, if it's an original.
data Clause { number: Int, content: Content, enacted: Text = "", events: List<Event> = [] }

// An instruction that was carried out, and the events that had shaped that instruction.
data Event { effective: Date, source: Text, instruction: Instruction, shaped_by: List<Event> }

data Standing { clauses: List<Clause>, former: List<Clause> = [] }
type Reading = stands(Standing) | spoiled_by(ActId) | unknown

// The law's text and its history, or none if it's withheld from a license for all the `laws`.
pub fn Model.delivered(self, law: ActId) -> (Text, Text)? {
  for id in laws.flat_map(other => @needs(other)) {
    if @reading(id) is :spoiled_by(culprit) and @needs(law).has(culprit) { return none }
  }

  :stands(standing) = @reading(law) else return none
  (standing.wording(), standing.history())
}

fn Model.needs(self, id: ActId, path: [ActId] = []) -> List<ActId> {
  act = @library.first_where(each_act => each_act.id == id) else return [id]
  if act.effective > @day or path.has(id) { return [] }

  act.amended_by.keys().flat_map(next => @needs(next, path + [id])) + [id]
}

fn Model.reading(self, id: ActId, path: [ActId] = []) -> Reading {
  act = @library.first_where(each_act => each_act.id == id) else return :unknown
  listed = @library.filter(other => act.amended_by.has(other.id))
  if path.has(id) or listed.size < act.amended_by.size { return :unknown }

  var due = List<(ActId, Event)>()
  for amendment in listed.sorted_by(other => "{other.effective} {other.id}") {
    if amendment.effective > @day { continue }
    :stands(standing) = @reading(amendment.id, path + [id]) else return :unknown
    for clause in standing.clauses {
      :amend(instruction) = clause.content else continue
      if instruction.act != id { continue }
      due.push(
        (
          amendment.id,
          Event {
            effective: amendment.effective,
            source: "{amendment.id} s. {clause.number}",
            instruction,
            shaped_by: clause.events,
          },
        )
      )
    }
  }

  var standing = Standing {
    clauses: act.sections.map((number, content) => Clause {
      number: to_int(number),
      content,
      enacted: "  {act.effective} enacted as section {number}: {quoted(content)}\n",
    }),
  }

  for (source, event) in due {
    standing = standing.after(event) else return :spoiled_by(source)
  }

  standing.clauses.sort_by(clause => clause.number)
  :stands(standing)
}

fn Standing.after(self, event: Event) -> Standing? {
  change = event.instruction.change
  number = to_int(event.instruction.section)
  named = @clauses.filter(clause => clause.number == number)
  others = @clauses.filter(clause => clause.number != number)
  if named.is_empty() != (change is :insert(_)) { return none }

  var clause = copy named.first() else Clause { number, content: :text("") }
  clause.events.push(event)
  match change {
    :insert(content) | :replace(content) => clause.content = content
    :replace_words(swap) => clause.content = try reword(clause.content, swap)
    :renumber(to) if @clauses.any(other => other.number == to_int(to)) => return none
    :renumber(to) => clause.number = to_int(to)
    :repeal => return Standing { clauses: others, former: @former + [clause] }
  }

  Standing { clauses: others + [clause], former: @former }
}

fn reword(content: Content, replacement: Replacement) -> Content? {
  match content {
    :text(text) => :text(try swap_word(text, replacement))
    :amend(order) => amend(order.act, order.section, match order.change {
      :insert(inner) => :insert(try reword(inner, replacement))
      :replace(inner) => :replace(try reword(inner, replacement))
      :replace_words(inner) => words(inner.find, try swap_word(inner.put, replacement))
      :renumber(_) | :repeal => return none
    })
  }
}

fn swap_word(text: Str, replacement: Replacement) -> Text? {
  parts = text.words().list()
  if parts.count(part => part == replacement.find) != 1 { return none }

  parts.map(part => if part == replacement.find { replacement.put[..] } else { part }).join(" ")
}

fn to_int(number: Str) -> Int {
  number.to_int() else panic("an invented number has no letters")
}

// ## Writing it out

fn Standing.wording(self) -> Text {
  lines = @clauses.map(clause => {
    :text(wording) = clause.content else panic("an invented law has no instructions")
    "\n{clause.number}. {wording}\n"
  })

  lines.join("")
}

fn Standing.history(self) -> Text {
  current = @clauses.map(clause => "\nSection {clause.number}\n{clause.history()}")
  former = @former.map(clause => "\nFormer section {clause.number}\n{clause.history()}")
  current.join("") + former.join("")
}

fn Clause.history(self) -> Text {
  entries = @events.map(event => {
    "  {event.effective} {event.source}: {in_words(event.instruction)}\n"
      + alterations(event.shaped_by)
  })

  @enacted + entries.join("")
}

// These events, then all that shaped them, and so on.
fn alterations(events: [Event]) -> Text {
  if events.is_empty() { return "" }

  lines = events.map(event => {
    change = "in {event.instruction.act}, {in_words(event.instruction)}"
    "    as altered {event.effective} by {event.source}: {change}\n"
  })

  lines.join("") + alterations(events.flat_map(event => event.shaped_by))
}

fn in_words(instruction: Instruction) -> Text {
  section = "section {instruction.section}"
  match instruction.change {
    :insert(content) => "insert as {section} {quoted(content)}"
    :replace(content) => "replace {section} with {quoted(content)}"
    :replace_words(swap) => "replace \"{swap.find}\" with \"{swap.put}\" in {section}"
    :renumber(to) => "renumber {section} as {to}"
    :repeal => "repeal {section}"
  }
}

fn quoted(content: Content) -> Text {
  match content {
    :text(wording) => "\"{wording}\""
    :amend(instruction) => "[in {instruction.act}, {in_words(instruction)}]"
  }
}
