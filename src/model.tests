// A slow, recursive reading of the spec, and invented libraries to try it on. It shares only its
// types with the program. It knows only plain section numbers, and words with spaces between them.
import random
import time { Date }
import ./acts { Act, ActId, Change, Content, Instruction, Replacement, SectionNumber }
import ./helpers { amend, new_act, words }

// ## Invented libraries

pub const laws: List<ActId> = ["harbor", "bees", "mills"]
const amendments: List<ActId> = ["d", "a", "e", "c", "b"]

// Amendments take effect on New Year's Day of 2020 to 2023, so there are many ties. A few are
// missing or circular.
pub fn invent_library(seed: u32) -> List<Act> {
  var rng = random.new(seed)
  var library = laws.map(id => new_act(id, "2010-01-01", List.filled(3, Content.text("red blue"))))
  for id in amendments {
    contents = List.filled_by(1 + rng.below(2), _ => {
      target = library[rng.below(library.size)]
      if rng.below(40) == 0 {
        return amend(amendments[rng.below(amendments.size)], "1", :repeal)
      }

      invent_instruction(edit rng, target)
    })

    library.push(new_act(id, "{2020 + rng.below(4)}-01-01", contents))
  }

  indexed = library.map(act => {
    amended_by = library.filter(other => other.amends.has(act.id)).map(other => other.id)
    Act { ..act, amended_by: Set.of(amended_by) }
  })

  indexed.filter(_ => rng.below(30) != 0)
}

fn invent_instruction(edit rng: random.Rng, target: Act) -> Content {
  existing: SectionNumber = "{1 + rng.below(target.sections.size)}"
  unused: SectionNumber = "{9 + rng.below(2)}"
  word = if rng.below(4) == 0 { "blue" } else { "red" }
  match rng.below(9) {
    0 => amend(target.id, unused, :insert(target.sections["1"]))
    1 => amend(target.id, existing, :replace(target.sections["1"]))
    2 => amend(target.id, existing, :renumber(unused))
    3 => amend(target.id, existing, :repeal)
    4 => amend(target.id, existing, words(word, "blue"))
    else => amend(target.id, existing, words(word, "{word} x{rng.below(100)}"))
  }
}

// ## The model

pub data Model { library: List<Act>, day: Date }
pub data Clause { number: Int, content: Content }
type Reading = clauses(List<Clause>) | spoiled_by(ActId) | unknown

// The law's sections in order, or none if it's withheld from a license for all the `laws`.
pub fn Model.delivered(self, law: ActId) -> List<Clause>? {
  for id in laws.flat_map(other => @needs(other)) {
    if @reading(id) is :spoiled_by(culprit) and @needs(law).has(culprit) { return none }
  }

  if @reading(law) is :clauses(clauses) { clauses } else { none }
}

fn Model.needs(self, id: ActId, path: [ActId] = []) -> List<ActId> {
  act = @library.first_where(each_act => each_act.id == id) else return [id]
  if act.effective > @day or path.has(id) { return [] }

  act.amended_by.keys().flat_map(next => @needs(next, path + [id])) + [id]
}

fn Model.reading(self, id: ActId, path: [ActId] = []) -> Reading {
  act = @library.first_where(each_act => each_act.id == id) else return :unknown
  listed = @library.filter(other => act.amended_by.has(other.id))
  if path.has(id) or listed.size < act.amended_by.size { return :unknown }

  var due = List<(ActId, Instruction)>()
  for amendment in listed.sorted_by(other => "{other.effective} {other.id}") {
    if amendment.effective > @day { continue }
    :clauses(clauses) = @reading(amendment.id, path + [id]) else return :unknown
    for clause in clauses {
      if clause.content is :amend(order) and order.act == id { due.push((amendment.id, order)) }
    }
  }

  var clauses = act.sections.map((number, content) => Clause { number: to_int(number), content })
  for (source, instruction) in due {
    clauses = carry_out(clauses, instruction) else return :spoiled_by(source)
  }

  :clauses(clauses.sorted_by(clause => clause.number))
}

fn carry_out(clauses: [Clause], instruction: Instruction) -> List<Clause>? {
  number = to_int(instruction.section)
  named = clauses.filter(clause => clause.number == number)
  others = clauses.filter(clause => clause.number != number)
  if named.is_empty() != (instruction.change is :insert(_)) { return none }

  match instruction.change {
    :insert(content) | :replace(content) => others + [Clause { number, content }]
    :replace_words(swap) =>
      others + [Clause { number, content: try reword(named[0].content, swap) }]
    :renumber(to) if clauses.any(clause => clause.number == to_int(to)) => none
    :renumber(to) => others + [Clause { number: to_int(to), content: named[0].content }]
    :repeal => others
  }
}

fn reword(content: Content, replacement: Replacement) -> Content? {
  match content {
    :text(text) => :text(try swap_word(text, replacement))
    :amend(order) => amend(order.act, order.section, match order.change {
      :insert(inner) => :insert(try reword(inner, replacement))
      :replace(inner) => :replace(try reword(inner, replacement))
      :replace_words(inner) => words(inner.find, try swap_word(inner.put, replacement))
      :renumber(_) | :repeal => return none
    })
  }
}

fn swap_word(text: Str, replacement: Replacement) -> Text? {
  parts = text.words().list()
  if parts.count(part => part == replacement.find) != 1 { return none }

  parts.map(part => if part == replacement.find { replacement.put[..] } else { part }).join(" ")
}

fn to_int(number: Str) -> Int {
  number.to_int() else panic("an invented number has no letters")
}
