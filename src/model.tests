// A slow, recursive reading of the spec. It shares only its types with the program. It knows only
// words with spaces between them, and none that need escaping.
import time { Date }
import ./acts { Act, ActId, Content, Instruction, Replacement, SectionNumber }
import ./helpers { amend, words }

pub data Model { library: List<Act>, laws: List<ActId>, day: Date }

// A section as it stands. `enacted` is the line that its history begins with, if it's an original.
data Clause {
  number: SectionNumber,
  content: Content,
  enacted: Text = "",
  events: List<Event> = [],
}

// An instruction that was carried out, and the events that had shaped that instruction.
data Event { effective: Date, source: Text, instruction: Instruction, shaped_by: List<Event> }

data Standing { clauses: List<Clause>, former: List<Clause> = [] }
type Reading = stands(Standing) | spoiled_by(ActId) | unknown

// The law's text and its history, or none if it's withheld.
pub fn Model.delivered(self, law: ActId) -> (Text, Text)? {
  if @library.any(act => act.id == law and act.effective > @day) { return none }
  for id in @laws.flat_map(other => @needs(other)) {
    if @reading(id) is :spoiled_by(culprit) and @needs(law).has(culprit) { return none }
  }

  :stands(standing) = @reading(law) else return none
  (standing.wording(), standing.history())
}

fn Model.needs(self, id: ActId, path: [ActId] = []) -> List<ActId> {
  act = @library.first_where(each_act => each_act.id == id) else return [id]
  if act.effective > @day or path.has(id) { return [] }

  act.amended_by.keys().flat_map(next => @needs(next, path + [id])) + [id]
}

fn Model.reading(self, id: ActId, path: [ActId] = []) -> Reading {
  act = @library.first_where(each_act => each_act.id == id) else return :unknown
  listed = @library.filter(other => act.amended_by.has(other.id))
  if path.has(id) or listed.size < act.amended_by.size { return :unknown }

  var due = List<(ActId, Event)>()
  for amendment in listed.sorted_by(other => "{other.effective} {other.id}") {
    if amendment.effective > @day { continue }
    :stands(standing) = @reading(amendment.id, path + [id]) else return :unknown
    for clause in standing.clauses {
      :amend(instruction) = clause.content else continue
      if instruction.act != id { continue }
      due.push(
        (
          amendment.id,
          Event {
            effective: amendment.effective,
            source: "{amendment.id} s. {clause.number}",
            instruction,
            shaped_by: clause.events,
          },
        )
      )
    }
  }

  var standing = Standing {
    clauses: act.sections.map((number, content) => Clause {
      number,
      content,
      enacted: "  {act.effective} enacted as section {number}: {quoted(content)}\n",
    }),
  }

  for (source, event) in due {
    standing = standing.after(event) else return :spoiled_by(source)
  }

  standing.clauses.sort_by(clause => rank(clause.number))
  :stands(standing)
}

fn Standing.after(self, event: Event) -> Standing? {
  change = event.instruction.change
  number = event.instruction.section
  named = @clauses.filter(clause => clause.number == number)
  others = @clauses.filter(clause => clause.number != number)
  if named.is_empty() != (change is :insert(_)) { return none }

  var clause = copy named.first() else Clause { number, content: :text("") }
  clause.events.push(event)
  match change {
    :insert(content) | :replace(content) => clause.content = content
    :replace_words(swap) => clause.content = try reword(clause.content, swap)
    :renumber(to) if @clauses.any(other => other.number == to) => return none
    :renumber(to) => clause.number = to
    :repeal => return Standing { clauses: others, former: @former + [clause] }
  }

  Standing { clauses: others + [clause], former: @former }
}

fn reword(content: Content, replacement: Replacement) -> Content? {
  match content {
    :text(text) => :text(try swap_words(text, replacement))
    :amend(order) => amend(order.act, order.section, match order.change {
      :insert(inner) => :insert(try reword(inner, replacement))
      :replace(inner) => :replace(try reword(inner, replacement))
      :replace_words(inner) => words(inner.find, try swap_words(inner.put, replacement))
      :renumber(_) | :repeal => return none
    })
  }
}

fn swap_words(text: Str, replacement: Replacement) -> Text? {
  parts = text.split(' ').list()
  target = replacement.find.split(' ').list()
  var readings = List<Text>()
  for at in 0..parts.size {
    if parts[at..].first_items(target.size) == target[..] {
      readings.push((parts[..at] + [replacement.put[..]] + parts[at + target.size..]).join(" "))
    }
  }

  if readings is [only] { only } else { none }
}

fn rank(number: Str) -> (Int, Text) {
  letters = number.chars.filter(char => not char.is_digit()).map(char => "{char}").join("")
  (number.trim_suffix(letters).to_int() else panic("a number begins with digits"), letters)
}

// ## Writing it out

fn Standing.wording(self) -> Text {
  lines = @clauses.map(clause => match clause.content {
    :text(wording) => "\n{clause.number}. {wording}\n"
    :amend(instruction) => "\n{clause.number}. In {instruction.act}, {in_words(instruction)}.\n"
  })

  lines.join("")
}

fn Standing.history(self) -> Text {
  current = @clauses.map(clause => "\nSection {clause.number}\n{clause.history()}")
  former = @former.map(clause => "\nFormer section {clause.number}\n{clause.history()}")
  current.join("") + former.join("")
}

fn Clause.history(self) -> Text {
  entries = @events.map(event => {
    "  {event.effective} {event.source}: {in_words(event.instruction)}\n"
      + alterations(event.shaped_by)
  })

  @enacted + entries.join("")
}

// These events, then all that shaped them, and so on.
fn alterations(events: [Event]) -> Text {
  if events.is_empty() { return "" }

  lines = events.map(event => {
    change = "in {event.instruction.act}, {in_words(event.instruction)}"
    "    as altered {event.effective} by {event.source}: {change}\n"
  })

  lines.join("") + alterations(events.flat_map(event => event.shaped_by))
}

fn in_words(instruction: Instruction) -> Text {
  section = "section {instruction.section}"
  match instruction.change {
    :insert(content) => "insert as {section} {quoted(content)}"
    :replace(content) => "replace {section} with {quoted(content)}"
    :replace_words(swap) => "replace \"{swap.find}\" with \"{swap.put}\" in {section}"
    :renumber(to) => "renumber {section} as {to}"
    :repeal => "repeal {section}"
  }
}

fn quoted(content: Content) -> Text {
  match content {
    :text(wording) => "\"{wording}\""
    :amend(instruction) => "[in {instruction.act}, {in_words(instruction)}]"
  }
}
