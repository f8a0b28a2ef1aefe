// A slow, recursive reading of the spec. It shares only its types with the program. It knows only
// words with spaces between them, and none that need escaping. It keeps a section's day as text, so
// "undated" sorts after every date.
import time { Date }
import ./acts { Act, ActId, Content, Instruction, Provision, Replacement, SectionNumber }
import ./days { Day }
import ./helpers { amend, garbled, insert, words }
import ./snapshot { License }

pub data Model { library: List<Act>, laws: List<ActId>, day: Date }

pub fn Model.new(library: [Act], license: License) -> Model {
  Model { library, laws: license.laws.keys(), day: license.as_of }
}

// A section as it stands. `enacted` is the line that its history begins with, if it's an original.
data Clause {
  number: SectionNumber,
  content: Content,
  day: Text = "",
  enacted: Text = "",
  repealed_on: Text = "",
  events: List<Event> = [],
}

// An instruction that was carried out, and the events that had shaped that instruction.
data Event { effective: Text, source: Text, instruction: Instruction, shaped_by: List<Event> }

data Standing {
  act_date: Date,
  clauses: List<Clause>,
  former: List<Clause> = [],
  to_come: List<Event> = [],
}

type Reading = stands(Standing) | spoiled_by(List<(ActId, Text)>) | unknown

// Why an instruction can't be carried out.
type Objection = no_section | taken(Text) | absent(Text) | repeated(Text) | started | backdated

// The name and the text of each file in Ann's delivery.
pub fn Model.delivery(self) -> List<(Text, Text)> {
  notice = "As of {@day}. Licensed to Ann.\n"
  faults = @needs(@laws).flat_map(id => @faults_shown_by(id))
  var files = List<(Text, Text)>(), delivered = "", withheld = ""
  for law in @laws.sorted() {
    culprits = @needs([law]).filter(id => faults.any(fault => fault.0 == id))
    if not culprits.is_empty() {
      withheld.add("{law}: because of {culprits.sorted().join(", ")}\n")
    } else if @act(law) is some(act) and act.effective > @day {
      withheld.add("{law}: not in force until {act.effective}\n")
    } else {
      :stands(standing) = @reading(law) else panic("a law with no fault can be read")
      files.push(("laws/{law}.txt", "The {law} act\n{notice}{standing.wording(@day)}"))
      files.push(("histories/{law}.txt", "The {law} act\n{notice}{standing.history()}"))
      delivered.add("{law}: The {law} act\n")
    }
  }

  reasons = faults.map(((id, reason)) => "  {id} {reason}\n").sorted().join("")
  if reasons != "" { withheld.add("\nActs at fault\n{reasons}") }
  if delivered == "" { delivered = "None.\n" }
  if withheld == "" { withheld = "None.\n" }

  files.push(("contents.txt", "Laws delivered\n{notice}\n{delivered}"))
  files.push(("withheld.txt", "Laws withheld\n{notice}\n{withheld}"))
  files
}

// ## Which acts matter, and which are at fault

fn Model.act(self, id: Str) -> Act? {
  @library.first_where(act => act.id == id and act.title != garbled)
}

fn Model.amendments_of(self, id: Str) -> List<ActId> {
  if @act(id) is some(act) and act.effective <= @day { act.amended_by.keys() } else { [] }
}

// These acts, their amendments, and so on.
fn Model.needs(self, ids: [ActId]) -> List<ActId> {
  more = Set.of(ids + ids.flat_map(id => @amendments_of(id))).keys()
  if more.size == ids.size { more } else { @needs(more) }
}

// Each fault that a look at this act shows, with the act that's to blame.
fn Model.faults_shown_by(self, id: ActId) -> List<(ActId, Text)> {
  if not @library.any(act => act.id == id) { return [(id, "is missing from the repository")] }
  act = @act(id) else return [(id, "is unreadable: it calls itself garbled")]

  var faults = List<(ActId, Text)>()
  if @reading(id) is :spoiled_by(misfits) { faults.extend(misfits) }
  if act.effective > @day { return faults }

  if @needs(@amendments_of(id)).has(id) {
    faults.push((id, "amends itself, directly or through other acts"))
  }

  for other in @needs(@laws).filter_map(needed => @act(needed)) {
    if other.effective > @day { continue }
    match (act.amended_by.has(other.id), other.amends.has(id)) {
      (true, false) => faults.push((id, "lists {other.id}, which doesn't say that it amends it"))
      (false, true) => faults.push((id, "doesn't list {other.id}, which says that it amends it"))
      (false, false) if @targets_of(other).has(id) =>
        faults.push((id, "doesn't list {other.id}, which has an instruction for it"))
      else => {}
    }
  }

  if @reading(id) is not :stands(_) { return faults }
  for target in @targets_of(act).difference(act.amends) {
    faults.push((id, "has an instruction for {target}, but doesn't say that it amends it"))
  }

  faults
}

fn Model.targets_of(self, act: Act) -> Set<ActId> {
  contents = match @reading(act.id) {
    :stands(standing) => standing.operative().map(clause => clause.content)
    else => act.sections.values().map(provision => provision.content)
  }

  Set.of(contents.filter_map(content => if content is :amend(instruction) {
    some(instruction.act)
  } else {
    none
  }))
}

// ## How an act stands

fn Model.reading(self, id: ActId, path: [ActId] = []) -> Reading {
  act = @act(id) else return :unknown
  listed = @amendments_of(id).filter_map(other => @act(other))
  if path.has(id) or listed.size < @amendments_of(id).size { return :unknown }

  var events = List<(ActId, Event)>()
  for amendment in listed.sorted_by(other => (padded(other.id), other.id)) {
    if amendment.effective > @day { continue }
    :stands(standing) = @reading(amendment.id, path + [id]) else return :unknown
    for clause in standing.operative() {
      :amend(instruction) = clause.content else continue
      if instruction.act != id { continue }
      events.push(
        (
          amendment.id,
          Event {
            effective: clause.day,
            source: "{amendment.id} s. {clause.number}",
            instruction,
            shaped_by: clause.events,
          },
        )
      )
    }
  }

  events.sort_by(((_, event)) => event.effective[..])
  due = events.filter(((_, event)) => event.effective <= "{@day}")
  var standing = Standing {
    act_date: act.effective,
    to_come: events[due.size..].map(((_, event)) => event),
    clauses: act.sections.map((number, provision) => Clause {
      number,
      content: provision.content,
      day: counts_as(provision.effective, act.effective),
      enacted: "  {act.effective} enacted as section {number}: {as_given(provision)}\n",
    }),
  }

  var misfits = List<(ActId, Text)>(), left_out = List<Instruction>()
  for (source, event) in due {
    if left_out.any(earlier => overlap(earlier, event.instruction)) {
      left_out.push(event.instruction)
      continue
    }

    standing = standing.after(event) catch objection {
      cited = event.source.trim_prefix("{source} ")
      reason = objection.in_words(event.instruction.section)
      misfits.push((source, "{cited} can't be applied to {id}: {reason}"))
      left_out.push(event.instruction)
      continue
    }
  }

  if not misfits.is_empty() { return :spoiled_by(misfits) }

  standing.clauses.sort_by(clause => rank(clause.number))
  :stands(standing)
}

fn counts_as(given: Day?, act_date: Date) -> Text {
  match given {
    none => "{act_date}"
    some(:on(date)) => "{max(date, act_date)}"
    some(:by_order) => "undated"
  }
}

// The clauses whose instructions count, in order. The sort keeps the order of those that tie.
fn Standing.operative(self) -> List<Clause> {
  spent = @former.filter(clause => clause.repealed_on > clause.day)
  (spent + @clauses).sorted_by(clause => rank(clause.number))
}

fn overlap(a: Instruction, b: Instruction) -> Bool {
  a.section == b.section
    or a.change == :renumber(b.section)
    or b.change == :renumber(a.section)
    or (a.change is :renumber(_) and a.change == b.change)
}

fn Standing.after(self, event: Event) -> Standing {
  change = event.instruction.change
  number = event.instruction.section
  named = @clauses.filter(clause => clause.number == number)
  others = @clauses.filter(clause => clause.number != number)
  if named.is_empty() and change is not :insert(_) { fail Objection.no_section }
  if not named.is_empty() and change is :insert(_) { fail Objection.taken(number) }

  var clause = copy named.first() else Clause { number, content: :text("") }
  clause.events.push(event)
  match change {
    :insert(provision) => {
      clause.content = provision.content
      clause.day = counts_as(provision.effective, @act_date)
    }
    :replace(content) => clause.content = content
    :replace_words(swap) => clause.content = reword(clause.content, swap)
    :renumber(to) if @clauses.any(other => other.number == to) => fail Objection.taken(to)
    :renumber(to) => clause.number = to
    :commence(_) if clause.day < event.effective => fail Objection.started
    :commence(given) if counts_as(given, @act_date) < event.effective => fail Objection.backdated
    :commence(given) => clause.day = counts_as(given, @act_date)
    :repeal => return Standing {
      ..self,
      clauses: others,
      former: @former + [Clause { ..clause, repealed_on: event.effective }],
    }
  }

  Standing { ..self, clauses: others + [clause] }
}

fn reword(content: Content, replacement: Replacement) -> Content {
  match content {
    :text(text) => :text(swap_words(text, replacement))
    :amend(instruction) => amend(instruction.act, instruction.section, match instruction.change {
      :insert(inner) => insert(reword(inner.content, replacement), inner.effective)
      :replace(inner) => :replace(reword(inner, replacement))
      :replace_words(inner) => words(inner.find, swap_words(inner.put, replacement))
      :renumber(_) | :repeal | :commence(_) => fail Objection.absent(replacement.find)
    })
  }
}

fn swap_words(text: Str, replacement: Replacement) -> Text {
  parts = text.split(' ').list()
  target = replacement.find.split(' ').list()
  var readings = List<Text>()
  for at in 0..parts.size {
    if parts[at..].first_items(target.size) == target[..] {
      readings.push((parts[..at] + [replacement.put[..]] + parts[at + target.size..]).join(" "))
    }
  }

  match readings {
    [] => fail Objection.absent(replacement.find)
    [only] => only
    else => fail Objection.repeated(replacement.find)
  }
}

// The id, with each run of digits as long as the longest id.
pub fn padded(id: Str) -> Text {
  var text = "", run = ""
  for char in "{id}.".chars {
    if char.is_digit() {
      run.push_char(char)
    } else {
      if run != "" { text.add(run.pad_start(200, '0')) }
      text.push_char(char)
      run = ""
    }
  }

  text.trim_suffix(".")
}

fn rank(number: Str) -> (Int, Text) {
  letters = number.chars.filter(char => not char.is_digit()).map(char => "{char}").join("")
  (number.trim_suffix(letters).to_int() else panic("a number begins with digits"), letters)
}

// ## Writing it out

fn Standing.wording(self, today: Date) -> Text {
  lines = @clauses.map(clause => match clause.content {
    _ if clause.day == "undated" =>
      "\n{clause.number}. [Not in force until a day to be appointed.]\n"
    _ if clause.day > "{today}" => "\n{clause.number}. [Not in force until {clause.day}.]\n"
    :text(wording) => "\n{clause.number}. {wording}\n"
    :amend(instruction) => "\n{clause.number}. In {instruction.act}, {in_words(instruction)}.\n"
  })

  lines.join("")
}

fn Standing.history(self) -> Text {
  current = @clauses.map(clause => "\nSection {clause.number}\n{clause.history()}")
  former = @former.map(clause => "\nFormer section {clause.number}\n{clause.history()}")
  heading = if @to_come.is_empty() { "" } else { "\nChanges not yet in force\n" }
  current.join("") + former.join("") + heading + listed(@to_come)
}

fn Clause.history(self) -> Text { @enacted + listed(@events) }

fn listed(events: [Event]) -> Text {
  entries = events.map(event => {
    "  {event.effective} {event.source}: {in_words(event.instruction)}\n"
      + alterations(event.shaped_by)
  })

  entries.join("")
}

// These events, then all that shaped them, and so on.
fn alterations(events: [Event]) -> Text {
  if events.is_empty() { return "" }

  lines = events.map(event => {
    change = "in {event.instruction.act}, {in_words(event.instruction)}"
    match event.instruction.change {
      :repeal => "    not undone {event.effective} by {event.source}: {change}\n"
      else => "    as altered {event.effective} by {event.source}: {change}\n"
    }
  })

  lines.join("") + alterations(events.flat_map(event => event.shaped_by))
}

fn in_words(instruction: Instruction) -> Text {
  section = "section {instruction.section}"
  match instruction.change {
    :insert(provision) => "insert as {section} {as_given(provision)}"
    :replace(content) => "replace {section} with {quoted(content)}"
    :replace_words(swap) => "replace \"{swap.find}\" with \"{swap.put}\" in {section}"
    :renumber(to) => "renumber {section} as {to}"
    :repeal => "repeal {section}"
    :commence(:on(date)) => "commence {section} on {date}"
    :commence(:by_order) => "commence {section} on a day to be appointed"
  }
}

fn as_given(provision: Provision) -> Text {
  quoted(provision.content) + match provision.effective {
    none => ""
    some(:on(date)) => " (from {date})"
    some(:by_order) => " (from a day to be appointed)"
  }
}

fn quoted(content: Content) -> Text {
  match content {
    :text(wording) => "\"{wording}\""
    :amend(instruction) => "[in {instruction.act}, {in_words(instruction)}]"
  }
}

fn Objection.in_words(self, section: Str) -> Text {
  match self {
    :no_section => "there's no section {section}"
    :taken(number) => "there's already a section {number}"
    :absent(target) => "section {section} doesn't have the words \"{target}\""
    :repeated(target) => "section {section} has the words \"{target}\" more than once"
    :started => "section {section} is already in force"
    :backdated => "section {section} can't commence in the past"
  }
}
