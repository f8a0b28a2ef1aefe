// Writes out a finished law, and the history of each of its sections.
import time { Date }
import ./acts { Act, Change, Content, Provision, SectionNumber }
import ./consolidation { Consolidated }
import ./days { Day }
import ./findings { Findings }
import ./lines { quote }
import ./sections { Citation, Section, Step }

pub fn law_text(law: Consolidated, today: Date) -> Text {
  var text = ""
  for number in numbers_in_order(law) {
    text.add("\n{number}. {lines.indented(wording(law.sections.current[number], today))}\n")
  }

  text
}

fn wording(section: Section, today: Date) -> Text {
  // Before its day, a section shows nothing but that day. From then on, it shows its words.
  claim match section.day {
    :by_order => result == "[Not in force until a day to be appointed.]"
    :on(date) if today < date => result == "[Not in force until {date}.]"
    :on(_) => section.content is not :text(words) or result == words
  }

  if not section.day.has_come_by(today) {
    return "[Not in force until {describe_day(section.day)}.]"
  }

  match section.content {
    :text(words) => words
    :amend(instruction) =>
      "In {instruction.act}, {describe(instruction.section, instruction.change)}."
  }
}

pub fn history_text(law: Consolidated, findings: Findings) -> Text {
  var text = ""
  for number in numbers_in_order(law) {
    text.add("\nSection {number}\n")
    text.add(section_history(law.act, number, law.sections.current[number], findings))
  }

  for (number, section) in law.sections.repealed {
    text.add("\nFormer section {number}\n")
    text.add(section_history(law.act, number, section, findings))
  }

  if not law.pending.is_empty() {
    text.add("\nChanges not yet in force\n{entries(law.pending, findings)}")
  }

  text
}

fn numbers_in_order(law: Consolidated) -> List<SectionNumber> {
  claim is_permutation(result, law.sections.current.keys())

  law.sections.current.keys().sorted_by(number => acts.section_order(number))
}

fn section_history(act: Act, number: SectionNumber, section: Section, findings: Findings) -> Text {
  var text = ""
  first: read Step? = section.history.first()
  if first?.change is not some(:insert(_)) {
    original = first?.section else number
    text.add(
      "  {act.effective} enacted as section {original}: {describe_provision(act.sections[original])}\n"
    )
  }

  text + entries(section.history, findings)
}

fn entries(steps: [Step], findings: Findings) -> Text {
  var text = ""
  for step in steps {
    date = if step.effective is :by_order { "undated" } else { "{step.effective}" }
    text.add("  {date} {cite(step.source)}: {describe(step.section, step.change)}\n")
    text.add(alterations(step.source, findings))
  }

  text
}

// Lists what was done to an amendment's section, then what was done to the sections that did that,
// and so on. The list is flat, since such a chain can be any length.
fn alterations(source: Citation, findings: Findings) -> Text {
  var text = "", to_list = Deque<Citation>()
  to_list.push_back(source)
  while to_list.pop_front() is some(altered) {
    for step in findings.consolidated[altered.act].sections.cited(altered).history {
      // An instruction that a repeal cancelled made no change, so it's never listed.
      effect = if step.change is :repeal { "not undone" } else { "as altered" }
      change = describe(step.section, step.change)
      text.add("    {effect} {step.effective} by {cite(step.source)}: in {altered.act}, {change}\n")
      to_list.push_back(step.source)
    }
  }

  text
}

pub fn cite(citation: Citation) -> Text { "{citation.act} s. {citation.section}" }

fn describe(section: SectionNumber, change: Change) -> Text {
  match change {
    :insert(provision) => "insert as section {section} {describe_provision(provision)}"
    :replace(content) => "replace section {section} with {describe_content(content)}"
    :replace_words(words) =>
      "replace {quote(words.find)} with {quote(words.put)} in section {section}"
    :renumber(number) => "renumber section {section} as {number}"
    :repeal => "repeal section {section}"
    :commence(day) => "commence section {section} on {describe_day(day)}"
  }
}

fn describe_provision(provision: Provision) -> Text {
  content = describe_content(provision.content)
  if provision.effective is some(day) { "{content} (from {describe_day(day)})" } else { content }
}

fn describe_day(day: Day) -> Text {
  if day is :on(date) { "{date}" } else { "a day to be appointed" }
}

fn describe_content(content: Content) -> Text {
  match content {
    :text(words) => quote(words)
    :amend(instruction) =>
      "[in {instruction.act}, {describe(instruction.section, instruction.change)}]"
  }
}
