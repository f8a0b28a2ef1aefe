// An act's sections, and what one change does to them.
import time { Date }
import ./acts { ActId, Change, Content, Provision, Replacement, SectionNumber, Words }
import ./days { Day, rank }
import ./wording

// A repealed section's number can be used again, so `former` gives its place among the act's
// repealed sections. It's none for a current section.
pub data Citation { act: ActId, section: SectionNumber, former: Size? = none }

// A change to one section, with the section of the amendment that makes it, and that section's day.
pub data Step { effective: Day, source: Citation, section: SectionNumber, change: Change }

// The day and the history stay with a section when it's renumbered or repealed.
pub data Section { content: Content, day: Day, history: List<Step> = [] }

pub type Sections {
  pub readonly act_date: Date,
  // Those that haven't been repealed, whether or not their day has come.
  pub readonly current: Map<SectionNumber, Section>,
  pub readonly repealed: List<(SectionNumber, Section)> = [],
}

// Why a step can't be applied.
pub type Misfit =
  | no_such_section
  | number_taken(SectionNumber)
  | words_absent(Words)
  | words_ambiguous(Words)
  | already_in_force
  | in_the_past

pub fn Sections.as_enacted(act_date: Date, provisions: Map<SectionNumber, Provision>) -> Sections {
  claim result.act_date == act_date
  claim result.repealed.is_empty() and every number, _ in result.current { provisions.has(number) }
  claim every number, provision in provisions {
    result.current.get(number) is some(section)
      and section.content == provision.content
      and is_day_given(section.day, provision.effective, act_date)
      and section.history.is_empty()
  }

  var current = Map<SectionNumber, Section>()
  for number, provision in provisions {
    current[number] = Section {
      content: provision.content,
      day: day_given(provision.effective, act_date),
    }
  }

  Sections { act_date, current }
}

// No section takes effect before the act in which it stands.
fn day_given(effective: Day?, act_date: Date) -> Day {
  if effective is some(day) and not day.has_come_by(act_date) { day } else { :on(act_date) }
}

spec fn is_day_given(day: Day, effective: Day?, act_date: Date) -> Bool {
  match effective {
    none => day == :on(act_date)
    some(:on(date)) => day == :on(if date < act_date { act_date } else { date })
    some(:by_order) => day is :by_order
  }
}

pub fn Sections.cited(self, citation: Citation) -> read Section {
  if citation.former is some(at) { @repealed[at].1 } else { @current[citation.section] }
}

pub fn Sections.apply(edit self, step: Step) {
  claim succeeds == (old self).fits(step)
  claim if fails { identical(self, old self) }

  // The section then says what the step calls for, and a renumbered one has left its old number.
  claim if succeeds and step.change is :insert(provision) {
    @content_of(step.section) == provision.content
      and @day_of(step.section) is some(day)
      and is_day_given(day, provision.effective, @act_date)
  }

  claim if succeeds and step.change is :replace(content) { @content_of(step.section) == content }

  claim if succeeds and step.change is :replace_words(replacement) {
    (old self).content_of(step.section) is some(was)
      and @content_of(step.section) is some(now)
      and is_reworded(was, replacement, now)
  }

  claim if succeeds and step.change is :renumber(number) {
    @content_of(number) == (old self).content_of(step.section) and not @current.has(step.section)
  }

  claim if succeeds and step.change is :commence(given) {
    @content_of(step.section) == (old self).content_of(step.section)
      and @day_of(step.section) is some(day)
      and is_day_given(day, given, @act_date)
  }

  // Replacing, rewording or renumbering it keeps its day.
  claim @act_date == old @act_date
  claim if succeeds and step.change is :replace(_) | :replace_words(_) | :renumber(_) {
    @day_of(step.destination()) == (old self).day_of(step.section)
  }

  // An order never moves a section that was in force before its own day, nor starts one before it.
  claim if succeeds and step.change is :commence(_) and step.effective is :on(ordered) {
    ((old self).day_of(step.section) is not some(:on(was)) or was >= ordered)
      and (@day_of(step.section) is not some(:on(now)) or now >= ordered)
  }

  // No other section is changed, overwritten or lost, and none appears from nowhere.
  claim every number, section in old @current {
    number == step.section or @current.get(number) == section
  }

  claim every number, _ in @current { (old @current).has(number) or number == step.destination() }

  // The step goes at the end of the section's history, wherever the section ends up.
  claim if succeeds and step.change is not :repeal {
    @repealed == old @repealed
      and @current.get(step.destination()) is some(section)
      and section.history == (old self).history_of(step.section) + [step]
  }

  claim if succeeds and step.change is :repeal {
    not @current.has(step.section)
      and @repealed.last() is some(entry)
      and @repealed == old @repealed + [entry]
      and entry.0 == step.section
      and (old self).content_of(step.section) == entry.1.content
      and (old self).day_of(step.section) == entry.1.day
      and entry.1.history == (old self).history_of(step.section) + [step]
  }

  var section = Section { content: @content_after(step), day: @day_after(step) }
  if @current.swap_remove(step.section) is some(earlier) { section.history = earlier.history }
  section.history.push(step)

  match step.change {
    :repeal => @repealed.push((step.section, section))
    :renumber(number) => @current[number] = section
    :insert(_) | :replace(_) | :replace_words(_) | :commence(_) => @current[step.section] = section
  }
}

// The sections after each of the steps in turn, or none if one of them is refused.
pub spec fn Sections.after_all(self, steps: [Step]) -> Sections? {
  last = steps.last() else return self
  (try @after_all(steps[..steps.size - 1])).after(last)
}

// This is for claims, which can't call a method that edits.
fn Sections.after(self, step: Step) -> Sections? {
  var next = copy self
  next.apply(step) catch _ { return none }
  next
}

// Whether the step can be applied.
pub spec fn Sections.fits(self, step: Step) -> Bool {
  content = @content_of(step.section) else return step.change is :insert(_)
  match step.change {
    :insert(_) => false
    :replace(_) | :repeal => true
    :renumber(number) => not @current.has(number)
    :replace_words(replacement) => can_reword(content, replacement.find)
    :commence(given) => @day_of(step.section) is some(day)
      and rank(day) >= rank(step.effective)
      and (rank(given) >= rank(step.effective) or rank(:on(@act_date)) >= rank(step.effective))
  }
}

spec fn can_reword(content: Content, find: Str) -> Bool {
  match content {
    :text(text) => wording.stands_once(text, find)
    :amend(instruction) => match instruction.change {
      :insert(inner) => can_reword(inner.content, find)
      :replace(inner) => can_reword(inner, find)
      :replace_words(inner) => wording.stands_once(inner.put, find)
      :renumber(_) | :repeal | :commence(_) => false
    }
  }
}

// In an instruction, only the words that it would put may differ.
spec fn is_reworded(was: Content, replacement: Replacement, now: Content) -> Bool {
  match (was, now) {
    (:text(a), :text(b)) => wording.is_replaced(a, replacement, b)
    (:amend(a), :amend(b)) => a.act == b.act
      and a.section == b.section
      and match (a.change, b.change) {
        (:insert(x), :insert(y)) =>
          x.effective == y.effective and is_reworded(x.content, replacement, y.content)
        (:replace(x), :replace(y)) => is_reworded(x, replacement, y)
        (:replace_words(x), :replace_words(y)) =>
          x.find == y.find and wording.is_replaced(x.put, replacement, y.put)
        else => false
      }
    else => false
  }
}

spec fn Sections.content_of(self, number: SectionNumber) -> Content? {
  @current.get(number)?.content
}

spec fn Sections.day_of(self, number: SectionNumber) -> Day? { @current.get(number)?.day }

// The section's number after the step.
pub fn Step.destination(self) -> SectionNumber {
  if @change is :renumber(number) { number } else { @section }
}

spec fn Sections.history_of(self, number: SectionNumber) -> [Step] {
  if @current.get(number) is some(section) { section.history } else { [] }
}

// Returns what the step's section will say, or fails if the step doesn't fit.
fn Sections.content_after(self, step: Step) -> Content {
  section = @current.get(step.section) else {
    :insert(provision) = step.change else fail Misfit.no_such_section
    return provision.content
  }

  match step.change {
    :insert(_) => fail Misfit.number_taken(step.section)
    :renumber(number) if @current.has(number) => fail Misfit.number_taken(number)
    :renumber(_) | :repeal | :commence(_) => section.content
    :replace(new_content) => new_content
    :replace_words(replacement) => reworded(section.content, replacement)
  }
}

// Returns the day that the step's section will have, or fails if an order comes too late.
fn Sections.day_after(self, step: Step) -> Day {
  if step.change is :insert(provision) { return day_given(provision.effective, @act_date) }

  section = @current.get(step.section) else fail Misfit.no_such_section
  :commence(given) = step.change else return section.day
  if section.day.is_before(step.effective) { fail Misfit.already_in_force }

  day = day_given(given, @act_date)
  if day.is_before(step.effective) { fail Misfit.in_the_past }

  day
}

// An instruction's words are those that it puts into its own target, however deeply it's nested.
fn reworded(content: Content, replacement: Replacement) -> Content {
  claim succeeds == can_reword(content, replacement.find)
  claim if succeeds { is_reworded(content, replacement, result) }

  match content {
    :text(text) => :text(reworded_text(text, replacement))
    :amend(instruction) => {
      change: Change = match instruction.change {
        :insert(inner) => :insert(Provision {
          content: reworded(inner.content, replacement),
          effective: inner.effective,
        })
        :replace(inner) => :replace(reworded(inner, replacement))
        :replace_words(inner) => {
          :replace_words(Replacement { ..inner, put: reworded_text(inner.put, replacement) })
        }
        :renumber(_) | :repeal | :commence(_) => fail Misfit.words_absent(replacement.find)
      }

      :amend(acts.Instruction { ..instruction, change })
    }
  }
}

fn reworded_text(text: Str, replacement: Replacement) -> Text {
  claim succeeds == wording.stands_once(text, replacement.find)
  claim if succeeds { wording.is_replaced(text, replacement, result) }

  wording.replaced(text, replacement) catch mismatch {
    match mismatch {
      :absent => fail Misfit.words_absent(replacement.find)
      :ambiguous => fail Misfit.words_ambiguous(replacement.find)
    }
  }
}
