// Works out how one act stood on a day, given how each of its amendments stood on that day.
import time { Date }
import ./acts { Act, ActId, Instruction, SectionNumber }
import ./days { Day, rank }
import ./sections { Citation, Misfit, Section, Sections, Step }

pub type Consolidated {
  pub readonly act: Frozen<Act>,
  pub readonly sections: Sections,
  // What its amendments in force will do to it after the day, in order of effect.
  pub readonly pending: List<Step>,
  // What this act, as amended, does to each of the others.
  pub readonly steps_by_target: Map<ActId, List<Step>>,
}
  // The steps are the act's instructions, current or spent, each once and with its own day.
  claim lists_instructions(@steps_by_target, @act, @sections)

// The steps that an act's amendments have for it, split at the end of a day.
data Agenda { due: List<Step>, pending: List<Step> }

pub data Conflict { step: Step, misfit: Misfit }

// The steps that didn't fit one act, in order of effect.
pub data Conflicts { found: List<Conflict> }

pub fn consolidate(
  act: Frozen<Act>,
  amendments: [Frozen<Consolidated>],
  day: Date,
) -> Consolidated {
  proved require are_distinct(amendments)

  spec due = agenda(act.id, amendments, day).due
  spec enacted = Sections.as_enacted(act.effective, act.sections)

  claim before Sections.apply(_, step) { step.effective.has_come_by(day) }

  // The result is this act, after all the steps that are due.
  claim if succeeds {
    identical(result.act, act) and identical(enacted.after_all(due), some(result.sections))
  }

  claim if succeeds { result.pending == agenda(act.id, amendments, day).pending }

  // It fails only if a step doesn't fit the act as the earlier steps left it.
  claim if fails conflicts {
    conflicts.found.first() is some(first) and is_first_misfit(first.step, enacted, due)
  }

  claim if fails conflicts {
    every conflict in conflicts.found { due.has(conflict.step) }
  }

  Agenda { due: steps, pending } = agenda(act.id, amendments, day)
  var amended = Sections.as_enacted(act.effective, act.sections), found = List<Conflict>()

  // Once a step is left out, the sections that it names aren't known, so later steps for them can't
  // be judged. The rest still are, since their amendments may have other laws to withhold.
  var unknown = Set<SectionNumber>()
  for at, step in steps {
    invariant if found.first() is some(first) {
      is_first_misfit(first.step, enacted, steps)
    } else {
      unknown.is_empty() and identical(enacted.after_all(steps[..at]), some(amended))
    }

    named = [step.section, step.destination()]
    if named.any(number => unknown.has(number)) {
      unknown.extend(named)
      continue
    }

    amended.apply(step) catch misfit {
      found.push(Conflict { step, misfit })
      unknown.extend(named)
    }
  }

  if not found.is_empty() { fail Conflicts { found } }

  Consolidated { act, pending, steps_by_target: steps_of(act, amended), sections: amended }
}

spec fn is_first_misfit(step: Step, enacted: Sections, due: [Step]) -> Bool {
  any at in 0..due.size {
    due[at] == step and enacted.after_all(due[..at]) is some(so_far) and not so_far.fits(step)
  }
}

// Returns what the amendments do to the target by the end of the day, and what they'll do later.
fn agenda(target: ActId, amendments: [Frozen<Consolidated>], day: Date) -> Agenda {
  // A step is there once for each amendment in force that instructs it, so no other step is.
  claim every step: Step {
    result.due.count_of(step) + result.pending.count_of(step) == amendments.count(
      amendment => amendment.act.effective <= day
        and instructs(amendment.act, amendment.sections, target, step)
    )
  }

  claim every step in result.due {
    step.effective is :on(date) and date <= day and is_instructed_by_any(amendments, target, step)
  }

  claim every step in result.pending {
    (step.effective is not :on(date) or date > day)
      and is_instructed_by_any(amendments, target, step)
  }

  claim every i in 1..result.due.size { may_precede(result.due[i - 1], result.due[i]) }
  claim every i in 1..result.pending.size { may_precede(result.pending[i - 1], result.pending[i]) }
  claim result.due.sorted(goes_before), result.pending.sorted(goes_before)

  var steps = List<Step>()
  for at, amendment in amendments {
    invariant every step: Step {
      steps.count_of(step) == amendments[..at].count(
        earlier => earlier.act.effective <= day
          and instructs(earlier.act, earlier.sections, target, step)
      )
    }

    if not amendment.act.is_in_force(day) { continue }

    // It has none for this act if they've been cancelled, or haven't been inserted yet.
    if amendment.steps_by_target.get(target) is some(more) { steps.extend(more) }
  }

  Agenda {
    due: in_order_of_effect(steps.filter(step => step.effective.has_come_by(day))),
    pending: in_order_of_effect(steps.filter(step => not step.effective.has_come_by(day))),
  }
}

// Steps go by day, then by their amendment's id, and then by its section numbers. Under one
// number, the spent ones go first, in order of repeal.
spec fn may_precede(a: Step, b: Step) -> Bool {
  opaque
  place(a) < place(b)
    or (place(a) == place(b) and match (a.source.former, b.source.former) {
      (_, none) => true
      (none, some(_)) => false
      (some(i), some(j)) => i <= j
    })
}

spec fn place(step: Step) -> ((Int, Int, Int), (List<u8>, Str), (Int, Str)) {
  (rank(step.effective), acts.id_order(step.source.act), acts.section_order(step.source.section))
}

fn in_order_of_effect(take steps: List<Step>) -> List<Step> {
  claim is_permutation(result, old steps)
  claim every i in 1..result.size { may_precede(result[i - 1], result[i]) }
  claim result.sorted(goes_before)

  prove is_strict_weak_order(steps, goes_before)
  steps.sort_with(goes_before)
  steps
}

fn goes_before(a: Step, b: Step) -> Bool {
  claim result == not may_precede(b, a)

  if a.effective != b.effective { return a.effective.is_before(b.effective) }
  if a.source.act != b.source.act {
    return acts.id_order(a.source.act) < acts.id_order(b.source.act)
  }

  if a.source.section != b.source.section {
    return acts.section_order(a.source.section) < acts.section_order(b.source.section)
  }

  a.source.former is some(i) and (b.source.former is not some(j) or i < j)
}

spec fn is_instructed_by_any(
  amendments: [Frozen<Consolidated>],
  target: ActId,
  step: Step,
) -> Bool {
  any amendment in amendments { instructs(amendment.act, amendment.sections, target, step) }
}

pub spec fn are_distinct(amendments: [Frozen<Consolidated>]) -> Bool {
  every j in 0..amendments.size {
    every i in 0..j { amendments[i].act.id != amendments[j].act.id }
  }
}

// The order in which an act's amendments are given makes no difference.
pub proof fn order_of_amendments_is_ignored(
  target: ActId,
  a: [Frozen<Consolidated>],
  b: [Frozen<Consolidated>],
  day: Date,
) {
  require is_permutation(a, b), are_distinct(b)

  claim agenda(target, a, day) == agenda(target, b, day)

  // A section of an amendment, current or former, holds just one instruction, so different steps
  // never tie.
  permutation_sorted(agenda(target, a, day).due, agenda(target, b, day).due, goes_before)
  permutation_sorted(agenda(target, a, day).pending, agenda(target, b, day).pending, goes_before)
}

// A repeal after an instruction's own day leaves its act making the same changes, in the same
// order.
pub proof fn late_repeal_undoes_nothing(act: Act, was: Sections, repeal: Step, now: Sections) {
  require repeal.change is :repeal
  require was.current.get(repeal.section) is some(section)
    and section.day.is_before(repeal.effective)
  require identical(was.after_all([repeal]), some(now))

  claim every target: ActId {
    every step: Step {
      not instructs(act, was, target, step)
        or instructs(act, now, target, after_repeal(step, was, repeal))
    }
  }

  claim every target: ActId {
    every step: Step {
      not instructs(act, now, target, step) or any earlier: Step {
        instructs(act, was, target, earlier) and after_repeal(earlier, was, repeal) == step
      }
    }
  }

  claim every target: ActId {
    every a: Step {
      every b: Step {
        if instructs(act, was, target, a) and instructs(act, was, target, b) {
          may_precede(a, b)
            == may_precede(after_repeal(a, was, repeal), after_repeal(b, was, repeal))
        }
      }
    }
  }

  prove now.repealed.size == was.repealed.size + 1
  prove every target: ActId {
    every step: Step {
      if instructs(act, now, target, step) and step.source.former == was.repealed.size {
        earlier = Step { ..step, source: Citation { ..step.source, former: none } }
        instructs(act, was, target, earlier) and after_repeal(earlier, was, repeal) == step
      }
    }
  }
}

// The same step, cited as coming from the latest former section if the repeal names its section.
spec fn after_repeal(step: Step, was: Sections, repeal: Step) -> Step {
  if step.source.former is not none or step.source.section != repeal.section { return step }

  Step { ..step, source: Citation { ..step.source, former: was.repealed.size } }
}

// An instruction takes effect on its own day, even if a later act inserted or altered it.
fn steps_of(act: Act, amended: Sections) -> Map<ActId, List<Step>> {
  claim lists_instructions(result, act, amended)

  var steps = Map<ActId, List<Step>>()
  for number, section in amended.current {
    invariant every _, listed in steps { not listed.is_empty() }
    invariant every target: ActId {
      every step: Step {
        steps_for(steps, target).count_of(step)
          == if instructs(act, amended, target, step)
              and step.source.former is none
              and not _rest.has(step.source.section) {
                1
              } else {
                0
              }
      }
    }

    :amend(instruction) = section.content else continue
    add_step(edit steps, section.day, Citation { act: act.id, section: number }, instruction)
  }

  for at, (number, section) in amended.repealed {
    invariant every _, listed in steps { not listed.is_empty() }
    invariant every target: ActId {
      every step: Step {
        steps_for(steps, target).count_of(step)
          == if instructs(act, amended, target, step)
              and (step.source.former is not some(i) or i < at) {
                1
              } else {
                0
              }
      }
    }

    :amend(instruction) = section.content else continue
    repeal = section.history.last() else panic("a former section's history ends with its repeal")

    // An instruction that's repealed after its own day is spent, and its change stands.
    if section.day.is_before(repeal.effective) {
      add_step(
        edit steps,
        section.day,
        Citation { act: act.id, section: number, former: at },
        instruction,
      )
    }
  }

  steps
}

fn add_step(
  edit steps: Map<ActId, List<Step>>,
  effective: Day,
  take source: Citation,
  instruction: Instruction,
) {
  step = Step { effective, source, section: instruction.section, change: instruction.change }
  steps.get_or_insert(instruction.act, []).push(step)
}

spec fn lists_instructions(steps: Map<ActId, List<Step>>, act: Act, sections: Sections) -> Bool {
  (every _, listed in steps { not listed.is_empty() }) and every target: ActId {
    every step: Step {
      steps_for(steps, target).count_of(step)
        == if instructs(act, sections, target, step) { 1 } else { 0 }
    }
  }
}

spec fn steps_for(steps: Map<ActId, List<Step>>, target: ActId) -> [Step] {
  if steps.get(target) is some(listed) { listed } else { [] }
}

// Whether the act, with these sections, tells the target to take the step.
spec fn instructs(act: Act, sections: Sections, target: ActId, step: Step) -> Bool {
  step.source.act == act.id
    and standing(sections, step.source) is some(section)
    and step.effective == section.day
    and section.content is :amend(instruction)
    and instruction.act == target
    and instruction.section == step.section
    and instruction.change == step.change
}

// The cited section, if it's current or was repealed after its own day.
spec fn standing(sections: Sections, source: Citation) -> Section? {
  at = source.former else return sections.current.get(source.section)
  (number, section) = try sections.repealed.get(at)
  repeal = try section.history.last()
  if number == source.section and rank(repeal.effective) > rank(section.day) {
    section
  } else {
    none
  }
}
