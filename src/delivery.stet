// Lays a snapshot out as the folder that the customer gets.
import file_trees
import system
import ./acts { ActId }
import ./faults { Fault, Faults }
import ./lines { quote }
import ./schedule { Schedule }
import ./sections { Misfit, Step }
import ./snapshot { License, Snapshot, Verdict }
import ./texts

pub data File { name: Text, text: Text }

const tree_options = system.TreeOptions {
  max_total_bytes: Size.largest(),
  max_entries: Size.largest(),
  mode: 0o666,
}

pub fn files_of(snapshot: Snapshot) -> List<File> {
  // Each law that's delivered has its own files, in order.
  claim result[..result.size - 2]
    == snapshot.verdicts.flat_map(((id, verdict)) => files_for(id, verdict, snapshot))

  // There's nothing else but the two lists.
  claim result[result.size - 2].name == "contents.txt",
    result[result.size - 1].name == "withheld.txt"

  notice = notice_of(snapshot)
  var files = snapshot.verdicts.flat_map(((id, verdict)) => files_for(id, verdict, snapshot))
  var delivered = "", withheld = ""
  for (id, verdict) in snapshot.verdicts {
    match verdict {
      :delivered(law) => delivered.add("{id}: {law.act.title}\n")
      :not_in_force(effective) => withheld.add("{id}: not in force until {effective}\n")
      :faulty(culprits) => withheld.add("{id}: because of {culprits.join(", ")}\n")
    }
  }

  if not snapshot.faults.is_empty() {
    withheld.add("\nActs at fault\n{fault_list(snapshot.faults)}")
  }

  files.push(File { name: "contents.txt", text: "Laws delivered\n{notice}\n{or_none(delivered)}" })
  files.push(File { name: "withheld.txt", text: "Laws withheld\n{notice}\n{or_none(withheld)}" })
  files
}

fn notice_of(snapshot: Snapshot) -> Text {
  "As of {snapshot.findings.day}. Licensed to {snapshot.customer}.\n"
}

fn files_for(id: ActId, verdict: Verdict, snapshot: Snapshot) -> List<File> {
  // A law that's delivered gets its own text and history, under its own id. Any other gets nothing.
  claim if verdict is :delivered(law) {
    result is [text, history]
      and text.name == "laws/{id}.txt"
      and text.text.ends_with(texts.law_text(law, snapshot.findings.day))
      and history.name == "histories/{id}.txt"
      and history.text.ends_with(texts.history_text(law, snapshot.findings))
  } else {
    result.is_empty()
  }

  :delivered(law) = verdict else return []
  heading = "{law.act.title}\n{notice_of(snapshot)}"
  [
    File { name: "laws/{id}.txt", text: heading + texts.law_text(law, snapshot.findings.day) },
    File { name: "histories/{id}.txt", text: heading + texts.history_text(law, snapshot.findings) },
  ]
}

// The same sources give exactly the same files, in whatever order the fetches and the jobs
// finished.
pub proof fn order_of_arrival_is_ignored(license: License, a: Schedule, b: Schedule) {
  require schedule.are_alike_and_done(a, b), a.is_faithful(), b.is_faithful()

  claim if a.findings() returns first and b.findings() returns second {
    files_of(snapshot.judge(license, first)) == files_of(snapshot.judge(license, second))
  }

  schedule.findings_ignore_arrival(a, b)
}

// Creates the folder, which appears whole or not at all.
pub fn save(files: [File], folder: Path) {
  file_trees.save_tree_with(folder, tree_options, (edit tree) => {
    for file in files { tree.add_file(file.name, add => add(file.text)) }
  })
}

type Abandoned {}

// Begins a save and abandons it, so that a folder which exists already, or can't be created, is
// reported before all the slow fetching.
pub fn check_destination(folder: Path) {
  file_trees.save_tree_with(folder, tree_options, _ => fail Abandoned {}) catch Abandoned(_) {}
}

fn or_none(entries: Str) -> Str {
  if entries.is_empty() { "None.\n" } else { entries }
}

// Each fault is given once, however many laws it withholds.
fn fault_list(at_fault: Faults) -> Text {
  at_fault.keys()
    .flat_map(id => at_fault[id].map(fault => "  {id} {describe_fault(fault)}\n"))
    .sorted()
    .join("")
}

// The rest of a sentence that begins with the id of the act at fault.
fn describe_fault(fault: Fault) -> Text {
  match fault {
    :missing => "is missing from the repository"
    :unreadable(reason) => "is unreadable: {reason}"
    :conflict(target, conflict) => {
      reason = describe_misfit(conflict.step, conflict.misfit)
      "s. {conflict.step.source.section} can't be applied to {target}: {reason}"
    }
    :circular => "amends itself, directly or through other acts"
    :omits_amendment(other, :says_so) => "doesn't list {other}, which says that it amends it"
    :omits_amendment(other, :has_instruction) =>
      "doesn't list {other}, which has an instruction for it"
    :lists_unrelated(other) => "lists {other}, which doesn't say that it amends it"
    :omits_target(other) => "has an instruction for {other}, but doesn't say that it amends it"
  }
}

fn describe_misfit(step: Step, misfit: Misfit) -> Text {
  match misfit {
    :no_such_section => "there's no section {step.section}"
    :number_taken(number) => "there's already a section {number}"
    :words_absent(words) => "section {step.section} doesn't have the words {quote(words)}"
    :words_ambiguous(words) => "section {step.section} has the words {quote(words)} more than once"
    :already_in_force => "section {step.section} is already in force"
    :in_the_past => "section {step.section} can't commence in the past"
  }
}
