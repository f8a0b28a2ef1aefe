import ./helpers { amend, date, findings_for, new_act, new_law, words }

fn faults_in(library: [Act], laws: [ActId], day: Str = "2022-01-01") -> List<(ActId, Fault)> {
  by_act = find(findings_for(library, laws, date(day)))
  by_act.keys().sorted().flat_map(id => by_act[id].map(fault => (id, fault)))
}

test "a missing amendment is a fault" {
  expect faults_in([new_law("harbor", ["fees"])], ["harbor"]) == [("fees", :missing)]
}

test "absent words are the amendment's fault" {
  fees = new_act("fees", "2020-01-01", [amend("harbor", "1", words("11", "20"))])
  expect faults_in([new_law("harbor", ["fees"]), fees], ["harbor"])
    is [("fees", :conflict("harbor", Conflict { misfit: :words_absent("11"), .. }))]
}

test "only the acts on a cycle are circular, and only once all are in force" {
  library = [
    new_law("harbor", ["a", "own"]),
    new_act("a", "2020-01-01", [amend("harbor", "1", :repeal), amend("b", "1", :repeal)], ["b"]),
    new_act("b", "2021-01-01", [amend("a", "1", :repeal)], ["a"]),
    new_act(
      "own",
      "2021-01-01",
      [amend("harbor", "1", :repeal), amend("own", "1", :repeal)],
      ["own"],
    ),
  ]
  expect faults_in(library, ["harbor"]) == [("a", :circular), ("b", :circular), ("own", :circular)]
  expect faults_in(library, ["harbor"], day: "2020-12-31").is_empty()
}

test "a law and an amendment have to agree that one amends the other" {
  fees = new_act("fees", "2020-01-01", [amend("mills", "1", :repeal)])
  library = [new_law("harbor", ["fees"]), new_law("mills"), fees]
  expect faults_in(library, ["harbor", "mills"])
    == [("harbor", :lists_unrelated("fees")), ("mills", :omits_amendment("fees", :says_so))]
  expect faults_in(library, ["harbor", "mills"], day: "2019-12-31").is_empty()
}

test "an instruction with a misspelled target isn't passed over" {
  var fees = new_act("fees", "2020-01-01", [amend("harbor", "1", words("10", "20"))])
  fees.sections["2"] = acts.Provision { content: amend("habror", "1", :repeal) }
  expect faults_in([new_law("harbor", ["fees"]), fees], ["harbor"])
    == [("fees", :omits_target("habror"))]
}
