// These tests run the real main against a fake repository, on a simulated network and disk.
import server/scenarios {
  Behavior, CommandResult, FakeResponse, PeerRequest, Peers, check_all_or_nothing, check_concurrent,
  checkpoint, peer_address, read_file, run_command, set_peer_behavior, write_file,
}
import ./acts
import ./commencement
import ./helpers { amend, garbled, new_act, new_law, words }
import ./invented
import ./model { Model }

with scenarios

shared type FakeRepository { library: List<acts.Act> }

FakeRepository is Peers {
  fn respond(edit self, request: PeerRequest) -> FakeResponse {
    var act = copy @library.first_where(held => request.route == ["GET", "acts", "{held.id}.json"])
      else return FakeResponse { status: 404 }
    if act.title == garbled { act.id = "garbled" }
    FakeResponse {
      body: json.encode_deep(act) catch _ { panic("the test's acts are shallow") },
      delay_ms: 100,
    }
  }
}

with Peers = FakeRepository {
  library: [
    new_law("bees"),
    new_law("harbor", ["fees"]),
    new_law("roads", ["tolls"]),
    new_act("fees", "2020-01-01", [amend("harbor", "1", words("10", "20"))], ["correction"]),
    new_act("correction", "2021-01-01", [amend("fees", "1", words("20", "12"))]),
  ],
}

const license_json = `{"customer": "Ann", "as_of": "2022-01-01", "laws": ["harbor", "bees"]}`
const harbor_text = "The harbor act\nAs of 2022-01-01. Licensed to Ann.\n\n1. Pay 12.\n"

// The scene is given the usual command line.
fn with_tool(scene: fn(Str)) {
  command = "license.json --repository {peer_address("repository")} --out delivery"
  scenarios.run(
    main,
    autostart: false,
    files: [("license.json", license_json)],
    () => scene(command),
  )
}

test "it delivers the licensed laws, and no other act" {
  with_tool(command => {
    expect run_command(command)
      == CommandResult { stdout: "As of 2022-01-01: 2 delivered, 0 withheld.\n" }
    expect read_file("delivery/laws/harbor.txt") == harbor_text
    expect read_file("delivery/laws/fees.txt") is none
  })
}

test "it exits with 1 if a law is withheld, and delivers the others" {
  with_tool(command => {
    write_file("license.json", license_json.replace("bees", "roads"))
    expect run_command(command)
      == CommandResult { exit_code: 1, stdout: "As of 2022-01-01: 1 delivered, 1 withheld.\n" }
    expect read_file("delivery/laws/harbor.txt") == harbor_text
    expect read_file("delivery/laws/roads.txt") is none
  })
}

test "the folder and the summary are the model's, for an invented repository" (seed: u32) {
  case = invented.case(seed)
  model = Model { library: case.library, laws: case.license.laws.keys(), day: case.license.as_of }
  expected = Map.of_pairs(model.delivery())
  delivered = model.laws.count(law => expected.has("laws/{law}.txt"))
  withheld = model.laws.size - delivered

  Peers.library = case.library
  with_tool(command => {
    write_file("license.json", json.encode(case.license))
    expect run_command(command) == CommandResult {
      exit_code: if withheld == 0 { 0 } else { 1 },
      stdout: "As of {model.day}: {delivered} delivered, {withheld} withheld.\n",
    }

    names = case.library.flat_map(act => ["laws/{act.id}.txt", "histories/{act.id}.txt"])
    for name in names + expected.keys() {
      expect read_file("delivery/{name}") == expected.get(name)
    }
  })
}

test "a bad request exits with 2 before anything is fetched" {
  with_tool(command => {
    since = checkpoint()
    expect run_command("{command} --jobs 0").exit_code == 2
    expect run_command("{command} --timeout 0s").exit_code == 2
    expect run_command("license.json --repository ftp://laws.example --out delivery").exit_code == 2
    expect run_command(command.replace("license.json", "absent.json")).exit_code == 2

    write_file("bad.json", license_json.replace("01-01", "02-30"))
    expect run_command(command.replace("license.json", "bad.json")).exit_code == 2

    write_file("delivery/earlier.txt", "kept")
    expect run_command(command).exit_code == 2 and read_file("delivery/earlier.txt") == "kept"
    expect since.outgoing_calls("GET").is_empty()
  })
}

test "a failing disk exits with 3, even from the start" {
  with_tool(command => {
    scenarios.main_host().edit_disk((edit disk) => { disk.failing_changes = [0] })
    expect run_command(command) is CommandResult { exit_code: 3, stdout: "", .. }
  })
}

test "whichever call to the disk fails, the request isn't blamed" {
  set_time_limit(120s)
  calls_before = each(0..100)
  with_tool(command => {
    scenarios.main_host().edit_disk((edit disk) => { disk.failing_calls = [calls_before] })
    run = run_command(command)
    scenarios.main_host().edit_disk((edit disk) => { disk.failing_calls = [] })
    if run.exit_code != 3 {
      expect run == CommandResult { stdout: "As of 2022-01-01: 2 delivered, 0 withheld.\n" }
      expect read_file("delivery/laws/harbor.txt") == harbor_text
    }
  })
}

test "an outage exits with 3, and delivers nothing" {
  with_tool(command => {
    set_peer_behavior("repository", Behavior {
      path: "/acts/correction.json",
      response: :status(503),
    })

    expect run_command(command) == CommandResult {
      exit_code: 3,
      stderr: "statutes: can't fetch correction: the status was 503\n",
    }

    expect read_file("delivery/laws/bees.txt") is none
  })
}

test "a maintenance page is an outage, and isn't blamed on the act" {
  body = each("<html>Down for maintenance</html>", "\u{feff}\n <!DOCTYPE html>")
  with_tool(command => {
    set_peer_behavior("repository", Behavior { path: "/acts/fees.json", body })
    since = checkpoint()
    expect run_command(command) == CommandResult {
      exit_code: 3,
      stderr: "statutes: can't fetch fees: the reply was a web page, and not an act\n",
    }

    expect since.outgoing_calls("GET").count(call => call.contains("/acts/fees.json")) == 1

    // The folder has to be new, so this shows that none was left.
    set_peer_behavior("repository", Behavior {})
    expect run_command(command).exit_code == 0
  })
}

test "an amendment that's damaged or empty is unreadable, and isn't an outage" {
  body = each(`{"id": "fees",`, "")
  with_tool(command => {
    set_peer_behavior("repository", Behavior { path: "/acts/fees.json", body })
    expect run_command(command)
      == CommandResult { exit_code: 1, stdout: "As of 2022-01-01: 1 delivered, 1 withheld.\n" }
    expect read_file("delivery/withheld.txt") is some(list)
      and list.contains("\nharbor: because of fees\n\nActs at fault\n  fees is unreadable: ")
  })
}

test "an amendment is unreadable if one of its days is malformed or misplaced" {
  first_change = `{"replace_words": {"find": "ten", "put": "twenty"}}`
  (good, bad) = each(
    (`"2023-01-01"`, `"2023-02-30"`),
    (`"2023-01-01"`, `"soon"`),
    (`"2023-01-01"`, `null`),
    (first_change, `{"replace": {"text": "Free.", "effective": "2016-01-01"}}`),
    (first_change, `{"commence": "soon"}`),
  )
  with_tool(command => {
    body = commencement.fees_json
    set_peer_behavior("repository", Behavior {
      path: "/acts/fees.json",
      body: body.replace(good, bad),
    })

    expect run_command(command).exit_code == 1
    expect read_file("delivery/withheld.txt") is some(list)
      and list.contains("\nharbor: because of fees\n\nActs at fault\n  fees is unreadable: ")
  })
}

test "a slow amendment is waited for, up to the timeout" {
  with_tool(command => {
    set_peer_behavior("repository", Behavior { path: "/acts/correction.json", delay: 50s })
    expect run_command("{command} --timeout 5s").exit_code == 3
    expect run_command(command).exit_code == 0
    expect read_file("delivery/laws/harbor.txt") == harbor_text
  })
}

test "whatever fails, a delivery that appears is the right one" {
  set_time_limit(120s)
  with_tool(command => {
    run = simulate(() => run_command(command))
    if run.exit_code == 0 or read_file("delivery/withheld.txt") is not none {
      expect read_file("delivery/laws/harbor.txt") == harbor_text
      expect read_file("delivery/withheld.txt") is some(list) and list.ends_with("None.\n")
    }
  })
}

test "a crash leaves the whole delivery or none" {
  set_time_limit(120s)
  with_tool(command => check_all_or_nothing(command))
}

test "two runs with one folder act as if one ran after the other" {
  with_tool(command => check_concurrent(command, command, busy: [
    "can't save the delivery",
    "it's busy",
  ]))
}
