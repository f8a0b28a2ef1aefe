// The command as a whole. replies.tests, attempts.tests and mirror.tests have servers that fail.
import server/scenarios {
  CommandResult, Peers, check_all_or_nothing, check_concurrent, checkpoint, peer_address, read_file,
  run_command, set_peer, write_file,
}
import ./acts { Act }
import ./days
import ./helpers { amend, anns_license, below_heading, day, insert, new_act, new_law, words }
import ./invented
import ./model { Model }
import ./scenes {
  expect_folder_of, expect_no_folder, fake_servers, harbor_text, summary, with_tool, with_two_laws,
}

with scenarios
with Peers = fake_servers()

// ## Delivering

test "it delivers the licensed laws, and no other act" {
  with_two_laws(command => {
    expect run_command(command)
      == CommandResult { stdout: "As of 2022-01-01: 2 delivered, 0 withheld.\n" }
    expect read_file("delivery/laws/harbor.txt") == harbor_text
    expect read_file("delivery/laws/fees.txt") is none
  })
}

test "it exits with 1 if a law is withheld, and delivers the others" {
  with_tool(anns_license(["harbor", "roads"]), command => {
    expect run_command(command)
      == CommandResult { exit_code: 1, stdout: "As of 2022-01-01: 1 delivered, 1 withheld.\n" }
    expect read_file("delivery/laws/harbor.txt") == harbor_text
    expect read_file("delivery/laws/roads.txt") is none
  })
}

test "the folder and the summary are the model's, for an invented repository" (seed: u32) {
  case = invented.case(seed)
  model = Model(case.library, case.license)
  delivered = model.delivery().count(((name, _)) => name.starts_with("laws/"))
  withheld = model.laws.size - delivered

  Peers.library = case.library
  with_tool(case.license, command => {
    expect run_command(command) == CommandResult {
      exit_code: if withheld == 0 { 0 } else { 1 },
      stdout: "As of {model.day}: {delivered} delivered, {withheld} withheld.\n",
    }

    expect_folder_of(model)
  })
}

test "a license for no laws gets just the two lists, and makes no request" {
  with_tool(anns_license([]), command => {
    since = checkpoint()
    expect run_command(command)
      == CommandResult { stdout: "As of 2022-01-01: 0 delivered, 0 withheld.\n" }
    expect since.outgoing_calls("GET").is_empty()
    expect delivered("contents.txt") == "None." and delivered("withheld.txt") == "None."
    scenarios.main_host().edit_disk((edit disk) => {
      expect disk.files.keys().filter(path => path.contains("delivery/")).size == 2
    })
  })
}

test "a server's address may have a path, with or without a slash at its end" {
  path = each("/v1/books", "/v1/books/")
  asked = each("repository", "mirror")
  Peers.library = [new_law("harbor")]
  Peers.folder = ["v1", "books", "acts"]
  (repository, mirror) = (peer_address("repository"), peer_address("mirror"))
  with_tool(command => {
    var with_paths = command.replace(repository, repository + path)
    if asked == "mirror" {
      set_peer("repository", :status(503))
      with_paths += " --mirror {mirror}{path}"
    }

    since = checkpoint()
    expect run_command(with_paths).exit_code == 0
    expect since.outgoing_calls("GET").filter(call => call.peer == asked) is [call]
      and call.text.starts_with("GET /v1/books/acts/harbor.json ")
  })
}

// What the delivery's file has below its heading.
fn delivered(name: Str) -> Text {
  below_heading(read_file("delivery/{name}") else panic("the delivery has the file"))
}

// ## Odd sources

// Harbor and these amendments, with true indexes.
fn harbor_with(amendments: [Act]) -> List<Act> {
  sections: List<acts.Content> = [:text("A ship pays ten crowns."), :text("A pilot is needed.")]
  invented.indexed([new_act("harbor", "2010-01-01", sections)] + amendments)
}

test "a staged instruction follows a section's number, even to another section" {
  var sunset = new_act("sunset", "2012-01-01", [amend("harbor", "2", :repeal)])
  sunset.sections["1"].effective = day("2020-01-01")
  shuffle = new_act("shuffle", "2015-01-01", [
    amend("harbor", "2", :renumber("3")),
    amend("harbor", "1", :renumber("2")),
  ])
  Peers.library = harbor_with([sunset, shuffle])
  with_tool(command => {
    expect run_command(command).exit_code == 0
    expect delivered("laws/harbor.txt") == "3. A pilot is needed."
  })
}

fn lamps(effective: days.Day?) -> Act {
  new_act("lamps", "2015-01-01", [
    amend("harbor", "3", insert(:text("Show a lamp."), effective)),
    amend("harbor", "3", :commence(day("2030-01-01"))),
  ])
}

test "an order can't put off a section that was inserted with no day of its own" {
  Peers.library = harbor_with([lamps(none)])
  with_tool(command => {
    expect run_command(command).exit_code == 1
    expect delivered("withheld.txt")
      .ends_with("  lamps s. 2 can't be applied to harbor: section 3 is already in force")
  })
}

test "an order can commence a section that was inserted to wait for one" {
  Peers.library = harbor_with([lamps(day("by order"))])
  with_tool(command => {
    expect run_command(command).exit_code == 0
    expect delivered("laws/harbor.txt").ends_with("\n3. [Not in force until 2030-01-01.]")
  })
}

fn early_fees() -> Act {
  new_act("fees", "2009-01-01", [amend("harbor", "1", words("ten", "twenty"))])
}

test "an amendment may be older than the law that it changes" {
  Peers.library = harbor_with([early_fees()])
  with_tool(command => {
    expect run_command(command).exit_code == 0
    expect delivered("histories/harbor.txt").starts_with(`
      Section 1
        2010-01-01 enacted as section 1: "A ship pays ten crowns."
        2009-01-01 fees s. 1: replace "ten" with "twenty" in section 1
      `)
  })
}

test "a law that isn't in force yet is withheld, and even its older amendments aren't fetched" {
  Peers.library = harbor_with([early_fees()])
  with_tool(anns_license(["harbor"], "2009-06-01"), command => {
    since = checkpoint()
    expect run_command(command).exit_code == 1
    expect since.outgoing_calls("GET") is [call] and call.contains("/acts/harbor.json")
    expect delivered("withheld.txt") == "harbor: not in force until 2010-01-01"
  })
}

test "control characters reach a law's file as they are, and are escaped in its history" {
  Peers.library = [new_act("harbor", "2010-01-01", [:text("Pay\tten\u{1b}.")])]
  with_tool(command => {
    expect run_command(command).exit_code == 0
    expect delivered("laws/harbor.txt") == "1. Pay\tten\u{1b}."
    expect delivered("histories/harbor.txt").ends_with(`enacted as section 1: "Pay\tten\u001b."`)
  })
}

// ## Marks that join

// Delivers harbor with this text, which fees amends.
fn with_rewording(text: Text, find: acts.Words, put: Text, scene: fn(CommandResult)) {
  with_tool(command => {
    Peers.library = [
      new_act("harbor", "2010-01-01", [:text(text)], ["fees"]),
      new_act("fees", "2015-01-01", [amend("harbor", "1", words(find, put))]),
    ]

    scene(run_command(command))
  })
}

test "a law is withheld if a mark joins the target words to more of a word or a number" {
  (text, find) = each(
    ("Pay 10，000 crowns.", "10"),
    ("Pay １０．５ crowns.", "１０"),
    ("Open at 10：30.", "10"),
    ("Pay 1\u{ff0f}10 of it.", "10"),
    ("An R&D grant.", "D"),
    ("The owner‘s ship.", "owner"),
    ("The owner´s ship.", "owner"),
  )
  with_rewording(text, find, "20", run => {
    expect run.exit_code == 1 and read_file("delivery/laws/harbor.txt") is none
    expect read_file("delivery/withheld.txt") is some(list)
      and list.contains("section 1 doesn't have the words \"{find}\"")
  })
}

test "target words are replaced beside a mark that joins them to nothing" {
  (text, find, put, expected) = each(
    ("Pay 10，000 crowns, or 10 a day.", "10", "20", "Pay 10，000 crowns, or 20 a day."),
    ("Pay 10，000 crowns.", "10，000", "20，000", "Pay 20，000 crowns."),
    ("Pay 10， or less.", "10", "20", "Pay 20， or less."),
    ("An R & D grant.", "D", "E", "An R & E grant."),
    ("The ‘owner’ pays.", "owner", "master", "The ‘master’ pays."),
    ("See section 5(2).", "5", "6", "See section 6(2)."),
  )
  with_rewording(text, find, put, run => {
    expect run == CommandResult { stdout: summary }
    expect read_file("delivery/laws/harbor.txt") is some(law) and law.ends_with("\n1. {expected}\n")
  })
}

// ## Bad requests

test "a bad request exits with 2 before anything is fetched" {
  with_two_laws(command => {
    since = checkpoint()
    expect run_command("{command} --jobs 0").exit_code == 2
    expect run_command("{command} --timeout 0s").exit_code == 2
    expect run_command("license.json --repository ftp://laws.example --out delivery").exit_code == 2
    expect run_command(command.replace("license.json", "absent.json")).exit_code == 2

    write_file("bad.json", json.encode(anns_license(["harbor"])).replace("01-01", "02-30"))
    expect run_command(command.replace("license.json", "bad.json")).exit_code == 2

    write_file("delivery/earlier.txt", "kept")
    expect run_command(command).exit_code == 2 and read_file("delivery/earlier.txt") == "kept"
    expect since.outgoing_calls("GET").is_empty()
  })
}

test "a doubtful license exits with 2 before anything is fetched" {
  license = `{"customer": "Ann", "as_of": "2022-01-01", "laws": ["harbor"]}`
  (good, bad) = each(
    (`"harbor"`, `"harbor", "harbor"`),
    (`"harbor"`, `"Harbor"`),
    (`"Ann"`, `" "`),
    (`"laws"`, `"expires": "2030-01-01", "laws"`),
  )
  with_tool(command => {
    write_file("license.json", license.replace(good, bad))
    since = checkpoint()
    run = run_command(command)
    expect run.exit_code == 2 and run.stderr.starts_with("statutes: can't read the license: ")
    expect since.outgoing_calls("GET").is_empty()

    write_file("license.json", license)
    expect_no_folder(command)
  })
}

test "a bad address for the mirror exits with 2 before anything is fetched" {
  address = each("ftp://mirror.example", "mirror.example", "http://ann@mirror.example")
  with_tool(command => {
    since = checkpoint()
    run = run_command("{command} --mirror {address}")
    expect run.exit_code == 2 and run.stderr.contains("--mirror")
    expect since.outgoing_calls("GET").is_empty()
  })
}

// ## Failing disks, crashes and races

test "a failing disk exits with 3, even from the start" {
  with_two_laws(command => {
    scenarios.main_host().edit_disk((edit disk) => { disk.failing_changes = [0] })
    expect run_command(command) is CommandResult { exit_code: 3, stdout: "", .. }
  })
}

test "whichever call to the disk fails, the request isn't blamed" {
  set_time_limit(120s)
  calls_before = each(0..100)
  with_two_laws(command => {
    scenarios.main_host().edit_disk((edit disk) => { disk.failing_calls = [calls_before] })
    run = run_command(command)
    scenarios.main_host().edit_disk((edit disk) => { disk.failing_calls = [] })
    if run.exit_code != 3 {
      expect run == CommandResult { stdout: "As of 2022-01-01: 2 delivered, 0 withheld.\n" }
      expect read_file("delivery/laws/harbor.txt") == harbor_text
    }
  })
}

test "whatever fails, a delivery that appears is the right one" {
  set_time_limit(120s)
  with_two_laws(command => {
    run = simulate(() => run_command(command))
    if run.exit_code == 0 or read_file("delivery/withheld.txt") is not none {
      expect read_file("delivery/laws/harbor.txt") == harbor_text
      expect read_file("delivery/withheld.txt") is some(list) and list.ends_with("None.\n")
    }
  })
}

test "a crash leaves the whole delivery or none" {
  set_time_limit(120s)
  with_two_laws(command => check_all_or_nothing(command))
}

test "two runs with one folder act as if one ran after the other" {
  with_two_laws(command => check_concurrent(command, command, busy: [
    "can't save the delivery",
    "it's busy",
  ]))
}
