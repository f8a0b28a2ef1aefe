// These tests run the real main against a fake repository, on a simulated network and disk.
import gzip
import server/scenarios {
  Checkpoint, CommandResult, FakeResponse, PeerRequest, Peers, check_all_or_nothing,
  check_concurrent, checkpoint, peer_address, read_file, run_command, set_peer, write_file,
}
import ./acts
import ./commencement
import ./helpers { amend, anns_license, garbled, new_act, new_law, words }
import ./invented
import ./model { Model }

with scenarios

// The repository and the mirror have the same acts. `staged` has the replies that are still to be
// given, by server and by act.
shared type FakeServers {
  library: List<acts.Act>,
  staged: Map<(Text, Text), List<FakeResponse>> = Map(),
}

FakeServers is Peers {
  fn respond(edit self, request: PeerRequest) -> FakeResponse {
    act = copy @library.first_where(held => request.route == ["GET", "acts", "{held.id}.json"])
      else return status(404)
    if edit @staged.get((request.peer, act.id)) is some(replies) and not replies.is_empty() {
      return replies.remove(0)
    }

    reply_with(act)
  }
}

fn reply_with(take act: acts.Act) -> FakeResponse {
  if act.title == garbled { act.id = "garbled" }
  FakeResponse {
    body: json.encode_deep(act) catch _ { panic("the test's acts are shallow") },
    delay_ms: 100,
  }
}

// The server gives these replies to its next requests for the act, and then serves it as usual.
fn stage(server: Text, id: Text, replies: List<FakeResponse>) {
  Peers.staged[(server, id)] = replies
}

// Whether replies were staged, and the server has given them all.
fn is_used_up(server: Text, id: Text) -> Bool { Peers.staged.get((server, id)) is some([]) }

// More of the reply than any test asks for.
fn lasting(reply: FakeResponse) -> List<FakeResponse> { List.filled(100, reply) }

fn status(code: Int) -> FakeResponse { FakeResponse { status: code } }

fn usual_reply(id: Str) -> FakeResponse {
  reply_with(Peers.library.first_where(act => act.id == id) else panic("the library has the act"))
}

fn delayed(id: Str, delay: Duration) -> FakeResponse {
  FakeResponse { ..usual_reply(id), delay_ms: delay.ms() }
}

// Harbor needs fees and fix, and roads needs an amendment that's missing.
with Peers = FakeServers {
  library: [
    new_act("harbor", "2010-01-01", [:text("A ship pays ten crowns.")], ["fees"]),
    new_act("fees", "2015-01-01", [amend("harbor", "1", words("ten", "twenty"))], ["fix"]),
    new_act("fix", "2016-01-01", [amend("fees", "1", words("twenty", "thirty"))]),
    new_law("bees"),
    new_law("roads", ["tolls"]),
  ],
}

const harbor_text =
  "The harbor act\nAs of 2022-01-01. Licensed to Ann.\n\n1. A ship pays thirty crowns.\n"

// The scene is given a command line that delivers the license from the repository.
fn with_tool(license: License = anns_license(["harbor"]), scene: fn(Str)) {
  command = "license.json --repository {peer_address("repository")} --out delivery"
  scenarios.run(
    main,
    autostart: false,
    files: [("license.json", json.encode(license))],
    () => scene(command),
  )
}

fn with_two_laws(scene: fn(Str)) { with_tool(anns_license(["harbor", "bees"]), scene) }

fn mirrored(command: Str) -> Text { "{command} --mirror {peer_address("mirror")}" }

// The folder has each of the model's files, and none for any other act.
fn expect_folder_of(model: Model) {
  expected = Map.of_pairs(model.delivery())
  names = model.library.flat_map(act => ["laws/{act.id}.txt", "histories/{act.id}.txt"])
  for name in names + expected.keys() { expect read_file("delivery/{name}") == expected.get(name) }
}

test "it delivers the licensed laws, and no other act" {
  with_two_laws(command => {
    expect run_command(command)
      == CommandResult { stdout: "As of 2022-01-01: 2 delivered, 0 withheld.\n" }
    expect read_file("delivery/laws/harbor.txt") == harbor_text
    expect read_file("delivery/laws/fees.txt") is none
  })
}

test "it exits with 1 if a law is withheld, and delivers the others" {
  with_tool(anns_license(["harbor", "roads"]), command => {
    expect run_command(command)
      == CommandResult { exit_code: 1, stdout: "As of 2022-01-01: 1 delivered, 1 withheld.\n" }
    expect read_file("delivery/laws/harbor.txt") == harbor_text
    expect read_file("delivery/laws/roads.txt") is none
  })
}

test "the folder and the summary are the model's, for an invented repository" (seed: u32) {
  case = invented.case(seed)
  model = Model(case.library, case.license)
  delivered = model.delivery().count(((name, _)) => name.starts_with("laws/"))
  withheld = model.laws.size - delivered

  Peers.library = case.library
  with_tool(case.license, command => {
    expect run_command(command) == CommandResult {
      exit_code: if withheld == 0 { 0 } else { 1 },
      stdout: "As of {model.day}: {delivered} delivered, {withheld} withheld.\n",
    }

    expect_folder_of(model)
  })
}

test "a bad request exits with 2 before anything is fetched" {
  with_two_laws(command => {
    since = checkpoint()
    expect run_command("{command} --jobs 0").exit_code == 2
    expect run_command("{command} --timeout 0s").exit_code == 2
    expect run_command("license.json --repository ftp://laws.example --out delivery").exit_code == 2
    expect run_command(command.replace("license.json", "absent.json")).exit_code == 2

    write_file("bad.json", json.encode(anns_license(["harbor"])).replace("01-01", "02-30"))
    expect run_command(command.replace("license.json", "bad.json")).exit_code == 2

    write_file("delivery/earlier.txt", "kept")
    expect run_command(command).exit_code == 2 and read_file("delivery/earlier.txt") == "kept"
    expect since.outgoing_calls("GET").is_empty()
  })
}

test "a failing disk exits with 3, even from the start" {
  with_two_laws(command => {
    scenarios.main_host().edit_disk((edit disk) => { disk.failing_changes = [0] })
    expect run_command(command) is CommandResult { exit_code: 3, stdout: "", .. }
  })
}

test "whichever call to the disk fails, the request isn't blamed" {
  set_time_limit(120s)
  calls_before = each(0..100)
  with_two_laws(command => {
    scenarios.main_host().edit_disk((edit disk) => { disk.failing_calls = [calls_before] })
    run = run_command(command)
    scenarios.main_host().edit_disk((edit disk) => { disk.failing_calls = [] })
    if run.exit_code != 3 {
      expect run == CommandResult { stdout: "As of 2022-01-01: 2 delivered, 0 withheld.\n" }
      expect read_file("delivery/laws/harbor.txt") == harbor_text
    }
  })
}

test "an outage exits with 3, and delivers nothing" {
  with_two_laws(command => {
    stage("repository", "fix", lasting(status(503)))
    expect run_command(command)
      == CommandResult { exit_code: 3, stderr: "statutes: can't fetch fix: the status was 503\n" }

    expect read_file("delivery/laws/bees.txt") is none
  })
}

test "a maintenance page is an outage, and isn't blamed on the act" {
  body = each("<html>Down for maintenance</html>", "\u{feff}\n <!DOCTYPE html>")
  with_two_laws(command => {
    stage("repository", "fees", lasting(FakeResponse { body }))
    since = checkpoint()
    expect run_command(command) == CommandResult {
      exit_code: 3,
      stderr: "statutes: can't fetch fees: the reply was a web page, and not an act\n",
    }

    expect since.outgoing_calls("GET").count(call => call.contains("/acts/fees.json")) == 1

    // The folder has to be new, so this shows that none was left.
    stage("repository", "fees", [])
    expect run_command(command).exit_code == 0
  })
}

test "an amendment that's damaged or empty is unreadable, and isn't an outage" {
  body = each(`{"id": "fees",`, "")
  with_two_laws(command => {
    stage("repository", "fees", lasting(FakeResponse { body }))
    expect run_command(command)
      == CommandResult { exit_code: 1, stdout: "As of 2022-01-01: 1 delivered, 1 withheld.\n" }
    expect read_file("delivery/withheld.txt") is some(list)
      and list.contains("\nharbor: because of fees\n\nActs at fault\n  fees is unreadable: ")
  })
}

test "an amendment is unreadable if one of its days is malformed or misplaced" {
  first_change = `{"replace_words": {"find": "ten", "put": "twenty"}}`
  (good, bad) = each(
    (`"2023-01-01"`, `"2023-02-30"`),
    (`"2023-01-01"`, `"soon"`),
    (`"2023-01-01"`, `null`),
    (first_change, `{"replace": {"text": "Free.", "effective": "2016-01-01"}}`),
    (first_change, `{"commence": "soon"}`),
  )
  with_two_laws(command => {
    body = commencement.fees_json.replace(good, bad)
    stage("repository", "fees", lasting(FakeResponse { body }))
    expect run_command(command).exit_code == 1
    expect read_file("delivery/withheld.txt") is some(list)
      and list.contains("\nharbor: because of fees\n\nActs at fault\n  fees is unreadable: ")
  })
}

test "a slow amendment is waited for, up to the timeout" {
  with_two_laws(command => {
    stage("repository", "fix", lasting(delayed("fix", 50s)))
    expect run_command("{command} --timeout 5s").exit_code == 3
    expect run_command(command).exit_code == 0
    expect read_file("delivery/laws/harbor.txt") == harbor_text
  })
}

test "whatever fails, a delivery that appears is the right one" {
  set_time_limit(120s)
  with_two_laws(command => {
    run = simulate(() => run_command(command))
    if run.exit_code == 0 or read_file("delivery/withheld.txt") is not none {
      expect read_file("delivery/laws/harbor.txt") == harbor_text
      expect read_file("delivery/withheld.txt") is some(list) and list.ends_with("None.\n")
    }
  })
}

test "a crash leaves the whole delivery or none" {
  set_time_limit(120s)
  with_two_laws(command => check_all_or_nothing(command))
}

test "two runs with one folder act as if one ran after the other" {
  with_two_laws(command => check_concurrent(command, command, busy: [
    "can't save the delivery",
    "it's busy",
  ]))
}

// ## The mirror

const summary = "As of 2022-01-01: 1 delivered, 0 withheld.\n"
const fees_line = "statutes: fees came from the mirror\n"

// How many requests the peer has had for harbor, for fees and for fix.
fn requests(since: Checkpoint, peer: Str) -> List<Int> {
  ["harbor", "fees", "fix"].map(
    id => since.outgoing_calls("GET /acts/{id}.json").count(call => call.peer == peer)
  )
}

fn expect_harbor_delivered() {
  expect read_file("delivery/laws/harbor.txt") == harbor_text
  expect_folder_of(Model(Peers.library, anns_license(["harbor"])))
}

// The folder has to be new, so a run that succeeds shows that none was left.
fn expect_no_folder(command: Str) {
  Peers.staged = Map()
  expect run_command(command) == CommandResult { stdout: summary }
}

test "the mirror isn't asked while the repository gives each act in its usual attempts" {
  (failures, is_listening) = each((0, true), (2, true), (3, true), (0, false))
  stage("repository", "fees", List.filled(failures, status(503)))
  with_tool(command => {
    with_mirror = mirrored(command)
    if not is_listening { set_peer("mirror", :down, optional: true) }
    since = checkpoint()
    expect run_command(with_mirror) == CommandResult { stdout: summary }
    expect requests(since, "repository") == [1, failures + 1, 1]
    expect requests(since, "mirror") == [0, 0, 0]
    expect_harbor_delivered()
  })
}

test "an act that the repository is down for comes from the mirror, and no other does" {
  reply = each(status(503), delayed("fees", 1h))
  with_tool(command => {
    stage("repository", "fees", lasting(reply))
    expect run_command("{command} --timeout 1s").exit_code == 3

    since = checkpoint()
    expect run_command("{mirrored(command)} --timeout 1s")
      == CommandResult { stdout: summary, stderr: fees_line }
    expect requests(since, "repository") == [1, 4, 1] and requests(since, "mirror") == [0, 1, 0]
    expect_harbor_delivered()
  })
}

test "every act comes from the mirror if the repository can't be reached, or hangs up" {
  response: scenarios.PeerResponse = each(:down, :drop)
  with_tool(command => {
    set_peer("repository", response)
    run = run_command(mirrored(command))
    expect run.exit_code == 0 and run.stdout == summary
    expect run.stderr.lines().map(line => copy line).sorted()
      == ["fees", "fix", "harbor"].map(id => "statutes: {id} came from the mirror")
    expect_harbor_delivered()
  })
}

test "if the mirror is down too, it exits with 3 and gives both reasons" {
  (reply, reason) =
    each((status(502), "the status was 502"), (delayed("fees", 2s), "no response in time"))
  with_tool(command => {
    stage("repository", "fees", lasting(status(503)))
    stage("mirror", "fees", lasting(reply))
    since = checkpoint()
    expect run_command("{mirrored(command)} --timeout 1s") == CommandResult {
      exit_code: 3,
      stderr: "statutes: can't fetch fees: the status was 503; from the mirror: {reason}\n",
    }

    expect requests(since, "repository") == [1, 4, 0] and requests(since, "mirror") == [0, 4, 0]
    expect_no_folder(command)
  })
}

test "the mirror is tried again after a passing failure" {
  stage("mirror", "fees", [status(502)])
  with_tool(command => {
    stage("repository", "fees", lasting(status(503)))
    expect run_command(mirrored(command)) == CommandResult { stdout: summary, stderr: fees_line }
    expect_harbor_delivered()
  })
}

test "any other failure of the repository ends the run, just as it does with no mirror" {
  reply = each(status(403), FakeResponse { body: "<html>Sign in</html>" })
  with_tool(command => {
    stage("repository", "fees", lasting(reply))
    since = checkpoint()
    run = run_command(mirrored(command))
    expect run.exit_code == 3 and run == run_command(command)
    expect requests(since, "mirror") == [0, 0, 0]
    expect_no_folder(command)
  })
}

test "the mirror isn't asked for an act that the repository lacks, or that's unreadable there" {
  reply = each(status(404), FakeResponse { body: "[]" })
  with_tool(command => {
    stage("repository", "fees", lasting(reply))
    since = checkpoint()
    expect run_command(mirrored(command))
      == CommandResult { exit_code: 1, stdout: "As of 2022-01-01: 0 delivered, 1 withheld.\n" }
    expect requests(since, "mirror") == [0, 0, 0]
  })
}

test "a mirror that doesn't give the act ends the run, and never makes the act missing" {
  (reply, reason) = each(
    (status(404), "it has no copy"),
    (status(410), "it has no copy"),
    (status(403), "the status was 403"),
    (FakeResponse { body: "<html>Sign in</html>" }, "the reply was a web page, and not an act"),
  )
  with_tool(command => {
    stage("repository", "fees", lasting(status(503)))
    stage("mirror", "fees", lasting(reply))
    expect run_command(mirrored(command)) == CommandResult {
      exit_code: 3,
      stderr: "statutes: can't fetch fees: the status was 503; from the mirror: {reason}\n",
    }

    expect_no_folder(command)
  })
}

test "an unreadable copy on the mirror withholds its law, as it would from the repository" {
  with_tool(command => {
    stage("repository", "fees", lasting(FakeResponse { body: "[]" }))
    usual = run_command(mirrored(command).replace("--out delivery", "--out usual"))

    stage("repository", "fees", lasting(status(503)))
    stage("mirror", "fees", lasting(FakeResponse { body: "[]" }))
    expect run_command(mirrored(command))
      == CommandResult { ..usual, exit_code: 1, stderr: fees_line }
    expect read_file("delivery/withheld.txt") is some(list)
      and list.contains("\nharbor: because of fees\n")
      and read_file("usual/withheld.txt") == list
  })
}

test "a bad address for the mirror exits with 2 before anything is fetched" {
  address = each("ftp://mirror.example", "mirror.example", "http://ann@mirror.example")
  with_tool(command => {
    since = checkpoint()
    run = run_command("{command} --mirror {address}")
    expect run.exit_code == 2 and run.stderr.contains("--mirror")
    expect since.outgoing_calls("GET").is_empty()
  })
}

test "however long an outage lasts, each act gets all its attempts at both servers" {
  laws = List.filled_by(80, i => new_law("law-{i}"))
  Peers.library = laws
  with_tool(anns_license(laws.map(law => law.id)), command => {
    for law in laws { stage("mirror", law.id, List.filled(3, status(502))) }
    set_peer("repository", :status(503))
    since = checkpoint()
    run = run_command(mirrored(command))
    expect run.exit_code == 0 and run.stderr.lines().size == laws.size
    for peer in ["repository", "mirror"] {
      expect since.outgoing_calls("GET").count(call => call.peer == peer) == 4 * laws.size
    }
  })
}

test "whichever acts come from the mirror, the delivery is the model's" (
  seed: u32,
  down: [Bool; 8],
) {
  case = invented.case(seed)
  model = Model(case.library, case.license)
  Peers.library = case.library
  with_tool(case.license, command => {
    usual = run_command(command.replace("--out delivery", "--out usual"))

    for index, act in case.library {
      if down[index % 8] {
        stage("repository", act.id, [500, 502, 503, 504].map(status))
      }
    }

    since = checkpoint()
    run = run_command(mirrored(command))
    expect run.exit_code == usual.exit_code and run.stdout == usual.stdout
    expect_folder_of(model)

    // The mirror had one request for each act whose failures were all used, and no other.
    mirrored = case.library.filter(act => is_used_up("repository", act.id))
    expect since.outgoing_calls("GET").count(call => call.peer == "mirror") == mirrored.size
    expect run.stderr.lines().map(line => copy line).sorted()
      == mirrored.map(act => "statutes: {act.id} came from the mirror").sorted()
  })
}

test "whatever fails at either server, a delivery that appears is the right one" {
  set_time_limit(120s)
  with_tool(command => {
    stage("repository", "fees", List.filled(4, status(503)))
    run = simulate(() => run_command(mirrored(command)))
    if run.exit_code == 0 or read_file("delivery/withheld.txt") is not none {
      expect_harbor_delivered()
    }
  })
}

// ## Marks that join

// Delivers harbor with this text, which fees amends.
fn with_rewording(text: Text, find: acts.Words, put: Text, scene: fn(CommandResult)) {
  with_tool(command => {
    Peers.library = [
      new_act("harbor", "2010-01-01", [:text(text)], ["fees"]),
      new_act("fees", "2015-01-01", [amend("harbor", "1", words(find, put))]),
    ]

    scene(run_command(command))
  })
}

test "a law is withheld if a mark joins the target words to more of a word or a number" {
  (text, find) = each(
    ("Pay 10，000 crowns.", "10"),
    ("Pay １０．５ crowns.", "１０"),
    ("Open at 10：30.", "10"),
    ("Pay 1\u{ff0f}10 of it.", "10"),
    ("An R&D grant.", "D"),
    ("The owner‘s ship.", "owner"),
    ("The owner´s ship.", "owner"),
  )
  with_rewording(text, find, "20", run => {
    expect run.exit_code == 1 and read_file("delivery/laws/harbor.txt") is none
    expect read_file("delivery/withheld.txt") is some(list)
      and list.contains("section 1 doesn't have the words \"{find}\"")
  })
}

test "target words are replaced beside a mark that joins them to nothing" {
  (text, find, put, expected) = each(
    ("Pay 10，000 crowns, or 10 a day.", "10", "20", "Pay 10，000 crowns, or 20 a day."),
    ("Pay 10，000 crowns.", "10，000", "20，000", "Pay 20，000 crowns."),
    ("Pay 10， or less.", "10", "20", "Pay 20， or less."),
    ("An R & D grant.", "D", "E", "An R & E grant."),
    ("The ‘owner’ pays.", "owner", "master", "The ‘master’ pays."),
    ("See section 5(2).", "5", "6", "See section 6(2)."),
  )
  with_rewording(text, find, put, run => {
    expect run == CommandResult { stdout: summary }
    expect read_file("delivery/laws/harbor.txt") is some(law) and law.ends_with("\n1. {expected}\n")
  })
}

// ## Encoded replies

const gzip_reason = "the reply had the encoding \"gzip\", and wasn't a readable act"

fn in_gzip(is_page: Bool) -> FakeResponse {
  body = if is_page { "<html>Sign in</html>" } else { usual_reply("fees").body }
  FakeResponse { headers: [("Content-Encoding", "gzip")], binary_body: gzip.compress(body) }
}

test "a compressed act or page ends the run, and isn't blamed on the act" {
  is_page = each(false, true)
  with_tool(command => {
    stage("repository", "fees", [in_gzip(is_page)])
    since = checkpoint()
    expect run_command(mirrored(command))
      == CommandResult { exit_code: 3, stderr: "statutes: can't fetch fees: {gzip_reason}\n" }
    expect requests(since, "repository") == [1, 1, 0] and requests(since, "mirror") == [0, 0, 0]
    expect_no_folder(command)
  })
}

test "so does one from the mirror" {
  is_page = each(false, true)
  with_tool(command => {
    stage("repository", "fees", lasting(status(503)))
    stage("mirror", "fees", [in_gzip(is_page)])
    expect run_command(mirrored(command)) == CommandResult {
      exit_code: 3,
      stderr: "statutes: can't fetch fees: the status was 503; from the mirror: {gzip_reason}\n",
    }

    expect_no_folder(command)
  })
}

test "an act that's readable as it stands is used, whatever encoding it's said to have" {
  with_tool(command => {
    labeled = FakeResponse { ..usual_reply("fees"), headers: [("Content-Encoding", "utf-8")] }
    stage("repository", "fees", [labeled])
    since = checkpoint()
    expect run_command(command) == CommandResult { stdout: summary }
    expect is_used_up("repository", "fees") and requests(since, "repository") == [1, 1, 1]
    expect_harbor_delivered()
  })
}

// ## Attempts and waits

fn unavailable(retry_after: Text) -> FakeResponse {
  FakeResponse { status: 503, headers: [("Retry-After", retry_after)] }
}

// The whole seconds between the peer's requests for fees.
fn waits(since: Checkpoint, peer: Str) -> List<Int> {
  calls = since.outgoing_calls("GET /acts/fees.json").filter(call => call.peer == peer)
  List.filled_by(calls.size - 1, i => (calls[i + 1].at - calls[i].at) / 1000)
}

test "Retry-After holds an act for just 2 seconds at a time, if there's still a mirror to ask" {
  stage("repository", "fees", List.filled(4, unavailable("60")))
  with_tool(command => {
    (since, start) = (checkpoint(), Clock.monotonic())
    expect run_command(mirrored(command)) == CommandResult { stdout: summary, stderr: fees_line }
    expect waits(since, "repository") == [2, 2, 2] and (Clock.monotonic() - start).seconds() == 6
    expect_harbor_delivered()
  })
}

test "a long Retry-After takes no attempt away" {
  stage("repository", "fees", [unavailable("300")])
  with_tool(command => {
    since = checkpoint()
    expect run_command(mirrored(command)) == CommandResult { stdout: summary }
    expect waits(since, "repository") == [2] and requests(since, "mirror") == [0, 0, 0]
  })
}

test "with no mirror, Retry-After is obeyed for up to 60 seconds" {
  (asked, wait) = each(("4", 4), ("300", 60))
  stage("repository", "fees", [unavailable(asked)])
  with_tool(command => {
    since = checkpoint()
    expect run_command(command) == CommandResult { stdout: summary }
    expect waits(since, "repository") == [wait]
  })
}

test "so is the mirror's own" {
  (asked, wait) = each(("4", 4), ("300", 60))
  stage("mirror", "fees", [unavailable(asked)])
  with_tool(command => {
    stage("repository", "fees", lasting(status(503)))
    since = checkpoint()
    expect run_command(mirrored(command)) == CommandResult { stdout: summary, stderr: fees_line }
    expect waits(since, "mirror") == [wait]
  })
}

// A status of 0 is a lost connection.
table Trouble | status: Int {
  lost        | 0
  late        | 408
  busy        | 429
  broken      | 500
  bad_gateway | 502
  down        | 503
  no_gateway  | 504
}

// A header, and the seconds that it asks the program to wait.
table Advice | header: Str      | value: Str                      | seconds: Int {
  unrelated  | "Server"         | "laws"                          | 0
  give_up    | "x-should-retry" | "false"                         | 0
  unreadable | "Retry-After"    | "soon"                          | 0
  at_once    | "Retry-After"    | "0"                             | 0
  short      | "Retry-After"    | "3"                             | 3
  long       | "Retry-After"    | "59"                            | 59
  too_long   | "Retry-After"    | "61"                            | 61
  endless    | "Retry-After"    | "99999999999999999999"          | 1_000_000
  by_date    | "Retry-After"    | "Fri, 31 Dec 2100 23:59:59 GMT" | 1_000_000
}

type Troubles = List<(Trouble, Advice)> where it.size <= 5

fn replies_for(troubles: Troubles) -> List<FakeResponse> {
  troubles.map(((trouble, advice)) => FakeResponse {
    status: trouble.status,
    headers: [(advice.header, advice.value)],
  })
}

fn expect_attempts(since: Checkpoint, peer: Str, troubles: Troubles, longest_wait: Int) {
  expect requests(since, peer)[1] == min(troubles.size + 1, 4)
  for index, wait in waits(since, peer) {
    (trouble, advice) = troubles[index]
    asked = if trouble is :lost { 0 } else { min(advice.seconds, longest_wait) }

    // The program's own waits are of up to 2 seconds.
    expect asked <= wait <= max(asked, 2)
  }
}

test "whatever the failures and their headers, each server gets its attempts and no longer waits" (
  at_repository: Troubles,
  at_mirror: Troubles,
  has_mirror: Bool,
) {
  stage("repository", "fees", replies_for(at_repository))
  stage("mirror", "fees", replies_for(at_mirror))
  with_tool(command => {
    since = checkpoint()
    run = run_command(if has_mirror { mirrored(command) } else { command })
    expect_attempts(since, "repository", at_repository, if has_mirror { 2 } else { 60 })
    if has_mirror and at_repository.size >= 4 {
      expect_attempts(since, "mirror", at_mirror, 60)
      expect run.exit_code == if at_mirror.size >= 4 { 3 } else { 0 }
    } else {
      expect requests(since, "mirror") == [0, 0, 0]
      expect run.exit_code == if at_repository.size >= 4 { 3 } else { 0 }
    }
  })
}
