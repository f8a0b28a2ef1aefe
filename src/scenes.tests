// Runs the real main against a fake repository and mirror, on a simulated network and disk.
import json
import server/scenarios {
  Checkpoint, CommandResult, FakeResponse, PeerRequest, Peers, peer_address, read_file, run_command,
}
import ./acts
import ./helpers { amend, anns_license, garbled, new_act, new_law, words }
import ./main
import ./model { Model }
import ./snapshot { License }

with scenarios
with Peers = fake_servers()

// The scene is given a command line that delivers the license from the repository.
pub fn with_tool(license: License = anns_license(["harbor"]), scene: fn(Str)) {
  command = "license.json --repository {peer_address("repository")} --out delivery"
  scenarios.run(
    main.main,
    autostart: false,
    files: [("license.json", json.encode(license))],
    () => scene(command),
  )
}

pub fn with_two_laws(scene: fn(Str)) { with_tool(anns_license(["harbor", "bees"]), scene) }

pub fn mirrored(command: Str) -> Text { "{command} --mirror {peer_address("mirror")}" }

// ## The servers

// The repository and the mirror have the same acts, in the same folder. `staged` has the replies
// that are still to be given, by server and by act.
pub shared type FakeServers {
  pub library: List<acts.Act>,
  pub folder: List<Text> = ["acts"],
  staged: Map<(Text, Text), List<FakeResponse>> = Map(),
}

// Harbor needs fees and fix, and roads needs an amendment that's missing.
pub fn fake_servers() -> FakeServers {
  FakeServers {
    library: [
      new_act("harbor", "2010-01-01", [:text("A ship pays ten crowns.")], ["fees"]),
      new_act("fees", "2015-01-01", [amend("harbor", "1", words("ten", "twenty"))], ["fix"]),
      new_act("fix", "2016-01-01", [amend("fees", "1", words("twenty", "thirty"))]),
      new_law("bees"),
      new_law("roads", ["tolls"]),
    ],
  }
}

pub FakeServers is Peers {
  fn respond(edit self, request: PeerRequest) -> FakeResponse {
    act = copy @library.first_where(held => request.route == ["GET"] + @folder + ["{held.id}.json"])
      else return status(404)
    if edit @staged.get((request.peer, act.id)) is some(replies) and not replies.is_empty() {
      return replies.remove(0)
    }

    reply_with(act)
  }
}

fn reply_with(take act: acts.Act) -> FakeResponse {
  if act.title == garbled { act.id = "garbled" }
  FakeResponse {
    body: json.encode_deep(act) catch _ { panic("the test's acts are shallow") },
    delay_ms: 100,
  }
}

// ## Staging replies

// The server gives these replies to its next requests for the act, and then serves it as usual.
pub fn stage(server: Text, id: Text, replies: List<FakeResponse>) {
  Peers.staged[(server, id)] = replies
}

// Whether replies were staged, and the server has given them all.
pub fn is_used_up(server: Text, id: Text) -> Bool { Peers.staged.get((server, id)) is some([]) }

// More of the reply than any test asks for.
pub fn lasting(reply: FakeResponse) -> List<FakeResponse> { List.filled(100, reply) }

pub fn status(code: Int) -> FakeResponse { FakeResponse { status: code } }

pub fn usual_reply(id: Str) -> FakeResponse {
  reply_with(Peers.library.first_where(act => act.id == id) else panic("the library has the act"))
}

pub fn delayed(id: Str, delay: Duration) -> FakeResponse {
  FakeResponse { ..usual_reply(id), delay_ms: delay.ms() }
}

// ## What a run leaves

pub const summary = "As of 2022-01-01: 1 delivered, 0 withheld.\n"
pub const fees_line = "statutes: fees came from the mirror\n"

pub const harbor_text =
  "The harbor act\nAs of 2022-01-01. Licensed to Ann.\n\n1. A ship pays thirty crowns.\n"

// How many requests the peer has had for harbor, for fees and for fix.
pub fn requests(since: Checkpoint, peer: Str) -> List<Int> {
  ["harbor", "fees", "fix"].map(
    id => since.outgoing_calls("GET /acts/{id}.json").count(call => call.peer == peer)
  )
}

// The folder has each of the model's files, and none for any other act.
pub fn expect_folder_of(model: Model) {
  expected = Map.of_pairs(model.delivery())
  names = model.library.flat_map(act => ["laws/{act.id}.txt", "histories/{act.id}.txt"])
  for name in names + expected.keys() { expect read_file("delivery/{name}") == expected.get(name) }
}

pub fn expect_harbor_delivered() {
  expect read_file("delivery/laws/harbor.txt") == harbor_text
  expect_folder_of(Model(Peers.library, anns_license(["harbor"])))
}

// The folder has to be new, so a run that succeeds shows that none was left.
pub fn expect_no_folder(command: Str) {
  Peers.staged = Map()
  expect run_command(command) == CommandResult { stdout: summary }
}
