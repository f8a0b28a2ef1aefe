import server/scenarios {
  CommandResult, FakeResponse, Peers, checkpoint, read_file, run_command, set_peer,
}
import ./invented
import ./model { Model }
import ./scenes {
  delayed, expect_folder_of, expect_harbor_delivered, expect_no_folder, fake_servers, fees_line,
  is_used_up, lasting, mirrored, requests, stage, status, summary, with_tool,
}

with scenarios
with Peers = fake_servers()

// ## When the mirror is asked

test "an act that the repository is down for comes from the mirror, and no other does" {
  reply = each(status(503), delayed("fees", 1h))
  with_tool(command => {
    stage("repository", "fees", lasting(reply))
    expect run_command("{command} --timeout 1s").exit_code == 3

    since = checkpoint()
    expect run_command("{mirrored(command)} --timeout 1s")
      == CommandResult { stdout: summary, stderr: fees_line }
    expect requests(since, "repository") == [1, 4, 1] and requests(since, "mirror") == [0, 1, 0]
    expect_harbor_delivered()
  })
}

test "every act comes from the mirror if the repository can't be reached, or hangs up" {
  response: scenarios.PeerResponse = each(:down, :drop)
  with_tool(command => {
    set_peer("repository", response)
    run = run_command(mirrored(command))
    expect run.exit_code == 0 and run.stdout == summary
    expect run.stderr.lines().map(line => copy line).sorted()
      == ["fees", "fix", "harbor"].map(id => "statutes: {id} came from the mirror")
    expect_harbor_delivered()
  })
}

test "the mirror isn't asked while the repository gives each act in its usual attempts" {
  (failures, is_listening) = each((0, true), (2, true), (3, true), (0, false))
  stage("repository", "fees", List.filled(failures, status(503)))
  with_tool(command => {
    with_mirror = mirrored(command)
    if not is_listening { set_peer("mirror", :down, optional: true) }
    since = checkpoint()
    expect run_command(with_mirror) == CommandResult { stdout: summary }
    expect requests(since, "repository") == [1, failures + 1, 1]
    expect requests(since, "mirror") == [0, 0, 0]
    expect_harbor_delivered()
  })
}

test "the mirror isn't asked for an act that the repository lacks, or that's unreadable there" {
  reply = each(status(404), FakeResponse { body: "[]" })
  with_tool(command => {
    stage("repository", "fees", lasting(reply))
    since = checkpoint()
    expect run_command(mirrored(command))
      == CommandResult { exit_code: 1, stdout: "As of 2022-01-01: 0 delivered, 1 withheld.\n" }
    expect requests(since, "mirror") == [0, 0, 0]
  })
}

test "a 403 or a page from the repository ends the run, just as it does with no mirror" {
  reply = each(status(403), FakeResponse { body: "<html>Sign in</html>" })
  with_tool(command => {
    stage("repository", "fees", lasting(reply))
    since = checkpoint()
    run = run_command(mirrored(command))
    expect run.exit_code == 3 and run == run_command(command)
    expect requests(since, "mirror") == [0, 0, 0]
    expect_no_folder(command)
  })
}

// ## When the mirror fails too

test "if the mirror is down too, it exits with 3 and gives both reasons" {
  (reply, reason) =
    each((status(502), "the status was 502"), (delayed("fees", 2s), "no response in time"))
  with_tool(command => {
    stage("repository", "fees", lasting(status(503)))
    stage("mirror", "fees", lasting(reply))
    since = checkpoint()
    expect run_command("{mirrored(command)} --timeout 1s") == CommandResult {
      exit_code: 3,
      stderr: "statutes: can't fetch fees: the status was 503; from the mirror: {reason}\n",
    }

    expect requests(since, "repository") == [1, 4, 0] and requests(since, "mirror") == [0, 4, 0]
    expect_no_folder(command)
  })
}

test "a mirror that doesn't give the act ends the run, and never makes the act missing" {
  (reply, reason) = each(
    (status(404), "it has no copy"),
    (status(410), "it has no copy"),
    (status(403), "the status was 403"),
    (FakeResponse { body: "<html>Sign in</html>" }, "the reply was a web page, and not an act"),
  )
  with_tool(command => {
    stage("repository", "fees", lasting(status(503)))
    stage("mirror", "fees", lasting(reply))
    expect run_command(mirrored(command)) == CommandResult {
      exit_code: 3,
      stderr: "statutes: can't fetch fees: the status was 503; from the mirror: {reason}\n",
    }

    expect_no_folder(command)
  })
}

test "an unreadable copy on the mirror withholds its law, as it would from the repository" {
  with_tool(command => {
    stage("repository", "fees", lasting(FakeResponse { body: "[]" }))
    usual = run_command(mirrored(command).replace("--out delivery", "--out usual"))

    stage("repository", "fees", lasting(status(503)))
    stage("mirror", "fees", lasting(FakeResponse { body: "[]" }))
    expect run_command(mirrored(command))
      == CommandResult { ..usual, exit_code: 1, stderr: fees_line }
    expect read_file("delivery/withheld.txt") is some(list)
      and list.contains("\nharbor: because of fees\n")
      and read_file("usual/withheld.txt") == list
  })
}

// ## The delivery is the same

test "whichever acts come from the mirror, the delivery is the model's" (
  seed: u32,
  down: [Bool; 8],
) {
  case = invented.case(seed)
  model = Model(case.library, case.license)
  Peers.library = case.library
  with_tool(case.license, command => {
    usual = run_command(command.replace("--out delivery", "--out usual"))

    for index, act in case.library {
      if down[index % 8] {
        stage("repository", act.id, [500, 502, 503, 504].map(status))
      }
    }

    since = checkpoint()
    run = run_command(mirrored(command))
    expect run.exit_code == usual.exit_code and run.stdout == usual.stdout
    expect_folder_of(model)

    // The mirror had one request for each act whose failures were all used, and no other.
    copied = case.library.filter(act => is_used_up("repository", act.id))
    expect since.outgoing_calls("GET").count(call => call.peer == "mirror") == copied.size
    expect run.stderr.lines().map(line => copy line).sorted()
      == copied.map(act => "statutes: {act.id} came from the mirror").sorted()
  })
}

test "whatever fails at either server, a delivery that appears is the right one" {
  set_time_limit(120s)
  with_tool(command => {
    stage("repository", "fees", List.filled(4, status(503)))
    run = simulate(() => run_command(mirrored(command)))
    if run.exit_code == 0 or read_file("delivery/withheld.txt") is not none {
      expect_harbor_delivered()
    }
  })
}
