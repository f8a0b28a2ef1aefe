// How often a run asks each server for an act, and how long it waits.
import server/scenarios {
  Checkpoint, CommandResult, FakeResponse, Peers, checkpoint, read_file, run_command, set_peer,
}
import ./helpers { anns_license, new_law }
import ./scenes {
  delayed, expect_harbor_delivered, fake_servers, fees_line, harbor_text, lasting, mirrored,
  requests, stage, status, summary, with_tool, with_two_laws,
}

with scenarios
with Peers = fake_servers()

test "a slow amendment is waited for, up to the timeout" {
  with_two_laws(command => {
    stage("repository", "fix", lasting(delayed("fix", 50s)))
    expect run_command("{command} --timeout 5s").exit_code == 3
    expect run_command(command).exit_code == 0
    expect read_file("delivery/laws/harbor.txt") == harbor_text
  })
}

test "the mirror is tried again after a passing failure" {
  stage("mirror", "fees", [status(502)])
  with_tool(command => {
    stage("repository", "fees", lasting(status(503)))
    expect run_command(mirrored(command)) == CommandResult { stdout: summary, stderr: fees_line }
    expect_harbor_delivered()
  })
}

test "however long an outage lasts, each act gets all its attempts at both servers" {
  laws = List.filled_by(80, i => new_law("law-{i}"))
  Peers.library = laws
  with_tool(anns_license(laws.map(law => law.id)), command => {
    for law in laws { stage("mirror", law.id, List.filled(3, status(502))) }
    set_peer("repository", :status(503))
    since = checkpoint()
    run = run_command(mirrored(command))
    expect run.exit_code == 0 and run.stderr.lines().size == laws.size
    for peer in ["repository", "mirror"] {
      expect since.outgoing_calls("GET").count(call => call.peer == peer) == 4 * laws.size
    }
  })
}

// ## Retry-After

fn unavailable(retry_after: Text) -> FakeResponse {
  FakeResponse { status: 503, headers: [("Retry-After", retry_after)] }
}

// The whole seconds between the peer's requests for fees.
fn waits(since: Checkpoint, peer: Str) -> List<Int> {
  calls = since.outgoing_calls("GET /acts/fees.json").filter(call => call.peer == peer)
  List.filled_by(calls.size - 1, i => (calls[i + 1].at - calls[i].at) / 1000)
}

test "Retry-After holds an act for just 2 seconds at a time, if there's still a mirror to ask" {
  stage("repository", "fees", List.filled(4, unavailable("60")))
  with_tool(command => {
    (since, start) = (checkpoint(), Clock.monotonic())
    expect run_command(mirrored(command)) == CommandResult { stdout: summary, stderr: fees_line }
    expect waits(since, "repository") == [2, 2, 2] and (Clock.monotonic() - start).seconds() == 6
    expect_harbor_delivered()
  })
}

test "a long Retry-After takes no attempt away" {
  stage("repository", "fees", [unavailable("300")])
  with_tool(command => {
    since = checkpoint()
    expect run_command(mirrored(command)) == CommandResult { stdout: summary }
    expect waits(since, "repository") == [2] and requests(since, "mirror") == [0, 0, 0]
  })
}

test "with no mirror, Retry-After is obeyed for up to 60 seconds" {
  (asked, wait) = each(("4", 4), ("300", 60))
  stage("repository", "fees", [unavailable(asked)])
  with_tool(command => {
    since = checkpoint()
    expect run_command(command) == CommandResult { stdout: summary }
    expect waits(since, "repository") == [wait]
  })
}

test "the mirror's Retry-After is obeyed for up to 60 seconds" {
  (asked, wait) = each(("4", 4), ("300", 60))
  stage("mirror", "fees", [unavailable(asked)])
  with_tool(command => {
    stage("repository", "fees", lasting(status(503)))
    since = checkpoint()
    expect run_command(mirrored(command)) == CommandResult { stdout: summary, stderr: fees_line }
    expect waits(since, "mirror") == [wait]
  })
}

// ## Any failures, with any headers

// A status of 0 is a lost connection.
table Trouble | status: Int {
  lost        | 0
  late        | 408
  busy        | 429
  broken      | 500
  bad_gateway | 502
  down        | 503
  no_gateway  | 504
}

// A header, and the seconds that it asks the program to wait.
table Advice | header: Str      | value: Str                      | seconds: Int {
  unrelated  | "Server"         | "laws"                          | 0
  give_up    | "x-should-retry" | "false"                         | 0
  unreadable | "Retry-After"    | "soon"                          | 0
  at_once    | "Retry-After"    | "0"                             | 0
  short      | "Retry-After"    | "3"                             | 3
  long       | "Retry-After"    | "59"                            | 59
  too_long   | "Retry-After"    | "61"                            | 61
  endless    | "Retry-After"    | "99999999999999999999"          | 1_000_000
  by_date    | "Retry-After"    | "Fri, 31 Dec 2100 23:59:59 GMT" | 1_000_000
}

type Troubles = List<(Trouble, Advice)> where it.size <= 5

fn replies_for(troubles: Troubles) -> List<FakeResponse> {
  troubles.map(((trouble, advice)) => FakeResponse {
    status: trouble.status,
    headers: [(advice.header, advice.value)],
  })
}

fn expect_attempts(since: Checkpoint, peer: Str, troubles: Troubles, longest_wait: Int) {
  expect requests(since, peer)[1] == min(troubles.size + 1, 4)
  for index, wait in waits(since, peer) {
    (trouble, advice) = troubles[index]
    asked = if trouble is :lost { 0 } else { min(advice.seconds, longest_wait) }

    // The program's own waits are of up to 2 seconds.
    expect asked <= wait <= max(asked, 2)
  }
}

test "whatever the failures and their headers, each server gets its attempts and no longer waits" (
  at_repository: Troubles,
  at_mirror: Troubles,
  has_mirror: Bool,
) {
  stage("repository", "fees", replies_for(at_repository))
  stage("mirror", "fees", replies_for(at_mirror))
  with_tool(command => {
    since = checkpoint()
    run = run_command(if has_mirror { mirrored(command) } else { command })
    expect_attempts(since, "repository", at_repository, if has_mirror { 2 } else { 60 })
    if has_mirror and at_repository.size >= 4 {
      expect_attempts(since, "mirror", at_mirror, 60)
      expect run.exit_code == if at_mirror.size >= 4 { 3 } else { 0 }
    } else {
      expect requests(since, "mirror") == [0, 0, 0]
      expect run.exit_code == if at_repository.size >= 4 { 3 } else { 0 }
    }
  })
}
