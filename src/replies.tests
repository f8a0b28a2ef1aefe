// What a run makes of a reply that isn't a sound act.
import gzip
import server/scenarios { CommandResult, FakeResponse, Peers, checkpoint, read_file, run_command }
import ./commencement
import ./scenes {
  expect_harbor_delivered, expect_no_folder, fake_servers, is_used_up, lasting, mirrored, requests,
  stage, status, summary, usual_reply, with_tool, with_two_laws,
}

with scenarios
with Peers = fake_servers()

// ## Outages

test "an outage exits with 3, and delivers nothing" {
  with_two_laws(command => {
    stage("repository", "fix", lasting(status(503)))
    expect run_command(command)
      == CommandResult { exit_code: 3, stderr: "statutes: can't fetch fix: the status was 503\n" }

    expect read_file("delivery/laws/bees.txt") is none
  })
}

test "a maintenance page is an outage, and isn't blamed on the act" {
  body = each("<html>Down for maintenance</html>", "\u{feff}\n <!DOCTYPE html>")
  with_two_laws(command => {
    stage("repository", "fees", lasting(FakeResponse { body }))
    since = checkpoint()
    expect run_command(command) == CommandResult {
      exit_code: 3,
      stderr: "statutes: can't fetch fees: the reply was a web page, and not an act\n",
    }

    expect since.outgoing_calls("GET").count(call => call.contains("/acts/fees.json")) == 1

    // The folder has to be new, so this shows that none was left.
    stage("repository", "fees", [])
    expect run_command(command).exit_code == 0
  })
}

// ## Unreadable acts

test "an amendment that's damaged or empty is unreadable, and isn't an outage" {
  body = each(`{"id": "fees",`, "")
  with_two_laws(command => {
    stage("repository", "fees", lasting(FakeResponse { body }))
    expect run_command(command)
      == CommandResult { exit_code: 1, stdout: "As of 2022-01-01: 1 delivered, 1 withheld.\n" }
    expect read_file("delivery/withheld.txt") is some(list)
      and list.contains("\nharbor: because of fees\n\nActs at fault\n  fees is unreadable: ")
  })
}

test "an amendment is unreadable if one of its days is malformed or misplaced" {
  first_change = `{"replace_words": {"find": "ten", "put": "twenty"}}`
  (good, bad) = each(
    (`"2023-01-01"`, `"2023-02-30"`),
    (`"2023-01-01"`, `"soon"`),
    (`"2023-01-01"`, `null`),
    (first_change, `{"replace": {"text": "Free.", "effective": "2016-01-01"}}`),
    (first_change, `{"commence": "soon"}`),
  )
  with_two_laws(command => {
    body = commencement.fees_json.replace(good, bad)
    stage("repository", "fees", lasting(FakeResponse { body }))
    expect run_command(command).exit_code == 1
    expect read_file("delivery/withheld.txt") is some(list)
      and list.contains("\nharbor: because of fees\n\nActs at fault\n  fees is unreadable: ")
  })
}

// ## Encoded replies

const gzip_reason = "the reply had the encoding \"gzip\", and wasn't a readable act"

fn in_gzip(is_page: Bool) -> FakeResponse {
  body = if is_page { "<html>Sign in</html>" } else { usual_reply("fees").body }
  FakeResponse { headers: [("Content-Encoding", "gzip")], binary_body: gzip.compress(body) }
}

test "a compressed act or page ends the run, and isn't blamed on the act" {
  is_page = each(false, true)
  with_tool(command => {
    stage("repository", "fees", [in_gzip(is_page)])
    since = checkpoint()
    expect run_command(mirrored(command))
      == CommandResult { exit_code: 3, stderr: "statutes: can't fetch fees: {gzip_reason}\n" }
    expect requests(since, "repository") == [1, 1, 0] and requests(since, "mirror") == [0, 0, 0]
    expect_no_folder(command)
  })
}

test "a compressed act or page from the mirror ends the run, and both reasons are given" {
  is_page = each(false, true)
  with_tool(command => {
    stage("repository", "fees", lasting(status(503)))
    stage("mirror", "fees", [in_gzip(is_page)])
    expect run_command(mirrored(command)) == CommandResult {
      exit_code: 3,
      stderr: "statutes: can't fetch fees: the status was 503; from the mirror: {gzip_reason}\n",
    }

    expect_no_folder(command)
  })
}

test "an act that's readable as it stands is used, whatever encoding it's said to have" {
  with_tool(command => {
    labeled = FakeResponse { ..usual_reply("fees"), headers: [("Content-Encoding", "utf-8")] }
    stage("repository", "fees", [labeled])
    since = checkpoint()
    expect run_command(command) == CommandResult { stdout: summary }
    expect is_used_up("repository", "fees") and requests(since, "repository") == [1, 1, 1]
    expect_harbor_delivered()
  })
}
