// statutes LICENSE --repository URL [--mirror URL] --out FOLDER
//
// Builds the collection of laws that a license promises, as they stood on the license's day.
import cli
import client
import io
import json
import settings
import system
import ./delivery
import ./mirror
import ./servers { Outage, Server }
import ./snapshot { License, Snapshot }
import ./workers

// Builds a licensed snapshot of laws as they stood on a given day.
data Options {
  license: cli.File,               // a JSON file that names the customer, the day and the laws
  repository: cli.Setting,         // the repository's address
  mirror: cli.Setting?,            // a mirror to ask for any act that the repository is down for
  out: cli.File,                   // the folder to create for the delivery
  jobs: workers.FetcherCount = 8,  // how many acts to fetch at once
  timeout: Duration = 60s,         // how long to wait for each reply
} where timeout > 0s, "--timeout must be more than 0s"

Options is cli.Cli {
  license as "LICENSE"
  repository as "--repository URL"
  mirror as "--mirror URL"
  out as "-o --out FOLDER"
  jobs as "-j --jobs"
}

// The ways that a run can end with no delivery. Each one holds the message for the user.
type Failure = bad_request(Text) | not_delivered(Text)

// A path that the user named may be a good one, on a disk that's failing or busy.
fn file_failure(reason: system.FsError?, message: Text) -> Failure {
  match reason {
    some(:full | :busy | :too_many | :other) => :not_delivered(message)
    else => :bad_request(message)
  }
}

fn read_license(path: Path) -> License {
  body = io.read(path) catch e { fail file_failure(e.reason, "can't read the license: {e}") }
  json.decode_strict<License>(body) catch e {
    fail Failure.bad_request("can't read the license: {e}")
  }
}

fn server_at(option: Str, address: cli.Setting, timeout: Duration, has_fallback: Bool) -> Server {
  url = settings.parse_url(address.setting())
    else fail Failure.bad_request("{option} must be an http or https address")

  servers.at(url, timeout, has_fallback) catch e {
    fail Failure.bad_request("can't use {option}: {e.operator_message()}")
  }
}

fn deliver(options: Options) -> Snapshot {
  // What's saved is the verdict on the license that was read, and on all that was gathered for it.
  claim before workers.gather(laws, day, _, _) {
    any read_license(_) returned granted { laws == granted.laws.keys() and day == granted.as_of }
  }

  claim before snapshot.judge(granted, gathered) {
    (last read_license returned read and identical(read, granted))
      and last workers.gather returned found
      and identical(found, gathered)
  }

  claim before delivery.save(files, _) {
    last snapshot.judge returned verdicts and files == delivery.files_of(verdicts)
  }

  claim if succeeds { delivery.save returned _ }

  license = read_license(options.license.path())
  delivery.check_destination(options.out.path()) catch e {
    fail file_failure(system.fs_error_of(e), "can't use --out: {e.operator_message()}")
  }

  primary = server_at(
    "--repository",
    options.repository,
    options.timeout,
    has_fallback: options.mirror is not none,
  )
  fallback = options.mirror.map(
    address => server_at("--mirror", address, options.timeout, has_fallback: false)
  )

  // Each act is owed all its attempts, however many other acts' handshakes have stalled.
  findings = with Http = client.new_pool(handshake_limit: false, quiet: true) {
    workers.gather(
      license.laws.keys(),
      license.as_of,
      options.jobs,
      id => mirror.fetch(primary, fallback, id),
    ) catch e {
      fail Failure.not_delivered(match e {
        Outage(outage) => "can't fetch {outage.id}: {outage.reason}"
        NoAnswer(_) => "the work was interrupted"
      })
    }
  }

  judged = snapshot.judge(license, findings)
  delivery.save(delivery.files_of(judged), options.out.path()) catch e {
    fail Failure.not_delivered("can't save the delivery: {e.operator_message()}")
  }

  judged
}

fn main() -> u8 {
  options = cli.read<Options>("statutes") catch e { return cli.report(e) }
  judged = deliver(options) catch failure {
    return match failure {
      :bad_request(message) => io.report(2, "statutes: {system.unquoted_line(message)}")
      :not_delivered(message) => io.report(3, "statutes: {system.unquoted_line(message)}")
    }
  }

  withheld = judged.verdicts.count(((_, verdict)) => verdict is not :delivered(_))
  delivered = judged.verdicts.size - withheld
  Console.print("As of {judged.findings.day}: {delivered} delivered, {withheld} withheld.")
  if withheld == 0 { 0 } else { 1 }
}
