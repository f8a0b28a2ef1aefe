// Fetches acts from one server, which may be the repository or its mirror. Either has each act at
// acts/ID.json.
import backoff
import json
import tasks
import web
import ./acts { ActId, Source }
import ./lines

pub type Server { site: web.Site, uses_tls: Bool, timeout: Duration, longest_wait: Duration }

// The server neither sent an act nor said that it's missing. No law is withheld for this, since
// that would make the delivery depend on luck. If the server isn't simply down, the cause may be a
// wrong address or a lapsed account.
pub data Outage { id: ActId, reason: Text, is_down: Bool = false }

// What the end of an attempt says about the server.
type Ending =
  | final    // It gave an answer, or another attempt would fail in the same way.
  | unclear  // Another attempt may do better, but the server may not be what's at fault.
  | down     // It couldn't be reached, stopped answering, or said that it can't serve for now.

const down_statuses: List<u16> = [408, 429, 500, 502, 503, 504]
const max_attempts = 4

// A server that asks for a long wait gets less of it if there's another to fall back on.
pub fn at(url: Url, timeout: Duration, has_fallback: Bool = false) -> Server {
  Server {
    site: web.site(url),
    uses_tls: url.lower_ascii().starts_with("https:"),
    timeout,
    longest_wait: if has_fallback { 2s } else { 60s },
  }
}

pub fn Server.fetch(self, id: ActId) -> Source {
  // Its outcome is what the last attempt gave, whatever came before.
  claim last Server.ask returned sent
    and (if succeeds { identical(result, @source_in(id, sent)) })
    and (if fails Outage(outage) { @source_in(id, sent) fails outage })

  // It's never down before its fourth attempt, and never gets a fifth.
  claim if fails Outage(outage) and outage.is_down { web.Http.send.calls.size == 4 }
  claim web.Http.send.calls.size <= 4

  @source_in(id, @ask(id))
}

// ## Making the attempts

// Returns how the last attempt ended. A `web.Retry` won't do for this, since it lets headers and
// other acts' failures take attempts away, and may report an earlier attempt than the last.
fn Server.ask(self, id: ActId) -> web.SendResult {
  claim (last Server.attempt returned sent and identical(sent, result))
    or (result is :canceled(_) and wait_out returned false)

  // It never gives up early while another attempt may do better.
  claim if @ending_of(result) is not :final { web.Http.send.calls.size == 4 }
  claim web.Http.send.calls.size <= 4

  var delays = backoff.Backoff.new(first_delay: 500ms, max_delay: 2s)
  for _ in 1..max_attempts {
    sent = @attempt(id)
    if @ending_of(sent) is :final { return sent }

    asked = min(web.retry_wait(sent), @longest_wait)
    if not wait_out(max(delays.next_delay(), asked)) { return :canceled(none) }
  }

  @attempt(id)
}

// Returns false if the run is ending.
fn wait_out(delay: Duration) -> Bool { tasks.sleep(delay) is :woke }

// Sends one request. Without `is_retried`, which a `web.Client` only sets for its own retries, one
// that's lost on a reused connection would be sent twice, and an error whose body broke off would
// lose its Retry-After.
fn Server.attempt(self, id: ActId) -> web.SendResult {
  claim result is :invalid(_)
    or (last web.Http.send returned answer and match answer {
      :ok(sent) => identical(sent, result)
      else => result is :canceled(_) | :timed_out
    })

  url = @site.address_for("/acts/{id}.json") catch e { return :invalid("{e}") }
  route = web.Route { ..@site.route(), is_retried: true }
  match web.Http.send(url, route, web.Request { timeout: @timeout, max_body: json.max_size }) {
    :ok(sent) => sent
    :canceled => :canceled(none)
    else => :timed_out
  }
}

fn Server.ending_of(self, sent: web.SendResult) -> Ending {
  claim if sent is :timed_out | :lost(_) { result is :down }
  claim if sent is :not_sent(cause) { (result is :down) == @was_out_of_reach(cause) }
  claim if sent is :response(reply) { (result is :down) == is_down_status(reply.status) }
  claim if sent is :truncated(status, _) and status != 200 {
    (result is :down) == is_down_status(status)
  }

  match sent {
    :timed_out | :lost(_) | :not_sent(:refused(_) | :timed_out) => :down
    // A refused TLS handshake looks just like a connection that was lost during it.
    :not_sent(:peer_closed) => if @uses_tls { :unclear } else { :down }
    :not_sent(cause) => if cause.is_lasting() { :final } else { :unclear }
    :truncated(200, :ended_early | :stream_reset(_) | :unmarked_end) => :down
    :truncated(200, :timed_out | :stalled | :out_of_time) => :down
    :truncated(200..=399, _) => :unclear
    // A 507 says that the server has run out of room, and by asking for a wait, that it expects to
    // have some again. But it isn't among the statuses for which the mirror may be asked.
    :response(reply) if reply.status == 507 and web.retry_wait(sent) > 0s => :unclear
    :response(web.Response { status, .. })
      | :truncated(status, _)
      | :too_large(status, _) => if down_statuses.has(status) { :down } else { :final }
    :invalid(_) | :canceled(_) => :final
  }
}

// ## Judging the last attempt

// Judges the status, and leaves the body of a 200 to `source_in_body`.
fn Server.source_in(self, id: ActId, sent: web.SendResult) -> Source {
  // Only the server's own word makes an act missing.
  claim if succeeds and result is :missing {
    sent is :response(reply) and (reply.status == 404 or reply.status == 410)
  }

  // A page is never taken for an act, whether sound or unreadable.
  claim if sent is :response(reply) and reply.status == 200 and begins_with_tag(reply.body) {
    fails
  }

  // The server is reported as down just when that's how the attempt ended.
  claim (fails Outage(outage) and outage.is_down) == (@ending_of(sent) is :down)
  claim if fails Outage(outage) { outage.id == id }

  is_down = @ending_of(sent) is :down
  :response(response) = sent else fail Outage { id, reason: sent.describe(), is_down }
  if response.lacks_body() {
    fail Outage { id, reason: response.status_alone().describe(), is_down }
  }

  match response.status {
    200 => source_in_body(id, response)
    404 | 410 => :missing
    else => fail Outage { id, reason: "the status was {response.status}", is_down }
  }
}

// An act is only called unreadable if the body is what the server holds for it. A body that may be
// something else is an outage, though the server isn't down.
fn source_in_body(id: ActId, response: web.Response) -> Source {
  source = acts.parse(id, response.body)

  // The encoding comes first, since encoded bytes may begin with `<` by chance. So the message
  // names the encoding, which is certain, even if the body looks like a page.
  if source is :unreadable(_) and encoding_of(response) is some(encoding) {
    fail Outage {
      id,
      reason: "the reply had the encoding {lines.quote(encoding)}, and wasn't a readable act",
    }
  }

  if is_page(response.body) {
    fail Outage { id, reason: "the reply was a web page, and not an act" }
  }

  if source is :unreadable(problem) and response.maybe_truncated and not is_json(response.body) {
    fail Outage { id, reason: "the reply gave no length, and may have been cut short: {problem}" }
  }

  source
}

// The request asks for no encoding, but a store of compressed files may send one anyway.
fn encoding_of(response: web.Response) -> Text? {
  names = response.headers.list()
    .filter(((header, _)) => header.equals_no_case_ascii("content-encoding"))
    .flat_map(((_, value)) => value.split(',').map(name => copy name.trim()))
    .filter(name => not name.is_empty() and not name.equals_no_case_ascii("identity"))
  if names.is_empty() { none } else { names.join(", ") }
}

const white_space = ascii_set(" \t\n\u{b}\u{c}\r")

// A maintenance or sign-in page may come with status 200.
fn is_page(body: [u8]) -> Bool {
  claim result == begins_with_tag(body)

  text = body.strip_prefix("\u{feff}") else body
  text.get(text.skip(0, white_space)) == '<'
}

// An act that has been cut short lacks its closing brace, so it's never JSON.
fn is_json(body: [u8]) -> Bool {
  options = json.Options { allow_duplicates: true, keep_deeper_raw: true }
  _ = json.parse_with(body, options) catch _ { return false }
  true
}

// ## Terms for claims

// Whether there's a `<` with nothing before it but a byte order mark and ASCII white space.
spec fn begins_with_tag(body: [u8]) -> Bool {
  start = if body.starts_with("\u{feff}") { 3 } else { 0 }
  any at in start..body.size {
    body[at] == '<' and every i in start..at { body[i] is ' ' | '\t'..='\r' }
  }
}

spec fn is_down_status(status: u16) -> Bool { status is 408 | 429 | 500 | 502 | 503 | 504 }

// Whether the connection couldn't be made, or was lost where there's no handshake to refuse.
spec fn Server.was_out_of_reach(self, cause: web.NotSent) -> Bool {
  cause is :refused(_) | :timed_out or (cause is :peer_closed and not @uses_tls)
}
