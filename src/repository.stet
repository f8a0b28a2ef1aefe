// Fetches acts from the repository, which serves each one at acts/ID.json.
import json
import web
import ./acts { ActId, Source }

pub type Repository { api: web.Client }

// The repository neither sent an act nor said that it's missing. This ends the run, since
// withholding a law for it would make the delivery depend on luck.
pub data Outage { id: ActId, reason: Text }

pub fn at(url: Url, timeout: Duration) -> Repository {
  retry = web.Retry {
    max_attempts: 4,
    first_delay: 500ms,
    statuses: [408, 429, 500, 502, 503, 504],
  }

  Repository { api: web.Client { site: web.site(url), timeout, retry } }
}

pub fn Repository.fetch(self, id: ActId) -> Source {
  // Only the repository's own word makes an act missing.
  claim if succeeds and result is :missing {
    any web.Client.send(_, _, _) returned answer {
      answer is :response(reply) and (reply.status == 404 or reply.status == 410)
    }
  }

  // A page is never taken for an act, whether sound or unreadable.
  claim if succeeds {
    every web.Client.send(_, _, _) returned answer {
      answer is not :response(reply) or reply.status != 200 or not begins_with_tag(reply.body)
    }
  }

  sent = @api.send("/acts/{id}.json", web.Request { max_body: json.max_size })
  :response(response) = sent else fail Outage { id, reason: sent.describe() }
  if response.status is 404 | 410 { return :missing }
  if response.status != 200 {
    fail Outage { id, reason: "the status was {response.status}" }
  }

  if is_page(response.body) {
    fail Outage { id, reason: "the reply was a web page, and not an act" }
  }

  source = acts.parse(id, response.body)
  if source is :unreadable(problem) and response.maybe_truncated and not is_json(response.body) {
    fail Outage { id, reason: "the reply gave no length, and may have been cut short: {problem}" }
  }

  source
}

const white_space = ascii_set(" \t\n\u{b}\u{c}\r")

// A repository that's down may say so in a web page, with status 200.
fn is_page(body: [u8]) -> Bool {
  claim result == begins_with_tag(body)

  text = body.strip_prefix("\u{feff}") else body
  text.get(text.skip(0, white_space)) == '<'
}

// An act that has been cut short lacks its closing brace, so it's never JSON.
fn is_json(body: [u8]) -> Bool {
  options = json.Options { allow_duplicates: true, keep_deeper_raw: true }
  _ = json.parse_with(body, options) catch _ { return false }
  true
}

// Whether there's a `<` with nothing before it but a byte order mark and ASCII white space.
spec fn begins_with_tag(body: [u8]) -> Bool {
  start = if body.starts_with("\u{feff}") { 3 } else { 0 }
  any at in start..body.size {
    body[at] == '<' and every i in start..at { body[i] is ' ' | '\t'..='\r' }
  }
}
