const bees = `{"id": "bees", "title": "Bees Act", "effective": "2010-01-01", "sections": {}}`

fn fetch_given(replies: List<web.SendResult>, url: Url = "https://laws.example") -> Source {
  with Http = web.FakeHttp { replies } { at(url, 30s).fetch("bees") }
}

fn is_down_after(replies: List<web.SendResult>, url: Url = "https://laws.example") -> Bool {
  _ = fetch_given(replies, url) catch Outage(outage) { return outage.is_down }
  panic("the test's replies are an outage")
}

test "an act is found, missing or unreadable" {
  expect fetch_given([web.reply(200, bees)]) is :found(_)
  expect fetch_given([web.reply(404)]) is :missing
  expect fetch_given([web.reply(410)]) is :missing
  expect fetch_given([web.reply(200, "[]")]) is :unreadable(_)
}

test "a passing failure is tried again" {
  expect fetch_given([web.reply(500), :timed_out, web.reply(429), web.reply(200, bees)])
    is :found(_)
}

test "a lasting failure is an outage, and not a missing act" {
  reply = each(web.reply(503), web.reply(403), web.reply(302), web.SendResult.timed_out)
  expect fetch_given(List.filled(4, reply)) fails Outage { id: "bees", .. }
}

test "of all the statuses, just six show that a server is down" {
  for status in u16(201)..600 {
    if status is 404 | 410 { continue }
    expected = status is 408 | 429 | 500 | 502 | 503 | 504
    for reply in [web.reply(status), :truncated(status, :ended_early), :too_large(status, :body)] {
      expect is_down_after(List.filled(4, reply)) == expected
    }
  }
}

test "a server is down after a timeout, or a connection that can't be made or is lost" {
  reply: web.SendResult = each(
    :timed_out,
    :not_sent(:timed_out),
    :not_sent(:refused(:not_listening)),
    :not_sent(:refused(:no_such_host)),
    :lost(:no_response),
    :lost(:bad_headers),
    :truncated(200, :ended_early),
    :truncated(200, :unmarked_end),
    :truncated(200, :timed_out),
    :truncated(200, :stalled),
  )
  expect is_down_after(List.filled(4, reply))
}

test "a server isn't down after a refusal or a bad reply, even one that follows a 503" {
  reply: web.SendResult = each(
    web.reply(403),
    web.reply(200, "<html>Sign in</html>"),
    :response(web.Response { status: 200, body: "Sign in", maybe_truncated: true }),
    :too_large(200, :body),
    :truncated(200, :bad_framing),
    :truncated(404, :ended_early),
    :canceled(none),
  )
  expect not is_down_after(List.filled(4, reply))
  expect not is_down_after([web.reply(503)] + List.filled(3, reply))
}

test "a server isn't down if a setting or a certificate stands in the way" {
  cause: web.NotSent =
    each(:denied, :untrusted(:wrong_host), :tls_mismatch, :needs_client_certificate)
  expect not is_down_after([:not_sent(cause)])
}

test "a connection that's closed before the request is lost, unless that may be TLS's refusal" {
  closed = List.filled(4, web.SendResult.not_sent(:peer_closed))
  expect is_down_after(closed, "http://laws.example") and not is_down_after(closed)
  expect fetch_given(closed[..3] + [web.reply(200, bees)]) is :found(_)
}

test "a server isn't down because this program has run out of files" {
  unsent = List.filled(4, web.SendResult.not_sent(:too_many))
  expect not is_down_after(unsent)
  expect fetch_given(unsent[..3] + [web.reply(200, bees)]) is :found(_)
}

test "of the failures that don't show a server to be down, only some are tried again" {
  (reply, is_retried): (web.SendResult, Bool) = each(
    (:truncated(200, :bad_framing), true),
    (:truncated(302, :ended_early), true),
    (web.reply(507, "", [("Retry-After", "1")]), true),
    (web.reply(507), false),
    (web.reply(403, "", [("Retry-After", "1")]), false),
    (:truncated(404, :ended_early), false),
    (:too_large(200, :body), false),
    (:not_sent(:untrusted(:chain)), false),
  )
  source = fetch_given([reply, web.reply(200, bees)]) catch _ { Source.missing }
  expect (source is :found(_)) == is_retried
}

test "a header that says not to try again takes no attempt away" {
  refusal = web.reply(503, "", [("x-should-retry", "false")])
  expect fetch_given([refusal, web.reply(200, bees)]) is :found(_)
}

test "a server isn't down if the last attempt met a bad certificate, whatever came before" {
  expect not is_down_after([web.reply(503), :not_sent(:untrusted(:chain))])
}

test "a reply that may have been cut short is an outage, and not an unreadable act" {
  reply = web.Response { status: 200, body: copy bees.bytes[..20], maybe_truncated: true }
  expect fetch_given([:response(reply)]) fails Outage { id: "bees", .. }
}

fn fetch_with_no_length(body: [u8]) -> Source {
  fetch_given([:response(web.Response { status: 200, body, maybe_truncated: true })])
}

test "an unreadable act that's plainly whole isn't an outage" {
  expect fetch_with_no_length(bees.replace("title", "titel")) is :unreadable(_)
}

test "with no length, a whole act is read as usual, and any part of it is an outage" {
  (good, other) = each(
    ("Bees", "Abeilles é"),
    (`"bees"`, `"wasps"`),
    (`"title"`, `"titel"`),
    (`"title"`, `"id"`),
    (`"Bees Act"`, "null"),
    ("01-01", "02-30"),
  )
  body = bees.replace(good, other)
  expect fetch_with_no_length(body) == fetch_given([web.reply(200, body)])
  for size in 0..body.size {
    expect fetch_with_no_length(body.bytes[..size]) fails Outage { .. }
  }
}

test "any page is an outage at once, with or without a length" (rest: List<u8>) {
  for mark in ["", "\u{feff}"] {
    for space in ["", " ", "\t", "\r\n", "\u{b}\u{c}", "\n".repeat(5000)] {
      page = concat([mark, space, "<", rest])
      reply = web.Response { status: 200, body: page }
      expect fetch_given([:response(reply), web.reply(200, bees)]) fails Outage { .. }
      expect fetch_with_no_length(page) fails Outage { .. }
    }
  }
}

test "a reply isn't an outage for a `<` that comes later, or with another status" {
  body = each("", " ", "\u{feff}", "Down <br>", "\u{a0}<p>", "\0<p>", " \u{feff}<p>", `"<p>"`)
  expect fetch_given([web.reply(200, body)]) is :unreadable(_)
  expect fetch_given([web.reply(200, bees.replace("Bees", "<Bees>"))]) is :found(_)
  expect fetch_given([web.reply(each(404, 410), "<html>Not found</html>")]) is :missing
}

// ## Encodings

fn fetch_encoded(values: [Text], body: [u8], maybe_truncated: Bool) -> Source {
  headers = web.Headers.of(values.map(value => ("Content-Encoding", value[..])))
  fetch_given([:response(web.Response { status: 200, headers, body, maybe_truncated })])
}

fn bodies(noise: [u8]) -> List<List<u8>> {
  [
    concat([bees]),
    noise,
    [],
    concat(["<", noise]),
    concat(["[]"]),
    concat([bees.replace("bees", "wasps")]),
  ]
}

test "no act is blamed for a reply in any encoding, and the outage names it" (noise: List<u8>) {
  for name in ["gzip", "GZIP", "br", "zstd", "utf-8", "identity2"] {
    spellings: List<List<Text>> = [[name], ["identity", name], [name, ""], ["identity, {name}"]]
    for values in spellings {
      for has_no_length in [false, true] {
        for body in bodies(noise) {
          is_readable = acts.parse("bees", body) is :found(_)
          source = fetch_encoded(values, body, has_no_length) catch Outage(outage) {
            expect not is_readable and outage.reason.contains("\"{name}\"") and not outage.is_down
            continue
          }

          expect is_readable and source is :found(_)
        }
      }
    }
  }
}

test "an encoding whose name isn't text is an encoding too" {
  headers = web.Headers { head: concat(["Content-Encoding: ", [0xff], "\r\n"]) }
  expect fetch_given([:response(web.Response { status: 200, headers })]) fails Outage { .. }
}

test "`identity` is no encoding, and only a reply of status 200 is judged by its encoding" {
  value = each("identity", "Identity", "", "identity , identity,")
  expect fetch_encoded([value], "[]", false) is :unreadable(_)
  expect fetch_given([web.reply(404, "", [("Content-Encoding", "gzip")])]) is :missing
  expect is_down_after(List.filled(4, web.reply(503, "", [("Content-Encoding", "gzip")])))
}
