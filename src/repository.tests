const bees = `{"id": "bees", "title": "Bees Act", "effective": "2010-01-01", "sections": {}}`

fn fetch_given(replies: List<web.SendResult>) -> Source {
  with Http = web.FakeHttp { replies } { at("https://laws.example", 30s).fetch("bees") }
}

test "an act is found, missing or unreadable" {
  expect fetch_given([web.reply(200, bees)]) is :found(_)
  expect fetch_given([web.reply(404)]) is :missing
  expect fetch_given([web.reply(410)]) is :missing
  expect fetch_given([web.reply(200, "[]")]) is :unreadable(_)
}

test "a passing failure is tried again" {
  expect fetch_given([web.reply(500), :timed_out, web.reply(429), web.reply(200, bees)])
    is :found(_)
}

test "a lasting failure is an outage, and not a missing act" {
  reply = each(web.reply(503), web.reply(403), web.reply(302), web.SendResult.timed_out)
  expect fetch_given(List.filled(4, reply)) fails Outage { id: "bees", .. }
}

test "a reply that may have been cut short is an outage, and not an unreadable act" {
  reply = web.Response { status: 200, body: copy bees.bytes[..20], maybe_truncated: true }
  expect fetch_given([:response(reply)]) fails Outage { id: "bees", .. }
}

fn fetch_with_no_length(body: [u8]) -> Source {
  fetch_given([:response(web.Response { status: 200, body, maybe_truncated: true })])
}

test "an unreadable act that's plainly whole isn't an outage" {
  expect fetch_with_no_length(bees.replace("title", "titel")) is :unreadable(_)
}

test "with no length, a whole act is read as usual, and any part of it is an outage" {
  (good, other) = each(
    ("Bees", "Abeilles é"),
    (`"bees"`, `"wasps"`),
    (`"title"`, `"titel"`),
    (`"title"`, `"id"`),
    (`"Bees Act"`, "null"),
    ("01-01", "02-30"),
  )
  body = bees.replace(good, other)
  expect fetch_with_no_length(body) == fetch_given([web.reply(200, body)])
  for size in 0..body.size {
    expect fetch_with_no_length(body.bytes[..size]) fails Outage { .. }
  }
}

test "any page is an outage at once, with or without a length" (rest: List<u8>) {
  for mark in ["", "\u{feff}"] {
    for space in ["", " ", "\t", "\r\n", "\u{b}\u{c}", "\n".repeat(5000)] {
      page = concat([mark, space, "<", rest])
      reply = web.Response { status: 200, body: page }
      expect fetch_given([:response(reply), web.reply(200, bees)]) fails Outage { .. }
      expect fetch_with_no_length(page) fails Outage { .. }
    }
  }
}

test "a reply isn't an outage for a `<` that comes later, or with another status" {
  body = each("", " ", "\u{feff}", "Down <br>", "\u{a0}<p>", "\0<p>", " \u{feff}<p>", `"<p>"`)
  expect fetch_given([web.reply(200, body)]) is :unreadable(_)
  expect fetch_given([web.reply(200, bees.replace("Bees", "<Bees>"))]) is :found(_)
  expect fetch_given([web.reply(each(404, 410), "<html>Not found</html>")]) is :missing
}
