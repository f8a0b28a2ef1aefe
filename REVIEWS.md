# Reviews

## 2027-01-08, at 42e129f
I ran the built program against servers on real sockets, with and without a mirror:
- some 60 kinds of failing reply, Retry-After headers, TLS refusals, 20 forms of address, a fatal
  reply while other fetches wait, and 1,000 acts with both servers failing at random
- orders, staged sections, alterations and repeals that meet, odd dates and odd target words
- a license that's linked, piped or cut short, an `--out` that's linked or appears during the run,
  and two runs at once
- 100,000 changes in one amendment, a section of 48 MB, 20,000 laws, a cycle of 20,000 acts, and
  4,000 acts that each amend ten others. None took over 12 s.

I saw no panic and no partial delivery. Below, the acts are the ticket's `harbor`, `fees` and `fix`,
the license is for `harbor`, and the mirror is sound, unless a case says otherwise.

### Bugs
1. **A repository that refuses TLS counts as down.**
   - Input: `--mirror`, and a `--repository` that begins `https://` but names a plain HTTP server,
     such as sample/serve.py. It's the same if a TLS server refuses the handshake with the alert
     `access_denied` or `unrecognized_name`, or has only the TLS 1.2 cipher ECDHE-RSA-AES128-SHA256.
   - Right: exit 3, no folder, and no request to the mirror. NOTES.md says "It isn't down if its
     certificate or its TLS is refused", and the ticket wants a wrong address or a lapsed account to
     end the run.
   - Did: took all three acts from the mirror, and exited with 0. Standard error has
     `Tls.connect was rejected: …` among the `came from the mirror` lines. An untrusted certificate,
     a demand for a client certificate and a server with only TLS 1.0 do end the run.
2. **A Retry-After header holds each act for minutes, or takes away its attempts.**
   - Input: `--mirror`, and a repository that answers every request with 503 and `Retry-After: 60`.
   - Right: about 9 s, as with no header. README.md says that each act waits "about 3 seconds or
     four timeouts", and nothing timed out.
   - Did: took 540 s for the three acts, and printed nothing during each wait of 180 s. At that rate,
     2,000 acts would take over 12 hours at the default `--jobs`.
   - Input: the repository answers 503 with `Retry-After: 300` to just the first request for fees.
     Or it's down for fees, and the mirror answers in that way.
   - Right: by README.md, a server is down only once "its four attempts" have failed, and by NOTES.md
     "the length of an outage takes no attempt from either server". So the second attempt gets fees.
   - Did: made one attempt. In the first case it asked the mirror, and in the second it exited with
     3. If the owner wants Retry-After obeyed like this, it's those pages that are wrong.
3. **Target words match inside a number that has a full-width point or comma.**
   - Input: a section "Pay １０．５ crowns." and an amendment that replaces "１０" with "20". Or
     "Pay 10，000 crowns." (U+FF0C) and one that replaces "10" with "20".
   - Right: the law is withheld, as it is for "10.5" and "10,000". By NOTES.md, words match "never as
     part of a word or a number". These words stand between spaces, so the limit on scripts without
     spaces doesn't apply.
   - Did: delivered "Pay 20．5 crowns." and "Pay 20，000 crowns.", with exit 0. Likewise "D" matches in
     "R&D", and "owner" in "owner‘s" (U+2018) and "owner´s" (U+00B4).
4. **A stalled reply's message gives a timeout that the program doesn't have.**
   - Input: `--timeout 1s`, no mirror, and a reply of status 200 for fees that stalls in its body.
   - Right: a message that agrees with `--help`, where the default is 60s.
   - Did: exited with 3, rightly, but said `responded with 200, but the call's timeout (10 s by
     default) ran out`.

### For the owner to decide
README.md or NOTES.md names or implies each of these. I tried them, and each could hurt a user.

A wrong text, with exit 0:
- A mirror's stale copy of fees, whose `amended_by` lacks fix, gives "twenty crowns" for "thirty".
  The delivery doesn't say which acts came from the mirror.
- If harbor's own `amended_by` lacks fees, it's delivered with "ten crowns".
- Replacing "10" with "20" in "Pay 10 000." gives "Pay 20 000."
- An amendment whose words are absent from another of its targets is applied if that law isn't
  licensed. With both licensed, both are withheld.
- A later act can take a section back out of force. An order of 2016 starts a section in 2018, and an
  act of 2020 replaces that order with one for 2030, or inserts such an order beside it. As of 2022,
  the section is `[Not in force until 2030-01-01.]`. A direct order of 2020 wouldn't fit.

A server's failure that's delivered to the customer as an act's fault, with exit 1:
- The repository answers 200 with `Down for maintenance`, `{"error":"account lapsed"}` or nothing.
  The act is called unreadable, and the mirror isn't asked. An empty copy on the mirror is also
  called unreadable, though the repository's may be sound.
- A `--repository` that answers 404 to everything, as a wrong path would, has every law "missing".

A run or a law that's refused:
- If a reply of status 200 gave no length and the connection closes halfway, the run ends with 3. It
  gets no second attempt and no mirror, though the ticket counts a lost connection as down.
- The run ends with 3 if the repository is down for a single act that the mirror lacks.
- An amendment that inserts a section, and in its next instruction commences it on a later day, has
  its law withheld: `section 4 is already in force`. The section took the older law's date.
