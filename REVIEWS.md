# Reviews

Of the bugs below, only the first review's fourth is still open: a stalled reply's message gives a
timeout that the program doesn't have. The other eight have been fixed, and have tests.

## 2027-01-08, at 42e129f
I ran the built program against servers on real sockets, with and without a mirror:
- some 60 kinds of failing reply, Retry-After headers, TLS refusals, 20 forms of address, a fatal
  reply while other fetches wait, and 1,000 acts with both servers failing at random
- orders, staged sections, alterations and repeals that meet, odd dates and odd target words
- a license that's linked, piped or cut short, an `--out` that's linked or appears during the run,
  and two runs at once
- 100,000 changes in one amendment, a section of 48 MB, 20,000 laws, a cycle of 20,000 acts, and
  4,000 acts that each amend ten others. None took over 12 s.

I saw no panic and no partial delivery. Below, the acts are the ticket's `harbor`, `fees` and `fix`,
the license is for `harbor`, and the mirror is sound, unless a case says otherwise.

### Bugs
1. **A repository that refuses TLS counts as down.**
   - Input: `--mirror`, and a `--repository` that begins `https://` but names a plain HTTP server,
     such as sample/serve.py. It's the same if a TLS server refuses the handshake with the alert
     `access_denied` or `unrecognized_name`, or has only the TLS 1.2 cipher ECDHE-RSA-AES128-SHA256.
   - Right: exit 3, no folder, and no request to the mirror. NOTES.md says "It isn't down if its
     certificate or its TLS is refused", and the ticket wants a wrong address or a lapsed account to
     end the run.
   - Did: took all three acts from the mirror, and exited with 0. Standard error has
     `Tls.connect was rejected: …` among the `came from the mirror` lines. An untrusted certificate,
     a demand for a client certificate and a server with only TLS 1.0 do end the run.
2. **A Retry-After header holds each act for minutes, or takes away its attempts.**
   - Input: `--mirror`, and a repository that answers every request with 503 and `Retry-After: 60`.
   - Right: about 9 s, as with no header. README.md says that each act waits "about 3 seconds or
     four timeouts", and nothing timed out.
   - Did: took 540 s for the three acts, and printed nothing during each wait of 180 s. At that rate,
     2,000 acts would take over 12 hours at the default `--jobs`.
   - Input: the repository answers 503 with `Retry-After: 300` to just the first request for fees.
     Or it's down for fees, and the mirror answers in that way.
   - Right: by README.md, a server is down only once "its four attempts" have failed, and by NOTES.md
     "the length of an outage takes no attempt from either server". So the second attempt gets fees.
   - Did: made one attempt. In the first case it asked the mirror, and in the second it exited with
     3. If the owner wants Retry-After obeyed like this, it's those pages that are wrong.
3. **Target words match inside a number that has a full-width point or comma.**
   - Input: a section "Pay １０．５ crowns." and an amendment that replaces "１０" with "20". Or
     "Pay 10，000 crowns." (U+FF0C) and one that replaces "10" with "20".
   - Right: the law is withheld, as it is for "10.5" and "10,000". By NOTES.md, words match "never as
     part of a word or a number". These words stand between spaces, so the limit on scripts without
     spaces doesn't apply.
   - Did: delivered "Pay 20．5 crowns." and "Pay 20，000 crowns.", with exit 0. Likewise "D" matches in
     "R&D", and "owner" in "owner‘s" (U+2018) and "owner´s" (U+00B4).
4. **A stalled reply's message gives a timeout that the program doesn't have.**
   - Input: `--timeout 1s`, no mirror, and a reply of status 200 for fees that stalls in its body.
   - Right: a message that agrees with `--help`, where the default is 60s.
   - Did: exited with 3, rightly, but said `responded with 200, but the call's timeout (10 s by
     default) ran out`.

### For the owner to decide
README.md or NOTES.md names or implies each of these. I tried them, and each could hurt a user.

A wrong text, with exit 0:
- A mirror's stale copy of fees, whose `amended_by` lacks fix, gives "twenty crowns" for "thirty".
  The delivery doesn't say which acts came from the mirror.
- If harbor's own `amended_by` lacks fees, it's delivered with "ten crowns".
- Replacing "10" with "20" in "Pay 10 000." gives "Pay 20 000."
- An amendment whose words are absent from another of its targets is applied if that law isn't
  licensed. With both licensed, both are withheld.
- A later act can take a section back out of force. An order of 2016 starts a section in 2018, and an
  act of 2020 replaces that order with one for 2030, or inserts such an order beside it. As of 2022,
  the section is `[Not in force until 2030-01-01.]`. A direct order of 2020 wouldn't fit.

A server's failure that's delivered to the customer as an act's fault, with exit 1:
- The repository answers 200 with `Down for maintenance`, `{"error":"account lapsed"}` or nothing.
  The act is called unreadable, and the mirror isn't asked. An empty copy on the mirror is also
  called unreadable, though the repository's may be sound.
- A `--repository` that answers 404 to everything, as a wrong path would, has every law "missing".

A run or a law that's refused:
- If a reply of status 200 gave no length and the connection closes halfway, the run ends with 3. It
  gets no second attempt and no mirror, though the ticket counts a lost connection as down.
- The run ends with 3 if the repository is down for a single act that the mirror lacks.
- An amendment that inserts a section, and in its next instruction commences it on a later day, has
  its law withheld: `section 4 is already in force`. The section took the older law's date.

## 2027-01-08, a second review, at 4435bfd
The code is the same, so the four bugs above are still open. I ran the built program where that
review didn't look:
- low limits on open files and on file size, with up to 1,000 jobs, by HTTP and by trusted TLS
- replies that take up to 330 s, drip, pause, fail just once or are compressed, and a certificate
  that changes between attempts
- four signals while fetching and while saving, each followed by another run, closed standard
  streams, and odd values of `--out` and `--timeout`
- malformed and deeply nested JSON, control characters, and names that try to forge a line
- 1,500 random repositories, each with 1 job and with 20, and large ones whose laws amend each other

I saw no panic, no partial delivery, and no delivery that depended on the number of jobs. The cases
below start from the same three acts, unless they say otherwise.

### Bugs
1. **The mirror is asked for acts that a healthy repository was never asked for.**
   - Input: a license for 300 unamended laws, `--jobs 300`, `--mirror`, and a repository that answers
     every request with the act after 3 s. Run it under `ulimit -n 256`, which also sets the hard
     limit. Or 3,000 laws, `--jobs 1000` and an https repository that takes 1 s, under
     `ulimit -n 1024`.
   - Right: no request to the mirror, whether the run then waits or exits with 3. By the ticket,
     "Every act is still asked of the repository first", and rule 13 allows the mirror only if the
     repository is down. It was up throughout, and the program itself had run out of files.
   - Did: exited with 0, having taken 41 to 44 of the 300 acts from the mirror in each of four runs,
     and 15 of the 3,000. The repository got no request for any of them. Standard error does mention
     the limit. If the repository takes 4 s, the run exits with 3 and blames the limit, after trying
     the mirror. A soft limit alone does no harm.
2. **A large license whose laws amend each other takes minutes, after everything has been fetched.**
   - Input: `act-0` to `act-19999`, all of 2010 and all licensed, with true indexes. Each has a
     section 1 of text, and ten instructions that replace section 1 of the ten acts before it.
   - Right: a few seconds. With a license for just `act-0`, the same 20,000 acts are fetched and
     finished in 1.8 s. And 20,000 licensed laws that amend each other in groups of 20, with a
     delivery of the same size, take 3.4 s.
   - Did: made its last fetch at 0.6 s, and ended at 145 s, with nothing printed meanwhile. 10,000
     acts took 35 s. Where each act amends ten earlier ones at random, 4,000 took 3 s, 10,000 took
     19 s, and 20,000 took about 110 s.
3. **A compressed reply is delivered to the customer as an act's fault, even if it's a web page.**
   - Input: the repository answers for fees with 200 and `Content-Encoding: gzip`, as a store of
     precompressed files may, although the request asks for `identity`. The body is
     `<html>Sign in</html>`, or the sound act, in gzip.
   - Right: for the page, exit 3 and no folder, by rule 9. For the act, "thirty crowns", or else
     exit 3. The act isn't at fault, and the header says why the bytes aren't JSON.
   - Did: in both cases exited with 1, and saved a delivery that withholds harbor, with `fees is
     unreadable: must be JSON in UTF-8`.
4. **An untrusted certificate counts as down if an earlier attempt got a 503.**
   - Input: `--mirror`, and an https repository that gives harbor and fees. It answers the first
     request for fix with 503 and `Connection: close`, and from then on shows an untrusted
     certificate.
   - Right: exit 3, no folder, and no request to the mirror. The attempts ended in a refused
     certificate, which README.md and NOTES.md both say ends the run.
   - Did: made two attempts, printed `Tls.connect was rejected: …`, took fix from the mirror, and
     exited with 0.
5. **One more header takes away an act's attempts,** as `Retry-After: 300` does in the first review.
   - Input: `--mirror`, and 503 with `x-should-retry: false` for just the first request for fees.
   - Right: a second attempt gets fees, since README.md calls a server down only after four.
   - Did: made one attempt, and took fees from the mirror.

### For the owner to decide
README.md or NOTES.md names or implies each of these, and the list above doesn't have them.

A text that may be wrong, or a run that hides a mistake:
- A staged instruction follows the number, and not the section. An act of 2012 repeals s. 2 from
  2020. An act of 2015 renumbers s. 2 as 3, and s. 1 as 2. As of 2022, the old s. 1 is gone and the
  old s. 2 stands, with exit 0.
- One slip hides another. `omni` amends harbor, and also looks for words that docks s. 1 never had.
  If an earlier amendment to docks s. 1 doesn't fit either, harbor is delivered with omni's change,
  though both laws are licensed. Rule 3 would withhold it.
- "five" is replaced in a "twenty-five" that's broken across lines, "5" in "-5", and "10" in "10–20".
  So are "4A" in "4A.1", and "10" in a "10 000" that has a hair space (U+200A), which NOTES.md doesn't
  name.
- A `--repository` that begins `http://` but names a TLS port counts as down. Every act comes from
  the mirror, with exit 0, though the ticket wants to know of a wrong address.
- A section's control characters reach laws/ID.txt as they are, including NUL, ESC and U+202E. The
  text after U+001C or U+001E isn't indented, though some readers break a line there.

A sound law that's withheld:
- A wrong index gets a sound amendment blamed. `rise` changes "ten" to "twelve" in docks, and `omni`
  amends harbor and changes that "twelve". Docks doesn't list rise, and all three of harbor, docks
  and rise are licensed. The run reports docks's index, but also says that omni doesn't fit, and
  withholds harbor.
- An amendment that repeals its own instruction from 2030 withholds harbor as of 2022, as a cycle.
- An amendment of 2030 with one unknown field withholds harbor as of 2022.
- A sign-in page in UTF-16 passes for an unreadable act.
