# Statutes as of a Date

Builds the collection of laws that a license promises, as they stood on the license's day. It
fetches laws and amendments from a slow repository, several at a time, and finishes each law as soon
as its own amendments are ready, including any that alter those amendments.

## Running it
`stet build` writes the program to tmp/main. To try it on the invented laws in sample/:

    python3 sample/serve.py sample/repository 8000 1 &
    tmp/main sample/license.json --repository http://127.0.0.1:8000 --out tmp/delivery
    kill $!

That prints `As of 2022-01-01: 3 delivered, 2 withheld.` `--jobs` sets how many acts are fetched at
once (8), and `--timeout` how long each reply may take (60s). The folder must be new, and gets:

| File | Holds |
|-|-|
| laws/ID.txt | a finished law |
| histories/ID.txt | each section's history, with the alterations behind each change, and the changes not yet in force |
| contents.txt | the laws delivered |
| withheld.txt | the laws withheld, and why |

It exits with 0 if every law was delivered, 1 if some were withheld, 2 for a bad option or license,
and 3 if the repository or the disk failed. A reply of status 200 that begins with `<`, as a
maintenance page does, is such a failure. So is one that has a `Content-Encoding` other than
`identity`, and isn't a readable act as it stands, since nothing is decompressed. After a 3, run it
again. If the summary can't be printed, it exits with 101, or 141 for a closed pipe, though the
delivery has been saved.

A timeout, a connection that can't be made or is lost, or a status of 408, 429, 500, 502, 503 or 504
gets up to four attempts at each server, whatever the headers say and however long the run has been
meeting failures. A wait that `Retry-After` asks for is cut to 2 seconds if there's still a mirror
to ask, and otherwise to 60 seconds.

### A mirror
With `--mirror URL`, a run carries on while the repository is down. The mirror serves up-to-date
copies at `acts/ID.json`, and needn't have every act.

Every act is asked of the repository first. It's *down* for that act if the last of its four
attempts ends in one of those ways. The mirror is then asked, with the same timeout. Its act is used
like any other, and standard error gets a line such as `statutes: fees came from the mirror`.

Any other failure of the repository, such as a 403, a web page, an untrusted certificate or a
refused TLS handshake, ends the run with 3. So does a mirror that's down too, or doesn't have the
act, and the message then gives both reasons:

    statutes: can't fetch fees: the status was 503; from the mirror: it has no copy

## The sources
A license is `{"customer": "Ann", "as_of": "2022-01-01", "laws": ["harbor-act"]}`.

The repository is any HTTP server that has each law and amendment, or *act*, at `acts/ID.json`:

    {
      "id": "fees-2020", "title": "Fees Act 2020", "effective": "2020-04-01",
      "amends": ["harbor-act"], "amended_by": [],
      "sections": {
        "1": {"text": "This Act abolishes berthing fees."},
        "2": {"amend": {"act": "harbor-act", "section": "2", "change": "repeal"}}
      }
    }

`amends` and `amended_by` cover all dates, and may be left out if they're empty. Sections are
numbered like 9, 9A and 10, and stand in that order.

| Change | What it does to the section |
|-|-|
| `{"insert": {"text": "…"}}` | adds it |
| `{"replace": {"text": "…"}}` | replaces all of it |
| `{"replace_words": {"find": "ten", "put": "twelve"}}` | replaces whole words, which must be there exactly once |
| `{"renumber": "4A"}` | gives it a number that's free |
| `"repeal"` | removes it |
| `{"commence": "2018-01-01"}` or `{"commence": "by order"}` | gives it a new day |

The same changes alter an amendment. There, `insert` and `replace` take an `{"amend": …}` in place
of the text, and `replace_words` works on the words that the instruction would put into its target.

An alteration reaches back, so an instruction is applied as altered, on its own day. The exception
is a repeal after that day. The instruction is then *spent*: its change stands, and the history
lists the repeal as `not undone`. To undo a change, replace its instruction.

Changes whose day has come are applied by that day, then by their amendment's id, with act-9 before
act-10, and then by its section numbers.

A law is withheld if it isn't in force yet, or if it or any act that it depends on is at fault. An
act is at fault if it's missing (404 or 410 from the repository) or unreadable, has a change that
doesn't fit, or amends itself through any chain, or if its `amends` or `amended_by` disagrees with
the acts that were fetched. NOTES.md has the finer rules.

### Whole words
Target words never match beside a mark that joins them to more of a word or a number. So "10" isn't
in "10，000", nor "D" in "R&D".

| Between | These marks join |
|-|-|
| any two letters or digits | the hyphens `-`, U+2010 and U+2011; the apostrophes `'`, `’`, `‘` and `´`; `&`, `·` and `_` |
| two letters | `.` |
| two digits | `,` `.` `:` `/` and their full-width forms (U+FF0C, U+FF0E, U+FF1A, U+FF0F); the fraction slash (U+2044); Arabic's separators (U+066B, U+066C); no-break and thin spaces (U+00A0, U+2007, U+2009, U+202F) |

A `.` also begins a number such as ".5". A combining accent is part of its word, and an invisible
mark, such as a soft hyphen, is passed over. A zero-width space isn't.

### Staged acts and orders
A section's day is its act's date, unless it has a later `effective`: a date, or `"by order"` if no
day has been appointed. What an `insert` adds may have one too, but what a `replace` puts may not.
This act commences in three stages:

    {
      "id": "pilots", "title": "Pilots Act", "effective": "2015-01-01",
      "amends": ["harbor-act"], "amended_by": ["pilots-order"],
      "sections": {
        "1": {"text": "The harbor master examines pilots."},
        "2": {"text": "Pilots need a permit.", "effective": "by order"},
        "3": {"amend": {"act": "harbor-act", "section": "3", "change": "repeal"},
              "effective": "2023-01-01"}
      }
    }

An *order* is an instruction that gives a section a new day. It doesn't fit if the section's day, or
the new one, is before the order's own.

    {
      "id": "pilots-order", "title": "Pilots (Commencement) Order", "effective": "2016-01-01",
      "amends": ["pilots"],
      "sections": {
        "1": {"amend": {"act": "pilots", "section": "2", "change": {"commence": "2018-01-01"}}}
      }
    }

As of 2017-01-01, the Pilots Act reads:

    1. The harbor master examines pilots.

    2. [Not in force until 2018-01-01.]

    3. [Not in force until 2023-01-01.]

The Harbor Act still has its section 3, and its history ends:

    Changes not yet in force
      2023-01-01 pilots s. 3: repeal section 3

## Limits
- Target words go unchecked in a law outside the license, or in a text that can't be worked out. So
  a law may be withheld under one license and delivered under another.
- An act's `amended_by` is trusted. If it leaves out an amendment that nothing else in the license
  needs, the law is delivered without it.
- A staged instruction follows a section's number, even if another section has been given that
  number since.
- A section that's inserted with no `effective` takes the date of the act in which it stands, so no
  order after that date can put it off.
- A section's control characters reach the law's file as they are.
- Any mark that "Whole words" doesn't list ends a word, so "5" matches in "5(2)". So does an
  ordinary space or a line break, even in "10 000". In a script without spaces, words inside a
  sentence don't match.
- A maintenance page that doesn't begin with `<` may pass for an unreadable act.
- The message for a reply that stalls in its body says "10 s by default", though the timeout is the
  one that `--timeout` sets, and its default is 60 seconds.
- Over TLS, a connection that's lost before the request is sent can't be told from a refused
  handshake. So both get four attempts, and then end the run with no request to the mirror.
- A wrong address passes for a repository that's down if nothing is listening there, if what's there
  stays silent, or if the address begins `http://` and names a server of TLS or another protocol.
- The mirror is trusted to be up to date. While the repository is down, each act still waits out its
  attempts there, for 3 to 6 seconds and any timeouts, so a higher `--jobs` helps.

## What's proved
Each proof is about calls that return. None rules out a panic or a run that never ends.

**Words.** They're replaced if they stand whole in exactly one place, and refused otherwise, and
nothing else in the text changes. Of what "whole" means, it's only proved that a word ends at a
space or at an end of the text, and never between two ASCII letters or digits.

**One change.** It's accepted if it fits, and otherwise changes nothing. The section then says what
the change calls for, a renumbered section has left its old number, and the change is at the end of
its history. No other section is touched.

**A section's day.** It's the day that the section was given when it was enacted, inserted or
ordered. If that's before its act's date, or none was given, it's the act's date. Replacing,
rewording or renumbering keeps it. Until that day, the section's wording is only `[Not in force
until …]`, and from then on a section of text has its own words.

**An order.** It never moves a section that was in force before the order's own day, and never
starts one before that day. But a later act that alters the order reaches back to that day, and so
can move a section that has come into force since.

**One act.**
- Each instruction that its amendments in force have for it, spent or not, is applied once if its
  day has come. Nothing else is applied, so no cancelled instruction is.
- They go by day, then by id, and then by section number. If those all tie, the spent ones go first,
  in order of repeal. Which of two ids or two section numbers comes first is only tested.
- Those still to come are each kept once for the history, in the same order, with undated ones last.
- The first change that doesn't fit is recorded against its amendment. Judging those after it is
  only tested.

**A late repeal.** If an instruction is repealed after its own day, its amendment still makes the
same changes, in the same order, with the same days and section numbers. That the amended law then
comes out the same is only tested.

**The schedule.** The acts that it lists for fetching are the laws and all that they depend on, and
no others. An act is queued to be finished as soon as its own amendments are finished, and no
sooner. When the schedule is done, no act that's ready is left unfinished.

**Fetching one act.**
- It's reported missing only after a 404 or a 410, and never on the mirror's word.
- The fetch fails if the reply has status 200 and begins with `<`, after any byte order mark and
  ASCII white space. That the run then ends with no delivery is only tested.
- A server gets at most four attempts, and only the last is judged. Unless the run is ending, it
  gets all four before it's counted as down, or given up on after any other failure that's tried
  again. Which of those other failures are tried again is only tested.
- The mirror is asked only for that act, and only once the repository has been counted as down for
  it. An act from either server is handed on just as it was read.
- The repository counts as down if the connection is refused, or if a request times out or is lost
  with no status. After a whole reply, it does just if the status is 408, 429, 500, 502, 503 or 504.
- A request that wasn't sent counts as down only if the connection couldn't be made, timed out, or
  was closed where there's no TLS. So a refused handshake or certificate never does, and nor does
  this program's running out of files.

Which broken replies of status 200 count as down is only tested, and so is telling an `https://`
address from an `http://` one.

**Verdicts.** Each licensed law gets one, and no other law gets any.
- A law is withheld if any chain of amendments in force leads from it to an act that was found to
  be missing or unreadable, to have a change that didn't fit, or to have a wrong `amends` or
  `amended_by`.
- No law is delivered if its `amended_by` leaves out a fetched act that's in force and has an
  instruction for it. An act that couldn't be finished is read as enacted for this.
- A law is delivered if it's in force, and neither it nor anything that it depends on has one of
  those faults, is the target of such a change, or amends itself. None is delivered before it's in
  force.

**The delivery.** Its files are the two lists, and a text and a history for each law delivered,
made from that law and named by its id. The same license and the same answers from the servers give
exactly the same files, in whatever order the work finishes.

**Where the proofs stop.** These jobs are only tested:
- Reading. That covers which option names which server, that a sound reply is accepted, and that an
  act is read as it was written.
- Running the schedule. The proofs suppose that the tasks in src/workers.stet give it the servers'
  answers and the results of its own jobs, and take its findings once it's done.
- Writing and saving the files. No proof would notice a section left out of a text, a change left
  out of a history, or a law left out of either list.

An act's amendments are those that its `amended_by` lists, so nothing is proved about one that's
never fetched.

## What's checked on every run
- That a law with no fault has been finished. So a cycle that was overlooked would stop the run.
- That the schedule gets no answer twice, none that it didn't ask for, and none under another id.

## What's only tested
- The wording and layout of the texts, the histories and the two lists, with the alterations behind
  each change and the reasons for each law withheld. Every file is compared, byte for byte, with a
  slow model's on 5,000 invented repositories, and on others through the real command. They vary the
  day and the license, and have lettered sections, targets of several words, late laws, licensed
  amendments, staged sections, orders, spent instructions, reused numbers, cycles, wrong indexes,
  and missing and unreadable acts.
- That a delivery is the same as if later amendments had never been made, if those can be read.
- That a late repeal changes no other act's text, and only adds `not undone` lines to its history.
- That the tasks fetch independent laws together, and lose no work in any order.
- Reading acts, finding cycles, and where a word ends at punctuation or outside ASCII. Each of
  Unicode's punctuation marks, symbols and spaces is tried against the list of those that join.
- That a reply in another encoding ends the run, unless it's a readable act as it stands.
- That an outage, a crash or a failing disk leaves a whole delivery or none, and the exit codes.
- That the files are the model's whichever acts come from the mirror, and the lines on standard
  error.
- The waits between attempts, and that each attempt reaches the server just once, even in a long
  outage or after many stalled handshakes.
- Size: 2,000 acts from the mirror, 2,000 laws, amendments to one section or links in a chain, and
  20,000 sections in one law, or spent instructions, staged instructions or orders in one amendment.
  A license for 20,000 laws that each amend ten others takes seconds, even if all are withheld.
