# Statutes as of a Date

A legal publisher has promised a customer a collection of laws as they stood on a given day. This
command, `statutes`, builds that collection. It fetches each law and its amendments, applies the
amendments in order of effect, and writes out the finished texts with each section's history.

- A *license* is a small file that names the customer, the day and the laws.
- An *act* is a law or an amendment. It has numbered sections, each of which holds either text or an
  *instruction* to change a section of another act. So an amendment can alter another amendment.
- The *repository* is the web server that has the acts. It may be slow, so several acts are fetched
  at once, and each law is finished as soon as its own amendments are ready.
- The *delivery* is the folder that the customer gets. A law that can't be worked out with certainty
  is *withheld* from it, and the delivery says why.

## What a publisher can rely on
The same license and the same acts give exactly the same delivery, whatever order the acts arrive
in. Changes are applied in order of effect, and none is applied before its day. If an amendment is
found to be missing, or to replace words that aren't there, every law that depends on it is
withheld. Those three rules are proved for the code that decides them. Reading the acts, running
that code in parallel and writing the files are only tested. So is the rule that an outage or a
crash leaves a whole delivery or none.

The program trusts each act's own list of its amendments, and only looks for missing words in the
acts that a license needs. [Limits](#limits) has the rest of what it can't do.

## Try it
sample/ has some invented laws, a small server for them, and this license:

    {
      "customer": "Quill & Tern LLP",
      "as_of": "2022-01-01",
      "laws": ["harbor-act", "lighthouse-act", "beekeeping-act", "mills-act", "roads-act"]
    }

From the top of the project, build the program, start the server and make the delivery:

    stet build
    python3 sample/serve.py sample/repository 8000 1 &
    tmp/main sample/license.json --repository http://127.0.0.1:8000 --out tmp/delivery
    kill $!

That prints `As of 2022-01-01: 3 delivered, 2 withheld.` One of the laws that it delivers is
tmp/delivery/laws/harbor-act.txt:

    Harbor Act
    As of 2022-01-01. Licensed to Quill & Tern LLP.

    1. This Act applies to every harbor in Orrow.

    2. A ship pays twelve crowns for each night at a berth.

    2A. A ship that shelters from a storm pays nothing.

    3. The harbor master keeps a register of ships.

Its history, in tmp/delivery/histories/harbor-act.txt, shows how each section came to read that way.
The amendment to section 2 first said "twenty crowns", and was itself corrected in 2021.

    Harbor Act
    As of 2022-01-01. Licensed to Quill & Tern LLP.

    Section 1
      2010-03-01 enacted as section 1: "This Act applies to every harbor in Orrow."

    Section 2
      2010-03-01 enacted as section 2: "A ship pays ten crowns for each night at a berth."
      2020-04-01 shipping-2020 s. 1: replace "ten crowns" with "twelve crowns" in section 2
        as altered 2021-02-01 by corrections-2021 s. 1: in shipping-2020, replace "twenty" with "twelve" in section 1

    Section 2A
      2020-04-01 shipping-2020 s. 2: insert as section 2A "A ship that shelters from a storm pays nothing."

    Section 3
      2010-03-01 enacted as section 4: "The harbor master keeps a register of ships."
      2020-04-01 shipping-2020 s. 4: renumber section 4 as 3

    Former section 3
      2010-03-01 enacted as section 3: "No raft may enter a harbor after dusk."
      2020-04-01 shipping-2020 s. 3: repeal section 3

tmp/delivery/withheld.txt says why two laws were left out:

    Laws withheld
    As of 2022-01-01. Licensed to Quill & Tern LLP.

    mills-act: because of mills-2018
    roads-act: because of tolls-2019

    Acts at fault
      mills-2018 s. 1 can't be applied to mills-act: section 1 doesn't have the words "one sack in twelve"
      tolls-2019 is missing from the repository

## The command
    statutes LICENSE --repository URL --out FOLDER

`--jobs` sets how many acts are fetched at once, which is 8 by default. `--timeout` sets how long
each reply may take, which is 60s by default. `--mirror URL` names [a second server](#a-mirror) to
ask while the repository is down.

The folder must be new, so remove it before you run the example again. It gets these files:

| File | What it holds |
|-|-|
| laws/ID.txt | a finished law |
| histories/ID.txt | each section's history, with the alterations behind each change, and the changes not yet in force |
| contents.txt | the laws delivered |
| withheld.txt | the laws withheld, and why |

| Exit code | What it means |
|-|-|
| 0 | Every law was delivered. |
| 1 | Some laws were withheld, and the rest were delivered. |
| 2 | An option or the license is wrong. |
| 3 | A server or the disk failed. Run the command again. |

If the summary can't be printed, it exits with 101, or with 141 for a closed pipe, though the
delivery has been saved.

## Writing acts
The repository is any HTTP server that has each act at `acts/ID.json`, in this form:

    {
      "id": "fees-2020", "title": "Fees Act 2020", "effective": "2020-04-01",
      "amends": ["harbor-act"], "amended_by": [],
      "sections": {
        "1": {"text": "This Act abolishes berthing fees."},
        "2": {"amend": {"act": "harbor-act", "section": "2", "change": "repeal"}}
      }
    }

`amends` and `amended_by` are the act's *index*. They list the acts that it changes and the acts
that change it, at any date, and may be left out if they're empty. Sections are numbered like 9, 9A
and 10, and stand in that order. An instruction makes one of these changes:

| Change | What it does to the section |
|-|-|
| `{"insert": {"text": "…"}}` | adds it |
| `{"replace": {"text": "…"}}` | replaces all of it |
| `{"replace_words": {"find": "ten", "put": "twelve"}}` | replaces whole words, which must be there exactly once |
| `{"renumber": "4A"}` | gives it a number that's free |
| `"repeal"` | removes it |
| `{"commence": "2018-01-01"}` or `{"commence": "by order"}` | gives it a new day |

Changes whose day has come are applied by that day, then by their amendment's id, with act-9 before
act-10, and then by its section numbers.

### Altering an amendment
The same changes alter an amendment. There, `insert` and `replace` take an `{"amend": …}` in place
of the text, and `replace_words` works on the words that the instruction would put into its target.

An alteration reaches back, so an instruction is applied as altered, on its own day. The exception
is a repeal after that day. The instruction is then *spent*: its change stands, and the history
lists the repeal as `not undone`. To undo a change, replace its instruction. If several instructions
of one amendment share a day and a number, the spent ones go first, in order of repeal.

### Whole words
The words that `replace_words` looks for are its *target words*. They never match beside a mark that
joins them to more of a word or a number. So "10" isn't in "10，000", nor "D" in "R&D".

| Between | These marks join |
|-|-|
| any two letters or digits | the hyphens `-`, U+2010 and U+2011; the apostrophes `'`, `’`, `‘` and `´`; `&`, `·` and `_` |
| two letters | `.` |
| two digits | `,` `.` `:` `/` and their full-width forms (U+FF0C, U+FF0E, U+FF1A, U+FF0F); the fraction slash (U+2044); Arabic's separators (U+066B, U+066C); no-break and thin spaces (U+00A0, U+2007, U+2009, U+202F) |

A `.` also begins a number such as ".5". A combining accent is part of its word, and an invisible
mark, such as a soft hyphen, is passed over. A zero-width space isn't.

### Staged acts and orders
A section's day is its act's date, unless it has a later `effective`: a date, or `"by order"` if no
day has been appointed. What an `insert` adds may have one too, but what a `replace` puts may not.
Replacing, rewording or renumbering a section keeps its day.

This act commences in three stages:

    {
      "id": "pilots", "title": "Pilots Act", "effective": "2015-01-01",
      "amends": ["harbor-act"], "amended_by": ["pilots-order"],
      "sections": {
        "1": {"text": "The harbor master examines pilots."},
        "2": {"text": "Pilots need a permit.", "effective": "by order"},
        "3": {"amend": {"act": "harbor-act", "section": "3", "change": "repeal"},
              "effective": "2023-01-01"}
      }
    }

An *order* is an instruction that gives a section a new day. It doesn't fit if the section's day, or
the new one, is before the order's own.

    {
      "id": "pilots-order", "title": "Pilots (Commencement) Order", "effective": "2016-01-01",
      "amends": ["pilots"],
      "sections": {
        "1": {"amend": {"act": "pilots", "section": "2", "change": {"commence": "2018-01-01"}}}
      }
    }

As of 2017-01-01, the Pilots Act reads:

    1. The harbor master examines pilots.

    2. [Not in force until 2018-01-01.]

    3. [Not in force until 2023-01-01.]

The Harbor Act still has its section 3, and its history ends:

    Changes not yet in force
      2023-01-01 pilots s. 3: repeal section 3

### When a law is withheld
A law is withheld if it isn't in force yet, or if it or any act that it depends on is at fault. An
act is at fault if:
- it's missing, which means that the repository answered 404 or 410
- it can't be read
- one of its changes doesn't fit, as when the section or the target words aren't there
- it amends itself, directly or through other acts
- its index disagrees with the acts that were fetched.

NOTES.md has the finer rules.

## When a server fails
A server's failure isn't an act's fault, so no law is withheld for it. If an act can't be had, the
run ends with exit code 3 and no delivery.

Some failures may pass, and get up to four attempts first. They are a timeout, a connection that
can't be made or is lost, and a status of 408, 429, 500, 502, 503 or 504. No header takes an attempt
away, and nor does a long outage. A wait that `Retry-After` asks for is cut to 2 seconds if there's
still a mirror to ask, and otherwise to 60 seconds.

A reply of status 200 can be a failure too. It is one if it begins with `<`, as a maintenance page
does. Nothing is decompressed, so it's also one if it has a `Content-Encoding` other than `identity`
and isn't a readable act as it stands.

### A mirror
With `--mirror URL`, a run carries on while the repository is down. The mirror serves up-to-date
copies at `acts/ID.json`, and needn't have every act.

Every act is asked of the repository first. The repository is *down* for that act if the last of its
four attempts ends in one of the failures that may pass. The mirror is then asked, with the same
timeout and its own four attempts. Its act is used like any other, and standard error gets a line
such as `statutes: fees came from the mirror`.

Any other failure of the repository, such as a 403, a web page, an untrusted certificate or a
refused TLS handshake, ends the run with 3. So does a mirror that's down too, or doesn't have the
act, and the message then gives both reasons:

    statutes: can't fetch fees: the status was 503; from the mirror: it has no copy

## Limits
These concern the laws and their texts:
- An act's `amended_by` is trusted. If it leaves out an amendment that nothing else in the license
  needs, the law is delivered without it.
- Target words go unchecked in a law outside the license, or in a text that can't be worked out. So
  a law may be withheld under one license and delivered under another.
- Any mark that "Whole words" doesn't list ends a word, so "5" matches in "5(2)". So does an
  ordinary space or a line break, even in "10 000". In a script without spaces, words inside a
  sentence don't match.
- A staged instruction follows a section's number, even if another section has been given that
  number since.
- A section that's inserted with no `effective` takes the date of the act in which it stands, so no
  order after that date can put it off.
- A section's control characters reach the law's file as they are.

These concern the servers:
- A maintenance page that doesn't begin with `<` may pass for an unreadable act.
- The message for a reply that stalls in its body says "10 s by default", though the timeout is the
  one that `--timeout` sets, and its default is 60 seconds.
- Over TLS, a connection that's lost before the request is sent can't be told from a refused
  handshake. So both get four attempts, and then end the run with no request to the mirror.
- A wrong address passes for a repository that's down if nothing is listening there, if what's there
  stays silent, or if the address begins `http://` and names a server of TLS or another protocol.
- The mirror is trusted to be up to date. While the repository is down, each act still waits out its
  attempts there, for 3 to 6 seconds and any timeouts, so a higher `--jobs` helps.

## What's proved
`stet prove` shows that these rules hold for every input. A proof is about code that returns, so
none of them rules out a crash or a run that never ends. An act's amendments are those that its
`amended_by` lists, so nothing is proved about one that's never fetched.

**The delivery doesn't depend on luck.** The same license and the same answers from the servers give
exactly the same files, in whatever order the work finishes. Those files are the two lists, and a
text and a history for each law delivered, which are made from that law and named by its id.

**The right laws are withheld.** Each licensed law is either delivered or withheld, and no other law
is either.
- A law is withheld if it, or any act that it depends on however remotely, was found to be missing
  or unreadable, to have a change that doesn't fit, or to have a wrong index.
- A law is withheld if its `amended_by` leaves out a fetched act that's in force and has an
  instruction for it. If that act couldn't be finished, its instructions are read as enacted.
- A law is never delivered before it's in force. From then on it is delivered, so long as neither it
  nor anything that it depends on has one of those faults, is the target of a change that doesn't
  fit, or amends itself.

**Each change is applied once, in order, and not before its day.** That covers every instruction
that an amendment in force has for the act, including the spent ones. Nothing else is applied.
- Changes go by day, then by their amendment's id, and then by its section numbers. If all of those
  tie, the spent ones go first, in order of repeal. Which of two ids or two section numbers comes
  first is only tested.
- Changes still to come are each kept once for the history, in the same order, with undated ones
  last.
- The first change that doesn't fit an act is held against the amendment that made it. Judging the
  changes after that one is only tested.

**A change does what it says, and no more.** If it fits, the section then says what the change calls
for, a renumbered section leaves its old number, and the change goes at the end of that section's
history. No other section is touched. If it doesn't fit, nothing changes.

**Words are replaced only if they stand whole in exactly one place,** and the rest of the text stays
as it was. It's proved that a word ends at a space or at an end of the text, and never between two
ASCII letters or digits. Where else a word ends is only tested.

**A section waits for its day.** That's the day that it was given when it was enacted, inserted or
ordered, or its act's date if it was given none or an earlier one. Replacing, rewording or
renumbering the section keeps that day. Until then its wording is only `[Not in force until …]`, and
from then on a section of text has its own words.

**An order can't change the past.** It never moves a section that was in force before the order's
own day, and never starts one before that day. But a later act that alters the order reaches back to
that day, and so can move a section that has come into force since.

**A late repeal undoes nothing.** If an instruction is repealed after its own day, its amendment
still makes the same changes, in the same order, with the same days and section numbers. That the
amended law then comes out the same is only tested.

**An act waits only for its own amendments.** The program plans to fetch the licensed laws and all
that they depend on, and nothing else. It queues an act to be finished as soon as that act's
amendments are finished, and no sooner. When the plan is done, no act that's ready is unfinished.

**An outage doesn't pass for a missing act.** An act is missing only if the repository answered 404
or 410, and never on the mirror's word. A reply of status 200 that begins with `<`, after any byte
order mark and ASCII white space, is never taken for an act. That the run then ends with no delivery
is only tested.

**The mirror is asked for an act only once the repository is down for it.** An act from either
server is handed on just as it was read.
- A server gets at most four attempts at an act, and only the last one is judged. It always gets all
  four before it counts as down. Which other failures get four is only tested.
- A server counts as down if it refuses the connection, or if the request times out or is lost with
  no status. After a whole reply, it's down just if the status is 408, 429, 500, 502, 503 or 504.
  Which broken replies of status 200 count as down is only tested.
- A refused TLS handshake or certificate never makes a server count as down, and nor does this
  program's running out of files. Telling an `https://` address from an `http://` one is only
  tested.

## What's checked on every run
The program stops with a panic if either of these is false:
- A law that has no fault has been finished. So a cycle that was overlooked would stop the run.
- No answer arrives twice, unasked, or under another act's id.

## What's only tested
The proofs stop short of three jobs:
- **Reading.** No proof says which option names which server, that a sound reply is accepted, or
  that an act is read as it was written.
- **Running the plan.** The proofs suppose that the tasks in src/workers.stet pass on the servers'
  answers and the results of the plan's own jobs, and take its findings only once it's done.
- **Writing and saving the files.** No proof would notice a section left out of a text, a change
  left out of a history, or a law left out of either list.

`stet test --scripts` runs the tests, which check the following.
- Every file is the same, byte for byte, as a slow and simple model's, on 5,000 invented
  repositories and on others through the real command. That covers the wording and layout, the
  alterations behind each change, and the reasons for each law withheld. The repositories vary the
  day and the license. They have lettered sections, targets of several words, late laws, licensed
  amendments, staged sections, orders, spent instructions, reused numbers, cycles, wrong indexes,
  and missing and unreadable acts.
- A delivery is the same as if later amendments had never been made, if those can be read.
- A late repeal changes no other act's text, and only adds `not undone` lines to its history.
- Independent laws are fetched together, and no order of the tasks loses work.
- Acts are read as written, and cycles are found.
- Words end where "Whole words" says. Each of Unicode's punctuation marks, symbols and spaces is
  tried against the list of those that join.
- A reply in another encoding ends the run, unless it's a readable act as it stands.
- An outage, a crash or a failing disk leaves a whole delivery or none. Exit codes 0 to 3 are as
  listed.
- The files are the same whichever acts come from the mirror, and each of those acts gets its line
  on standard error.
- The waits between attempts are as described, and each attempt reaches the server just once, even
  in a long outage or after many stalled handshakes.
- Large collections work. The tests have 2,000 acts from the mirror, and 2,000 laws, amendments to
  one section or links in a chain. They have 20,000 sections in one law, and as many spent
  instructions, staged instructions or orders in one amendment. A license for 20,000 laws that each
  amend ten others takes seconds, even if all are withheld.
- The sample delivers the files that this page shows.
