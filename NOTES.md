# Notes

## Open questions about the spec
None.

## Rules that must always hold
1. The same sources give exactly the same delivery, whatever order they arrive in, and whether an
   act comes from the repository or from the mirror.
2. Nothing that takes effect after the chosen day is applied, and all else is, in order of effect.
   So before a section's day, its words aren't in its act's text, and its instruction changes
   nothing. From that day on, it counts like any other section.
3. If an amendment is missing or its target words aren't there, every law that depends on it is
   withheld. Target words never match beside a mark that joins them to more of a word or a number.
4. A law waits for its own amendments, and for whatever alters those, and for nothing else.
5. A change touches only the section that it names, and shows in that section's history.
6. Each licensed law is either delivered or listed as withheld, and no other law is delivered. The
   customer never gets half a delivery.
7. An outage never passes for a missing amendment, and a page that comes with status 200 and begins
   with `<` never leads to a delivery.
8. Repealing an instruction after the day on which it took effect never changes the text of the act
   that it amended, and never takes its change out of that act's history.
9. An order never moves a section that was in force before the order's own day, and never starts
   one before that day.
10. No run ends, and no mirror is asked, over a failure that's tried again, until that server has
    had four attempts at the act. The mirror is asked only if the repository's own last attempt
    showed it to be down for that act.

## Other rules
These are the rules that neither SPEC.md nor README.md gives.

### Sections' days and orders
- What an `insert` adds may have an `effective` at any depth. One that's neither a date nor "by
  order", even null, makes the act unreadable, and so does one on what a `replace` puts.
- A section whose day hasn't come keeps its number, and can be amended.
- An order is an instruction like any other, and has no words to replace. If it doesn't fit, the
  reason given is that the section isn't there, or else that it's already in force, or else that the
  new day is past. It can still put a section off on the very day that it would start.
- The new day is judged once an earlier date has been counted as the act's. So an order of 2014 that
  gives 2013 to a section of an act of 2015 fits, and the section starts in 2015.
- An instruction whose day hasn't come needn't fit. For fetching, waiting, indexes, cycles and which
  laws a fault withholds, it counts like any other, and the acts' own dates decide.
- A history gives each `effective` and each order's date as written. A text's `Not in force until`
  gives the section's day, as the orders that have been applied left it.
- `Changes not yet in force` has only the uncancelled instructions of amendments in force. Those
  with no day go last, as if on one day. An alteration whose own day hasn't come isn't listed under
  the change that it will alter.

### Altering and repealing amendments
- A spent instruction is applied as it read just before the repeal, on the day that it then had, and
  is cited and ordered by the number that it then had. This holds at any depth.
- A spent instruction counts as an instruction for every other rule, so it has to fit, and the
  indexes have to cover it. But it leaves its own amendment's text, like any repealed section.
- A repeal on or before an instruction's day, or while it has none, cancels it. It then isn't in the
  history of the act that it would have changed.
- An alteration reaches back only once it's in force. A later amendment that relied on the words
  that it undid then doesn't fit.
- An instruction that's inserted into an amendment takes effect with that amendment, even if it's a
  repeal, unless its `effective` is later. No change can move an act's date.

### Order of effect
- Amendments' ids are compared byte by byte, as if every run of digits were padded with leading
  zeros to one length. Ids that tie go as written, so `act-09` goes before `act-9`.
- contents.txt and withheld.txt go by id as written, so there `act-10` is before `act-9`.
- An amendment may take effect before the act that it changes. The history still begins with the
  section as enacted.

### Licenses and withholding
- A license has no keys, fees or expiry dates. It's refused if it has any other field than its
  three, a blank customer, a law that's listed twice, or an id that isn't 1 to 200 lower-case
  letters, digits or hyphens. It may list no laws.
- An act with an unknown field, a repeated name or another act's id is unreadable.
- A slip in an amendment withholds all of its licensed laws, even those that it fits.
- A missing or unreadable amendment withholds the laws that list it, whatever its date.
- The acts that amend or alter an act aren't fetched unless that act is in force.
- Target words aren't looked for in a law with an amendment that's missing or can't be finished.
- After a change that doesn't fit, later changes to the same section aren't judged. The rest are.
- An act is at fault if it doesn't list a fetched amendment in force that has an instruction for it,
  whatever that amendment's `amends` says. An amendment that can't be finished is read as enacted.

### Words and sections
- Target words match exactly, including case and spaces.
- A full-width point joins only digits, so "D" matches in "Ph．D", and "5" in "．5". "5" also matches
  in "-5", "10" in "10–20", and "five" in a "twenty-five" that's broken across lines.
- A section's later lines are indented, after any kind of line break. A title can't have one.
- A repealed section leaves the text, stays in the history as a former section, and frees its
  number.

### Fetching
- A server's address may have a path, with or without a slash at its end. Redirects aren't followed.
- A host name that can't be found counts as a connection that can't be made. A reply of status 200
  that stalls or breaks off counts as a timeout or a lost connection, and so do headers that are
  incomplete or malformed. With any other status, the status decides whether the server is down.
- These get four attempts too, but never show that a server is down: any other 2xx or redirect whose
  body is broken, as by malformed chunks; a 507 that asks for a wait; and a request that this
  program has no file or port left for.
- The waits between attempts are 0.5, 1 and 2 seconds, each less a random part of up to half. A
  `Retry-After`, in seconds or as a date, only ever lengthens one. No wait follows the last attempt.
- A reply of status 200 ends the run, with no second attempt, if it's a page, is encoded and
  unreadable, has 1 GiB or more, or gave no length and isn't JSON, and so may have been cut short.
- A page's `<` may follow one UTF-8 byte order mark, and then any spaces, tabs, line feeds, vertical
  tabs, form feeds and carriage returns.
- Every `Content-Encoding` header counts, in any case, and an empty one names nothing. The message
  gives the encoding, even for a page.
- The mirror's replies are read by the same rules as the repository's. So an unreadable copy there
  withholds the laws that depend on it.
- An act's `came from the mirror` line is printed as it arrives, even if it's unreadable or the run
  fails later.
