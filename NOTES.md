# Notes

## Open questions about the spec
None.

## Rules that must always hold
1. The same sources give exactly the same delivery, whatever order they arrive in.
2. Nothing that takes effect after the chosen day is applied, and all else is, in order of effect.
3. If an amendment is missing or its target words aren't there, every law that depends on it is
   withheld.
4. A law waits for its own amendments, and for whatever alters those, and for nothing else.
5. A change touches only the section that it names, and shows in that section's history.
6. Each licensed law is either delivered or listed as withheld, and no other law is delivered.
7. The customer never gets half a delivery, and an outage never passes for a missing amendment.
8. Repealing an instruction after the day on which it took effect never changes the text of the act
   that it amended, and never takes its change out of that act's history.
9. A page that comes with status 200 and begins with `<` never leads to a delivery.
10. Before a section's day, its words aren't in its act's text, and its instruction changes nothing.
    From that day on, it counts like any other section.
11. An order never moves a section that was in force before the order's own day, and never starts
    one before that day.
12. Sources with no order and no section's `effective`, if they can be read, give the same delivery
    as before sections had days.
13. The mirror is asked for an act only if the repository's own last attempt showed it to be down
    for that act.
14. An act from the mirror gives exactly the same delivery as the same act from the repository.
15. Target words never match beside a mark that joins them to more of a word or a number.
16. No run ends, and no mirror is asked, over a failure that's tried again, until that server has
    had four attempts at the act.

## Other rules
### Sections' days and orders
- A section's `effective` is a date or "by order". What an `insert` adds may have one, at any depth.
  Any other value, even null, or one on what a `replace` puts, makes the act unreadable.
- Without one, a section's day is the date of the act in which it stands, even if it was inserted
  later. An earlier date counts as that act's date, whether it was enacted, inserted or ordered.
- Replacing, rewording or renumbering a section keeps its day. A section whose day hasn't come keeps
  its number, and can be amended.
- An order is an instruction like any other, and has no words to replace. It doesn't fit if the
  section isn't there, or else if the section's day is before the order's own, or else if the new
  day is. So it can still put a section off on the very day that it would start.
- The new day is judged once an earlier date has been counted as the act's. So an order of 2014 that
  gives 2013 to a section of an act of 2015 fits, and the section starts in 2015.
- An instruction whose day hasn't come isn't applied, and needn't fit. For fetching, waiting,
  indexes, cycles and which laws a fault withholds, it counts like any other, and the acts' own
  dates decide.
- A history gives each `effective` and each order's date as written. A text's `Not in force until`
  gives the section's day, as the orders that have been applied left it.
- `Changes not yet in force` has the uncancelled instructions of amendments in force, in order of
  effect. Those with no day go last, as if on one day. An alteration whose own day hasn't come isn't
  listed under the change that it will alter.

### Altering and repealing amendments
- An instruction that's repealed after its own day is *spent*, and its change stands. It's applied
  as it read just before the repeal, on the day that it then had, and is cited and ordered by the
  number that it then had. This holds at any depth.
- A spent instruction counts as an instruction for every other rule, so it has to fit, and the
  indexes have to cover it. But it leaves its own amendment's text, like any repealed section.
- A history lists that repeal among the change's alterations, as `not undone`.
- A repeal on or before an instruction's day, or while it has none, cancels it. It then isn't in the
  history of the act that it would have changed.
- Every other alteration reaches back. Once it's in force, the instruction is read as altered, and
  keeps its own day unless an order moves it. So replacing an instruction undoes its change, and a
  later amendment that relied on the old words doesn't fit.
- An instruction that's inserted into an amendment takes effect with that amendment, even if it's a
  repeal, unless its `effective` is later. No change can move an act's date.

### Order
- Instructions of one day go by their amendment's id, byte by byte, as if every run of digits were
  padded with leading zeros to one length. So `act-9` goes before `act-10`. Ids that tie go as
  written, so `act-09` goes before `act-9`.
- Where instructions of one amendment share a day and a number, the spent ones go first, in order of
  repeal.
- contents.txt and withheld.txt go by id as written, so there `act-10` is before `act-9`.
- An amendment may take effect before the act that it changes.

### Withholding
- A license names the customer, the day and the laws. There are no keys, fees or expiry dates.
- A slip in an amendment withholds all of its licensed laws, even those that it fits.
- A missing or unreadable amendment withholds the laws that list it, whatever its date.
- Only the acts that the license needs are fetched. The acts that alter an amendment aren't fetched
  unless that amendment is in force.
- Target words aren't looked for in a law outside the license, or in one with an amendment that's
  missing or can't be finished.
- After a change that doesn't fit, later changes to the same section aren't judged. The rest are.
- An act's `amended_by` is trusted. If it leaves out an amendment that nothing else in the license
  needs, the law is delivered without it.
- An act is at fault if it doesn't list a fetched amendment in force that has an instruction for it,
  whatever that amendment's `amends` says. An amendment that can't be finished is read as enacted.

### Words and sections
- Target words match exactly, including case and spaces, and never as part of a word or a number.
  README.md lists the marks that join. A full-width point joins only digits, so "D" matches in
  "Ph．D", and "5" in "．5".
- An ordinary space or a line break always ends a word. So "10" matches in "10 000", and "five" in a
  "twenty-five" that's broken across lines. "5" matches in "-5", and "10" in "10–20". In a script
  without spaces, words inside a sentence don't match.
- A section's later lines are indented, after any kind of line break. A title can't have one.
- A repealed section leaves the text, stays in the history as a former section, and frees its
  number.

### Fetching
- An act with an unknown field, a repeated name or another act's id is unreadable. A reply that gave
  no length and isn't JSON may have been cut short, so it's an outage, with no second attempt.
- A reply of status 200 is an outage, with no second attempt, if it begins with `<`. One UTF-8 byte
  order mark may come first, and then any spaces, tabs, line feeds, vertical tabs, form feeds and
  carriage returns.
- So is a whole reply of status 200 that isn't a readable act as it stands, if any
  `Content-Encoding` header names something other than `identity`, in any case. The message gives
  the encoding, even for a page. An empty header names nothing.
- A timeout, a lost connection, or a status of 408, 429, 500, 502, 503 or 504 gets up to four
  attempts. So does a 2xx or a redirect whose body is broken, and a 507 that asks for a wait.
- The waits between attempts are 0.5, 1 and 2 seconds, each less a random part of up to half. A
  `Retry-After`, in seconds or as a date, only ever lengthens one. No wait follows the last attempt.
- Redirects aren't followed. A reply of 1 GiB or more is an outage.

### The mirror
- The repository is *down* for an act if its last attempt ends in a timeout, a connection that can't
  be made or is lost, or one of those six statuses. Each act is asked of it first, however many it
  has been down for.
- A host name that can't be found counts as a connection that can't be made. A reply of status 200
  that stalls or breaks off counts as a timeout or a lost connection, and so do headers that are
  incomplete or malformed. With any other status, the status decides.
- A TLS handshake that's refused or broken off is tried again like a lost connection, and so is a
  request that this program has no file or port left for. But neither shows that the repository is
  down, so if the fourth attempt ends in that way, so does the run.
- Nor is it down if its certificate or its TLS is refused, or if a reply of status 200 is a page, is
  encoded and unreadable, is too large, has malformed chunks, or gave no length and isn't JSON.
  Those end the run.
- The mirror's replies are read by the same rules, except that it can't make an act missing. If it
  doesn't give the act, for any reason, even a 404 or a 410, the run exits with 3 and gives both
  reasons.
- An unreadable copy on the mirror withholds the laws that depend on it, as it would from the
  repository.
- An act's `came from the mirror` line is printed as it arrives, even if it's unreadable or the run
  fails later.
