# Notes

## Open questions about the spec
SPEC.md is a brief, so each of these was decided without the owner.

- **An amendment changes two laws, and its words are absent from one. Is the other withheld?**
  Yes: "every law that depends on it" is read literally. But only acts that the license needs are
  fetched, so absent words in a law outside the license withhold nothing. Nor do those in a text
  that isn't known: a law with an amendment that's missing or can't be finished, or a section that
  an earlier change didn't fit. So the same law can be delivered under one license and withheld
  under another. The alternatives are to fetch every target of every amendment, or to withhold only
  the law that lacks the words.
- **Does altering an amendment reach back?** Yes. Once the alteration is in force, the amendment is
  read as altered, and keeps its own place in the order of effect. If a later amendment relied on
  the old words, its words aren't there, and the law is withheld. And an instruction that's inserted
  in 2021 into an amendment of 2019 is overridden by one of 2020. The alternative is to apply each
  alteration on its own date.
- **Does repealing an amendment's section undo its change?** Yes, for the same reason, and the
  change drops out of the law's history. Many legal systems would let the change stand.
- **What if a missing amendment would have taken effect after the day?** Its date is missing with
  it, so the laws that list it are withheld. The same goes for one that's unreadable.
- **Which of two amendments of the same day goes first?** The one whose id sorts first, byte by
  byte, so `act-10` goes before `act-9`.
- **Is a page that isn't JSON an outage, if it comes with status 200 and a length?** No, it's an
  unreadable act. So a maintenance page withholds laws, with exit code 1. As an outage, one damaged
  file would stop every delivery that needs it.
- **Is "10 000", with an ordinary space, one number?** No, so the target "10" matches in it. So does
  "five" in a "twenty-five" that's broken across lines, "5" in "-5", and "10" in "10–20". Refusing
  those would withhold some sound laws.
- **Can a law's `amended_by` be trusted?** It has to be. If it leaves out an amendment that nothing
  else in the license needs, the law is delivered without it. Only a list of all acts would tell.
- **What does "licensed" ask for?** A license names the customer, the day and the laws, and no other
  law is delivered. There are no keys, fees or expiry dates.

## Rules that must always hold
1. The same sources give exactly the same delivery, whatever order they arrive in.
2. Nothing that takes effect after the chosen day is applied, and all else is, in order of effect.
3. If an amendment is missing or its target words aren't there, every law that depends on it is
   withheld.
4. A law waits for its own amendments, and for whatever alters those, and for nothing else.
5. A change touches only the section that it names, and shows in that section's history.
6. Each licensed law is either delivered or listed as withheld, and no other law is delivered.
7. The customer never gets half a delivery, and an outage never passes for a missing amendment.

## Other rules
- Target words match exactly, including case and spaces, and never as part of a word or a number:
  "ten" isn't in "often", "five" in "twenty-five", "owner" in "owner's", or "10" in "10,000",
  "1/10", "10:30" or ".10". A no-break or thin space between digits doesn't end a number, and an
  invisible mark such as a soft hyphen doesn't end a word.
- A section's later lines are indented, after any kind of line break. A title can't have one.
- A repealed section leaves the text, stays in the history as a former section, and frees its number.
- An instruction that's inserted into an amendment takes effect with that amendment. No change can
  move an act's date.
- An act is at fault if it doesn't list a fetched amendment in force that has an instruction for it,
  whatever that amendment's `amends` says. An amendment that can't be finished is read as enacted.
- An amendment may take effect before the act that it changes.
- After a change that doesn't fit, later changes to the same section aren't judged. The rest are.
- The acts that alter an amendment aren't fetched unless that amendment is in force.
- An act with an unknown field, a repeated name or another act's id is unreadable. A reply that gave
  no length and isn't JSON may have been cut short, so it's an outage, with no second attempt.
- A timeout, a lost connection, or a status of 408, 429, 500, 502, 503 or 504 gets up to four
  attempts. Redirects aren't followed. A reply of 1 GiB or more is an outage.
