# Notes

## Open questions about the spec
SPEC.md is a brief, so each of these was decided without the owner.

- **An amendment changes two laws, and its words are absent from one. Is the other withheld?**
  Yes: "every law that depends on it" is read literally. But only acts that the license needs are
  fetched, so absent words in a law outside the license withhold nothing.
- **Does altering an amendment reach back?** Yes. Once the alteration is in force, the amendment is
  read as altered, and keeps its own place in the order of effect. If a later amendment relied on
  the old words, its words aren't there, and the law is withheld.
- **What if a missing amendment would have taken effect after the day?** Its date is missing with
  it, so the laws that list it are withheld.
- **Which of two amendments of the same day goes first?** The one whose id sorts first, byte by
  byte, so `act-10` goes before `act-9`.
- **What does "licensed" ask for?** A license names the customer, the day and the laws, and no other
  law is delivered. There are no keys, fees or expiry dates.

## Rules that must always hold
1. The same sources give exactly the same delivery, whatever order they arrive in.
2. Nothing that takes effect after the chosen day is applied, and all else is, in order of effect.
3. If an amendment is missing or its target words aren't there, every law that depends on it is
   withheld.
4. A law waits for its own amendments, and for whatever alters those, and for nothing else.
5. A change touches only the section that it names, and shows in that section's history.
6. Each licensed law is either delivered or listed as withheld, and no other law is delivered.
7. The customer never gets half a delivery, and an outage never passes for a missing amendment.
