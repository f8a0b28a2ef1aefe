# Statutes as of a Date

Builds the collection of laws that a license promises, as they stood on the license's day. It
fetches laws and amendments from a slow repository, several at a time, and finishes each law as soon
as its own amendments are ready, including any that alter those amendments.

## Running it
`stet build` writes the program to tmp/main. To try it on the invented laws in sample/:

    python3 sample/serve.py sample/repository 8000 1 &
    tmp/main sample/license.json --repository http://127.0.0.1:8000 --out tmp/delivery
    kill $!

That prints `As of 2022-01-01: 3 delivered, 2 withheld.` `--jobs` sets how many acts are fetched at
once (8), and `--timeout` how long each reply may take (60s). The folder must be new, and gets:

| File | Holds |
|-|-|
| laws/ID.txt | a finished law |
| histories/ID.txt | each section's history, with the alterations behind each change |
| contents.txt | the laws delivered |
| withheld.txt | the laws withheld, and why |

It exits with 0 if every law was delivered, 1 if some were withheld, 2 for a bad option or license,
and 3 if the repository or the disk failed. After a 3, run it again.

## The sources
A license is `{"customer": "Ann", "as_of": "2022-01-01", "laws": ["harbor-act"]}`.

The repository is any HTTP server that has each law and amendment, or *act*, at `acts/ID.json`:

    {
      "id": "fees-2020", "title": "Fees Act 2020", "effective": "2020-04-01",
      "amends": ["harbor-act"], "amended_by": [],
      "sections": {
        "1": {"text": "This Act abolishes berthing fees."},
        "2": {"amend": {"act": "harbor-act", "section": "2", "change": "repeal"}}
      }
    }

`amends` and `amended_by` cover all dates, and may be left out if they're empty. Sections are
numbered like 9, 9A and 10, and stand in that order.

| Change | What it does to the section |
|-|-|
| `{"insert": {"text": "…"}}` | adds it |
| `{"replace": {"text": "…"}}` | replaces all of it |
| `{"replace_words": {"find": "ten", "put": "twelve"}}` | replaces whole words, which must be there exactly once |
| `{"renumber": "4A"}` | gives it a number that's free |
| `"repeal"` | removes it |

The same changes alter an amendment. There, `insert` and `replace` take an `{"amend": …}` in place
of the text, and `replace_words` works on the words that the instruction would put into its target.

Changes that take effect on or before the day are applied by date, then by their amendment's id,
and then by its section numbers. A law is withheld if it isn't in force yet, or if it or any act
that it depends on is at fault. An act is at fault if it's missing (404 or 410) or unreadable, has a
change that doesn't fit, or amends itself through any chain, or if its `amends` or `amended_by`
disagrees with the acts that were fetched. NOTES.md has the finer rules, and the open questions.

## What's proved
- Working out an act as of a day applies no change dated after that day, and no law is delivered
  before it's in force.
- Putting changes in order keeps just those that are due, earliest first, and gives the same list
  however they were gathered, given that no two cite the same section of an amendment.
- Replacing words succeeds only where they appear, and changes nothing else in the text.
- A change alters no other section, and is added to its own section's history. One that's refused
  changes nothing.
- Each licensed law gets one verdict, and no other law gets any. The verdict is to withhold it if
  any chain of amendments in force leads to an act that was found to be missing or unreadable, or to
  have a change that didn't fit.
- An act counts as missing only after a 404 or a 410.

## What's only tested
- Gathering the right changes, with their dates, and recording those that don't fit. Texts and
  verdicts are compared with a slow model on a thousand invented repositories.
- That the whole delivery is the same, byte for byte, in any order of arrival, and as if later
  amendments had never been made.
- That independent laws proceed together, and a law waits for its amended amendments.
- Reading acts, matching whole words just once, finding cycles and index faults, and writing the
  verdicts, texts and histories into files.
- That an outage, a crash or a failing disk leaves a whole delivery or none.
- Size: 2,000 laws, amendments to one section or links in a chain, and 20,000 sections in one law.

That a law with no fault has been finished is checked on every run.
