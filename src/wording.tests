fn marked(text: Str, find: Words) -> Text { replaced(text, Replacement { find, put: "X" }) }

test "words are replaced wherever they stand whole" {
  expect marked("ten", "ten") == "X"
  expect marked("Pay ten crowns.", "ten crowns") == "Pay X."
  expect marked("often (ten) tenths", "ten") == "often (X) tenths"
  expect marked("10,000 or 10, or 10.5", "10") == "10,000 or X, or 10.5"
  expect marked("the “café” fee", "café") == "the “X” fee"
  expect replaced("a very old ship", Replacement { find: " very", put: "" }) == "a old ship"
}

test "part of a word or a number isn't a match" {
  (text, find) = each(
    ("", "ten"),
    ("Ten", "ten"),
    ("often", "ten"),
    ("twenty-five", "twenty"),
    ("twenty-five", "five"),
    ("the owner’s ship", "owner"),
    ("100", "10"),
    ("10,000", "10"),
    ("2.5", "5"),
    ("2½", "2"),
    ("café", "caf"),
    ("cafe\u{301}", "cafe"),
  )
  expect marked(text, find) fails :absent
}

test "nor is part of a word or a number that's typeset" {
  expect marked("a fine of 10\u{202f}000 crowns", "10") fails :absent
  expect marked("1/2 sack", "2") fails :absent
  expect marked("a rate of .5", "5") fails :absent
  expect marked("an un\u{ad}lawful act", "lawful") fails :absent
}

test "words that are there twice are ambiguous, even if they overlap" {
  expect marked("ten by ten", "ten") fails :ambiguous
  expect marked("had had had", "had had") fails :ambiguous
}

type Word = ten | often | tent | t

test "it agrees with replacing one item in a list of words" (words: List<Word>, target: Word) {
  text = words.map(word => word.name).join(" ")
  expected = words.map(word => if word == target { "X" } else { word.name }).join(" ")
  match words.count(word => word == target) {
    0 => expect marked(text, target.name) fails :absent
    1 => expect marked(text, target.name) == expected
    else => expect marked(text, target.name) fails :ambiguous
  }
}
