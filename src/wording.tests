fn marked(text: Str, find: Words) -> Text { replaced(text, Replacement { find, put: "X" }) }

test "words are replaced wherever they stand whole" {
  expect marked("ten", "ten") == "X"
  expect marked("Pay ten crowns.", "ten crowns") == "Pay X."
  expect marked("often (ten) tenths", "ten") == "often (X) tenths"
  expect marked("10,000 or 10, or 10.5", "10") == "10,000 or X, or 10.5"
  expect marked("the “café” fee", "café") == "the “X” fee"
  expect marked("see s.5", "5") == "see s.X" and marked("Fee....5", "5") == "Fee....X"
  expect replaced("a very old ship", Replacement { find: " very", put: "" }) == "a old ship"
}

test "part of a word or a number isn't a match" {
  (text, find) = each(
    ("", "ten"),
    ("Ten", "ten"),
    ("often", "ten"),
    ("twenty-five", "twenty"),
    ("twenty-five", "five"),
    ("the owner’s ship", "owner"),
    ("100", "10"),
    ("10,000", "10"),
    ("2.5", "5"),
    ("2½", "2"),
    ("café", "caf"),
    ("cafe\u{301}", "cafe"),
  )
  expect marked(text, find) fails :absent
}

test "nor is part of a word or a number that's typeset" {
  expect marked("a fine of 10\u{202f}000 crowns", "10") fails :absent
  expect marked("1/2 sack", "2") fails :absent
  expect marked("a rate of .5", "5") fails :absent
  expect marked("an un\u{ad}lawful act", "lawful") fails :absent
}

test "words that are there twice are ambiguous, even if they overlap" {
  expect marked("ten by ten", "ten") fails :ambiguous
  expect marked("had had had", "had had") fails :ambiguous
}

type Word = ten | often | tent | t

test "it agrees with replacing one item in a list of words" (words: List<Word>, target: Word) {
  text = words.map(word => word.name).join(" ")
  expected = words.map(word => if word == target { "X" } else { word.name }).join(" ")
  match words.count(word => word == target) {
    0 => expect marked(text, target.name) fails :absent
    1 => expect marked(text, target.name) == expected
    else => expect marked(text, target.name) fails :ambiguous
  }
}

// A reader takes each of these for one word or one number.
const single_words: List<Words> = [
  "unlawful",
  "twenty-five",
  "twenty\u{2011}five",
  "owner's",
  "owner’s",
  "Ph.D",
  "col·legi",
  "form_b",
  "cafe\u{301}s",
  "a\u{20dd}",
  "ⅩⅣ",
  "2½",
  "10,000.5",
  "10'000",
  "10·5",
  ".5",
  "1/2",
  "1\u{2044}2",
  "10:30",
  "١٠٬٠٠٠٫٥",
  "10\u{a0}000",
  "10\u{2007}000",
  "10\u{2009}000",
  "10\u{202f}000",
]

// A soft hyphen, a non-joiner, two joiners and a mark of direction.
const invisible_marks: List<Text> = ["\u{ad}", "\u{200c}", "\u{200d}", "\u{2060}", "\u{200e}"]

const surroundings: List<(Text, Text)> = [
  ("", ""),
  ("(", ")"),
  ("“", "”"),
  ("$", "."),
  ("z\u{a0}", "\u{a0}z"),
  ("z—", ": 9"),
  ("9, ", "\nz"),
  ("z/", "/z"),
  ("z\u{200b}", "\u{200b}z"),
  ("z \u{200e}", "\u{200e} z"),
]

test "a word matches whole and never in part, whatever is around it or hidden in it" {
  word = each(single_words)
  for hidden in invisible_marks + ["", invisible_marks.join("")] {
    chars = word.chars.map(char => "{char}").join(hidden).chars.map(char => "{char}")
    for (before, after) in surroundings {
      text = "{before}{chars.join("")}{after}"
      expect marked(text, chars.join("")) == "{before}X{after}"
      for size in 1..chars.size {
        for start in 0..=chars.size - size {
          // An act whose target words are blank is unreadable.
          piece = Words.of(chars[start..start + size].join("")) else continue
          if not "{before}{after}".contains(piece) { expect marked(text, piece) fails :absent }
        }
      }
    }
  }
}

// ## Every mark

// README.md's table. Each row's marks join the neighbors that the row's name gives.
const join_words = "-\u{2010}\u{2011}'’‘´&·_"
const join_letters = "."
const join_digits = ".,:/．，：\u{ff0f}\u{2044}\u{66b}\u{66c}\u{a0}\u{2007}\u{2009}\u{202f}"

// All of Unicode's punctuation, symbols, spaces and controls.
fn all_marks() -> List<Text> {
  var marks = List<Text>()
  for code in u32(0)..0x2_0000 {
    char = Char.of(code) else continue
    label = unicode.category(char).label
    if label[0] is 'P' | 'S' | 'Z' or label == "Cc" { marks.push("{char}") }
  }

  marks
}

fn is_found(text: Str, find: Words) -> Bool {
  _ = marked(text, find) catch _ { return false }
  true
}

test "just the listed marks join their neighbors, and any other ends a word" {
  (left, right, joining) = each(
    ("10", "25", join_words + join_digits),
    ("１０", "٢٥", join_words + join_digits),
    ("Ré", "d", join_words + join_letters),
    ("s", "5", join_words),
    ("5", "s", join_words),
  )
  marks = all_marks()
  expect marks.size > 9000

  // The mark may be outside the target words, or at either end of them.
  wrong = marks.filter(
    mark => [left, right, left + mark, mark + right].any(
      find => is_found("Pay {left}{mark}{right} now", find) == joining.contains(mark)
    )
  )
  expect wrong == []
}

test "no mark joins a word to a space or to an end of the text" {
  word = each("10", "owner")
  wrong = all_marks().filter(mark => {
    // A point before a digit begins a number.
    before = if mark == "." and word == "10" { "" } else { mark }
    not is_found("{before}{word}{mark}", word) or not is_found("9 {before}{word}{mark} 9", word)
  })

  expect wrong == []
}
