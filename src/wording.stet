// Finds and replaces an amendment's target words. A wrong guess would publish a wrong law, so the
// words have to be there exactly once, and whole: "ten" isn't in "often", nor "10" in "10,000".
import unicode
import ./acts { Replacement, Words }

pub type Mismatch = absent | ambiguous

pub fn replaced(text: Str, replacement: Replacement) -> Text {
  spec find = replacement.find

  claim succeeds == stands_once(text, find)
  claim if succeeds { is_replaced(text, replacement, result) }

  // It's refused only if they stand whole nowhere, or in two places.
  claim if fails :absent {
    every at in 0..text.size { not stands_at(text, find, at) }
  }

  claim if fails :ambiguous {
    any second in 0..text.size {
      stands_at(text, find, second) and any first in 0..second { stands_at(text, find, first) }
    }
  }

  start = find_whole(text, replacement.find, 0) else fail Mismatch.absent
  if find_whole(text, replacement.find, start + 1) is not none { fail Mismatch.ambiguous }

  "{text[..start]}{replacement.put}{text[start + replacement.find.size..]}"
}

// Whether the target words stood whole in just one place, and nothing else has changed.
pub spec fn is_replaced(was: Str, replacement: Replacement, now: Str) -> Bool {
  opaque
  any at in 0..was.size {
    stands_only_at(was, replacement.find, at)
      and now.bytes
        == was.bytes[..at] + replacement.put.bytes + was.bytes[at + replacement.find.size..]
  }
}

pub spec fn stands_once(text: Str, words: Str) -> Bool {
  opaque
  any at in 0..text.size { stands_only_at(text, words, at) }
}

spec fn stands_only_at(text: Str, words: Str, at: Int) -> Bool {
  stands_at(text, words, at)
    and every other in 0..text.size { other == at or not stands_at(text, words, other) }
}

// Whether the words are at this place, and neither of their ends is inside a word.
spec fn stands_at(text: Str, words: Str, at: Int) -> Bool {
  appears_at(text.bytes, words.bytes, at)
    and text.bytes.is_boundary(at)
    and text.bytes.is_boundary(at + words.size)
    and not splits_word(text, at)
    and not splits_word(text, at + words.size)
}

// Returns the first place, at or after `from`, where the words stand whole.
fn find_whole(text: Str, words: Words, from: Size) -> Size? {
  claim if result is some(at) { from <= at < text.size and stands_at(text, words, at) }
  claim every at in from..(result else text.size) { not stands_at(text, words, at) }

  var at: Int = from
  while at < text.size {
    invariant from <= at and every passed in from..at { not stands_at(text, words, passed) }

    at += try text.bytes[at..].find_bytes(words)
    if not splits_word(text, at) and not splits_word(text, at + words.size) { return at }
    at += 1
  }

  none
}

fn splits_word(text: Str, at: Size) -> Bool {
  // No word reaches past a space or an end of the text, and none ends between two ASCII letters or
  // digits. Other characters are only tested.
  claim if (text.get(at - 1) else ' ') == ' ' or (text.get(at) else ' ') == ' ' { not result }
  claim if is_plain(text.get(at - 1)) and is_plain(text.get(at)) { result }

  var left = text[..at], right = text[at..]
  last = take_last_visible(edit left)
  next = take_first_visible(edit right)
  before_last = take_last_visible(edit left)
  after_next = take_first_visible(edit right)

  (is_word_char(last) and is_word_char(next))
    or joins(before_last, last, next)
    or joins(last, next, after_next)
    or begins_decimal(before_last, last, next)
}

spec fn is_plain(byte: u8?) -> Bool { byte is some('a'..='z' | 'A'..='Z' | '0'..='9') }

// An end of the text counts as a space.
fn take_first_visible(edit text: Str) -> Char {
  spec byte = (old text).get(0) else ' '
  claim if byte < 128 { result == Char(byte) }

  var char = text.next_char() else ' '
  while is_invisible(char) { char = text.next_char() else ' ' }
  char
}

fn take_last_visible(edit text: Str) -> Char {
  spec byte = (old text).bytes.last() else ' '
  claim if byte < 128 { result == Char(byte) }

  var char = text.next_back() else ' '
  while is_invisible(char) { char = text.next_back() else ' ' }
  char
}

// Whether it can hide inside a word, as a soft hyphen does. A zero-width space parts two words.
fn is_invisible(char: Char) -> Bool { unicode.category(char) is :format and char != '\u{200b}' }

// Whether a mark makes one word of its neighbors, as in twenty-five, owner's and 10,000.
fn joins(left: Char, mark: Char, right: Char) -> Bool {
  are_digits = unicode.is_digit(left) and unicode.is_digit(right)
  match mark {
    '-' | '\u{2010}' | '\u{2011}' | '\'' | '’' | '‘' | '´' | '&' | '·' | '_' =>
      is_word_char(left) and is_word_char(right)
    '.' => are_digits or (unicode.is_letter(left) and unicode.is_letter(right))
    // The last three are the fraction slash, and Arabic's decimal and thousands separators.
    ',' | ':' | '/' | '\u{2044}' | '\u{66b}' | '\u{66c}' => are_digits
    // The full-width comma, point, colon and slash.
    '\u{ff0c}' | '\u{ff0e}' | '\u{ff1a}' | '\u{ff0f}' => are_digits
    // No-break and thin spaces group digits.
    '\u{a0}' | '\u{2007}' | '\u{2009}' | '\u{202f}' => are_digits
    else => false
  }
}

// Whether the mark is the point of a number such as .5, and not that of s.5 or of a row of dots.
fn begins_decimal(left: Char, mark: Char, right: Char) -> Bool {
  mark == '.' and left != '.' and not is_word_char(left) and unicode.is_digit(right)
}

fn is_word_char(char: Char) -> Bool {
  match unicode.category(char) {
    :decimal_number | :letter_number | :other_number => true
    :nonspacing_mark | :spacing_mark | :enclosing_mark => true
    else => unicode.is_letter(char)
  }
}
