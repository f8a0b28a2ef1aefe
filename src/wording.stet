// Finds and replaces an amendment's target words. A wrong guess would publish a wrong law, so the
// words have to be there exactly once, and whole: "ten" isn't in "often", nor "10" in "10,000".
import unicode
import ./acts { Replacement, Words }

pub type Mismatch = absent | ambiguous

pub fn replaced(text: Str, replacement: Replacement) -> Text {
  // The target words were there, and nothing else has changed.
  claim if succeeds {
    any at in 0..text.size {
      appears_at(text.bytes, replacement.find.bytes, at)
        and result.bytes
          == text.bytes[..at] + replacement.put.bytes + text.bytes[at + replacement.find.size..]
    }
  }

  start = find_whole(text, replacement.find, 0) else fail Mismatch.absent
  if find_whole(text, replacement.find, start + 1) is not none { fail Mismatch.ambiguous }

  "{text[..start]}{replacement.put}{text[start + replacement.find.size..]}"
}

// Returns the first place, at or after `from`, where the words stand whole.
fn find_whole(text: Str, words: Words, from: Size) -> Size? {
  claim if result is some(at) { at < text.size and appears_at(text.bytes, words.bytes, at) }

  var at: Int = from
  while at < text.size {
    at += try text.bytes[at..].find_bytes(words)
    if not splits_word(text, at) and not splits_word(text, at + words.size) { return at }
    at += 1
  }

  none
}

fn splits_word(text: Str, at: Size) -> Bool {
  // The ends of the text count as spaces.
  var left = text[..at], right = text[at..]
  last = left.next_back() else ' '
  next = right.next_char() else ' '

  (is_word_char(last) and is_word_char(next))
    or joins(left.next_back() else ' ', last, next)
    or joins(last, next, right.next_char() else ' ')
}

// Whether a mark makes one word of its neighbors, as in twenty-five, owner's and 10,000.
fn joins(left: Char, mark: Char, right: Char) -> Bool {
  match mark {
    '-' | '\u{2010}' | '\u{2011}' | '\'' | '’' => is_word_char(left) and is_word_char(right)
    ',' | '.' => unicode.is_digit(left) and unicode.is_digit(right)
    else => false
  }
}

fn is_word_char(char: Char) -> Bool {
  unicode.is_letter(char)
    or unicode.category(char) is :decimal_number | :other_number | :nonspacing_mark | :spacing_mark
}
