// Keeps a source's words from starting a line of the delivery, where they could pass for a section
// or an entry of their own.
import json

pub fn is_break(char: Char) -> Bool { char is '\n'..='\r' | '\u{85}' | '\u{2028}' | '\u{2029}' }

// Indents each line but the first.
pub fn indented(words: Str) -> Text {
  var text = "", rest = words
  while rest.next_char() is some(char) {
    text.push_char(char)
    if is_break(char) and not (char == '\r' and rest.starts_with("\n")) { text.add("    ") }
  }

  text
}

// Quotes the words on one line. JSON leaves these three breaks as they are.
pub fn quote(words: Str) -> Text {
  json.quote(words)
    .replace("\u{85}", `\u0085`)
    .replace("\u{2028}", `\u2028`)
    .replace("\u{2029}", `\u2029`)
}
