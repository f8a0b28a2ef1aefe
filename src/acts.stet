// The documents that the repository holds. A law and an amendment have the same shape, an act with
// numbered sections, so the changes that amend a law can also amend an amendment.
import json { Json }
import time { Date }
import ./days { Day }
import ./lines

// An id becomes a file's name, so it has to be short, and distinct on a disk that ignores case.
pub type ActId = Text where is_act_id(it), "must be 1 to 200 lower-case letters, digits or hyphens"
pub type SectionNumber = Text where is_section_number(it), "must be a number such as 12 or 12A"
pub type Name = Text where is_name(it), "must be one line of text"
pub type Words = Text where not it.is_blank(), "can't be blank"

// `amends` and `amended_by` are the repository's index, and cover all dates.
pub data Act is Json {
  id: ActId,
  title: Name,
  effective: Date,
  amends: Set<ActId> = Set(),
  amended_by: Set<ActId> = Set(),
  sections: Map<SectionNumber, Provision>,
}

// A section as it's enacted or inserted, with any day that it was given, as written.
pub data Provision { content: Content, effective: Day? = none }

// What a section says.
pub type Content = text(Text) | amend(Instruction)

pub data Instruction { act: ActId, section: SectionNumber, change: Change }

pub type Change =
  | insert(Provision)
  | replace(Content)
  | replace_words(Replacement)
  | renumber(SectionNumber)
  | repeal
  | commence(Day)

pub data Replacement { find: Words, put: Text }

// A server's answer for an id.
pub type Source = found(Frozen<Act>) | missing | unreadable(Text)

// In JSON, a section's `effective` stands beside its `text` or `amend`.
pub data WrittenProvision { text: Text? = none, amend: Instruction? = none, effective: Day? = none }

pub WrittenProvision is Json { null_is_none = false }

pub Provision is StandIn {
  rejection = "must be text or amend"

  fn stand_in(self) -> WrittenProvision {
    match @content {
      :text(text) => WrittenProvision { text, effective: @effective }
      :amend(amend) => WrittenProvision { amend, effective: @effective }
    }
  }

  fn from_stand_in(take written: WrittenProvision) -> Provision? {
    WrittenProvision { text, amend, effective } = take written
    match take (text, amend) {
      (some(words), none) => Provision { content: :text(words), effective }
      (none, some(instruction)) => Provision { content: :amend(instruction), effective }
      else => none
    }
  }
}

const digits = ascii_set("0123456789")

fn is_act_id(text: Str) -> Bool {
  1 <= text.size <= 200 and text.bytes.all(byte => byte is 'a'..='z' | '0'..='9' | '-')
}

fn is_name(text: Str) -> Bool {
  not text.is_blank() and not text.has_controls() and not text.chars.any(lines.is_break)
}

fn is_section_number(text: Str) -> Bool {
  suffix = text.bytes[text.bytes.skip(0, digits)..]
  text.get(0) is some('1'..='9') and suffix.all(byte => byte is 'A'..='Z')
}

// A sort key that puts 9 before 9A, and 9A before 10.
pub fn section_order(number: Str) -> (Int, Str) { (number.bytes.skip(0, digits), number) }

// A sort key that puts act-9 before act-10, as if each run of digits were padded with zeros to one
// length. Ids that then tie go as written.
pub fn id_order(id: ActId) -> (List<u8>, Str) {
  claim never panics
  claim terminates
  claim result.1 == id

  var key = List<u8>(), at = 0
  while at < id.size {
    end = id.bytes.skip(at, digits)
    if end == at {
      key.push(id[at])
      at += 1
    } else {
      // The '0' places a number among hyphens and letters, and its size places it among numbers.
      number = id.bytes[at..end].trim_start_chars("0")
      key.extend(['0', u8(number.size)])
      key.extend(number)
      at = end
    }
  }

  (key, id)
}

pub fn Act.is_in_force(self, day: Date) -> Bool { @effective <= day }

// The amendments without which this act can't be read as of a day. An act that isn't in force yet
// does nothing, whatever has been done to it.
pub fn Act.prerequisites(self, day: Date) -> List<ActId> {
  if @is_in_force(day) { @amended_by.keys() } else { [] }
}

// An unknown field makes an act unreadable, since it may be a misspelled `amended_by`, or a
// condition that this program would otherwise ignore.
pub fn parse(id: Str, body: [u8]) -> Source {
  claim result is not :missing, result is not :found(act) or act.id == id

  act = json.decode_strict<Act>(body) catch e { return :unreadable("{e}") }
  if act.id != id { return :unreadable("it calls itself {act.id}") }

  :found(Frozen.of(act))
}
