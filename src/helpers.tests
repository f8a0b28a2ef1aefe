// Short ways to write the acts that tests need.
import time { Date }
import ./acts { ActId, Change, Content, Instruction, Replacement, SectionNumber, Words }

pub fn date(text: Str) -> Date { Date.read(text) else panic("a test's date is valid") }

pub fn words(find: Words, put: Text) -> Change { :replace_words(Replacement { find, put }) }

pub fn amend(act: ActId, section: SectionNumber, change: Change) -> Content {
  :amend(Instruction { act, section, change })
}
