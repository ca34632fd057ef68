// What a player may write for others to read. Earlier builds took any characters, so the saved
// types allow more than this, and `State.rules` holds only new text to it.
import error
import json

// The saved name of a prototype, a village or an old stove.
pub type Name = Text where 1 <= it.char_count() <= 80
pub type Story = Text where it.char_count() <= 500

pub type NewName = Name where is_name(it), "can't be blank or have a control character"

// Why this isn't a `NewName`, in that type's words. A `where` can't take its words from a constant.
pub fn refusal_of(bad_name: Name) -> error.Sentence {
  refusal = json.find_read_error<NewName>(json.quote(bad_name)) else panic("it's a good name")
  refusal.reason_as_sentence()
}

pub fn is_name(text: Str) -> Bool {
  text.chars.any(c => not c.is_space()) and not text.chars.any(is_control)
}

pub fn is_story(text: Str) -> Bool {
  text.chars.all(c => not is_control(c) or c is '\t' | '\n' | '\r')
}

fn is_control(c: Char) -> Bool { Int(c) is 0x00..=0x1f | 0x7f..=0x9f }
