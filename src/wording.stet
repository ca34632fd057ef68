// What a player may write for others to read. Earlier builds took any characters, so the saved
// types allow more than this, and `State.rules` holds only new text to it.
import ./village { Name }

pub type NewName = Name where is_name(it), "can't be blank or have a control character"

pub fn is_name(text: Str) -> Bool {
  text.chars.any(c => not c.is_space()) and not text.chars.any(is_control)
}

pub fn is_story(text: Str) -> Bool {
  text.chars.all(c => not is_control(c) or c is '\t' | '\n' | '\r')
}

fn is_control(c: Char) -> Bool { Int(c) is 0x00..=0x1f | 0x7f..=0x9f }
