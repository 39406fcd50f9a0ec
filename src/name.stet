// The names of packs and channels. Others see them in the station's messages, so they can't hold a
// space or a control character, with which a name could pass for part of a message.

const max_size = 32

pub type Name = Text where 1 <= it.size <= max_size and it.bytes.all(byte => is_allowed(byte))

fn is_allowed(byte: u8) -> Bool { byte is 'a'..='z' | 'A'..='Z' | '0'..='9' | '-' | '_' }

pub fn parse(word: [u8]) -> Name? { Name.of(try word.utf8()) }

expect Name.of("Cam-1_left") is not none
expect Name.of(each("", "cam 1", "cam\r", "é", "a".repeat(33))) is none
