// Numbers each distinct text, so that the rest of the package stores and compares four bytes.

pub type Names { seen: Map<Text, ()> }

pub fn Names.new() -> Names { Names { seen: Map() } }

pub fn Names.count(self) -> Size { @seen.size }

// Returns the name's number, giving it the next one if it's new.
pub fn Names.intern(edit self, name: Str) -> u32 { u32(@seen.position_or_insert(name, ())) }

pub fn Names.number(self, name: Str) -> u32? { u32(try @seen.position(name)) }

pub fn Names.text(self, number: u32) -> Str { @seen.key_at(number) }
