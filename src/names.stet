// Numbers each distinct text, so that the rest of the package stores and compares four bytes.

// A text's size and the bytes at its two ends, which are all of it if it's short.
data Outline { head: u64, tail: u64, size: Int }

const longest_exact_outline = 16

data Entry { outline: Outline, number: u32 }

const vacant = Entry { outline: Outline { head: 0, tail: 0, size: -1 }, number: 0 }

// The cache is kept sparse, so that nearly every name is in the first entry that's tried.
const entries_per_name = 8
const smallest_cache = 16
const largest_cache = 1 << 15
const max_probes = 3

// A caller gives a few names millions of times, so there's a quicker table in front of the Map. A
// name that finds no room there is just looked up in the Map each time.
pub type Names { seen: Map<Text, ()>, cache: List<Entry> }
  claim every entry in @cache {
    entry == vacant
      or (entry.number < @seen.size and entry.outline.is_of(@seen.keys()[entry.number]))
  }

pub fn Names.new() -> Names {
  Names { seen: Map(), cache: List.filled(smallest_cache, vacant) }
}

pub fn Names.count(self) -> Size { @seen.size }

// Returns the name's number, giving it the next one if it's new.
pub inline fn Names.intern(edit self, name: Str) -> u32 {
  claim @has_interned(old self, name, result)

  outline = Outline(name)
  entry = @cache[outline.hash() & (@cache.size - 1)]
  if @is_entry_of(entry, outline, name) { entry.number } else { @intern_slowly(name) }
}

pub fn Names.number(self, name: Str) -> u32? { u32(try @seen.position(name)) }

pub fn Names.text(self, number: u32) -> Str { @seen.key_at(number) }

fn Names.intern_slowly(edit self, name: Str) -> u32 {
  claim @has_interned(old self, name, result)

  if @cache.size < min(@count() * entries_per_name, largest_cache) {
    @cache = List.filled(2 * @cache.size, vacant)
  }

  outline = Outline(name)
  for probe in 0..max_probes {
    invariant identical(@seen, old @seen)

    at = (outline.hash() + probe) & (@cache.size - 1)
    if @cache[at] == vacant { @cache[at] = Entry { outline, number: @intern_in_map(name) } }
    if @is_entry_of(@cache[at], outline, name) { return @cache[at].number }
  }

  @intern_in_map(name)
}

fn Names.intern_in_map(edit self, name: Str) -> u32 { u32(@seen.position_or_insert(name, ())) }

inline fn Names.is_entry_of(self, entry: Entry, outline: Outline, name: Str) -> Bool {
  proved require outline.is_of(name) and @cache.has(entry)
  claim result == (entry.outline == outline and @texts().get(entry.number) == name)

  proof if entry.outline == outline { short_outline_is_exact(outline, name, @text(entry.number)) }
  entry.outline == outline and (name.size <= longest_exact_outline or @text(entry.number) == name)
}

inline fn Outline.new(bytes: [u8]) -> Outline {
  claim result.is_of(bytes)

  size = bytes.size
  if size >= 8 {
    Outline { head: bytes.load_le64(0), tail: bytes.load_le64(size - 8), size }
  } else if size >= 4 {
    Outline { head: bytes.load_le32(0), tail: bytes.load_le32(size - 4), size }
  } else {
    Outline { head: bytes.load_le64_padded(), tail: 0, size }
  }
}

// The top 15 bits of the product, which are enough for the largest cache.
inline fn Outline.hash(self) -> Int {
  Int(((@head +% @tail.rotate_left(29)) *% 0x9e37_79b9_7f4a_7c15) >> 49)
}

// Each name, in the order of their numbers.
pub spec fn Names.texts(self) -> [Text] {
  claim result.size == @count() and result.size <= u32.max_value()
  claim every number, text in result { @number(text) == number and @text(u32(number)) == text }

  @seen.keys()
}

// Whether the name has this number, and no other name has been added or changed.
pub spec fn Names.has_interned(self, before: Names, name: Str, number: u32) -> Bool {
  @texts().get(number) == name
    and number == (before.number(name) else before.count())
    and @count() == max(before.count(), number + 1)
    and before.texts().is_prefix_of(@texts())
}

spec fn Outline.is_of(self, bytes: [u8]) -> Bool {
  width = if bytes.size >= 8 { 8 } else { min(bytes.size, 4) }
  @size == bytes.size
    and @head == little_endian(bytes[..width])
    and @tail == if bytes.size < 4 { 0 } else { little_endian(bytes[bytes.size - width..]) }
}

proof fn short_outline_is_exact(outline: Outline, a: [u8], b: [u8]) {
  require outline.is_of(a), outline.is_of(b)
  claim if a.size <= longest_exact_outline { a == b }

  width = if a.size >= 8 { 8 } else { min(a.size, 4) }
  number_gives_bytes(a[..width], b[..width])
  number_gives_bytes(a[a.size - width..], b[a.size - width..])
}

proof fn number_gives_bytes(a: [u8], b: [u8]) {
  require a.size == b.size
  decreases a.size
  claim if little_endian(a) == little_endian(b) { a == b }

  if a.size > 0 { number_gives_bytes(a[1..], b[1..]) }
}
