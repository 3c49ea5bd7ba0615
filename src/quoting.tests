// The characters that have to be escaped, written out apart from the library's tables.
pub table must_escape(code: Int) -> Bool {
  // Control characters, and those that stand for a file name's stray bytes.
  0..=0x1f or 0x7f..=0x9f or 0x10fe80..=0x10feff => true
  // Unicode's other White_Space, apart from the ordinary space.
  0xa0 or 0x1680 or 0x2000..=0x200a or 0x2028 or 0x2029 or 0x202f or 0x205f or 0x3000 => true
  // Its Default_Ignorable_Code_Point.
  0xad or 0x61c or 0x115f or 0x1160 or 0x17b4 or 0x17b5 or 0x180b..=0x180f => true
  0x200b..=0x200f or 0x202a..=0x202e or 0x2060..=0x206f or 0x3164 => true
  0xfe00..=0xfe0f or 0xfeff or 0xffa0 or 0xfff0..=0xfff8 => true
  0x1bca0..=0x1bca3 or 0x1d173..=0x1d17a or 0xe0000..=0xe0fff => true
  // The separate accents.
  0x300..=0x36f => true
  else          => false
}

test "just the listed characters count as hidden" {
  for code in 0..=u32(0x10ffff) {
    if Char.of(code) is some(char) { expect is_hidden(char) == must_escape(code) }
  }
}

// Inside the quotes, what isn't hidden is left as it is.
expect quote("données\u{a0}de ディスク") == `"données\u{a0}de ディスク"`
