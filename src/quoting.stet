// Keeps the characters that a reader couldn't see out of what's printed.
import unicode

// Puts a name in quotes, and escapes its quotes, backslashes and hidden characters.
pub fn quote(name: Str) -> Text {
  claim is_visible(result)

  var escaped = ""
  for char in name.chars {
    invariant is_visible(escaped)

    match char {
      '"' | '\\' => escaped.add("\\{char}")
      _ if is_hidden(char) => escaped.add("\\u\{{Int(char).hex(1)}}")
      else => escaped.push_char(char)
    }
  }

  "\"{escaped}\""
}

// Whether a character could garble a terminal, or make a name look like another without being seen
// itself. The range is that of the separate accents.
pub fn is_hidden(char: Char) -> Bool {
  char.is_unsafe_to_print()
    or (char.is_space() and char != ' ')
    or unicode.is_default_ignorable(char)
    or char is '\u{300}'..='\u{36f}'
}

pub spec fn is_visible(text: Str) -> Bool {
  every char in text.chars { not is_hidden(char) }
}
