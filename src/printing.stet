// Prints differences and names, so that no two read alike and no hidden character is left in them.
// Each type's `text` has to be beside the type, and calls these.
import unicode
import ./objects { Object }

// The steps have been printed already.
pub fn show_difference(steps: [Text], left_kind: Text?, right_kind: Text?) -> Text {
  proved require steps.all(step => is_visible(step))
  claim is_visible(result)

  var path = ""
  for at, step in steps {
    invariant is_visible(path)

    path.add(step)
    path.add(if at + 1 < steps.size { " -> " } else { ": " })
  }

  "{path}{show_kind(left_kind)} vs {show_kind(right_kind)}"
}

fn show_kind(kind: Text?) -> Text {
  if kind is some(name) { show_name(name) } else { "(missing)" }
}

pub fn show_group_step(name: Str, left: Object?, right: Object?) -> Text {
  claim is_visible(result)

  "{show_name(name)} ({show_member(left)} vs {show_member(right)})"
}

fn show_member(member: Object?) -> Text {
  if member is some(object) { "#{object}" } else { "none" }
}

// A name is put in quotes if it could otherwise be misread.
pub fn show_name(name: Str) -> Text {
  claim is_visible(result)

  needs_escapes = name.chars.any(char => char == '"' or is_hidden(char))
  if not needs_escapes and name.split(' ').all(word => is_plain(word)) { return name }
  quote(name)
}

// Whether a word isn't empty, and can't be taken for the punctuation of a printed Difference.
fn is_plain(word: Str) -> Bool {
  word is not "" | "->" | "vs" | "(missing)" and not word.ends_with(":")
}

// Puts a name in quotes, and escapes its quotes, backslashes and hidden characters.
pub fn quote(name: Str) -> Text {
  claim is_visible(result)

  var escaped = ""
  for char in name.chars {
    invariant is_visible(escaped)

    match char {
      '"' | '\\' => escaped.add("\\{char}")
      _ if is_hidden(char) => escaped.add("\\u\{{Int(char).hex(1)}}")
      else => escaped.push_char(char)
    }
  }

  "\"{escaped}\""
}

// Whether a character could garble a terminal, or make a name look like another without being seen
// itself. The range is that of the separate accents.
pub fn is_hidden(char: Char) -> Bool {
  char.is_unsafe_to_print()
    or (char.is_space() and char != ' ')
    or unicode.is_default_ignorable(char)
    or char is '\u{300}'..='\u{36f}'
}

pub spec fn is_visible(text: Str) -> Bool {
  every char in text.chars { not is_hidden(char) }
}
