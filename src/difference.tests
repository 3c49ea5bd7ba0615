test show_name {
  "disk.0"     => "disk.0"
  "web server" => "web server"
  `C:\données` => `C:\données`
  ""           => `""`
  "disk "      => `"disk "`
  `19" \ rack` => `"19\" \\ rack"`
  "disk\r"     => `"disk\u{d}"`
}

test "a name is escaped for each character that has to be, and for no other" {
  set_time_limit(120s)
  for code in 0..=u32(0x10ffff) {
    char = Char.of(code) else continue
    name = "a{char}z"
    if quoting.must_escape(code) {
      expect show_name(name) == "\"a\\u\{{Int(code).hex(1)}}z\""
    } else if char != '"' {
      expect show_name(name) == name
    }
  }
}

// What a printed Difference is made of, and what could hide or escape a part of one.
const pieces: List<Text> = ["a", " ", "vs", "->", ":", "(missing)", "\"", "\\", "\n"]

// Each name of up to three pieces, and each piece as a word or at the end of one.
pub fn awkward_names() -> List<Text> {
  var names = Set<Text>()
  optional = pieces + [""]
  for first in optional {
    names.extend(["a {first} a", "a{first} a", "a {first}", "{first} a"])
    for second in optional {
      for third in optional { names.add("{first}{second}{third}") }
    }
  }

  names.keys()
}

// Puts the name in each place that a Difference has for one.
fn differences_with(name: Text) -> List<Difference> {
  paths: List<List<Text>> = [[], ["a"], ["a", "a"], [name], [name, "a"], ["a", name]]
  kinds: List<Text?> = [none, "a", name]
  var all = List<Difference>()
  for path in paths {
    for left_kind in kinds {
      for right_kind in kinds { all.push(Difference { path, left_kind, right_kind }) }
    }
  }

  all.filter(each => each.left_kind != each.right_kind)
}

test "no two differences are printed alike, whatever their names are" {
  var printed = Map<Text, Difference>()
  for difference in awkward_names().flat_map(differences_with) {
    // A space at either end of a line can't be seen.
    line = difference.text()
    expect printed.get_or_insert(line.trim(), difference) == difference
  }
}

test "a difference is printed on one line, with no control characters" (difference: Difference) {
  expect not difference.text().chars.any(char => char.is_unsafe_to_print())
}
