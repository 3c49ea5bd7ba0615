// How names that come from files and spreadsheets are printed, by both modules.
import refinery
import refinery/grouped { AmbiguousLink, Difference, NameClash, Step }

// The characters that have to be escaped, written out apart from the library's tables.
table must_escape(code: Int) -> Bool {
  // Control characters, and those that stand for a file name's stray bytes.
  0..=0x1f or 0x7f..=0x9f or 0x10fe80..=0x10feff => true
  // Unicode's other White_Space, apart from the ordinary space.
  0xa0 or 0x1680 or 0x2000..=0x200a or 0x2028 or 0x2029 or 0x202f or 0x205f or 0x3000 => true
  // Its Default_Ignorable_Code_Point.
  0xad or 0x61c or 0x115f or 0x1160 or 0x17b4 or 0x17b5 or 0x180b..=0x180f => true
  0x200b..=0x200f or 0x202a..=0x202e or 0x2060..=0x206f or 0x3164 => true
  0xfe00..=0xfe0f or 0xfeff or 0xffa0 or 0xfff0..=0xfff8 => true
  0x1bca0..=0x1bca3 or 0x1d173..=0x1d17a or 0xe0000..=0xe0fff => true
  // The separate accents.
  0x300..=0x36f => true
  else          => false
}

test "just the listed characters count as hidden" {
  for code in 0..=u32(0x10ffff) {
    if Char.of(code) is some(char) { expect is_hidden(char) == must_escape(code) }
  }
}

// Inside the quotes, what isn't hidden is left as it is.
expect quote("données\u{a0}de ディスク") == `"données\u{a0}de ディスク"`

test show_name {
  "disk.0"     => "disk.0"
  "web server" => "web server"
  `C:\données` => `C:\données`
  ""           => `""`
  "disk "      => `"disk "`
  `19" \ rack` => `"19\" \\ rack"`
  "disk\r"     => `"disk\u{d}"`
}

test "a name is escaped for each character that has to be, and for no other" {
  set_time_limit(120s)
  for code in 0..=u32(0x10ffff) {
    char = Char.of(code) else continue
    name = "a{char}z"
    if must_escape(code) {
      expect show_name(name) == "\"a\\u\{{Int(code).hex(1)}}z\""
    } else if char != '"' {
      expect show_name(name) == name
    }
  }
}

expect Step.group("servers", 3, 5).text() == "servers (#3 vs #5)"
expect Step.group("disks", none, 4).text() == "disks (none vs #4)"
expect Step.group("lan -> wan", 3, none).text() == `"lan -> wan" (#3 vs none)`
expect Step.link("servers (#3 vs #5)").text() == `"servers (#3 vs #5)"`

// What a printed Difference is made of, and what could hide or escape a part of one.
const pieces: List<Text> = ["a", " ", "vs", "->", ":", "(missing)", "\"", "\\", "\n"]

// Each name of up to three pieces, and each piece as a word or at the end of one.
fn awkward_names() -> List<Text> {
  var names = Set<Text>()
  optional = pieces + [""]
  for first in optional {
    names.extend(["a {first} a", "a{first} a", "a {first}", "{first} a"])
    for second in optional {
      for third in optional { names.add("{first}{second}{third}") }
    }
  }

  // These look like the parts of a step into a group.
  names.extend(["a (#1 vs #2)", "a (#1", "a (none", "#2)", "#2):", "#2) -> a", "(#1 vs #2)"])
  names.keys()
}

// Puts the name in each place that a Difference has for one.
fn differences_with(name: Text) -> List<Difference> {
  steps: List<Step> = [:link("a"), :link(name), :group(name, 1, 2), :group(name, none, 2)]
  var paths: List<List<Step>> = [[]]
  for step in steps {
    paths.push([step])
    paths.push([step, :link("a")])
    paths.push([:link("a"), step])
    paths.push([:group("a", 1, 2), step])
  }

  kinds: List<Text?> = [none, "a", name]
  var all = List<Difference>()
  for path in paths {
    for left_kind in kinds {
      for right_kind in kinds { all.push(Difference { path, left_kind, right_kind }) }
    }
  }

  all.filter(each => each.left_kind != each.right_kind)
}

// The same difference as refinery.stet gives it, or none if it enters a group.
fn as_links(difference: Difference) -> refinery.Difference? {
  var path = List<Text>()
  for step in difference.path {
    :link(name) = step else return none
    path.push(name)
  }

  refinery.Difference { path, left_kind: difference.left_kind, right_kind: difference.right_kind }
}

test "no two differences are printed alike by either module, whatever their names are" {
  set_time_limit(120s)
  var seen = Map<Text, Difference>()
  for difference in awkward_names().flat_map(differences_with) {
    // A space at either end of a line can't be seen.
    line = difference.text()
    expect seen.get_or_insert(line.trim(), difference) == difference
    if as_links(difference) is some(plain) { expect plain.text() == line }
  }
}

// The printed difference between two objects of these kinds, which is the same in both modules.
fn printed(left_kind: Str, right_kind: Str) -> Text {
  var plain = refinery.Builder(), with_groups = grouped.Builder()
  for kind in [left_kind, right_kind] { _ = (plain.add(kind), with_groups.add(kind)) }
  with_groups.put(0, "peers", 1)
  line = refinery.refine(plain.build()).difference(0, 1)?.text() else "alike"
  expect grouped.refine(with_groups.build()).difference(0, 1)?.text() == line
  line
}

test "a character that can't be seen is escaped" {
  expect printed("ssd", "\u{feff}ssd") == `ssd vs "\u{feff}ssd"`
  expect printed("ssd", "ssd\u{200b}") == `ssd vs "ssd\u{200b}"`
  expect printed("ssd", "ssd\u{a0}") == `ssd vs "ssd\u{a0}"`
  expect printed("ssd", "s\u{ad}sd") == `ssd vs "s\u{ad}sd"`
}

test "an unusual space and a separate accent are escaped" {
  expect printed("web server", "web\u{a0}server") == `web server vs "web\u{a0}server"`
  expect printed("caf\u{e9}", "cafe\u{301}") == `café vs "cafe\u{301}"`
}

test "other letters and signs are printed as they are" {
  kind = each(`C:\données`, "ディスク", "डिस्क", "\u{455}sd")
  expect printed("ssd", kind) == "ssd vs {kind}"
}

test "kinds with hidden characters are told apart, and read back as they were given" {
  var plain = refinery.Builder(), with_groups = grouped.Builder()
  for kind in ["ssd", "\u{feff}ssd", "ssd\u{200b}", "ssd\u{a0}", "s\u{ad}sd"] {
    _ = (plain.add(kind), with_groups.add(kind))
  }

  (classes, grouped_classes) = (refinery.refine(plain.build()), grouped.refine(with_groups.build()))
  expect classes.count() == 5 and classes.difference(0, 1)?.right_kind == "\u{feff}ssd"
  expect grouped_classes.count() == 5
    and grouped_classes.difference(0, 1)?.right_kind == "\u{feff}ssd"
}

test "the names of links and groups are escaped too" {
  var builder = grouped.Builder()
  for kind in ["server", "server", "server", "ssd"] { _ = builder.add(kind) }
  builder.link(0, "disk\u{200b}", 3)
  builder.put(1, "my\u{3000}disks", 3)
  classes = grouped.refine(builder.build())
  expect classes.difference(0, 2)?.path == [:link("disk\u{200b}")]
  expect classes.difference(1, 2)?.path == [:group("my\u{3000}disks", 3, none)]
  expect classes.difference(0, 2)?.text() == `"disk\u{200b}": ssd vs (missing)`
  expect classes.difference(1, 2)?.text() == `"my\u{3000}disks" (#3 vs none): ssd vs (missing)`
}

test "a group's name and a kind may be empty, or look like a member" {
  (name, kind, line) = each(
    ("", "", `"" (#2 vs none): "" vs (missing)`),
    ("none", "#3", "none (#2 vs none): #3 vs (missing)"),
  )

  var builder = grouped.Builder()
  (pool, _) = (builder.add("pool"), builder.add("pool"))
  builder.put(pool, name, builder.add(kind))
  expect grouped.refine(builder.build()).difference(0, 1)?.text() == line
}

test "a kind named (missing) isn't printed like a missing link" {
  var builder = refinery.Builder()
  for kind in ["server", "server", "(missing)"] { _ = builder.add(kind) }
  builder.link(0, "backup", 2)
  expect refinery.refine(builder.build()).difference(0, 1)?.text()
    == `backup: "(missing)" vs (missing)`
}

test "a link with an arrow in its name isn't printed like two links" {
  var builder = refinery.Builder()
  for kind in ["firewall", "firewall", "allow", "deny"] { _ = builder.add(kind) }
  builder.link(0, "lan -> wan", 2)
  builder.link(1, "lan -> wan", 3)
  expect refinery.refine(builder.build()).difference(0, 1)?.text() == `"lan -> wan": allow vs deny`
}

expect AmbiguousLink { from: 7, name: "boot" }.text()
  == `object 7 has links named "boot" to different objects`

expect NameClash { object: 7, name: "disk" }.text()
  == `object 7 has both a link and a group named "disk"`

test "both failures quote any name just as a difference does" (name: Text) {
  // A space at its end makes a difference quote it.
  quoted = "{show_name("{name} ").trim_suffix(" \"")}\""
  expect AmbiguousLink { from: 7, name }.text()
    == "object 7 has links named {quoted} to different objects"
  expect NameClash { object: 7, name }.text()
    == "object 7 has both a link and a group named {quoted}"
}

test "an ambiguous link's name is escaped in the message, and kept as it was in the failure" {
  (name, quoted) =
    each(("disk\r", `"disk\u{d}"`), (`19" \ rack`, `"19\" \\ rack"`), ("disk", `"disk"`))
  var plain = refinery.Builder(), with_groups = grouped.Builder()
  for kind in ["server", "ssd", "tape"] { _ = (plain.add(kind), with_groups.add(kind)) }
  for to in 1..u32(3) {
    plain.link(0, name, to)
    with_groups.link(0, name, to)
  }

  expect plain.build() fails refinery.AmbiguousLink(failure)
    and failure.name == name
    and "{failure}" == "object 0 has links named {quoted} to different objects"
  expect with_groups.build() fails grouped.AmbiguousLink(failure)
    and failure.name == name
    and "{failure}" == "object 0 has links named {quoted} to different objects"
}

test "a clashing name is escaped in the message, and kept as it was in the failure" {
  (name, quoted) = each(("\u{feff}disk\n", `"\u{feff}disk\u{a}"`), ("", `""`))
  var builder = grouped.Builder()
  (server, ssd) = (builder.add("server"), builder.add("ssd"))
  builder.link(server, name, ssd)
  builder.put(server, name, ssd)
  expect builder.build() fails grouped.NameClash(failure)
    and failure.name == name
    and "{failure}" == "object 0 has both a link and a group named {quoted}"
}
