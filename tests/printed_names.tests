// How names that come from files and spreadsheets are printed, by both modules.
import refinery
import refinery/grouped

// The printed difference between two objects of these kinds, which is the same in both modules.
fn printed(left_kind: Str, right_kind: Str) -> Text {
  var plain = refinery.Builder(), with_groups = grouped.Builder()
  for kind in [left_kind, right_kind] { _ = (plain.add(kind), with_groups.add(kind)) }
  with_groups.put(0, "peers", 1)
  line = refinery.refine(plain.build()).difference(0, 1)?.text() else "alike"
  expect grouped.refine(with_groups.build()).difference(0, 1)?.text() == line
  line
}

test "a character that can't be seen is escaped" {
  expect printed("ssd", "\u{feff}ssd") == `ssd vs "\u{feff}ssd"`
  expect printed("ssd", "ssd\u{200b}") == `ssd vs "ssd\u{200b}"`
  expect printed("ssd", "ssd\u{a0}") == `ssd vs "ssd\u{a0}"`
  expect printed("ssd", "s\u{ad}sd") == `ssd vs "s\u{ad}sd"`
}

test "an unusual space and a separate accent are escaped" {
  expect printed("web server", "web\u{a0}server") == `web server vs "web\u{a0}server"`
  expect printed("caf\u{e9}", "cafe\u{301}") == `café vs "cafe\u{301}"`
}

test "other letters and signs are printed as they are" {
  kind = each(`C:\données`, "ディスク", "डिस्क", "\u{455}sd")
  expect printed("ssd", kind) == "ssd vs {kind}"
}

test "kinds with hidden characters are told apart, and read back as they were given" {
  var plain = refinery.Builder(), with_groups = grouped.Builder()
  for kind in ["ssd", "\u{feff}ssd", "ssd\u{200b}", "ssd\u{a0}", "s\u{ad}sd"] {
    _ = (plain.add(kind), with_groups.add(kind))
  }

  (classes, grouped_classes) = (refinery.refine(plain.build()), grouped.refine(with_groups.build()))
  expect classes.count() == 5 and classes.difference(0, 1)?.right_kind == "\u{feff}ssd"
  expect grouped_classes.count() == 5
    and grouped_classes.difference(0, 1)?.right_kind == "\u{feff}ssd"
}

test "the names of links and groups are escaped too" {
  var builder = grouped.Builder()
  for kind in ["server", "server", "server", "ssd"] { _ = builder.add(kind) }
  builder.link(0, "disk\u{200b}", 3)
  builder.put(1, "my\u{3000}disks", 3)
  classes = grouped.refine(builder.build())
  expect classes.difference(0, 2)?.path == [:link("disk\u{200b}")]
  expect classes.difference(1, 2)?.path == [:group("my\u{3000}disks", 3, none)]
  expect classes.difference(0, 2)?.text() == `"disk\u{200b}": ssd vs (missing)`
  expect classes.difference(1, 2)?.text() == `"my\u{3000}disks" (#3 vs none): ssd vs (missing)`
}

test "a group's name and a kind may be empty, or look like a member" {
  (name, kind, line) = each(
    ("", "", `"" (#2 vs none): "" vs (missing)`),
    ("none", "#3", "none (#2 vs none): #3 vs (missing)"),
  )

  var builder = grouped.Builder()
  (pool, _) = (builder.add("pool"), builder.add("pool"))
  builder.put(pool, name, builder.add(kind))
  expect grouped.refine(builder.build()).difference(0, 1)?.text() == line
}

test "an ambiguous link's name is escaped in the message, and kept as it was in the failure" {
  (name, quoted) =
    each(("disk\r", `"disk\u{d}"`), (`19" \ rack`, `"19\" \\ rack"`), ("disk", `"disk"`))
  var plain = refinery.Builder(), with_groups = grouped.Builder()
  for kind in ["server", "ssd", "tape"] { _ = (plain.add(kind), with_groups.add(kind)) }
  for to in 1..u32(3) {
    plain.link(0, name, to)
    with_groups.link(0, name, to)
  }

  expect plain.build() fails refinery.AmbiguousLink(failure)
    and failure.name == name
    and "{failure}" == "object 0 has links named {quoted} to different objects"
  expect with_groups.build() fails grouped.AmbiguousLink(failure)
    and failure.name == name
    and "{failure}" == "object 0 has links named {quoted} to different objects"
}

test "a clashing name is escaped in the message, and kept as it was in the failure" {
  (name, quoted) = each(("\u{feff}disk\n", `"\u{feff}disk\u{a}"`), ("", `""`))
  var builder = grouped.Builder()
  (server, ssd) = (builder.add("server"), builder.add("ssd"))
  builder.link(server, name, ssd)
  builder.put(server, name, ssd)
  expect builder.build() fails grouped.NameClash(failure)
    and failure.name == name
    and "{failure}" == "object 0 has both a link and a group named {quoted}"
}
