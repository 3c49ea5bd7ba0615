fn classes_of(kinds: [Str], links: [(Object, Str, Object)]) -> Classes {
  var builder = Builder()
  for kind in kinds { _ = builder.add(kind) }
  for (from, name, to) in links { builder.link(from, name, to) }
  refine(builder.build())
}

fn Classes.listed(self) -> List<List<Object>> {
  List.filled_by(@count(), class => @members(class).sorted()).sorted()
}

expect classes_of([], []).count() == 0

test "objects without links are parted by kind" {
  expect classes_of(["disk", "server", "disk"], []).listed() == [[0, 2], [1]]
}

test "cycles of different lengths are interchangeable" {
  classes = classes_of(["node", "node", "node"], [(0, "next", 0), (1, "next", 2), (2, "next", 1)])
  expect classes.listed() == [[0, 1, 2]]
}

test "sharing one disk is the same as having two alike" {
  classes = classes_of(
    ["server", "server", "disk", "disk"],
    [(0, "boot", 2), (0, "data", 2), (1, "data", 3), (1, "boot", 2)],
  )

  expect classes.listed() == [[0, 1], [2, 3]]
}

test "a missing link matters even when there's only one kind" {
  classes = classes_of(["node", "node", "node"], [(0, "next", 0), (1, "next", 2)])
  expect classes.listed() == [[0], [1], [2]]
}

test "a difference says where it is, and what each side has there" {
  classes = classes_of(
    ["server", "server", "server", "database", "database", "database", "ssd", "tape"],
    [(0, "db", 3), (1, "db", 4), (2, "db", 5), (3, "backup", 6), (4, "backup", 7)],
  )

  expect classes.difference(0, 0) is none
  expect classes.difference(0, 2)
    == Difference { path: ["db", "backup"], left_kind: "ssd", right_kind: none }
  expect classes.difference(0, 1)?.text() == "db -> backup: ssd vs tape"
  expect classes.difference(2, 1)?.text() == "db -> backup: (missing) vs tape"
  expect classes.difference(0, 3)?.text() == "server vs database"
}
