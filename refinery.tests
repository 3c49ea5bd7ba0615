fn classes_of(kinds: [Str], links: [(Object, Str, Object)]) -> Classes {
  var builder = Builder()
  for kind in kinds { _ = builder.add(kind) }
  for (from, name, to) in links { builder.link(from, name, to) }
  refine(builder.build())
}

fn Classes.listed(self) -> List<List<Object>> {
  List.filled_by(@count(), class => @members(class).sorted()).sorted()
}

expect classes_of([], []).count() == 0

test "objects without links are grouped by kind" {
  expect classes_of(["disk", "server", "disk"], []).listed() == [[0, 2], [1]]
}

test "cycles of different lengths are interchangeable" {
  classes = classes_of(["node", "node", "node"], [(0, "next", 0), (1, "next", 2), (2, "next", 1)])
  expect classes.listed() == [[0, 1, 2]]
}

test "sharing one disk is the same as having two alike" {
  classes = classes_of(
    ["server", "server", "disk", "disk"],
    [(0, "boot", 2), (0, "data", 2), (1, "data", 3), (1, "boot", 2)],
  )

  expect classes.listed() == [[0, 1], [2, 3]]
}

test "a missing link matters even when there's only one kind" {
  classes = classes_of(["node", "node", "node"], [(0, "next", 0), (1, "next", 2)])
  expect classes.listed() == [[0], [1], [2]]
}
