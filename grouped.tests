fn classes_of(
  kinds: [Str],
  groups: [(Object, Str, List<Object>)],
  links: [(Object, Str, Object)] = [],
) -> Classes {
  var builder = Builder()
  for kind in kinds { _ = builder.add(kind) }
  for (from, name, to) in links { builder.link(from, name, to) }
  for (owner, name, members) in groups {
    for member in members { builder.put(owner, name, member) }
  }

  refine(builder.build())
}

fn Classes.listed(self) -> List<List<Object>> {
  List.filled_by(@count(), class => @members(class).sorted()).sorted()
}

expect classes_of([], []).count() == 0

test "the order of a group's members doesn't matter" {
  classes = classes_of(
    ["pool", "pool", "ssd", "tape", "tape", "ssd"],
    [(0, "disks", [3, 2, 3]), (1, "disks", [4, 5])],
  )

  expect classes.listed() == [[0, 1], [2, 5], [3, 4]]
}

test "two disks aren't three" {
  classes = classes_of(
    ["pool", "pool", "pool", "ssd", "ssd", "ssd"],
    [(0, "disks", [3, 4]), (1, "disks", [3, 4, 5]), (2, "disks", [5, 3])],
  )

  expect classes.listed() == [[0, 2], [1], [3, 4, 5]]
}

test "rings of any length are interchangeable, but a pair isn't a ring" {
  var peers: List<(Object, Str, List<Object>)> = [(7, "peers", [8]), (8, "peers", [7])]
  for (first, size) in [(u32(0), u32(3)), (3, 4)] {
    for at in 0..size {
      peers.push((first + at, "peers", [first + (at + 1) % size, first + (at + size - 1) % size]))
    }
  }

  expect classes_of(["node"; 9], peers).listed() == [[0, 1, 2, 3, 4, 5, 6], [7, 8]]
}
