fn classes_of(
  kinds: [Str],
  groups: [(Object, Str, List<Object>)],
  links: [(Object, Str, Object)] = [],
) -> Classes {
  var builder = Builder()
  for kind in kinds { _ = builder.add(kind) }
  for (from, name, to) in links { builder.link(from, name, to) }
  for (owner, name, members) in groups {
    for member in members { builder.put(owner, name, member) }
  }

  refine(builder.build())
}

fn Classes.listed(self) -> List<List<Object>> {
  List.filled_by(@count(), class => @members(class).sorted()).sorted()
}

expect classes_of([], []).count() == 0

test "the order of a group's members doesn't matter" {
  classes = classes_of(
    ["pool", "pool", "ssd", "tape", "tape", "ssd"],
    [(0, "disks", [3, 2, 3]), (1, "disks", [4, 5])],
  )

  expect classes.listed() == [[0, 1], [2, 5], [3, 4]]
}

test "one membership is enough to have groups" {
  classes = classes_of(["pool", "pool", "ssd"], [(0, "disks", [2])])
  expect classes.graph.has_groups() and classes.count() == 3
  expect classes.printed(0, 1) == "disks (#2 vs none): ssd vs (missing)"

  without = classes_of(["pool", "pool", "ssd"], [])
  expect not without.graph.has_groups() and without.are_interchangeable(0, 1)
}

test "two disks aren't three" {
  classes = classes_of(
    ["pool", "pool", "pool", "ssd", "ssd", "ssd"],
    [(0, "disks", [3, 4]), (1, "disks", [3, 4, 5]), (2, "disks", [5, 3])],
  )

  expect classes.listed() == [[0, 2], [1], [3, 4, 5]]
}

test "rings of any length are interchangeable, but a pair isn't a ring" {
  var peers: List<(Object, Str, List<Object>)> = [(7, "peers", [8]), (8, "peers", [7])]
  for (first, size) in [(u32(0), u32(3)), (3, 4)] {
    for at in 0..size {
      peers.push((first + at, "peers", [first + (at + 1) % size, first + (at + size - 1) % size]))
    }
  }

  expect classes_of(["node"; 9], peers).listed() == [[0, 1, 2, 3, 4, 5, 6], [7, 8]]
}

fn Classes.printed(self, left: Object, right: Object) -> Text {
  @difference(left, right)?.text() else "alike"
}

test "a path only names members that are left over" {
  classes = classes_of(
    ["pool", "pool", "ssd", "ssd", "tape", "ssd", "tape", "tape"],
    [(0, "disks", [2, 3, 4]), (1, "disks", [5, 6, 7])],
  )

  expect classes.difference(0, 1)
    is some(Difference { path: [:group("disks", 2, 6)], left_kind: "ssd", right_kind: "tape" })

  expect classes.printed(2, 5) == "alike" and classes.printed(0, 2) == "pool vs ssd"
}

test "the side with the smaller group may name no member" {
  classes =
    classes_of(["pool", "pool", "pool", "ssd", "tape"], [(0, "disks", [3]), (1, "disks", [3, 4])])
  expect classes.printed(0, 1) == "disks (none vs #4): (missing) vs tape"
  expect classes.printed(0, 2) == "disks (#3 vs none): ssd vs (missing)"
}

test "a path can follow a link back, and then enter a group" {
  classes = classes_of(
    ["site", "site", "server", "server", "server", "server", "ssd", "tape", "nvme"],
    [(0, "servers", [2, 3]), (1, "servers", [4, 5])],
    [
      (2, "site", 0),
      (3, "site", 0),
      (4, "site", 1),
      (5, "site", 1),
      (2, "disk", 6),
      (3, "disk", 7),
      (4, "disk", 6),
      (5, "disk", 8),
    ],
  )

  expect classes.count() == 9
  expect classes.printed(0, 1) == "servers (#3 vs #5) -> disk: tape vs nvme"
  expect classes.printed(2, 4) == "site -> servers (#3 vs #5) -> disk: tape vs nvme"
  expect classes.difference(2, 4)?.path == [:link("site"), :group("servers", 3, 5), :link("disk")]
}

test "a web server is never set against a database" {
  // The second site lists its database first, or last.
  (web, db) = each((u32(4), u32(5)), (5, 4))
  var kinds = ["site", "site", "web", "db", "db", "db", "ssd", "tape"]
  kinds[web] = "web"
  classes = classes_of(
    kinds,
    [(0, "servers", [2, 3]), (1, "servers", [4, 5])],
    [(2, "disk", 6), (3, "disk", 7), (web, "disk", 7), (db, "disk", 6)],
  )

  expect classes.printed(0, 1) == "servers (#2 vs #{web}) -> disk: ssd vs tape"
  expect classes.difference(1, 0)?.path[0] == :group("servers", 4, if web == 4 { 2 } else { 3 })
}

test "a link isn't a group of one" {
  classes = classes_of(["server", "server", "ssd"], [(1, "disk", [2])], [(0, "disk", 2)])
  expect classes.printed(0, 1) is "disk: ssd vs (missing)" | "disk (none vs #2): (missing) vs ssd"
}

test "the member that one site has been given is named, and not those that both have" {
  classes = classes_of(
    ["site", "site", "dns", "dns", "dns"],
    [(0, "resolvers", [2, 3]), (1, "resolvers", [2, 3, 4])],
  )

  expect classes.printed(0, 1) == "resolvers (none vs #4): (missing) vs dns"
  expect classes.printed(1, 0) == "resolvers (#4 vs none): dns vs (missing)"
}

test "a member that was swapped is set against its replacement" {
  classes =
    classes_of(["pool", "pool", "ssd", "ssd", "tape"], [(0, "disks", [2, 3]), (1, "disks", [2, 4])])
  expect classes.printed(0, 1) == "disks (#3 vs #4): ssd vs tape"
}

test "a side names the lowest of its own members" {
  classes = classes_of(
    ["pool", "pool", "ssd", "ssd", "ssd", "ssd"],
    [(0, "disks", [2, 4]), (1, "disks", [5, 4, 3, 2])],
  )

  expect classes.printed(0, 1) == "disks (none vs #3): (missing) vs ssd"
}

test "every step passes over the members that its groups share" {
  classes = classes_of(
    ["site", "site", "server", "server", "server", "ssd", "ssd", "tape"],
    [
      (0, "servers", [2, 3]),
      (1, "servers", [2, 4]),
      (2, "disks", [5, 6]),
      (3, "disks", [5, 6]),
      (4, "disks", [5, 7]),
    ],
  )

  expect classes.printed(0, 1) == "servers (#3 vs #4) -> disks (#6 vs #7): ssd vs tape"
  expect classes.difference(0, 1)?.path == [:group("servers", 3, 4), :group("disks", 6, 7)]
  expect classes.difference(1, 0)?.path == [:group("servers", 4, 3), :group("disks", 7, 6)]
}

test "a member that's shared with a third object may be named" {
  classes = classes_of(
    ["pool", "pool", "pool", "ssd", "ssd", "ssd"],
    [(0, "disks", [3, 4]), (1, "disks", [5]), (2, "disks", [3])],
  )

  expect classes.printed(0, 1) == "disks (#3 vs none): ssd vs (missing)"
  expect classes.printed(0, 2) == "disks (#4 vs none): ssd vs (missing)"
  expect classes.are_interchangeable(1, 2)
}

test "a member that the other object holds under another name may be named" {
  classes = classes_of(
    ["pool", "pool", "ssd", "ssd", "ssd"],
    [(0, "disks", [2, 3]), (1, "disks", [4]), (0, "spares", [2]), (1, "spares", [2])],
  )

  expect classes.printed(0, 1) == "disks (#2 vs none): ssd vs (missing)"
}

test "a side's lowest member of its own is passed over if it isn't left over" {
  classes = classes_of(
    ["pool", "pool", "tape", "ssd", "ssd", "tape"],
    [(0, "disks", [2, 3, 5]), (1, "disks", [2, 4])],
  )

  expect classes.printed(0, 1) == "disks (#5 vs none): tape vs (missing)"
}

test "the right side's lowest is passed over if it doesn't go with the left's" {
  classes = classes_of(
    ["site", "site", "web", "web", "db", "db", "web", "ssd", "tape"],
    [(0, "servers", [2, 3, 4]), (1, "servers", [2, 5, 6])],
    [(2, "disk", 7), (3, "disk", 7), (4, "disk", 8), (5, "disk", 7), (6, "disk", 8)],
  )

  expect classes.printed(0, 1) == "servers (#3 vs #6) -> disk: ssd vs tape"
  expect classes.printed(1, 0) == "servers (#5 vs #4) -> disk: ssd vs tape"
}

test "a group may hold its owner" {
  classes = classes_of(["node"; 4], [
    (0, "peers", [0]),
    (1, "peers", [2]),
    (2, "peers", [1]),
    (3, "peers", [0, 3]),
  ])

  expect classes.listed() == [[0, 1, 2], [3]]
  expect classes.printed(0, 3) == "peers (none vs #3): (missing) vs node"
  expect classes.printed(1, 3) == "peers (none vs #0): (missing) vs node"
}

test "a link may be missing behind a group" {
  classes = classes_of(
    ["site", "site", "server", "server", "ssd"],
    [(0, "servers", [2]), (1, "servers", [3])],
    [(2, "disk", 4)],
  )

  expect classes.count() == 5
  expect classes.printed(0, 1) == "servers (#2 vs #3) -> disk: ssd vs (missing)"
  expect classes.printed(1, 0) == "servers (#3 vs #2) -> disk: (missing) vs ssd"
}

test "one member in two groups is the same as two alike" {
  classes = classes_of(
    ["pool", "pool", "ssd", "ssd", "ssd"],
    [(0, "disks", [2]), (0, "spares", [2]), (1, "disks", [3]), (1, "spares", [4])],
  )

  expect classes.listed() == [[0, 1], [2, 3, 4]]
}

test "a difference of kinds isn't taken for one behind the first link name" {
  classes = classes_of(
    ["server", "server", "server", "rack", "ssd"],
    [(0, "peers", [1]), (1, "peers", [0]), (2, "peers", [2]), (3, "disks", [4])],
    [(0, "boot", 4), (1, "boot", 4), (2, "boot", 3)],
  )

  expect classes.listed() == [[0, 1], [2], [3], [4]]
  expect classes.printed(3, 4) == "rack vs ssd" and classes.difference(3, 4)?.path.size == 0
  expect classes.printed(0, 2) == "boot: ssd vs rack" and classes.difference(0, 2)?.path.size == 1
}

test "a graph without groups gets a path of link steps" {
  classes = classes_of(
    ["server", "server", "db", "db", "tape"],
    [],
    [(0, "db", 2), (1, "db", 3), (3, "backup", 4)],
  )

  expect classes.difference(0, 1)
    == Difference { path: [:link("db"), :link("backup")], left_kind: none, right_kind: "tape" }
  expect classes.printed(0, 1) == "db -> backup: (missing) vs tape"
}
