import ./packing { block_size }

fn builder_of(kinds: [Str]) -> Builder {
  var builder = Builder()
  for kind in kinds { _ = builder.add(kind) }
  builder
}

test "members are listed once each, in rising order, and a link name doesn't enter a group" {
  var builder = builder_of(["pool", "pool", "ssd", "tape", "tape", "ssd"])
  for (pool, disk) in [(u32(0), u32(3)), (1, 4), (0, 2), (1, 5), (0, 3)] {
    builder.put(pool, "disks", disk)
  }

  graph = builder.build()
  expect graph.members(0, "disks") == [2, 3] and graph.members(1, "disks") == [4, 5]
  expect graph.members(0, "spares").is_empty() and graph.members(2, "disks").is_empty()
  expect graph.follow(0, "disks") is none and graph.kind_at(0, ["disks"]) is none
}

test "one object can't use a name for both a link and a group, but two can" {
  var builder = builder_of(["server", "server", "ssd"])
  builder.link(0, "disk", 2)
  builder.put(1, "disk", 2)
  graph = (copy builder).build()
  expect graph.follow(0, "disk") == 2 and graph.members(0, "disk").is_empty()
  expect graph.follow(1, "disk") is none and graph.members(1, "disk") == [2]

  builder.put(0, "disk", 2)
  expect (copy builder).build() fails NameClash { object: 0, name: "disk" }
  builder.link(1, "peer", 0)
  builder.link(1, "peer", 1)
  expect builder.build() fails NameClash { object: 0, name: "disk" }
}

test "the lowest object at fault is reported, in one block, one wave or two" {
  // A link from `last` packs block 0, and `build` packs the other two together.
  last = u32(2 * block_size)
  (clashing, ambiguous) = (each(u32(1), 2, block_size, last), each(u32(1), 2, block_size, last))
  var builder = Builder()
  for _ in 0..=last { _ = builder.add("node") }
  builder.link(ambiguous, "next", 0)
  builder.link(ambiguous, "next", 1)
  for object in [last, clashing] {
    builder.link(object, "peers", 0)
    builder.put(object, "peers", 1)
  }

  if clashing < ambiguous {
    expect builder.build() fails NameClash(clash) and clash.object == clashing
  } else {
    expect builder.build() fails AmbiguousLink(link) and link.from == ambiguous
  }
}

expect Builder().plain.capacity == 4_294_967_295

test "each put counts toward the limit as a link does, and what's refused leaves no trace" {
  var builder = Builder { plain: objects.builder_with_capacity(5) }
  pool = builder.add("pool")
  disk = builder.add("disk")
  builder.link(disk, "owner", pool)
  builder.put(pool, "disks", disk)
  builder.put(pool, "disks", disk)
  expect builder.put(pool, "spares", disk) fails Full.links
  expect builder.link(pool, "boot", disk) fails Full.links
  expect builder.add("tape") fails Full.links
  for object in 2..5 { expect builder.add("disk") == object }
  expect builder.add("disk") fails Full.objects

  graph = builder.build()
  expect graph.members(pool, "disks") == [disk] and graph.group_names.count() == 1
}

type SmallObject = u32 where it < 4
type SmallName = disks | peers | spares | users

data Given { from: SmallObject, name: SmallName, to: SmallObject }

test "a graph has just what it was given, or else its lowest fault is reported" (
  links: List<Given>,
  puts: List<Given>,
) {
  var builder = builder_of(["node", "node", "node", "node"])
  for put in puts { builder.put(put.from, put.name.name, put.to) }
  for link in links { builder.link(link.from, link.name.name, link.to) }

  ambiguous = links.filter(a => links.any(b => (a.from, a.name) == (b.from, b.name) and a != b))
  clashing = links.filter(a => puts.any(b => (a.from, a.name) == (b.from, b.name)))
  lowest = (ambiguous + clashing).map(link => link.from).min()
  graph = builder.build() catch e {
    (faults, object, name) = match e {
      AmbiguousLink(link) => (ambiguous, link.from, link.name)
      NameClash(clash) => (clashing, clash.object, clash.name)
    }

    expect lowest == object and faults.any(link => link.from == object and link.name.name == name)
    return
  }

  expect lowest is none
  for from in 0..u32(4) {
    for name in SmallName.all {
      expect graph.follow(from, name.name)
        == links.first_where(link => link.from == from and link.name == name)?.to
      expect graph.members(from, name.name)
        == [u32(0), 1, 2, 3].filter(to => puts.has(Given { from, name, to }))
    }
  }
}
