import random

test "a path can go round a cycle, or be missing" {
  var builder = Builder()
  server = builder.add("server")
  disk = builder.add("disk")
  builder.link(disk, "owner", server)
  builder.link(server, "boot", disk)
  graph = builder.build()
  expect graph.kind_at(server, []) == "server"
  expect graph.kind_at(server, ["boot", "owner", "boot"]) == "disk"
  expect graph.kind_at(server, ["owner", "boot"]) is none
  expect graph.kind_at(server, ["unheard of"]) is none
}

test "names are compared byte for byte, and may be empty" {
  var builder = Builder()
  blank = builder.add("")
  builder.link(blank, "", builder.add("Disk"))
  builder.link(blank, " ", builder.add("disk"))
  graph = builder.build()
  expect graph.kind(blank) == ""
  expect graph.kind_at(blank, [""]) == "Disk" and graph.kind_at(blank, [" "]) == "disk"
}

test "a link can be repeated, but a name can't lead two ways" {
  var builder = Builder()
  server = builder.add("server")
  disk = builder.add("disk")
  builder.link(server, "boot", disk)
  builder.link(server, "spare", disk)
  builder.link(server, "boot", disk)
  expect (copy builder).build().follow(server, "boot") == disk

  builder.link(server, "boot", server)
  expect builder.build() fails AmbiguousLink { from: 0, name: "boot" }
}

expect "{Full.links}" == "a graph can't have more than 4294967295 links and kinds together"
expect "{Full.objects}" == "a graph can't have more than 4294967295 objects"
expect Builder().capacity == 4_294_967_295

test "one object too many is refused, and leaves no trace" {
  var builder = Builder { capacity: 3 }
  for object in 0..3 { expect builder.add("server") == object }
  expect builder.add(each("server", "disk")) fails Full.objects

  builder.link(0, "peer", 2)
  graph = builder.build()
  expect graph.object_count() == 3 and graph.kind_count() == 1 and graph.follow(0, "peer") == 2
}

test "links and kinds share one limit, and what's refused leaves no trace" {
  var builder = Builder { capacity: 4 }
  server = builder.add("server")
  disk = builder.add("disk")
  builder.link(server, "boot", disk)
  builder.link(disk, "owner", server)
  expect builder.link(server, "spare", disk) fails Full.links
  expect builder.add("tape") fails Full.links
  expect builder.add("disk") == 2

  graph = builder.build()
  expect graph.layouts.count() == 4
  expect graph.object_count() == 3 and graph.kind_count() == 2 and graph.link_name_count() == 2
  expect graph.follow(server, "boot") == disk and graph.follow(server, "spare") is none
}

type SmallObject = u32 where it < 4
type SmallName = boot | peer | spare

data GivenLink { from: SmallObject, name: SmallName, to: SmallObject }

test "a graph has just the links that it was given" (links: List<GivenLink>) {
  var builder = Builder()
  for object in 0..4 { expect builder.add("server") == object }
  for link in links { builder.link(link.from, link.name.name, link.to) }

  if links.any(a => links.any(b => a.from == b.from and a.name == b.name and a.to != b.to)) {
    expect builder.build() fails AmbiguousLink { .. }
    return
  }

  graph = builder.build()
  for from in 0..4 {
    for name in SmallName.all {
      given = links.first_where(link => link.from == from and link.name == name)
      expect graph.follow(u32(from), name.name) == given?.to
    }
  }
}

const site_size = 50

// Copies of one site, in enough blocks for several waves, with a few kinds and targets changed.
fn copied_sites(edit rng: random.Rng) -> (List<Text>, List<(Object, Text, Object)>) {
  size = 5 * block_size + rng.below(block_size)
  var kinds = List<Text>(), links = List<(Object, Text, Object)>()
  for from in 0..size {
    role = from % site_size
    kinds.push(if rng.below(500) == 0 { "odd" } else { "kind {role % 3}" })
    for name in reverse 0..role % 4 {
      usual = if name == 1 { role } else { (from - role + (role * 7 + name) % site_size) % size }
      to = if rng.below(500) == 0 { rng.below(size) } else { usual }
      links.push((u32(from), "link {name}", u32(to)))
    }
  }

  (kinds, links)
}

type Order = by_object | by_name | backward | shuffled | twice

test "a large graph has just the links that it was given, whatever their order" {
  var rng = random.new(1)
  (kinds, links) = copied_sites(edit rng)
  var given = copy links
  match each(Order.all) {
    :by_object => {}
    :by_name => given.sort_by(link => link.1[..])
    :backward => given.reverse()
    :shuffled => rng.shuffle(edit given)
    :twice => given.extend(links)
  }

  var builder = Builder()
  for kind in kinds { _ = builder.add(kind) }
  for (from, name, to) in given { builder.link(from, name, to) }
  graph = builder.build()

  var found = List<(Object, Text, Object)>()
  for from in 0..u32(kinds.size) {
    expect graph.kind(from) == kinds[from]
    for name in ["link 2", "link 1", "link 0"] {
      if graph.follow(from, name) is some(to) { found.push((from, name, to)) }
    }
  }

  expect found == links
}

test "the lowest ambiguous object is reported, even if its first link was packed long before" {
  var builder = Builder()
  for _ in 0..5 * block_size {
    node = builder.add("node")
    builder.link(node, "next", node)
    if node == 3_000 { builder.link(node, "next", 0) }
  }

  expect (copy builder).build() fails AmbiguousLink { from: 3_000, name: "next" }
  builder.link(7, "next", 0)
  expect builder.build() fails AmbiguousLink { from: 7, name: "next" }
}

test "of two ambiguous objects the lower is reported, in one block, one wave or two" {
  // A link from `last` packs block 0, and `build` packs the other two together.
  last = u32(2 * block_size)
  (first, second) = (each(u32(1), 2, block_size, last), each(u32(1), 2, block_size, last))
  var builder = Builder()
  for _ in 0..=last { _ = builder.add("node") }
  for object in [first, second] {
    builder.link(object, "next", 0)
    builder.link(object, "next", 1)
  }

  builder.link(last, "other", 0)
  expect builder.build() fails AmbiguousLink { from: min(first, second), name: "next" }
}

// Each object has links of the same names to the same kinds, so only their targets can differ.
test "objects of one shape keep their own targets, both near and far" {
  size = 10 * block_size
  target_of = List.filled_by(size, from => match from % 7 {
    0 => from % 5
    1 => (from + 8_190 + from % 5) % size
    2 => (from + size - 8_190 - from % 5) % size
    else => 0
  })

  var builder = Builder()
  for _ in 0..size { _ = builder.add("node") }
  for from, to in target_of { builder.link(u32(from), "next", u32(to)) }
  graph = builder.build()
  for from, to in target_of { expect graph.follow(u32(from), "next") == u32(to) }
}

test "an object may have many links, in any order, and get more after it's packed" {
  count = each(15, 16, 17, 40, 300)
  var builder = Builder(), rng = random.new(1), ports = List.filled_by(count, port => u32(port))
  for _ in 0..3 * block_size { _ = builder.add("node") }
  for hub in 0..u32(3) {
    for port in ports { builder.link(hub, "port {port}", hub + port) }
    rng.shuffle(edit ports)
  }

  for port in ports[..count / 2] { builder.link(3, "port {port}", 3 + port) }
  builder.link(2 * block_size, "next", 0)
  expect builder.packed_blocks == 1
  for port in ports[count / 3..] { builder.link(3, "port {port}", 3 + port) }

  graph = (copy builder).build()
  for hub in 0..u32(4) {
    for port in ports { expect graph.follow(hub, "port {port}") == hub + port }
  }

  builder.link(2, "port 9", 0)
  expect builder.build() fails AmbiguousLink { from: 2, name: "port 9" }
}

test "late links are kept in every block, over several waves" {
  blocks = 2 * max_wave + 3
  var builder = Builder()
  for _ in 0..blocks * block_size - 5 { _ = builder.add("node") }
  firsts = List.filled_by(blocks, block => u32(block * block_size))
  for first in firsts { builder.link(first, "early", first + 1) }
  expect builder.packed_blocks > max_wave
  for first in firsts { builder.link(first, "late", first + 2) }

  graph = builder.build()
  for first in firsts {
    expect graph.follow(first, "early") == first + 1 and graph.follow(first, "late") == first + 2
  }
}

// For the tests of src/groups.stet.
pub fn builder_with_capacity(capacity: u32) -> Builder { Builder { capacity } }
