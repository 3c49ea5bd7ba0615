test "a path can go round a cycle, or be missing" {
  var builder = Builder()
  server = builder.add("server")
  disk = builder.add("disk")
  builder.link(disk, "owner", server)
  builder.link(server, "boot", disk)
  graph = builder.build()
  expect graph.kind_at(server, []) == "server"
  expect graph.kind_at(server, ["boot", "owner", "boot"]) == "disk"
  expect graph.kind_at(server, ["owner", "boot"]) is none
  expect graph.kind_at(server, ["unheard of"]) is none
}

test "names are compared byte for byte, and may be empty" {
  var builder = Builder()
  blank = builder.add("")
  builder.link(blank, "", builder.add("Disk"))
  builder.link(blank, " ", builder.add("disk"))
  graph = builder.build()
  expect graph.kind(blank) == ""
  expect graph.kind_at(blank, [""]) == "Disk" and graph.kind_at(blank, [" "]) == "disk"
}

test "a link can be repeated, but a name can't lead two ways" {
  var builder = Builder()
  server = builder.add("server")
  disk = builder.add("disk")
  builder.link(server, "boot", disk)
  builder.link(server, "spare", disk)
  builder.link(server, "boot", disk)
  expect (copy builder).build().follow(server, "boot") == disk

  builder.link(server, "boot", server)
  expect builder.build() fails AmbiguousLink { from: 0, name: "boot" }
}

expect "{Full.links}" == "a graph can't have more than 4294967295 links"

expect AmbiguousLink { from: 7, name: "boot" }.text()
  == `object 7 has links named "boot" to different objects`

type SmallObject = u32 where it < 4
type SmallName = boot | peer | spare

data GivenLink { from: SmallObject, name: SmallName, to: SmallObject }

test "a graph has just the links that it was given" (links: List<GivenLink>) {
  var builder = Builder()
  for object in 0..4 { expect builder.add("server") == object }
  for link in links { builder.link(link.from, link.name.name, link.to) }

  if links.any(a => links.any(b => a.from == b.from and a.name == b.name and a.to != b.to)) {
    expect builder.build() fails AmbiguousLink { .. }
    return
  }

  graph = builder.build()
  for from in 0..4 {
    for name in SmallName.all {
      given = links.first_where(link => link.from == from and link.name == name)
      expect graph.follow(u32(from), name.name) == given?.to
    }
  }
}
