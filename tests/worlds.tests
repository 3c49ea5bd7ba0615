// Small sets of objects for tests to run on.
import random
import ./model { PlainObject }

// Reads a world from the digits of a number, with two kinds and the links "a" and "b".
pub fn numbered_world(size: Int, number: Int) -> List<PlainObject> {
  var world = List<PlainObject>(), digits = number
  for _ in 0..size {
    var object = PlainObject { kind: "{digits % 2}" }
    digits /= 2
    for name in ["a", "b"] {
      to = digits % (size + 1)
      digits /= size + 1
      if to < size { object.links[name] = to }
    }

    world.push(object)
  }

  world
}

pub fn random_world(edit rng: random.Rng, size: Int) -> List<PlainObject> {
  kind_count = 1 + rng.below(3)
  name_count = 1 + rng.below(4)
  tenths_missing = rng.below(4)
  List.filled_by(size, _ => {
    var object = PlainObject { kind: "kind {rng.below(kind_count)}" }
    for name in 0..name_count {
      if rng.below(10) >= tenths_missing { object.links["link {name}"] = rng.below(size) }
    }

    object
  })
}

// A random world's objects mostly differ at once. These have large classes and distant differences.
pub fn interwoven_world(seed: u32) -> List<PlainObject> {
  var rng = random.new(seed)
  size = 1 + rng.below(8)
  copies = 2 + rng.below(4)
  var world = random_world(edit rng, size).repeat(copies)
  for edit object in world {
    for name in object.links.keys() { object.links[name] += size * rng.below(copies) }
  }

  for _ in 0..rng.below(3) {
    edit object = world[rng.below(size * copies)]
    if rng.below(2) == 0 { object.kind = "odd" } else { object.links.swap_remove("link 0") }
  }

  world
}

// Sites that are copied from three templates, with links to some settings that they all share, and
// some objects changed. It's large enough to be packed in several waves, and scanned in shares.
pub fn world_of_sites(seed: u32, min_size: Int = 6_500) -> List<PlainObject> {
  var rng = random.new(seed)
  var world = List.filled_by(6, setting => PlainObject { kind: "setting {setting % 4}" })
  site_size = 2 + rng.below(20)
  templates = List.filled_by(3, _ => random_world(edit rng, site_size))
  rarity_of_changes = 2 + rng.below(20)
  while world.size < min_size {
    first = world.size
    for role, original in templates[rng.below(3)] {
      var object = copy original
      for name in object.links.keys() { object.links[name] += first }
      if role % 3 == 0 { object.links["setting"] = role % 5 }
      world.push(object)
    }

    while rng.below(rarity_of_changes) == 0 {
      edit object = world[first + rng.below(site_size)]
      match rng.below(4) {
        0 => object.kind = "odd {rng.below(3)}"
        1 => object.links["setting"] = rng.below(6)
        2 => object.links["link 0"] = rng.below(first)
        else => _ = object.links.swap_remove("link 0")
      }
    }
  }

  world
}

// Adds switches with dozens of links each, which come in any order and lead far away. They're
// alike, except that every fifth has one link moved.
pub fn add_switches(edit world: List<PlainObject>, edit rng: random.Rng) {
  size = world.size
  var ports = List.filled_by(40, port => ("port {port}", rng.below(size)))
  for number in 0..200 {
    rng.shuffle(edit ports)
    var switch = PlainObject { kind: "switch", links: Map.of_pairs(ports) }
    if number % 5 == 0 {
      switch.links["port {rng.below(ports.size)}"] = rng.below(size)
    }

    world.push(switch)
  }
}

// Reads a world from the digits of a number, with two kinds, the link "a" and the group "b".
pub fn numbered_world_with_groups(size: Int, number: Int) -> List<PlainObject> {
  var world = List<PlainObject>(), digits = number
  for _ in 0..size {
    var object = PlainObject { kind: "{digits % 2}" }
    digits /= 2
    if digits % (size + 1) < size { object.links["a"] = digits % (size + 1) }
    digits /= size + 1
    for member in 0..size {
      if digits % 2 == 1 { object.groups.get_or_insert("b", []).push(member) }
      digits /= 2
    }

    world.push(object)
  }

  world
}

// Copies of a random site, whose links and members lead into any of the copies, with a few objects
// changed. So classes are large, differences are distant, and a group has several alike members.
pub fn world_with_groups(seed: u32, max_copies: Int = 5) -> List<PlainObject> {
  var rng = random.new(seed)
  size = 1 + rng.below(7)
  copies = 1 + rng.below(max_copies)
  var world = random_world(edit rng, size).repeat(copies)
  for role in 0..size {
    // An object without "link 0" may have a group of that name.
    for name in ["group 0", "group 1", "link 0"] {
      if world[role].links.has(name) or rng.below(3) == 0 { continue }
      roles = List.filled_by(rng.below(5), _ => rng.below(size))
      for object in role..world.size by size {
        offset = rng.below(copies)
        world[object].groups[name] =
          List.filled_by(roles.size, at => roles[at] + size * ((offset + at) % copies))
      }
    }
  }

  for edit object in world {
    for name in object.links.keys() { object.links[name] += size * rng.below(copies) }
  }

  for _ in 0..rng.below(4) {
    edit object = world[rng.below(size * copies)]
    edit members = object.groups.get_or_insert("group 0", [])
    if rng.below(2) == 0 { _ = members.pop() }
    if rng.below(2) == 0 { members.push(rng.below(size * copies)) }
    if rng.below(4) == 0 { object.kind = "odd" }
  }

  world
}

// Objects of one kind, which only differ in how many members of each sort their groups have.
pub fn world_of_peers(seed: u32) -> List<PlainObject> {
  var rng = random.new(seed)
  size = 2 + rng.below(20)
  usual = 1 + rng.below(size - 1)
  var all = List.filled_by(size, object => object)
  List.filled_by(size, _ => {
    rng.shuffle(edit all)
    count = usual - Int(rng.below(8) == 0)
    PlainObject { kind: "node", groups: Map.of_pairs([("peers", copy all[..count])]) }
  })
}

// Moves the targets of "link 0", "link 1" and "link 2" into one group.
pub fn turn_links_into_groups(edit world: [PlainObject]) {
  for edit object in world {
    members = ["link 0", "link 1", "link 2"].filter_map(name => object.links.swap_remove(name))
    object.groups["neighbors"] = members
  }
}
