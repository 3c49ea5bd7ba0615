// Prints a hash of the class numbers, the order of the members and some paths, for graphs that are
// large enough to be shared among the cores at every step. test/cores.sh compares its runs.
//
// It isn't in test/, since Stet takes every program there for a script, and this checks nothing
// alone.
import random
import refinery { Builder, Classes, Graph }
import refinery/grouped

const site_size = 100
const site_count = 6_000
const size = site_size * site_count

// Copies of one site, in which one link in `rarity` leads to any object at all. With few of those,
// scans do most of the splits. With many, they run out of budget and the Follower does.
fn sites(link_names: [Str], rarity: Int) -> Graph {
  var builder = Builder(), changes = random.new(1)
  for object in 0..size { _ = builder.add("kind {object % site_size % 7}") }
  for first in 0..size by site_size {
    var template = random.new(2)
    for role in 0..site_size {
      for name in link_names {
        usual = if name == "next" { (role + 1) % site_size } else { template.below(site_size) }
        to = if changes.below(rarity) == 0 { changes.below(size) } else { first + usual }
        builder.link(u32(first + role), name, u32(to))
      }
    }
  }

  builder.build()
}

fn mix(edit hash: u64, value: u32) { hash = (hash ^ value).rotate_left(23) *% 0x100_0000_01b3 }

fn fingerprint(classes: Classes) -> Text {
  var numbers: u64 = 1, order: u64 = 1, paths: u64 = 1, rng = random.new(3)
  for object in 0..u32(size) { mix(edit numbers, classes.class_of(object)) }
  for class in 0..classes.count() {
    for object in classes.members(class) { mix(edit order, object) }
  }

  for _ in 0..20_000 {
    left = rng.below(size)
    right = left % site_size + site_size * rng.below(site_count)
    found = classes.difference(u32(left), u32(right)) else continue
    for byte in found.text().bytes { mix(edit paths, byte) }
  }

  "{classes.count()} classes, numbers {numbers}, order {order}, paths {paths}"
}

// The same objects with groups, each of which has the targets of two links.
fn fingerprint_with_groups(graph: Graph) -> Text {
  var builder = grouped.Builder()
  for object in 0..u32(size) { _ = builder.add(graph.kind(object)) }
  for object in 0..u32(size) {
    if graph.follow(object, "next") is some(to) { builder.link(object, "next", to) }
    for name in ["owner", "peer"] {
      if graph.follow(object, name) is some(member) { builder.put(object, "peers", member) }
    }
  }

  classes = grouped.refine(builder.build())
  var order: u64 = 1, paths: u64 = 1
  for class in 0..classes.count() {
    for object in classes.members(class) { mix(edit order, object) }
  }

  for left in 0..u32(20_000) {
    found = classes.difference(left, left + site_size) else continue
    for byte in found.text().bytes { mix(edit paths, byte) }
  }

  "{classes.count()} classes, order {order}, paths {paths}"
}

fn main() {
  for rarity in [20_000, 500, 3] {
    Console.print(fingerprint(refinery.refine(sites(["next"], rarity))))
    Console.print(fingerprint(refinery.refine(sites(["next", "owner", "peer"], rarity))))
  }

  Console.print(fingerprint_with_groups(sites(["next", "owner", "peer"], 20_000)))
}
