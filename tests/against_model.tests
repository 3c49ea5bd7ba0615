// Compares the package with the model, on every pair of objects in many worlds.
import random
import refinery { Classes }
import ./checks { check_classes, check_path, first_difference, sample_pairs }
import ./model { PlainObject }
import ./worlds { interwoven_world, numbered_world, random_world }

// The distance is the model's, and is none for objects that are interchangeable.
fn check_pair(classes: Classes, world: [PlainObject], left: Int, right: Int, distance: Int?) {
  (a, b) = (u32(left), u32(right))
  expect classes.are_interchangeable(a, b) == (distance is none)
  difference = classes.difference(a, b)
  expect difference?.path.size == distance
  found = difference else return

  check_path(world, left, right, found)
  expect found.left_kind == classes.graph.kind_at(a, found.path)
  expect found.right_kind == classes.graph.kind_at(b, found.path)
}

// Refines a world, and checks that its classes are those of the model's last labels.
fn checked_classes(world: [PlainObject], levels: [List<Int>]) -> Classes {
  classes = refinery.refine(model.to_graph(world))
  listed = List.filled_by(classes.count(), class => copy classes.members(class))
  check_classes(levels[levels.size - 1], listed, object => classes.class_of(object))
  classes
}

fn check(world: [PlainObject]) {
  classes = checked_classes(world, model.labels_by_distance(world))
  for left in 0..world.size {
    for right in 0..world.size {
      check_pair(classes, world, left, right, model.distance_to_difference(world, left, right))
    }
  }
}

test "every world of up to three objects, two kinds and two link names" {
  set_time_limit(120s)
  for size in 0..=3 {
    for number in 0..(2 * (size + 1) * (size + 1)).pow(size) { check(numbered_world(size, number)) }
  }
}

test "random worlds" (seed: u32) {
  var rng = random.new(seed)
  size = 1 + rng.below(24)
  check(random_world(edit rng, size))
}

test "interwoven copies of one site, with a few objects changed" (seed: u32) {
  check(interwoven_world(seed))
}

// Rings are the shape on which Hopcroft's method does the most work.
test "rings of two kinds" (pattern: u16, twice: Bool) {
  size = if twice { 32 } else { 16 }
  check(List.filled_by(size, at => PlainObject {
    kind: "{(Int(pattern) >> (at % 16)) & 1}",
    links: Map.of_pairs([("next", (at + 1) % size)]),
  }))
}

// This is too large to try every pair.
fn check_large(world: [PlainObject]) {
  levels = model.labels_by_distance(world)
  classes = checked_classes(world, levels)
  for (left, right) in sample_pairs(levels, 300, 1) {
    check_pair(classes, world, left, right, first_difference(levels, left, right))
  }
}

test "thousands of objects in sites that are copied from templates" (seed: u32) {
  set_time_limit(120s)
  check_large(worlds.world_of_sites(seed))
}

test "more objects than one wave packs, with far targets and dozens of links" {
  set_time_limit(120s)
  var world = worlds.world_of_sites(3, min_size: 80_000), rng = random.new(1)
  worlds.add_switches(edit world, edit rng)
  check_large(world)
}
