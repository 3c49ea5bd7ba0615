// Compares the package with the model, on every pair of objects in many worlds.
import random
import refinery { Classes, Difference, Object }
import ./model { PlainObject }
import ./worlds { interwoven_world, numbered_world, random_world }

fn checked_difference(classes: Classes, left: Object, right: Object) -> Difference? {
  found = try classes.difference(left, right)
  expect found.left_kind == classes.graph.kind_at(left, found.path)
  expect found.right_kind == classes.graph.kind_at(right, found.path)
  found
}

fn check(world: [PlainObject]) {
  classes = refinery.refine(model.to_graph(world))
  var listed = List<Int>()
  for class in 0..classes.count() {
    expect not classes.members(class).is_empty()
    for object in classes.members(class) {
      expect classes.class_of(object) == class
      listed.push(object)
    }
  }

  expect listed.sorted() == List.filled_by(world.size, object => object)

  for left in 0..world.size {
    for right in 0..world.size {
      distance = model.distance_to_difference(world, left, right)
      expect classes.are_interchangeable(u32(left), u32(right)) == (distance is none)

      difference = checked_difference(classes, u32(left), u32(right))
      expect difference?.path.size == distance
      if difference is some(found) {
        expect found.left_kind == model.kind_at(world, left, found.path)
        expect found.right_kind == model.kind_at(world, right, found.path)
        expect found.left_kind != found.right_kind
      }
    }
  }
}

test "every world of up to three objects, two kinds and two link names" {
  set_time_limit(120s)
  for size in 0..=3 {
    for number in 0..(2 * (size + 1) * (size + 1)).pow(size) { check(numbered_world(size, number)) }
  }
}

test "random worlds" (seed: u32) {
  var rng = random.new(seed)
  size = 1 + rng.below(24)
  check(random_world(edit rng, size))
}

test "interwoven copies of one site, with a few objects changed" (seed: u32) {
  check(interwoven_world(seed))
}

// Rings are the shape on which Hopcroft's method does the most work.
test "rings of two kinds" (pattern: u16, twice: Bool) {
  size = if twice { 32 } else { 16 }
  check(List.filled_by(size, at => PlainObject {
    kind: "{(Int(pattern) >> (at % 16)) & 1}",
    links: Map.of_pairs([("next", (at + 1) % size)]),
  }))
}

// This is too large to try every pair.
fn check_large(world: [PlainObject]) {
  classes = refinery.refine(model.to_graph(world))
  levels = model.labels_by_distance(world)
  labels = levels[levels.size - 1]
  all = List.filled_by(world.size, object => u32(object))
  expect List.filled_by(classes.count(), class => classes.members(class).sorted()).sorted()
    == all.group_by(object => labels[object]).values()

  // Each pair is alike up to some distance, since most random ones would differ at once.
  var rng = random.new(1)
  for level in levels {
    alike = all.group_by(object => level[object])
    for _ in 0..300 {
      left = all[rng.below(all.size)]
      right = rng.choice(alike[level[left]]) else panic("an object is like itself")
      difference = checked_difference(classes, left, right)
      expect difference?.path.size == levels.find_where(each => each[left] != each[right])
      if difference is some(found) {
        expect found.left_kind == model.kind_at(world, left, found.path)
        expect found.right_kind == model.kind_at(world, right, found.path)
        expect found.left_kind != found.right_kind
      }
    }
  }
}

test "thousands of objects in sites that are copied from templates" (seed: u32) {
  set_time_limit(120s)
  check_large(worlds.world_of_sites(seed))
}

test "more objects than one wave packs, with far targets and dozens of links" {
  set_time_limit(120s)
  var world = worlds.world_of_sites(3, min_size: 80_000), rng = random.new(1)
  worlds.add_switches(edit world, edit rng)
  check_large(world)
}
