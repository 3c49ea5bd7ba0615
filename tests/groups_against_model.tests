// Compares refinery/grouped with the model, on every pair of objects in many worlds.
import refinery
import refinery/grouped { Classes }
import ./model { PlainObject }
import ./worlds

fn check_classes(classes: Classes, labels: [Int]) {
  all = List.filled_by(labels.size, object => u32(object))
  expect List.filled_by(classes.count(), class => classes.members(class).sorted()).sorted()
    == all.group_by(object => labels[object]).values()
  expect all.all(object => classes.members(classes.class_of(object)).has(object))
}

fn check(world: [PlainObject], order: u32 = 0) {
  classes = grouped.refine(model.to_grouped_graph(world, order))
  levels = model.labels_by_distance(world)
  check_classes(classes, levels[levels.size - 1])
  for left in 0..u32(world.size) {
    for right in 0..u32(world.size) {
      depth = levels.find_where(labels => labels[left] != labels[right])
      expect classes.are_interchangeable(left, right) == (depth is none)
    }
  }
}

test "the model's labels agree with pairing members off" (seed: u32) {
  world = worlds.world_with_groups(seed, max_copies: 2)
  levels = model.labels_by_distance(world)
  for depth in 0..3 {
    labels = levels[min(depth, levels.size - 1)]
    for left in 0..world.size {
      for right in 0..left {
        expect model.are_alike(world, depth, left, right) == (labels[left] == labels[right])
      }
    }
  }
}

test "every world of up to three objects, two kinds, a link name and a group name" {
  set_time_limit(120s)
  for size in 0..=3 {
    // Swapping the kinds changes nothing, so the first object's is fixed.
    for number in 0..(2 * (size + 1) * 2.pow(size)).pow(size) by 2 {
      check(worlds.numbered_world_with_groups(size, number))
    }
  }
}

test "interwoven copies of a site with groups, put in any order" (seed: u32, order: u32) {
  check(worlds.world_with_groups(seed), order)
}

test "peers that only differ in their numbers" (seed: u32, order: u32) {
  check(worlds.world_of_peers(seed), order)
}

test "a graph without groups gets the same answers from both modules" (seed: u32, is_large: Bool) {
  set_time_limit(120s)
  world = if is_large { worlds.world_of_sites(seed) } else { worlds.interwoven_world(seed) }
  before = refinery.refine(model.to_graph(world))
  classes = grouped.refine(model.to_grouped_graph(world))
  expect classes.count() == before.count()
  for class in 0..classes.count() { expect classes.members(class) == before.members(class) }
}
