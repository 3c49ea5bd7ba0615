// Compares refinery/grouped with the model, on every pair of objects in many worlds.
import random
import refinery
import refinery/grouped { Classes, Object }
import ./checks { check_classes, first_difference, sample_pairs }
import ./model { PlainObject }
import ./worlds

// A side may only name a left-over member of its own, or else none if its group is the smaller.
fn may_name(member: Object?, own: [Int], other: [Int], labels: [Int]) -> Bool {
  named = member else return own.size < other.size
  own.has(named)
    and not other.has(named)
    and own.count(each => labels[each] == labels[named])
      > other.count(each => labels[each] == labels[named])
}

// The lowest of all the pairs that a step to this depth may name, going by the left member first.
fn lowest_pair(own: [Int], other: [Int], levels: [List<Int>], depth: Int) -> (Object?, Object?)? {
  for x in choices(own, other, levels[depth]) {
    for y in choices(other, own, levels[depth]) {
      if x is some(a) and y is some(b) and first_difference(levels, a, b) != depth { continue }
      return (x, y)
    }
  }

  none
}

fn choices(own: [Int], other: [Int], labels: [Int]) -> List<Object?> {
  var all: List<Object?> = [none]
  for member in own.sorted() { all.push(u32(member)) }
  all.filter(member => may_name(member, own, other, labels))
}

fn check_pair(classes: Classes, world: [PlainObject], levels: [List<Int>], left: Int, right: Int) {
  depth = first_difference(levels, left, right)
  expect classes.are_interchangeable(u32(left), u32(right)) == (depth is none)
  difference = classes.difference(u32(left), u32(right))
  expect difference?.path.size == depth
  found = difference else return

  var ends: (Int?, Int?) = (left, right)
  for done, step in found.path {
    (some(a), some(b)) = ends else panic("only the last step may lead to nothing")
    expect first_difference(levels, a, b) == found.path.size - done
    match step {
      :link(name) => ends = (world[a].links.get(name), world[b].links.get(name))
      :group(name, x, y) => {
        (own, other) = (world[a].members(name), world[b].members(name))
        below = found.path.size - done - 1
        expect may_name(x, own, other, levels[below]) and may_name(y, other, own, levels[below])
        expect lowest_pair(own, other, levels, below) == (x, y)
        ends = (x.map(member => Int(member)), y.map(member => Int(member)))
      }
    }
  }

  expect found.left_kind == ends.0.map(object => copy world[object].kind)
  expect found.right_kind == ends.1.map(object => copy world[object].kind)
  expect found.left_kind != found.right_kind
}

// Refines a world, and checks that its classes are those of the model's last labels.
fn checked_classes(world: [PlainObject], levels: [List<Int>], order: u32) -> Classes {
  classes = grouped.refine(model.to_grouped_graph(world, order))
  listed = List.filled_by(classes.count(), class => copy classes.members(class))
  check_classes(levels[levels.size - 1], listed, object => classes.class_of(object))
  classes
}

fn check(world: [PlainObject], order: u32 = 0) {
  levels = model.labels_by_distance(world)
  classes = checked_classes(world, levels, order)
  for left in 0..world.size {
    for right in 0..world.size { check_pair(classes, world, levels, left, right) }
  }
}

test "the model's labels agree with pairing members off" (seed: u32) {
  world = worlds.world_with_groups(seed, max_copies: 2)
  levels = model.labels_by_distance(world)
  for depth in 0..3 {
    labels = levels[min(depth, levels.size - 1)]
    for left in 0..world.size {
      for right in 0..left {
        expect model.are_alike(world, depth, left, right) == (labels[left] == labels[right])
      }
    }
  }
}

test "every world of up to three objects, two kinds, a link name and a group name" {
  set_time_limit(120s)
  for size in 0..=3 {
    // Swapping the kinds changes nothing, so the first object's is fixed.
    for number in 0..(2 * (size + 1) * 2.pow(size)).pow(size) by 2 {
      check(worlds.numbered_world_with_groups(size, number))
    }
  }
}

test "interwoven copies of a site with groups, put in any order" (seed: u32, order: u32) {
  check(worlds.world_with_groups(seed), order)
}

test "peers that only differ in their numbers" (seed: u32, order: u32) {
  check(worlds.world_of_peers(seed), order)
}

test "thousands of objects in sites, with groups of their neighbors" (seed: u32) {
  set_time_limit(120s)
  var world = worlds.world_of_sites(seed)
  worlds.turn_links_into_groups(edit world)
  levels = model.labels_by_distance(world)
  classes = checked_classes(world, levels, seed)
  for (left, right) in sample_pairs(levels, 200, seed) {
    check_pair(classes, world, levels, left, right)
  }
}

test "a graph without groups gets the same answers from both modules" (seed: u32, is_large: Bool) {
  set_time_limit(120s)
  world = if is_large { worlds.world_of_sites(seed) } else { worlds.interwoven_world(seed) }
  before = refinery.refine(model.to_graph(world))
  classes = grouped.refine(model.to_grouped_graph(world))
  expect classes.count() == before.count()
  for class in 0..classes.count() { expect classes.members(class) == before.members(class) }

  var rng = random.new(seed)
  for _ in 0..200 {
    (left, right) = (u32(rng.below(world.size)), u32(rng.below(world.size)))
    found = classes.difference(left, right)
    expect found?.text() == before.difference(left, right)?.text()
  }
}
