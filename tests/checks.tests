// The checks that the comparisons with the model share.
import random
import refinery { Difference, Object }
import ./model { PlainObject }

// The path leads to the two kinds that it reports, and they differ.
pub fn check_path(world: [PlainObject], left: Int, right: Int, found: Difference) {
  expect found.left_kind == model.kind_at(world, left, found.path)
  expect found.right_kind == model.kind_at(world, right, found.path)
  expect found.left_kind != found.right_kind
}

// Each object is listed once, in the class that `class_of` gives, with just those of its label.
pub fn check_classes(labels: [Int], listed: [List<Object>], class_of: fn(Object) -> u32) {
  all = List.filled_by(labels.size, object => u32(object))
  expect listed.map(members => members.sorted()).sorted()
    == all.group_by(object => labels[object]).values()
  expect all.all(object => listed[class_of(object)].has(object))
}

// The least depth to which two objects aren't alike, if there is one.
pub fn first_difference(levels: [List<Int>], left: Int, right: Int) -> Int? {
  levels.find_where(labels => labels[left] != labels[right])
}

// Picks this many pairs that are alike to each depth, since most random ones would differ at once.
pub fn sample_pairs(levels: [List<Int>], count: Size, seed: u32) -> List<(Int, Int)> {
  var pairs = List<(Int, Int)>(), rng = random.new(seed)
  for labels in levels {
    alike = List.filled_by(labels.size, object => object).group_by(object => labels[object])
    for _ in 0..count {
      left = rng.below(labels.size)
      right = rng.choice(alike[labels[left]]) else panic("an object is like itself")
      pairs.push((left, right))
    }
  }

  pairs
}
