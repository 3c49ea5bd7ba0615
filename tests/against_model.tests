// Compares the package with the model, on every pair of objects in many worlds.
import random
import refinery
import ./model { PlainObject }

fn check(world: [PlainObject]) {
  classes = refinery.refine(model.to_graph(world))
  var listed = List<Int>()
  for class in 0..classes.count() {
    expect not classes.members(class).is_empty()
    for object in classes.members(class) {
      expect classes.class_of(object) == class
      listed.push(object)
    }
  }

  expect listed.sorted() == List.filled_by(world.size, object => object)

  for left in 0..world.size {
    for right in 0..world.size {
      distance = model.distance_to_difference(world, left, right)
      expect classes.are_interchangeable(u32(left), u32(right)) == (distance is none)

      difference = classes.difference(u32(left), u32(right))
      expect difference?.path.size == distance
      if difference is some(found) {
        expect found.left_kind == model.kind_at(world, left, found.path)
        expect found.right_kind == model.kind_at(world, right, found.path)
        expect found.left_kind != found.right_kind
      }
    }
  }
}

// Reads a world from the digits of a number, with two kinds and the links "a" and "b".
fn numbered_world(size: Int, number: Int) -> List<PlainObject> {
  var world = List<PlainObject>(), digits = number
  for _ in 0..size {
    var object = PlainObject { kind: "{digits % 2}" }
    digits /= 2
    for name in ["a", "b"] {
      to = digits % (size + 1)
      digits /= size + 1
      if to < size { object.links[name] = to }
    }

    world.push(object)
  }

  world
}

test "every world of up to three objects, two kinds and two link names" {
  set_time_limit(120s)
  for size in 0..=3 {
    for number in 0..(2 * (size + 1) * (size + 1)).pow(size) { check(numbered_world(size, number)) }
  }
}

fn random_world(edit rng: random.Rng, size: Int) -> List<PlainObject> {
  kind_count = 1 + rng.below(3)
  name_count = 1 + rng.below(4)
  tenths_missing = rng.below(4)
  List.filled_by(size, _ => {
    var object = PlainObject { kind: "kind {rng.below(kind_count)}" }
    for name in 0..name_count {
      if rng.below(10) >= tenths_missing { object.links["link {name}"] = rng.below(size) }
    }

    object
  })
}

test "random worlds" (seed: u32) {
  var rng = random.new(seed)
  size = 1 + rng.below(24)
  check(random_world(edit rng, size))
}

// A random world's objects mostly differ at once. These have large classes and distant differences.
test "interwoven copies of one site, with a few objects changed" (seed: u32) {
  var rng = random.new(seed)
  size = 1 + rng.below(8)
  copies = 2 + rng.below(4)
  var world = random_world(edit rng, size).repeat(copies)
  for edit object in world {
    for name in object.links.keys() { object.links[name] += size * rng.below(copies) }
  }

  for _ in 0..rng.below(3) {
    edit object = world[rng.below(size * copies)]
    if rng.below(2) == 0 { object.kind = "odd" } else { object.links.swap_remove("link 0") }
  }

  check(world)
}

// Rings are the shape on which Hopcroft's method does the most work.
test "rings of two kinds" (pattern: u16, twice: Bool) {
  size = if twice { 32 } else { 16 }
  check(List.filled_by(size, at => PlainObject {
    kind: "{(Int(pattern) >> (at % 16)) & 1}",
    links: Map.of_pairs([("next", (at + 1) % size)]),
  }))
}
