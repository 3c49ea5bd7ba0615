// Refines five million objects in several shapes whose classes are known, checks the answers and
// prints the times. A method that's quadratic on any of these shapes would take hours.
import random
import refinery { Builder, Classes }
import ./support/helpers { WrongAnswer }

const size = 5_000_000
const site_size = 1_000
const kinds: List<Text> = ["server", "disk", "user", "policy"]
const link_names: List<Text> = ["owner", "backup", "peer"]

// Two objects should share a class exactly when they have the same entry in `expected`.
type Trial { builder: Builder = Builder(), expected: List<u32> = [] }

fn Trial.add(edit self, kind: Str, expected: Int) {
  _ = @builder.add(kind)
  @expected.push(u32(expected))
}

fn Trial.link(edit self, from: Int, name: Str, to: Int) { @builder.link(u32(from), name, u32(to)) }

// Copies of one site, whose objects differ in their distance from its gateway. One site in ten has
// a gateway of its own kind.
fn sites(edit trial: Trial) {
  for object in 0..size {
    (site, role) = (object / site_size, object % site_size)
    variant = if site % 10 == 0 { site } else { 0 }
    kind = if role == 0 { "gateway {variant}" } else { kinds[role % kinds.size] }
    trial.add(kind, variant * site_size + role)
  }

  for first in 0..size by site_size {
    var rng = random.new(1)
    for role in 0..site_size {
      trial.link(first + role, "next", first + (role + 1) % site_size)
      for name in link_names { trial.link(first + role, name, first + rng.below(site_size)) }
    }
  }
}

// Pairs of twins with links at random, so that nearly every step misses the cache.
fn tangle(edit trial: Trial) {
  half = size / 2
  for object in 0..size {
    trial.add(if object % half == 0 { "root" } else { "node" }, object % half)
  }

  var rng = random.new(2)
  for pair in 0..half {
    for twin in [pair, pair + half] { trial.link(twin, "next", (pair + 1) % half) }
    for name in link_names {
      to = rng.below(half)
      for twin in [pair, pair + half] { trial.link(twin, name, to + half * rng.below(2)) }
    }
  }
}

// Its paths are millions of links long.
fn chain(edit trial: Trial) {
  trial = Trial {
    builder: helpers.chain(size),
    expected: List.filled_by(size, object => u32(object)),
  }
}

// A ring whose kinds spell the Fibonacci word, which is the worst case of Hopcroft's method.
fn ring(edit trial: Trial) {
  var word: List<u8> = [0, 1], previous_size = 1
  while word.size < size {
    prefix = copy word[..previous_size]
    previous_size = word.size
    word.append(prefix)
  }

  for object in 0..size { trial.add(kinds[word[object]], object) }
  for object in 0..size { trial.link(object, "next", (object + 1) % size) }
}

// Twin hubs with millions of link names, each of which leads to a spoke and back.
fn hubs(edit trial: Trial) {
  for object in 0..size { trial.add("node", object / 2) }
  for spoke in 2..size {
    name = "port {spoke / 2}"
    trial.link(spoke, name, spoke % 2)
    trial.link(spoke % 2, name, spoke)
  }
}

fn check_classes(classes: Classes, expected: [u32]) {
  var is_seen = List.filled(size, false), listed = 0
  for class in 0..classes.count() {
    members = classes.members(class)
    wanted = expected[members[0]]
    if is_seen[wanted] or members.any(object => expected[object] != wanted) {
      fail WrongAnswer { problem: "class {class} has the wrong members" }
    }

    is_seen[wanted] = true
    listed += members.size
  }

  if listed != size { fail WrongAnswer { problem: "{listed} objects are listed" } }
}

// Checks the paths between some pairs of objects, and returns the length of the longest.
fn check_paths(classes: Classes) -> Int {
  var longest = 0
  for (left, right) in [(u32(0), u32(2)), (1, 10_001), (1_234_567, 4_321_765), (size - 1, 2)] {
    found = classes.difference(left, right) else fail WrongAnswer { problem: "a path is missing" }
    if classes.graph.kind_at(left, found.path) == classes.graph.kind_at(right, found.path) {
      fail WrongAnswer { problem: "the path between {left} and {right} shows no difference" }
    }

    longest = max(longest, found.path.size)
  }

  longest
}

fn run<E>(title: Str, fill: fn(edit Trial) fails E) {
  start = Clock.monotonic()
  var trial = Trial {}
  fill(edit trial)
  Trial { builder, expected } = take trial
  graph = builder.build()
  built = Clock.monotonic()
  classes = refinery.refine(graph)
  refined = Clock.monotonic()

  check_classes(classes, expected)
  longest = check_paths(classes)
  times = "built in {(built - start).ms()} ms, refined in {(refined - built).ms()} ms"
  Console.print("{title}: {times}, {classes.count()} classes, a path of {longest} links")
}

fn time_peeling() {
  start = Clock.monotonic()
  if helpers.peel(size) != size { fail WrongAnswer { problem: "an item wasn't split off" } }
  Console.print("peel: {size} splits in {(Clock.monotonic() - start).ms()} ms")
}

fn main() {
  time_peeling()
  run("sites", sites)
  run("tangle", tangle)
  run("chain", chain)
  run("ring", ring)
  run("hubs", hubs)
}
