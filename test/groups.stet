// Refines millions of objects with groups, in several shapes whose classes are known, checks the
// answers and prints the times. A method that's quadratic on any of these would take hours.
import random
import refinery/grouped { Builder, Classes, Difference, Object }
import ./support/helpers { WrongAnswer }

fn ensure(is_so: Bool, expected: Str) {
  if not is_so { fail WrongAnswer { problem: "expected {expected}" } }
}

fn path_between(classes: Classes, left: Object, right: Object) -> Difference {
  classes.difference(left, right) else fail WrongAnswer { problem: "a path is missing" }
}

fn with_objects(count: Size, kind: Str) -> Builder {
  var builder = Builder()
  for _ in 0..count { _ = builder.add(kind) }
  builder
}

// 10,000 copies of a site, each in its own order. A server's number spells its services' kinds.
fn sites() -> Builder {
  kinds = List.filled_by(16, kind => "service {kind}")
  var builder = Builder(), rng = random.new(1)
  var servers = List.filled_by(100, number => number), slots = List.filled_by(8, slot => slot)
  for _ in 0..10_000 {
    site = builder.add("site")
    rng.shuffle(edit servers)
    for number in servers {
      server = builder.add("server")
      builder.put(site, "servers", server)
      builder.link(server, "site", site)
      rng.shuffle(edit slots)
      for slot in slots {
        builder.put(server, "services", builder.add(kinds[2 * slot + ((number >> slot) & 1)]))
      }
    }
  }

  builder
}

fn check_sites(classes: Classes) {
  kinds = List.filled_by(classes.count(), class => classes.graph.kind(classes.members(class)[0]))
  ensure(kinds.count(kind => kind == "site") == 1, "one class of site")
  ensure(kinds.count(kind => kind == "server") == 100, "100 classes of server")
}

const pool_size = 2_000_000
const tape: Object = 3_456_789

fn pools() -> Builder {
  var builder = with_objects(2, "pool")
  for disk in 2..u32(2 + 2 * pool_size) {
    builder.put(disk % 2, "disks", builder.add(if disk == tape { "tape" } else { "ssd" }))
  }

  builder
}

fn check_pools(classes: Classes) {
  found = path_between(classes, 0, 1)
  ensure(
    found.path is [:group("disks", some(ssd), some(other))] and ssd % 2 == 0 and other == tape,
    "an ssd of the first pool, and the tape",
  )

  ensure(found.left_kind == "ssd" and found.right_kind == "tape", "ssd vs tape")
}

// Two pools hold the very same disks, and the second has one more.
fn shared_pools() -> Builder {
  var builder = with_objects(2, "pool")
  for _ in 0..pool_size {
    disk = builder.add("ssd")
    for pool in 0..u32(2) { builder.put(pool, "disks", disk) }
  }

  builder.put(1, "disks", builder.add("ssd"))
  builder
}

fn check_shared_pools(classes: Classes) {
  (forward, back) = (path_between(classes, 0, 1), path_between(classes, 1, 0))
  ensure(forward.text() == "disks (none vs #2000002): (missing) vs ssd", "the right's own disk")
  ensure(back.text() == "disks (#2000002 vs none): ssd vs (missing)", "the left's own disk")
}

// Each of these calls counts toward the Builder's limit, though they all give one member.
fn repeats() -> Builder {
  var builder = Builder()
  (pool, ssd) = (builder.add("pool"), builder.add("ssd"))
  for _ in 0..40_000_000 { builder.put(pool, "disks", ssd) }
  builder
}

fn check_repeats(classes: Classes) { ensure(classes.graph.members(0, "disks") == [1], "one disk") }

const chain_size = 1_000_000

// It takes a round for each object.
fn chain() -> Builder {
  var builder = with_objects(chain_size, "node")
  for object in 1..u32(chain_size) { builder.put(object - 1, "next", object) }
  builder
}

fn check_chain(classes: Classes) {
  ensure(classes.count() == chain_size, "a class for each object")
  ensure(path_between(classes, 0, 1).path.size == chain_size - 1, "999,999 steps")
}

const hub_size = 1_000_000

// Two hubs share a huge group and a million small ones, and only differ in one more.
fn hubs() -> Builder {
  var builder = with_objects(2, "hub")
  for number in 0..hub_size {
    spoke = builder.add("spoke")
    name = "port {number}"
    for hub in 0..u32(2) {
      builder.put(hub, "spokes", spoke)
      builder.put(hub, name, spoke)
    }
  }

  builder.put(1, "spares", 2)
  builder
}

// These paths are only quick if they read no group but the one that they enter.
fn check_hubs(classes: Classes) {
  for _ in 0..100_000 {
    ensure(path_between(classes, 0, 1).path == [:group("spares", none, 2)], "the spare")
  }
}

const stair_count = 3_000

// Each group has one more member than the last, so one splitter gives thousands of counts.
fn stairs() -> Builder {
  var builder = with_objects(stair_count, "node")
  for owner in 0..u32(stair_count) {
    for member in 0..owner { builder.put(owner, "below", member) }
  }

  builder
}

fn check_stairs(classes: Classes) {
  ensure(classes.count() == stair_count, "a class for each step")
}

const twin_count = 1_500_000

// Pairs of twins with members at random, so that nearly every step misses the cache.
fn tangle() -> Builder {
  var builder = Builder(), rng = random.new(2)
  for object in 0..2 * twin_count {
    _ = builder.add(if object < 2 { "root" } else { "node" })
  }

  for pair in 0..twin_count {
    twins = [u32(2 * pair), u32(2 * pair + 1)]
    for twin in twins { builder.link(twin, "next", (twin + 2) % u32(2 * twin_count)) }

    // Each member is from its own third of the pairs, so no two of them are twins.
    for third in 0..3 {
      to = third + 3 * rng.below(twin_count / 3)
      for twin in twins { builder.put(twin, "peers", u32(2 * to + rng.below(2))) }
    }
  }

  builder
}

fn check_tangle(classes: Classes) {
  ensure(classes.count() == twin_count, "a class for each pair")
  for pair in 0..u32(twin_count) {
    ensure(classes.are_interchangeable(2 * pair, 2 * pair + 1), "twins to share a class")
  }
}

fn run<E>(title: Str, fill: fn() -> Builder fails E, check: fn(Classes) fails WrongAnswer) {
  start = Clock.monotonic()
  graph = fill().build()
  built = Clock.monotonic()
  classes = grouped.refine(graph)
  refined = Clock.monotonic()
  check(classes)
  times = "built in {(built - start).ms()} ms, refined in {(refined - built).ms()} ms"
  Console.print("{title}: {times}, checked in {(Clock.monotonic() - refined).ms()} ms")
}

fn main() {
  run("sites", sites, check_sites)
  run("pools", pools, check_pools)
  run("shared pools", shared_pools, check_shared_pools)
  run("repeats", repeats, check_repeats)
  run("chain", chain, check_chain)
  run("hubs", hubs, check_hubs)
  run("stairs", stairs, check_stairs)
  run("tangle", tangle, check_tangle)
}
