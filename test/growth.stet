// Fails within a minute if the time for each object grows with their number, as it would if a split
// visited its whole class or the larger half were followed up. Either would make a large job's
// objects take 64 times as long as a small one's.
import refinery { Builder }
import refinery/grouped
import ./support/helpers { peel }

const small_size = 500
const large_size = 64 * small_size

// This leaves room for a factor of log n, and for the processor's cache.
const max_slowdown = 8

// A busy machine can slow any one try, so a job is tried again for this long.
const patience = 20s

data TooSlow { job: Text }

TooSlow is Shown {
  fn text(self) -> Text { "{@job}: the time for each object grows with their number" }
}

fn chain(size: u32) -> Size { refinery.refine(helpers.chain(size).build()).count() }

// A chain beside a hub with as many link names, which a round mustn't visit.
fn chain_and_hub(size: u32) -> Size {
  var builder = Builder()
  for _ in 0..size { _ = builder.add("node") }
  for object in 2..size { builder.link(object - 1, "next", object) }
  for object in 1..size { builder.link(0, "port {object}", object) }
  refinery.refine(builder.build()).count()
}

// A chain of groups, all in one hub's group, which a round mustn't count again.
fn chain_in_group(size: u32) -> Size {
  var builder = grouped.Builder()
  for _ in 0..size { _ = builder.add("node") }
  for object in 2..size { builder.put(object - 1, "next", object) }
  for object in 1..size { builder.put(0, "all", object) }
  graph = builder.build() catch grouped.NameClash(_) { panic("there are no links") }
  grouped.refine(graph).count()
}

// The time that it takes to do `large_size` objects, in jobs of this size.
fn time(size: u32, job: fn(u32) -> Size fails refinery.Full | refinery.AmbiguousLink) -> Duration {
  start = Clock.monotonic()
  for _ in 0..large_size / size {
    if job(size) != size { panic("each object ends up alone") }
  }

  Clock.monotonic() - start
}

fn check(title: Str, job: fn(u32) -> Size fails refinery.Full | refinery.AmbiguousLink) {
  deadline = Clock.monotonic() + patience
  var small = time(small_size, job)
  while Clock.monotonic() < deadline {
    small = min(small, time(small_size, job))
    large = time(large_size, job)
    if large <= small * max_slowdown {
      Console.print("{title}: {small} in small jobs, and {large} in one")
      return
    }
  }

  fail TooSlow { job: title }
}

fn main() {
  check("peel", peel)
  check("chain", chain)
  check("chain and hub", chain_and_hub)
  check("chain in a group", chain_in_group)
}
