// Fails if building and refining a graph takes more than a fixed amount of memory for each object
// and link. A process has just one peak, so every graph here has about the same number of those. A
// membership counts as a link.
import random
import refinery { Builder }
import unix { Process }
import refinery/grouped

const objects_and_links = 2_000_000

// These graphs need up to about half of this, which is mostly for their many different names.
const max_bytes_each = 200

data TooMuchMemory { graph: Text, bytes_each: Int }

TooMuchMemory is Shown {
  fn text(self) -> Text { "{@graph}: {@bytes_each} bytes for each object and link" }
}

// There's a profile for each combination of the options. All the hubs' ports lead to the one that
// has every option, and a single round cuts its class once for each of those.
fn hubs_and_profiles(hubs: Int, options: Int) -> Builder {
  var builder = Builder()
  enabled = builder.add("enabled")
  profiles = 1 << options
  for combination in 0..profiles {
    profile = builder.add("profile")
    for option in 0..options {
      if (combination >> option) & 1 == 1 { builder.link(profile, "option {option}", enabled) }
    }
  }

  fullest = u32(builder.object_count() - 1)
  ports = (objects_and_links - profiles - profiles * options / 2 - hubs) / hubs
  for _ in 0..hubs {
    hub = builder.add("hub")
    for port in 0..ports { builder.link(hub, "port {port}", fullest) }
  }

  builder
}

// Every object is one of a pair, and its links lead to any pairs at all, so no layout is shared.
fn random_twins(links_each: Int) -> Builder {
  var builder = Builder(), rng = random.new(1)
  pairs = objects_and_links / (2 + 2 * links_each)
  for object in 0..2 * pairs { _ = builder.add("kind {object / 2 % 3}") }
  for pair in 0..u32(pairs) {
    for link in 0..links_each {
      to = u32(rng.below(pairs))
      for twin in 0..u32(2) { builder.link(2 * pair + twin, "link {link}", 2 * to + twin) }
    }
  }

  builder
}

// Each owner has some groups, whose members are drawn from as many objects as it has members.
fn owners_and_members(owners: Int, groups_each: Int) -> grouped.Builder {
  var builder = grouped.Builder(), rng = random.new(1)
  members_each = (objects_and_links - owners) / (owners + 1)
  size = owners + members_each
  for object in 0..size { _ = builder.add("kind {object / 2 % 3}") }
  for owner in 0..u32(owners) {
    for at in 0..members_each {
      builder.put(owner, "group {at % groups_each}", u32(rng.below(size)))
    }
  }

  builder
}

// Returns the number of classes.
fn check(graph: Str, take builder: Builder) -> Size {
  count = refinery.refine(builder.build()).count()
  check_peak(graph)
  count
}

fn check_peak(graph: Str) {
  :ok(_, _, peak) = Process.resource_usage() else panic("a process can read its own usage")
  bytes_each = peak / objects_and_links
  if bytes_each > max_bytes_each { fail TooMuchMemory { graph, bytes_each } }
  Console.print("{graph}: the peak so far is {bytes_each} bytes for each object and link")
}

// The links go from being spread over all the objects to being on just two.
fn main() {
  for links in [1, 4, 30, 1_000] { _ = check("twins with {links} links", random_twins(links)) }
  for hubs in [100_000, 1_000, 4, 3, 2] {
    for options in [12, 16] {
      count = check("{hubs} hubs and {options} options", hubs_and_profiles(hubs, options))
      if count != (1 << options) + 2 { panic("only the hubs share a class") }
    }
  }

  for owners in [500_000, 1_000, 2] {
    for groups_each in [1, objects_and_links] {
      classes = grouped.refine(owners_and_members(owners, groups_each).build())
      _ = classes.difference(0, 1)
      check_peak(
        "{owners} owners with {if groups_each == 1 { "one group" } else { "many groups" }}"
      )
    }
  }
}
