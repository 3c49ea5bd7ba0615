// Fails if building and refining a graph takes more than a fixed amount of memory for each object
// and link. A process has just one peak, so every graph here has about the same number of those.
import refinery { Builder }
import unix { Process }

const objects_and_links = 2_000_000

// These graphs need up to about half of this, which is mostly for their many different names.
const max_bytes_each = 200

data TooMuchMemory { graph: Text, bytes_each: Int }

TooMuchMemory is Shown {
  fn text(self) -> Text { "{@graph}: {@bytes_each} bytes for each object and link" }
}

// There's a profile for each combination of the options. All the hubs' ports lead to the one that
// has every option, and a single round cuts its class once for each of those.
fn hubs_and_profiles(hubs: Int, options: Int) -> Builder {
  var builder = Builder()
  enabled = builder.add("enabled")
  profiles = 1 << options
  for combination in 0..profiles {
    profile = builder.add("profile")
    for option in 0..options {
      if (combination >> option) & 1 == 1 { builder.link(profile, "option {option}", enabled) }
    }
  }

  fullest = u32(builder.object_count() - 1)
  ports = (objects_and_links - profiles - profiles * options / 2 - hubs) / hubs
  for _ in 0..hubs {
    hub = builder.add("hub")
    for port in 0..ports { builder.link(hub, "port {port}", fullest) }
  }

  builder
}

fn check(graph: Str, take builder: Builder, class_count: Int) {
  if refinery.refine(builder.build()).count() != class_count { panic("the classes are known") }
  :ok(_, _, peak) = Process.resource_usage() else panic("a process can read its own usage")
  bytes_each = peak / objects_and_links
  if bytes_each > max_bytes_each { fail TooMuchMemory { graph, bytes_each } }
  Console.print("{graph}: the peak so far is {bytes_each} bytes for each object and link")
}

fn main() { check("twin hubs", hubs_and_profiles(2, 16), (1 << 16) + 2) }
