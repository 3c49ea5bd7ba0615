import random
import ../tests/checks { check_path }
import ../tests/model { PlainObject }
import ../tests/worlds
import ./difference

fn check(world: [PlainObject], tunings: [Tuning]) {
  graph = model.to_graph(world)
  results = tunings.map(tuning => refine(graph, tuning))
  for left in 0..u32(world.size) {
    for right in 0..left {
      distance = model.distance_to_difference(world, left, right)
      for (partition, history) in results {
        if partition.class_of(left) == partition.class_of(right) {
          expect distance is none
        } else {
          found = difference.find(graph, partition, history, left, right)
          expect found.path.size == distance
          check_path(world, left, right, found)
        }
      }
    }
  }
}

const only_scans = Tuning { max_scans: 1_000, scan_budget: 1_000_000, batch_size: 7 }

// A small world never fills a batch of the usual size.
test "where a batch ends changes no class and no path's length" (seed: u32) {
  tunings = [0, 1, 7].map(size => Tuning { ..only_scans, max_scans: 0, batch_size: size })
  check(worlds.interwoven_world(seed), tunings)
}

// Nor is it usually scanned.
test "where the scans stop changes no class and no path's length" (seed: u32, is_random: Bool) {
  var rng = random.new(seed)
  world = if is_random { worlds.random_world(edit rng, 30) } else { worlds.interwoven_world(seed) }
  by_count = [1, 2, 1_000].map(count => Tuning { ..only_scans, max_scans: count })
  by_budget = List.filled_by(12, step => Tuning { ..only_scans, scan_budget: 25 * step })
  check(world, by_count + by_budget)
}

test "scans alone refine every world of three objects, two kinds and two link names" {
  set_time_limit(120s)
  for number in 0..(2 * 4 * 4).pow(3) { check(worlds.numbered_world(3, number), [only_scans]) }
}
