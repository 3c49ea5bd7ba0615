import ../tests/model
import ../tests/worlds
import ./difference

// A small world never fills a batch of the usual size, and isn't usually scanned.
test "where a batch or the scans end changes no class and no path's length" (seed: u32) {
  world = worlds.interwoven_world(seed)
  graph = model.to_graph(world)
  for (batch_size, max_scans) in [(0, 0), (1, 0), (7, 0), (7, 1), (2_048, 2), (2_048, 99)] {
    (partition, history) =
      refine(graph, Tuning { max_scans, min_objects_per_contrast: 0, batch_size })
    for left in 0..u32(world.size) {
      for right in 0..left {
        distance = model.distance_to_difference(world, left, right)
        if partition.class_of(left) == partition.class_of(right) {
          expect distance is none
        } else {
          (a, b) = (partition.class_of(left), partition.class_of(right))
          contrast = history.parting(history.origin(a), history.origin(b))
          found = difference.describe(graph, history, contrast)
          expect found.path.size == distance
          expect found.left_kind == model.kind_at(world, left, found.path)
          expect found.right_kind == model.kind_at(world, right, found.path)
          expect found.left_kind != found.right_kind
        }
      }
    }
  }
}
