// Splits objects into classes until the members of each are interchangeable, by Hopcroft's method.
//
// Each new class is used once as a *splitter*: for each link name, the objects whose link leads
// into the splitter are parted from those whose link doesn't. A split only makes a new class of its
// smaller half. The larger half can be skipped, since a link that leads into the whole and not into
// the smaller half must lead there. So each of n objects is in O(log n) splitters.
//
// Splitters are used in the order of the paths that made them. So if a path cut the splitter from
// its parent, the link's name and then that path tell apart the objects that the splitter parts.
//
// A round's splitters are the classes that the last round made. That way, round k parts just the
// objects whose nearest difference is k links away, which is what makes the paths shortest.
import ../partition { Partition }
import ./follower { Follower, default_batch_size }
import ./history { History }
import ./objects { Graph }
import ./start

pub fn refine(graph: Graph, batch_size: Size = default_batch_size) -> (Partition, History) {
  var cutter = start.by_shape(graph), follower = Follower(graph, batch_size)
  var first_splitter = graph.kind_count()
  while first_splitter < cutter.partition.class_count() < graph.object_count() {
    follower.run_round(edit cutter, replace(edit first_splitter, cutter.partition.class_count()))
  }

  (cutter.partition, cutter.history)
}
