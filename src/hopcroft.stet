// Splits objects into classes until the members of each are interchangeable, by Hopcroft's method.
//
// Each new class is used once as a *splitter*: for each link name, the objects whose link leads
// into the splitter are parted from those whose link doesn't. A split only makes a new class of its
// smaller half. The larger half can be skipped, since a link that leads into the whole and not into
// the smaller half must lead there. So each of n objects is in O(log n) splitters.
//
// Splitters are used in the order of the paths that made them. So if a path cut the splitter from
// its parent, the link's name and then that path tell apart the objects that the splitter parts.
//
// A round's splitters are the classes that the last round made. That way, round k parts just the
// objects whose nearest difference is k links away, which is what makes the paths shortest.
import ../partition { Partition }
import ./cutter { Cutter }
import ./follower { Follower }
import ./history { History }
import ./incoming { Incoming }
import ./live { LiveLinks }
import ./objects { Graph }
import ./scanner
import ./start

// How the rounds are run. This changes the speed, but no class and no path's length.
pub data Tuning {
  // A scan reads the whole graph, and making the Follower's index takes about as long as this many
  // scans. Most graphs are finished sooner, and never need it.
  max_scans: Size = 12,

  // A scan keeps a list for each contrast, so it's slow if there are too many of those.
  min_objects_per_contrast: Size = 128,

  // The links to this many objects stay in the processor's cache.
  batch_size: Size = 2_048,
}

pub fn refine(graph: Graph, tuning: Tuning = Tuning {}) -> (Partition, History) {
  var cutter = start.by_shape(graph), first = graph.kind_count(), scans = 0
  links = LiveLinks(graph)
  while has_splitters(cutter.partition, first) and tuning.prefers_scan(cutter, first, scans) {
    scanner.run_round(links, edit cutter, replace(edit first, cutter.partition.class_count()))
    scans += 1
  }

  if has_splitters(cutter.partition, first) {
    var follower = Follower(Incoming(links), graph.link_name_count(), tuning.batch_size)
    while has_splitters(cutter.partition, first) {
      follower.run_round(edit cutter, replace(edit first, cutter.partition.class_count()))
    }
  }

  (cutter.partition, cutter.history)
}

// Whether there are classes from `first` on, and anything left for them to split.
fn has_splitters(partition: Partition, first: Size) -> Bool {
  first < partition.class_count() < partition.items.size
}

fn Tuning.prefers_scan(self, cutter: Cutter, first: Size, scans: Size) -> Bool {
  history = cutter.history
  newest = history.contrast_number(history.class_count() - 1)
  contrast_count = Int(newest) - history.contrast_number(first) + 1
  scans < @max_scans and contrast_count * @min_objects_per_contrast <= cutter.partition.items.size
}
