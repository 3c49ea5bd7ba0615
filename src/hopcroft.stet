// Splits objects into classes until the members of each are interchangeable, by Hopcroft's method.
//
// Each new class is used once as a *splitter*: for each link name, the objects whose link leads
// into the splitter are parted from those whose link doesn't. A split only makes a new class of its
// smaller half. The larger half can be skipped, since a link that leads into the whole and not into
// the smaller half must lead there. So each of n objects is in O(log n) splitters.
//
// A round's splitters are the classes that the last round made. That way, round k parts just the
// objects whose nearest difference is k links away, which is what makes the paths shortest.
import ../partition { Partition }
import ./follower { Follower }
import ./history { History }
import ./incoming { Incoming }
import ./live { LiveLinks }
import ./objects { Graph }
import ./scanner { OverBudget }
import ./stability { RoundTimes }
import ./start

// How the rounds are run. This changes the speed, but no class and no path's length.
pub data Tuning { max_scans: Size, scan_budget: Size, batch_size: Size }

pub fn usual_tuning(object_count: Size) -> Tuning {
  Tuning {
    // A scan reads the whole graph, and making the Follower's index takes about as long as a dozen
    // of them. Most graphs are finished sooner, and never need it. A small graph gains nothing.
    max_scans: if object_count < 4_096 { 0 } else { 12 },
    scan_budget: 2 * object_count,

    // A batch of this many links stays in the processor's cache.
    batch_size: 4_096,
  }
}

pub fn refine(graph: Graph, tuning: Tuning) -> (Partition, History) {
  (started, kind_count) = start.by_shape(graph)
  var cutter = started, first = kind_count
  var end = cutter.history.class_count()
  links = LiveLinks(graph)
  spec initial = cutter.history.account
  spec var times = RoundTimes { previous: 1, began: initial.timeline.now() }
  proof stability.shapes_are_stable(links.live, initial.latest(), initial.timeline.stages[1])
  for _ in 0..tuning.max_scans {
    invariant cutter.is_ready_on_objects() and cutter.history.account.continues(initial)
    invariant times.fit(links.live, cutter.history.account, first, end)
      and times.began == cutter.history.account.timeline.now()

    if is_finished(cutter.partition, first) { break }
    _ = scanner.run_round(
      links,
      edit cutter,
      first,
      end,
      tuning.scan_budget,
      proof_only(times),
    ) catch OverBudget(_) {
      break
    }

    (first, end) = (end, cutter.history.class_count())
    spec times = RoundTimes { previous: times.began, began: cutter.history.account.timeline.now() }
  }

  var partition = cutter.partition, history = cutter.history
  if is_finished(partition, first) { return (partition, history) }

  var follower = Follower(Incoming(links), graph.link_name_count(), tuning.batch_size)
  while not is_finished(partition, first) {
    follower.run_round(edit partition, edit history, first, end)
    (first, end) = (end, partition.class_count())
  }

  (partition, history)
}

// Whether there are no splitters left, or nothing for them to split.
fn is_finished(partition: Partition, first_splitter: Size) -> Bool {
  partition.class_count() <= first_splitter or partition.class_count() == partition.items.size
}
