// Splits objects into classes until the members of each are interchangeable, by Hopcroft's method.
//
// Each new class is used once as a *splitter*: for each link name, the objects whose link leads
// into the splitter are parted from those whose link doesn't. A split only makes a new class of its
// smaller half. The larger half can be skipped, since a link that leads into the whole and not into
// the smaller half must lead there. So each of n objects is in O(log n) splitters.
//
// A round's splitters are the classes that the last round made. That way, round k parts just the
// objects whose nearest difference is k links away, which is what makes the paths shortest.
import ../partition { Finished, Partition, are_all_alone }
import ./findings { OverBudget }
import ./follower { Follower }
import ./history { History }
import ./incoming { Incoming }
import ./live { LiveLinks }
import ./objects { Graph }
import ./proofs/account { Account }
import ./proofs/stability
import ./proofs/timeline
import ./round { RoundStart, is_current }
import ./scanner
import ./start

// How the rounds are run. This changes the speed, but no class and no path's length.
pub data Tuning { max_scans: Size, scan_budget: Size, batch_size: Size }

fn usual_tuning(object_count: Size) -> Tuning {
  Tuning {
    // A scan reads the whole graph, and making the Follower's index takes about as long as a dozen
    // of them. Most graphs are finished sooner, and never need it. A small graph gains nothing.
    max_scans: if object_count < 4_096 { 0 } else { 12 },
    scan_budget: 2 * object_count,

    // A batch of this many links stays in the processor's cache.
    batch_size: 4_096,
  }
}

// Returns the classes of a graph without groups, and how they came about.
pub fn refine(graph: Graph, tuning: Tuning? = none) -> (Finished, History) {
  claim are_true_of(graph, result.0, result.1)
  claim stability.is_final(result.1.account.latest(), graph.world())

  (partition, history) = run_rounds(graph, tuning else usual_tuning(graph.object_count()))
  (history.ancestry.finish(partition), history)
}

fn run_rounds(graph: Graph, tuning: Tuning) -> (Partition, History) {
  claim is_current(result.0, result.1) and result.1.account.world == graph.world()
  claim stability.is_final(result.1.account.latest(), graph.world())

  (started, kind_count) = start.by_shape(graph)
  spec initial = started.history.account
  var cutter = started, first = kind_count
  var end = cutter.history.class_count()
  links = LiveLinks(graph)
  spec live = links.live
  spec var round = RoundStart.after(1, live, cutter.partition, initial)
  proof stability.shapes_are_stable(live, initial.latest(), initial.timeline.stages[1])
  for _ in 0..tuning.max_scans {
    invariant cutter.is_ready_on_objects() and cutter.history.account.continues(initial)
    invariant round.live == live and round.has_led_to(cutter.partition, cutter.history, first, end)

    if is_finished(cutter.partition, first) { break }
    _ = scanner.run_round(
      links,
      edit cutter,
      first,
      end,
      tuning.scan_budget,
      proof_only(round.times),
    ) catch OverBudget(_) {
      break
    }

    (first, end) = (end, cutter.history.class_count())
    spec round = RoundStart.after(round.times.began, live, cutter.partition, cutter.history.account)
  }

  var partition = cutter.partition, history = cutter.history
  if is_finished(partition, first) {
    proof nothing_is_left(round, initial, partition, history, first, end)
    return (partition, history)
  }

  follower = Follower(Incoming(links), graph.link_name_count(), tuning.batch_size)
  follow_to_the_end(
    follower,
    edit partition,
    edit history,
    (first, end),
    proof_only(round),
    proof_only(initial),
  )
  (partition, history)
}

fn follow_to_the_end(
  take follower: Follower,
  edit partition: Partition,
  edit history: History,
  splitters: (Size, Size),
  current: ProofOnly<RoundStart>,
  initial: ProofOnly<Account>,
) {
  spec live = current.live

  proved require follower.is_idle(live)
    and current.has_led_to(partition, history, splitters.0, splitters.1)
  proved require history.account.continues(initial)
    and initial.latest().has_one_shape_each(live.world)
  claim is_current(partition, history) and history.account.world == live.world
  claim stability.is_final(history.account.latest(), live.world)
  claim terminates

  var first = splitters.0, end = splitters.1
  spec var round = current
  while not is_finished(partition, first) {
    decreases (u32.max_value() - first, u32.max_value() - end)
    invariant follower.is_idle(live) and history.account.continues(initial)
    invariant round.live == live and round.has_led_to(partition, history, first, end)
    invariant first <= end <= max(partition.class_count(), 1) <= u32.max_value()

    follower.run_round(edit partition, edit history, first, end, proof_only(round))
    (first, end) = (end, partition.class_count())
    spec round = RoundStart.after(round.times.began, live, partition, history.account)
  }

  proof nothing_is_left(round, initial, partition, history, first, end)
}

// Whether there are no splitters left, or nothing for them to split.
fn is_finished(partition: Partition, first_splitter: Size) -> Bool {
  partition.class_count() <= first_splitter or partition.class_count() == partition.items.size
}

// The claims above are written in these terms.

// Whether the history is a true one of this graph's partition.
pub spec fn are_true_of(graph: Graph, partition: Finished, history: History) -> Bool {
  is_current(partition.original, history)
    and history.account.world == graph.world()
    and history.ancestry.is_noted_in(partition)
}

proof fn nothing_is_left(
  round: RoundStart,
  initial: Account,
  partition: Partition,
  history: History,
  first: Size,
  end: Size,
) {
  require round.has_led_to(partition, history, first, end), is_finished(partition, first)
  require history.account.continues(initial), initial.latest().has_one_shape_each(round.live.world)
  claim stability.is_final(history.account.latest(), round.live.world)

  (line, last) = (history.account.timeline, history.account.latest())
  prove every a, class in last.classes {
    every b, other in last.classes {
      if class == other { initial.latest().classes[a] == initial.latest().classes[b] }
    }
  } by {
    timeline.were_together(line, initial.timeline.now(), line.now(), a, b)
  }

  if partition.class_count() == partition.items.size {
    are_all_alone(partition)
  } else {
    prove last == round.stage and last == line.stages[round.times.previous]
  }

  stability.is_final_if_stable(round.live, last)
}
