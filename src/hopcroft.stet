// Splits objects into classes until the members of each are interchangeable, by Hopcroft's method.
//
// The objects start in one class for each kind. A class is then used as a *splitter*: for each link
// name, the objects whose link leads into the splitter are parted from those whose link doesn't.
// Every class is a splitter once, and a split only makes a new class of its smaller half. The
// larger half can be skipped, since a link that leads into the whole and not into the smaller half
// must lead there. So each of n objects is in at most log2(n) + 1 splitters.
//
// The textbook method skips one of the first classes too. Here that place is taken by "missing",
// which is where an absent link leads, so every kind has to be a splitter.
import ../partition { Class, Partition }
import ./batch { Arrival, Batch }
import ./history { History }
import ./incoming { Incoming }
import ./objects { Graph, Object }
import ./rows

// A batch of this many links stays in the processor's cache.
const default_batch_size = 4096

// How many steps ahead of its use something is prefetched.
const lookahead = 12

data Member { object: Object, splitter: Class }

type Refiner {
  partition: Partition,
  history: History,
  incoming: Incoming,
  batch: Batch,
  batch_size: Size,
}

pub fn refine(graph: Graph, batch_size: Size = default_batch_size) -> (Partition, History) {
  var refiner = Refiner {
    partition: by_kind(graph),
    history: History(graph.kind_count()),
    incoming: Incoming(graph.layouts),
    batch: Batch(graph.link_name_count()),
    batch_size,
  }

  refiner.run()
  (refiner.partition, refiner.history)
}

// A round's splitters are the classes that the last round made, as they were when it ended. That
// way, round k parts just the objects whose nearest difference is k links away, which is what makes
// the reported paths shortest.
fn Refiner.run(edit self) {
  var members = List<Member>(), used = 0
  while used < @partition.class_count() < @partition.items.size {
    members.clear()
    for splitter in u32(used)..u32(@partition.class_count()) {
      for object in @partition.members(splitter) { members.push(Member { object, splitter }) }
    }

    used = @partition.class_count()
    @run_round(members)
  }
}

// Each splitter's members are together in the list.
fn Refiner.run_round(edit self, members: [Member]) {
  for at, Member { object, splitter } in members {
    if members.get(at + 2 * lookahead) is some(later) { @incoming.prefetch_start(later.object) }
    if members.get(at + lookahead) is some(soon) { @incoming.prefetch_links(soon.object) }
    for link in @incoming.links(object) {
      @batch.add(Arrival { from: link.object, name: link.name, splitter })
    }

    // A batch can't end inside a splitter, since half of one would part interchangeable objects.
    is_last = at + 1 == members.size
    if is_last or (@batch.count() >= @batch_size and members[at + 1].splitter != splitter) {
      split_by(@batch.drain_by_name(), edit @partition, edit @history)
    }
  }
}

// Splits once for each run of arrivals that have the same name and splitter.
fn split_by(arrivals: [Arrival], edit partition: Partition, edit history: History) {
  for at, Arrival { from, name, splitter } in arrivals {
    if arrivals.get(at + 2 * lookahead) is some(later) { partition.prefetch_item(later.from) }
    if arrivals.get(at + lookahead) is some(soon) { partition.prefetch_class_of(soon.from) }
    partition.mark(from)

    if arrivals.get(at + 1) is some(next) and next.name == name and next.splitter == splitter {
      continue
    }

    partition.split((kept, made) => history.record(kept, made, name))
  }
}

fn by_kind(graph: Graph) -> Partition {
  var partition = Partition(u32(graph.object_count()))
  kinds = List.filled_by(graph.object_count(), object => graph.layouts.kind_of(u32(object)))
  members = rows.group(kinds, graph.kind_count(), kind => kind, (object, _) => u32(object))
  for kind in 0..graph.kind_count() {
    for object in members.row(kind) { partition.mark(object) }
    partition.split((_, _) => {})
  }

  partition
}
