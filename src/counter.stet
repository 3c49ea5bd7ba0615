// Splits the objects of a graph that has groups, until the members of each class are alike to every
// depth.
//
// This is the method of src/hopcroft.stet, except that it counts. A link is treated as a group of
// one, and two objects are parted if their groups of some name have different numbers of members in
// a splitter. The half that keeps its class's number can still be skipped, since its count is the
// whole's less the other half's.
//
// A round's splitters are the classes that the last round made, as they were when it ended. So
// after round k, two objects share a class exactly when they're alike to depth k.
import ../partition { Class, Finished, Partition }
import ./batch { Arrival, Batch }
import ./groups { Graph, Label }
import ./history { History }
import ./hopcroft
import ./objects { LinkEnd, Object }
import ./rows { Rows }
import ./start

// How many steps ahead of its use something is prefetched.
const lookahead = 12

// The lists are only kept so that a round of one splitter allocates nothing.
type Counter {
  partition: Partition,
  history: History = History(),
  counts: List<u32>,           // How many members each object has in the splitter, under one label.
  counted: List<Object> = [],  // The objects whose count isn't 0.
}

// The classes, and how they came about.
pub data Refinement {
  partition: Finished,  // Each object's note is the parent of its class.
  history: History,
  class_counts: List<Class>,  // How many there were at each depth, if the graph has groups.
}

// Two objects have the same class at a depth exactly when they're alike to that depth.
pub fn Refinement.class_at(self, depth: Size, object: Object) -> Class {
  @history.ancestor_before(@partition.class_of(object), @class_counts[depth])
}

pub fn refine(graph: Graph) -> Refinement {
  if graph.has_groups() { return run_rounds(graph) }
  (partition, history) = hopcroft.refine(graph.plain, hopcroft.usual_tuning(graph.object_count()))
  finish(partition, history, [])
}

fn finish(
  take partition: Partition,
  take history: History,
  take class_counts: List<Class>,
) -> Refinement {
  Refinement { partition: partition.finish(class => history.parent(class)), history, class_counts }
}

fn run_rounds(graph: Graph) -> Refinement {
  size = graph.object_count()
  incoming = index(graph)
  var counter = Counter { partition: Partition(u32(size)), counts: List.filled(size, u32(0)) }
  counter.split_by_kind(graph)

  var batch = Batch(graph.label_count()), arrivals = List<Arrival>()
  var class_counts = List<Class>(), first: Size = 0
  loop {
    end = counter.partition.class_count()
    class_counts.push(u32(end))
    if end == first or end == size {
      return finish(counter.partition, counter.history, class_counts)
    }

    for splitter in first..end {
      collect(edit batch, incoming, counter.partition.members(splitter), u32(splitter))
    }

    batch.drain_by_name(edit arrivals)
    counter.split_by(arrivals)
    first = end
  }
}

// A row for each object, of the other ends of the edges that lead to it.
fn index(graph: Graph) -> Rows<LinkEnd> {
  edges = graph.edges()
  rows.group(
    edges,
    graph.object_count(),
    edge => edge.to,
    (_, edge) => LinkEnd { name: edge.name, object: edge.from },
    proof_only(edges.map(edge => edge.to)),
  )
}

fn collect(edit batch: Batch, incoming: Rows<LinkEnd>, members: [Object], splitter: Class) {
  for member in members {
    for end in incoming.row(member) {
      batch.add(Arrival { from: end.object, name: end.name, splitter })
    }
  }
}

// A path needs no label to tell two kinds apart, so these cuts are all recorded under the first.
fn Counter.split_by_kind(edit self, graph: Graph) {
  kinds = List.filled_by(graph.object_count(), object => graph.plain.layouts.kind_of(u32(object)))
  by_kind = start.items_by_kind(kinds, graph.plain.kind_count())
  for kind in 0..graph.plain.kind_count() {
    @partition.mark_each(by_kind.row(kind))
    @split_marked(0)
  }
}

// Splits once for each run of arrivals that have the same label and splitter.
fn Counter.split_by(edit self, arrivals: [Arrival]) {
  for at, arrival in arrivals {
    if arrivals.get(at + lookahead) is some(soon) {
      @counts.prefetch(soon.from)
      @partition.prefetch_item(soon.from)
    }

    if @counts[arrival.from] == 0 { @counted.push(arrival.from) }
    @counts[arrival.from] += 1
    if arrivals.get(at + 1) is some(next) and next.is_like(arrival) { continue }

    @split_by_count(arrival.name)
  }
}

// Parts the objects that have at least one member from the rest, then those that have at least two,
// and so on. That takes one mark for each member that was counted, and leaves every count at 0.
fn Counter.split_by_count(edit self, label: Label) {
  while not @counted.is_empty() {
    @partition.mark_each(@counted)
    @split_marked(label)
    for object in @counted { @counts[object] -= 1 }
    @counted.retain(object => @counts[object] > 0)
  }
}

fn Counter.split_marked(edit self, label: Label) {
  while @partition.split_next() is some(split) {
    if split.is_cut { @history.add_class_by_link(split.kept, label) }
  }
}
