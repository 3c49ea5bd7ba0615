// Splits the objects of a graph that has groups, until the members of each class are alike to every
// depth.
//
// This is the method of src/hopcroft.stet, except that it counts. A link is treated as a group of
// one, and two objects are parted if their groups of some name have different numbers of members in
// a splitter. The half that keeps its class's number can still be skipped, since its count is the
// whole's less the other half's.
//
// A round's splitters are the classes that the last round made, as they were when it ended. So
// after round k, two objects share a class exactly when they're alike to depth k.
part proofs/depths

import ../partition { Class, Finished, Partition, are_all_alone, has_few_classes }
import ./ancestry { Ancestry }
import ./batch { Arrival, Batch, are_by_splitter, are_in_runs }
import ./edges { Label, Source }
import ./groups { Graph }
import ./lineage { Lineage, Refinement, are_depths, classes_before, is_final }
import ./objects { Object }
import ./proofs/likeness
import ./proofs/timeline
import ./rows { Rows }
import ./start { items_by_kind }

// How many steps ahead of its use something is prefetched.
const lookahead = 12

// `counts` and `counted` are only kept so that a round of one splitter allocates nothing.
type Counter {
  partition: Partition,
  ancestry: Ancestry = Ancestry(),
  labels: List<Label> = [],    // These are for the Lineage.
  counts: List<u32>,           // How many members each object has in the splitter, under one label.
  counted: List<Object> = [],  // The objects whose count isn't 0.
}
  claim @ancestry.class_count() == @partition.class_count()
    and @counts.size == @partition.items.size
  claim @counted.all_distinct(object => object)
    and every object in @counted { object < @counts.size }
  claim every object in 0..u32(@counts.size) { (@counts[object] > 0) == @counted.has(object) }

// Returns the classes, and how they came about.
pub fn refine(graph: Graph) -> (Finished, Lineage) {
  proved require graph.has_groups()
  claim Refinement { partition: result.0, lineage: result.1 }.is_of(graph)

  size = graph.object_count()
  incoming = edges.index(graph.edges(), u32(size))
  prove is_index(incoming, graph)
  var counter = Counter { partition: Partition(u32(size)), counts: List.filled(size, u32(0)) }
  counter.split_by_kind(graph)

  var batch = Batch(graph.label_count()), arrivals = List<Arrival>()
  var class_counts = List<Class>(), first: Size = 0
  loop {
    invariant counter.is_idle() and batch.arrivals.is_empty() and counter.counts.size == size
    invariant first == (class_counts.last() else 0)
    invariant are_depths(graph, counter.partition, counter.ancestry, class_counts)
    invariant likeness.is_exact(graph, class_counts.size, counter.partition.item_classes())

    spec depth = class_counts.size
    spec before = counter
    end = counter.partition.class_count()
    proof adds_depth(graph, counter.partition, counter.ancestry, class_counts)
    class_counts.push(u32(end))
    if end == first or end == size {
      proof nothing_is_left(graph, counter.partition, counter.ancestry, class_counts)
      Counter { partition, ancestry, labels, .. } = take counter
      return (ancestry.finish(partition), Lineage { ancestry, class_counts, labels })
    }

    collect(edit batch, incoming, counter.partition, first, proof_only(graph))
    batch.drain_by_label(edit arrivals)
    prove are_counted(arrivals, graph, before.partition.item_classes(), first, end)
    counter.split_by(arrivals)
    proof round_deepens(graph, before, counter, arrivals, class_counts[..depth], first)
    proof keeps_depths(graph, before, counter, class_counts)
    first = end
  }
}

// Adds the edges that lead into the classes from `first` on.
fn collect(
  edit batch: Batch,
  incoming: Rows<Source>,
  partition: Partition,
  first: Size,
  graph: ProofOnly<Graph>,
) {
  spec classes = partition.item_classes()

  proved require is_index(incoming, graph) and partition.items.size == graph.object_count()
  proved require batch.arrivals.is_empty() and first <= partition.class_count()
  claim are_counted(batch.arrivals, graph, classes, first, partition.class_count())
  claim are_by_splitter(batch.arrivals)

  for splitter in first..partition.class_count() {
    invariant are_counted(batch.arrivals, graph, classes, first, splitter)
    invariant are_by_splitter(batch.arrivals)
    invariant every arrival in batch.arrivals { arrival.splitter < splitter }

    members = partition.members(splitter)
    collect_splitter(edit batch, incoming, members, u32(splitter), graph)
    prove every from: Object {
      every label: Label {
        members.count(to => graph.leads(from, label, to))
          == likeness.count_in(graph, classes, from, label, splitter)
      }
    } by {
      counts_members(graph, classes, members, from, label, splitter)
    }
  }
}

inline fn collect_splitter(
  edit batch: Batch,
  incoming: Rows<Source>,
  members: [Object],
  splitter: Class,
  graph: ProofOnly<Graph>,
) {
  spec before = old batch.arrivals

  proved require is_index(incoming, graph)
    and every member in members { member < graph.object_count() }
  claim only_adds(batch.arrivals, before, splitter)
  claim every each: Arrival {
    batch.arrivals.count_of(each)
      == before.count_of(each)
        + if each.splitter == splitter {
          members.count(to => graph.leads(each.from, each.label, to))
        } else {
          0
        }
  }

  for at, member in members {
    invariant only_adds(batch.arrivals, before, splitter)
    invariant every each: Arrival {
      batch.arrivals.count_of(each)
        == before.count_of(each)
          + if each.splitter == splitter {
            members[..at].count(to => graph.leads(each.from, each.label, to))
          } else {
            0
          }
    }

    spec so_far = batch.arrivals
    sources = incoming.row(member)
    prove leads_to(sources, graph, member)
    for done, source in sources {
      invariant only_adds(batch.arrivals, before, splitter)
      invariant every each: Arrival {
        batch.arrivals.count_of(each)
          == so_far.count_of(each) + Int(
            each.splitter == splitter
              and sources[..done].has(Source { label: each.label, from: each.from })
          )
      }

      batch.add(Arrival { from: source.from, label: source.label, splitter })
    }
  }
}

fn Counter.split_by_kind(edit self, graph: Graph) {
  proved require @is_idle() and @counts.size == graph.object_count()
  proved require every object in 0..@counts.size { @partition.class_at(object) == 0 }
  claim @is_idle() and @counts.size == graph.object_count()
  claim likeness.is_exact(graph, 0, @partition.item_classes())

  kinds = List.filled_by(graph.object_count(), object => graph.plain.layouts.kind_of(u32(object)))
  by_kind = items_by_kind(kinds, graph.plain.kind_count())
  for kind in 0..graph.plain.kind_count() {
    invariant @is_idle() and @counts.size == kinds.size
    invariant every a in 0..u32(kinds.size) {
      every b in 0..u32(kinds.size) {
        @partition.are_together(a, b) == (min(kinds[a], kind) == min(kinds[b], kind))
      }
    }

    @partition.mark_each(by_kind.row(kind))
    @split_marked()
  }

  prove every a in 0..u32(kinds.size) {
    every b in 0..u32(kinds.size) { likeness.are_alike(graph, 0, a, b) == (kinds[a] == kinds[b]) }
  } by {
    unfold likeness.are_alike(graph, 0, a, b)
  }
}

// Splits once for each run of arrivals that have the same label and splitter.
fn Counter.split_by(edit self, arrivals: [Arrival]) {
  proved require @is_idle() and are_in_runs(arrivals)
  claim @is_idle() and @continues(old self) and @is_split_by(arrivals, old self)

  spec var first = 0
  for at, arrival in arrivals {
    invariant @partition.has_no_marks() and @continues(old self)
    invariant 0 <= first <= at and @is_split_by(arrivals[..first], old self)
    invariant is_run_start(arrivals, first)
      and every i in first..at { at < arrivals.size and arrivals[i].is_like(arrivals[at]) }
    invariant every object, count in @counts {
      count == arrivals[first..at].count(each => each.from == object)
    }

    if arrivals.get(at + lookahead) is some(soon) {
      @counts.prefetch(soon.from)
      @partition.prefetch_item(soon.from)
    }

    if @counts[arrival.from] == 0 { @counted.push(arrival.from) }
    @counts[arrival.from] += 1
    if arrivals.get(at + 1) is some(next) and next.is_like(arrival) { continue }

    spec counts = @counts
    prove every a in 0..u32(counts.size) {
      every b in 0..u32(counts.size) {
        arrive_alike(arrivals[..at + 1], a, b)
          == (arrive_alike(arrivals[..first], a, b) and counts[a] == counts[b])
      }
    } by {
      adds_run(arrivals, first, at + 1, a, b)
    }

    @split_by_count(arrival.label)
    spec first = at + 1
  }
}

// Parts the objects that have at least one member from the rest, then those that have at least two,
// and so on. That takes one mark for each member that was counted, and leaves every count at 0.
fn Counter.split_by_count(edit self, label: Label) {
  proved require @partition.has_no_marks()
  claim @is_idle() and @continues(old self) and @splits_like(old self)

  earlier_count = @ancestry.class_count()
  while not @counted.is_empty() {
    invariant @partition.has_no_marks() and @continues(old self) and @splits_like(old self)

    @partition.mark_each(@counted)
    @split_marked()
    spec before = @counts
    for at, object in @counted {
      invariant @counts.size == before.size and every each in 0..u32(before.size) {
        @counts[each] == before[each] - Int(@counted[..at].has(each))
      }

      @counts[object] -= 1
    }

    @counted.retain(object => @counts[object] > 0)
  }

  @labels.grow_by(@ancestry.class_count() - earlier_count, label)
}

fn Counter.split_marked(edit self) {
  claim @partition.has_no_marks() and @continues(old self)
  claim @counts == old @counts and @counted == old @counted
  claim every a in 0..@counts.size {
    every b in 0..@counts.size {
      @partition.are_together(a, b) == (old @partition).stay_together(a, b)
    }
  }

  loop {
    invariant @continues(old self)
    invariant every a in 0..@counts.size {
      every b in 0..@counts.size {
        @partition.stay_together(a, b) == (old @partition).stay_together(a, b)
      }
    }

    split = @partition.split_next() else break
    if split.is_cut {
      proof timeline.keeps_ancestors(@ancestry.parents, split.kept)
      @ancestry.add_class(split.kept)
    }
  }
}
