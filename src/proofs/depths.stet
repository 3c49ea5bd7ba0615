// The terms and lemmas that show that each of the counter's rounds adds one depth.
part of counter

spec fn Counter.is_idle(self) -> Bool { @partition.has_no_marks() and @counted.is_empty() }

// Whether it has only cut the earlier classes further, and its ancestry says so.
spec fn Counter.continues(self, earlier: Counter) -> Bool {
  @counts.size == earlier.counts.size
    and @ancestry.class_count() >= earlier.ancestry.class_count()
    and every count in 1..earlier.ancestry.class_count() + 1 {
      every object in 0..@counts.size {
        timeline.ancestor(@ancestry.parents, @partition.class_at(object), count)
          == timeline.ancestor(earlier.ancestry.parents, earlier.partition.class_at(object), count)
      }
    }
}

// Whether two objects should share a class once they've been split by their counts.
spec fn Counter.stay_together(self, a: Int, b: Int) -> Bool {
  require 0 <= a < @counts.size, 0 <= b < @counts.size

  @partition.are_together(a, b) and @counts[a] == @counts[b]
}

spec fn Counter.splits_like(self, other: Counter) -> Bool {
  @counts.size == other.counts.size and every a in 0..u32(@counts.size) {
    every b in 0..u32(@counts.size) { @stay_together(a, b) == other.stay_together(a, b) }
  }
}

spec fn Counter.is_split_by(self, arrivals: [Arrival], earlier: Counter) -> Bool {
  @counts.size == earlier.counts.size and every a in 0..u32(@counts.size) {
    every b in 0..u32(@counts.size) {
      @partition.are_together(a, b)
        == (earlier.partition.are_together(a, b) and arrive_alike(arrivals, a, b))
    }
  }
}

// Whether two objects have the same number of arrivals for each label and splitter.
spec fn arrive_alike(arrivals: [Arrival], a: Object, b: Object) -> Bool {
  opaque

  claim if arrivals.is_empty() { result }

  every label: Label {
    every splitter: Class {
      arrivals.count_of(Arrival { from: a, label, splitter })
        == arrivals.count_of(Arrival { from: b, label, splitter })
    }
  }
}

// Whether there's one arrival for each edge into the classes first..end.
spec fn are_counted(
  arrivals: [Arrival],
  graph: Graph,
  classes: [Class],
  first: Int,
  end: Int,
) -> Bool {
  every each: Arrival {
    arrivals.count_of(each)
      == if first <= each.splitter < end {
        likeness.count_in(graph, classes, each.from, each.label, each.splitter)
      } else {
        0
      }
  }
}

spec fn only_adds(arrivals: [Arrival], before: [Arrival], splitter: Class) -> Bool {
  before.is_prefix_of(arrivals)
    and every at in before.size..arrivals.size { arrivals[at].splitter == splitter }
}

spec fn is_run_start(arrivals: [Arrival], at: Int) -> Bool {
  not (0 < at < arrivals.size and arrivals[at - 1].is_like(arrivals[at]))
}

spec fn is_index(incoming: Rows<Source>, graph: Graph) -> Bool {
  every to in 0..u32(graph.object_count()) { leads_to(incoming.row_or_empty(to), graph, to) }
}

// Whether these are just the edges that lead to an object, once each.
spec fn leads_to(sources: [Source], graph: Graph, to: Object) -> Bool {
  sources.all_distinct(source => source) and every source: Source {
    sources.has(source) == graph.leads(source.from, source.label, to)
  }
}

proof fn counts_members(
  graph: Graph,
  classes: [Class],
  members: [Object],
  from: Object,
  label: Label,
  class: Int,
) {
  require classes.size <= u32.max_value(), members.all_distinct(member => member)
  require every member in members { member < classes.size and classes[member] == class }
  require every object in 0..u32(classes.size) {
    if classes[object] == class { members.has(object) }
  }

  claim members.count(to => graph.leads(from, label, to))
    == likeness.count_in(graph, classes, from, label, class)

  likeness.counts_list(members, classes.size, to => graph.leads(from, label, to))
  unfold likeness.count_in(graph, classes, from, label, class)
}

// A run has all the arrivals of its label and splitter.
proof fn adds_run(arrivals: [Arrival], first: Int, end: Int, a: Object, b: Object) {
  require 0 <= first < end <= arrivals.size, are_in_runs(arrivals), is_run_start(arrivals, first)
  require every at in first..end { arrivals[at].is_like(arrivals[first]) }
  claim arrive_alike(arrivals[..end], a, b)
    == (arrive_alike(arrivals[..first], a, b)
      and arrivals[first..end].count(each => each.from == a)
        == arrivals[first..end].count(each => each.from == b))

  (done, run, key) = (arrivals[..first], arrivals[first..end], arrivals[first])
  prove every each in done { not each.is_like(key) }
  prove every each: Arrival {
    arrivals[..end].count_of(each)
      == if each.is_like(key) {
        run.count(other => other.from == each.from)
      } else {
        done.count_of(each)
      }
  } by {
    prove arrivals[..end] == done + run
    count_of_concat(done, run, each)
    count_of_positive(done, each)
    count_of_positive(run, each)
  }

  prove done.count_of(Arrival { ..key, from: a }) == 0
    and done.count_of(Arrival { ..key, from: b }) == 0
  unfold arrive_alike(arrivals[..end], a, b)
  unfold arrive_alike(done, a, b)
}

proof fn adds_depth(graph: Graph, partition: Partition, ancestry: Ancestry, class_counts: [Class]) {
  require partition.class_count() > 0, are_depths(graph, partition, ancestry, class_counts)
  require likeness.is_exact(graph, class_counts.size, partition.item_classes())
  claim partition.class_count() <= u32.max_value()
    and are_depths(graph, partition, ancestry, class_counts + [u32(partition.class_count())])

  has_few_classes(partition)
  prove classes_before(partition, ancestry, partition.class_count()) == partition.item_classes()
}

proof fn keeps_depths(graph: Graph, before: Counter, after: Counter, class_counts: [Class]) {
  require after.continues(before),
    are_depths(graph, before.partition, before.ancestry, class_counts)
  claim are_depths(graph, after.partition, after.ancestry, class_counts)

  prove every count in class_counts {
    classes_before(after.partition, after.ancestry, count)
      == classes_before(before.partition, before.ancestry, count)
  }
}

proof fn round_deepens(
  graph: Graph,
  before: Counter,
  after: Counter,
  arrivals: [Arrival],
  class_counts: [Class],
  first: Int,
) {
  spec classes = before.partition.item_classes()
  spec end = before.partition.class_count()

  require first == (class_counts.last() else 0),
    are_depths(graph, before.partition, before.ancestry, class_counts)
  require likeness.is_exact(graph, class_counts.size, classes)
  require are_counted(arrivals, graph, classes, first, end), after.is_split_by(arrivals, before)

  claim likeness.is_exact(graph, class_counts.size + 1, after.partition.item_classes())

  has_few_classes(before.partition)
  earlier = classes_before(before.partition, before.ancestry, first)
  if first > 0 {
    prove every a, class in classes { earlier[a] < first } by {
      timeline.ancestor_is_earlier(before.ancestry.parents, class, first)
    }

    prove likeness.descends(classes, earlier, first)
  }

  prove every a in 0..u32(classes.size) {
    every b in 0..u32(classes.size) {
      after.partition.are_together(a, b) == likeness.are_alike(graph, class_counts.size + 1, a, b)
    }
  } by {
    likeness.new_classes_suffice(graph, class_counts.size, classes, earlier, first, end, a, b)
    arrivals_agree(arrivals, graph, classes, first, end, a, b)
  }
}

proof fn arrivals_agree(
  arrivals: [Arrival],
  graph: Graph,
  classes: [Class],
  first: Int,
  end: Int,
  a: Object,
  b: Object,
) {
  require are_counted(arrivals, graph, classes, first, end), 0 <= first <= end <= u32.max_value()
  claim arrive_alike(arrivals, a, b) == likeness.agree(graph, classes, a, b, first, end)

  unfold arrive_alike(arrivals, a, b)
  prove every label: Label {
    every class in first..end {
      likeness.count_in(graph, classes, a, label, class)
          == arrivals.count_of(Arrival { from: a, label, splitter: u32(class) })
        and likeness.count_in(graph, classes, b, label, class)
          == arrivals.count_of(Arrival { from: b, label, splitter: u32(class) })
    }
  }
}

// The rounds end when one makes no class, or each object is alone.
proof fn nothing_is_left(
  graph: Graph,
  partition: Partition,
  ancestry: Ancestry,
  class_counts: [Class],
) {
  spec last = class_counts.size - 1

  require are_depths(graph, partition, ancestry, class_counts),
    class_counts.last() == partition.class_count()
  require partition.class_count() == partition.items.size
    or class_counts.get(last - 1) == partition.class_count()

  claim is_final(graph, partition)

  classes = partition.item_classes()
  prove classes_before(partition, ancestry, partition.class_count()) == classes
  prove every depth: Size {
    every a in 0..classes.size {
      every b in 0..classes.size {
        if partition.are_together(a, b) { likeness.are_alike(graph, depth, a, b) }
      }
    }
  } by {
    if depth <= last {
      earlier = classes_before(partition, ancestry, class_counts[depth])
      prove likeness.is_exact(graph, depth, earlier) and earlier[a] == earlier[b]
    } else if partition.class_count() == classes.size {
      are_all_alone(partition)
      unfold likeness.are_alike(graph, depth, a, a)
    } else {
      likeness.stays_exact(graph, last - 1, classes, depth)
    }
  }
}
