// What it means for two objects to be alike to a depth, and why a round of counting adds one to it.
import ../../partition { Class }
import ../edges { Label }
import ../groups { Graph }

// Two groups can be paired off exactly when they have the same number of members like any object.
// A link counts as a group of one, under a label of its own.
pub spec fn are_alike(graph: Graph, depth: Int, a: Int, b: Int) -> Bool {
  opaque

  decreases (depth, 0)

  graph.kinds().get(a) == graph.kinds().get(b)
    and (depth <= 0 or every label: Label {
      every sample in 0..graph.object_count() {
        count_like(graph, depth - 1, a, label, sample)
          == count_like(graph, depth - 1, b, label, sample)
      }
    })
}

// How many members of an object's group are alike to the sample, to this depth.
pub spec fn count_like(graph: Graph, depth: Int, from: Int, label: Label, sample: Int) -> Int {
  opaque

  decreases (depth, 1)

  if depth < 0 { return 0 }
  range_list(0, graph.object_count())
    .count(to => graph.leads(from, label, to) and are_alike(graph, depth, to, sample))
}

// How many members of an object's group are in a class.
pub spec fn count_in(graph: Graph, classes: [Class], from: Int, label: Label, class: Int) -> Int {
  opaque

  range_list(0, classes.size).count(to => graph.leads(from, label, to) and classes[to] == class)
}

// Whether two objects share a class exactly when they're alike to this depth.
pub spec fn is_exact(graph: Graph, depth: Int, classes: [Class]) -> Bool {
  opaque

  classes.size == graph.object_count() and every a, class in classes {
    every b, other in classes { (class == other) == are_alike(graph, depth, a, b) }
  }
}

// Whether two objects' groups have the same numbers of members in each of the classes first..end.
pub spec fn agree(graph: Graph, classes: [Class], a: Int, b: Int, first: Int, end: Int) -> Bool {
  every label: Label {
    every class in first..end {
      count_in(graph, classes, a, label, class) == count_in(graph, classes, b, label, class)
    }
  }
}

// Whether the classes from `first` on were cut from the earlier ones.
pub spec fn descends(classes: [Class], earlier: [Class], first: Int) -> Bool {
  classes.size == earlier.size and every a, class in classes {
    earlier[a] < first
      and (class >= first or class == earlier[a])
      and every b, other in classes { class != other or earlier[a] == earlier[b] }
  }
}

pub proof fn counts_by_class(
  graph: Graph,
  depth: Int,
  classes: [Class],
  from: Int,
  label: Label,
  sample: Int,
) {
  require depth >= 0, is_exact(graph, depth, classes), 0 <= sample < classes.size
  claim count_like(graph, depth, from, label, sample)
    == count_in(graph, classes, from, label, classes[sample])
}

// One more depth is a matter of the counts in every class.
proof fn deepens(graph: Graph, depth: Int, classes: [Class], end: Int, a: Int, b: Int) {
  require depth >= 0, is_exact(graph, depth, classes), every class in classes { class < end }
  claim are_alike(graph, depth + 1, a, b)
    == (graph.kinds().get(a) == graph.kinds().get(b) and agree(graph, classes, a, b, 0, end))

  unfold are_alike(graph, depth + 1, a, b)
  prove classes.size == graph.object_count()
  prove every label: Label {
    every sample in 0..classes.size {
      count_like(graph, depth, a, label, sample)
          == count_in(graph, classes, a, label, classes[sample])
        and count_like(graph, depth, b, label, sample)
          == count_in(graph, classes, b, label, classes[sample])
    }
  } by {
    counts_by_class(graph, depth, classes, a, label, sample)
    counts_by_class(graph, depth, classes, b, label, sample)
  }

  if are_alike(graph, depth + 1, a, b) {
    prove every label: Label {
      every class in 0..end {
        count_in(graph, classes, a, label, class) == count_in(graph, classes, b, label, class)
      }
    } by {
      if classes.find_where(each => each == class) is some(sample) {
        prove count_like(graph, depth, a, label, sample)
          == count_like(graph, depth, b, label, sample)
      } else {
        prove count_in(graph, classes, a, label, class) == 0
        prove count_in(graph, classes, b, label, class) == 0
      }
    }
  }
}

// The members that have left an earlier class, for the classes before `end`.
spec fn count_moved(
  graph: Graph,
  classes: [Class],
  earlier: [Class],
  from: Int,
  label: Label,
  class: Int,
  end: Int,
) -> Int {
  range_list(0, classes.size).count(to => {
    graph.leads(from, label, to)
      and earlier.get(to) is some(was)
      and was == class
      and class != classes[to]
      and classes[to] < end
  })
}

proof fn moves_agree(
  graph: Graph,
  classes: [Class],
  earlier: [Class],
  a: Int,
  b: Int,
  label: Label,
  class: Int,
  first: Int,
  end: Int,
) {
  require descends(classes, earlier, first), agree(graph, classes, a, b, first, end)
  decreases end - first
  claim count_moved(graph, classes, earlier, a, label, class, end)
    == count_moved(graph, classes, earlier, b, label, class, end)

  if end <= first {
    prove count_moved(graph, classes, earlier, a, label, class, end) == 0
    prove count_moved(graph, classes, earlier, b, label, class, end) == 0
  } else {
    moves_agree(graph, classes, earlier, a, b, label, class, first, end - 1)
    moves_one_more(graph, classes, earlier, a, label, class, first, end - 1)
    moves_one_more(graph, classes, earlier, b, label, class, first, end - 1)
  }
}

proof fn moves_one_more(
  graph: Graph,
  classes: [Class],
  earlier: [Class],
  from: Int,
  label: Label,
  class: Int,
  first: Int,
  made: Int,
) {
  spec is_piece = any to, each in classes {
    each == made and earlier.get(to) is some(was) and was == class
  }

  require descends(classes, earlier, first), first <= made

  claim count_moved(graph, classes, earlier, from, label, class, made + 1)
    == count_moved(graph, classes, earlier, from, label, class, made)
      + if is_piece { count_in(graph, classes, from, label, made) } else { 0 }

  unfold count_in(graph, classes, from, label, made)
}

// An earlier class's count is that of the half that kept its number, and of those that left.
proof fn adds_up(
  graph: Graph,
  classes: [Class],
  earlier: [Class],
  from: Int,
  label: Label,
  class: Int,
  first: Int,
  end: Int,
) {
  require descends(classes, earlier, first), class < first, every each in classes { each < end }
  claim count_in(graph, earlier, from, label, class)
    == count_in(graph, classes, from, label, class)
      + count_moved(graph, classes, earlier, from, label, class, end)

  unfold count_in(graph, earlier, from, label, class)
  unfold count_in(graph, classes, from, label, class)
}

// So only the classes that the last round made have to be counted.
pub proof fn new_classes_suffice(
  graph: Graph,
  depth: Int,
  classes: [Class],
  earlier: [Class],
  first: Int,
  end: Int,
  a: Int,
  b: Int,
) {
  require depth >= 0, is_exact(graph, depth, classes), every class in classes { class < end }
  require 0 <= first <= end, 0 <= a < classes.size, 0 <= b < classes.size
  require if depth == 0 {
    first == 0
  } else {
    is_exact(graph, depth - 1, earlier) and descends(classes, earlier, first)
  }

  claim are_alike(graph, depth + 1, a, b)
    == (classes[a] == classes[b] and agree(graph, classes, a, b, first, end))

  deepens(graph, depth, classes, end, a, b)
  prove (classes[a] == classes[b]) == are_alike(graph, depth, a, b)
  if depth == 0 {
    unfold are_alike(graph, 0, a, b)
  } else if agree(graph, classes, a, b, first, end) {
    deepens(graph, depth - 1, earlier, first, a, b)
    prove every label: Label {
      every class in 0..first {
        (count_in(graph, classes, a, label, class) == count_in(graph, classes, b, label, class))
          == (count_in(graph, earlier, a, label, class)
            == count_in(graph, earlier, b, label, class))
      }
    } by {
      moves_agree(graph, classes, earlier, a, b, label, class, first, end)
      adds_up(graph, classes, earlier, a, label, class, first, end)
      adds_up(graph, classes, earlier, b, label, class, first, end)
    }
  }
}

// Once a depth parts no more objects, no greater one does.
pub proof fn stays_exact(graph: Graph, depth: Int, classes: [Class], later: Int) {
  require 0 <= depth <= later, is_exact(graph, depth, classes), is_exact(graph, depth + 1, classes)
  decreases later
  claim is_exact(graph, later, classes)

  if later > depth {
    stays_exact(graph, depth, classes, later - 1)
    prove every a in 0..classes.size {
      every b in 0..classes.size {
        are_alike(graph, later, a, b) == are_alike(graph, depth + 1, a, b)
      }
    } by {
      deepens(graph, later - 1, classes, Int(u32.max_value()) + 1, a, b)
      deepens(graph, depth, classes, Int(u32.max_value()) + 1, a, b)
    }
  }
}

// Counting a list of objects is the same as counting all those that it has.
pub proof fn counts_list(objects: [u32], size: Int, is_counted: fn(Int) -> Bool) {
  require objects.all_distinct(object => object), every object in objects { object < size }
  decreases objects.size
  claim objects.count(object => is_counted(object))
    == range_list(0, size).count(to => is_counted(to) and any object in objects { object == to })

  if objects.last() is some(last) {
    rest = objects[..objects.size - 1]
    counts_list(rest, size, is_counted)
    count_differs_at(
      range_list(0, size),
      last,
      to => is_counted(to) and any object in objects { object == to },
      to => is_counted(to) and any object in rest { object == to },
    )
  }
}
