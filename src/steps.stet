// Finds a path through links and groups that tells two objects apart.
part proofs/paths

import ../partition { Class }
import ./difference
import ./edges { Label }
import ./groups { Graph }
import ./lineage { Refinement }
import ./objects { Object }
import ./printing { is_visible, show_difference, show_group_step, show_name }
import ./proofs/likeness

// A step into a group has the group's name, and then a member of the left side's and of the
// right's.
//
// A member is only named if it's *left over*: at a step from objects that first differ at depth d,
// its own group has more members alike to it to depth d - 1 than the other side's has. In a path's
// last step, a side with the smaller group names none.
//
// A member that both groups hold is never named. If there's a choice among the rest, the left side
// names its lowest, and the right side its lowest that first differs from that one at depth d - 1.
pub type Step = link(Text) | group(Text, Object?, Object?)

Step is Shown {
  fn text(self) -> Text {
    claim is_visible(result)

    match self {
      :link(name) => show_name(name)
      :group(name, left, right) => show_group_step(name, left, right)
    }
  }
}

// Following `path` from each of two objects leads to these kinds, which differ. A kind is none if
// the last step leads to nothing on that side. The path is empty if the objects' own kinds differ.
pub data Difference { path: List<Step>, left_kind: Text?, right_kind: Text? }

Difference is Shown {
  fn text(self) -> Text {
    claim is_visible(result)

    show_difference(@path.map(step => step.text()), @left_kind, @right_kind)
  }
}

// The same difference, with a step for each of its links.
pub fn of_links(take found: difference.Difference) -> Difference {
  difference.Difference { path: names, left_kind, right_kind } = take found
  var path = List<Step>()
  path.reserve_exact(names.size)
  for name in take names { path.push(:link(name)) }
  Difference { path, left_kind, right_kind }
}

// Whether the path has a step for each depth to which the objects are alike, leads to a pair that
// first differs one depth lower each time, names the lowest members that it may, and ends at the
// two kinds.
pub spec fn Difference.shows(self, graph: Graph, left: Object, right: Object) -> Bool {
  (a, b) = reached(graph, left, right, @path)
  are_fair(graph, left, right, @path, @path.size)
    and @left_kind == kind_text(graph, a)
    and @right_kind == kind_text(graph, b)
    and @left_kind != @right_kind
}

// Explains two objects of different classes. Each step leads to two that first differ one depth
// lower, so no other path is shorter.
pub fn find(graph: Graph, refinement: Refinement, left: Object, right: Object) -> Difference {
  proved require refinement.is_of(graph) and are_apart(refinement, left, right)
  claim result.shows(graph, left, right)

  length = first_difference(graph, refinement, left, right)
  var path = List<Step>(), ends: (Object?, Object?) = (left, right)
  for depth in reverse 0..length {
    invariant path.size == length - depth and are_fair(graph, left, right, path, length)
    invariant ends == reached(graph, left, right, path) and differ_at(graph, depth, ends)

    (some(a), some(b)) =
      ends else panic("objects that are alike to depth 1 have groups of one size")
    label = refinement.parting_label(a, b)
    ends = left_over(graph, refinement, depth, label, a, b)
    step = name_step(graph, label, ends)
    proof takes_step(graph, left, right, path, length, step, label, ends)
    path.push(step)
  }

  proof shows_kinds(graph, ends)
  Difference { path, left_kind: kind_of(graph, ends.0), right_kind: kind_of(graph, ends.1) }
}

fn name_step(graph: Graph, label: Label, ends: (Object?, Object?)) -> Step {
  claim result.label(graph) == label and if result is :group(_, a, b) { (a, b) == ends }
  claim (result is :link(_)) == (graph.group_of(label) is none)

  name = graph.group_of(label) else return :link(graph.plain.link_name(label))
  :group(graph.group_name(name), ends.0, ends.1)
}

fn kind_of(graph: Graph, object: Object?) -> Str? {
  claim result == kind_text(graph, object)

  graph.kind(try object)
}

// The least depth to which two objects aren't alike.
fn first_difference(graph: Graph, refinement: Refinement, left: Object, right: Object) -> Size {
  proved require refinement.is_of(graph) and max(left, right) < graph.object_count()
  claim result < refinement.lineage.class_counts.size and differ_at(graph, result, (left, right))

  var depth: Size = 0
  while refinement.class_at(depth, left) == refinement.class_at(depth, right) {
    invariant depth == 0 or likeness.are_alike(graph, depth - 1, left, right)

    prove likeness.is_exact(graph, depth, refinement.classes_at(depth))
    depth += 1
  }

  prove likeness.is_exact(graph, depth, refinement.classes_at(depth))
  depth
}

// Picks a member of each object's group that's left over at this depth and isn't in the other's, or
// none of a smaller group. Shared members cancel out, so a class with a surplus always has one.
fn left_over(
  graph: Graph,
  refinement: Refinement,
  depth: Size,
  label: Label,
  left: Object,
  right: Object,
) -> (Object?, Object?) {
  proved require refinement.is_of(graph) and depth < refinement.lineage.class_counts.size
  claim may_name(graph, depth, label, result.0, left, right)
  claim may_name(graph, depth, label, result.1, right, left)
  claim differ_at(graph, depth, result)
  claim are_lowest(graph, depth, label, result, left, right)

  spec classes = refinement.classes_at(depth)
  (lefts, rights) = (graph.targets(left, label), graph.targets(right, label))
  var surplus = Map<Class, Int>()
  tally(edit surplus, refinement, depth, lefts, 1)
  tally(edit surplus, refinement, depth, rights, -1)
  prove likeness.is_exact(graph, depth, classes)
  prove every member in lefts + rights {
    member < classes.size
      and (surplus.get(classes[member]) else 0)
        == likeness.count_like(graph, depth, left, label, member)
          - likeness.count_like(graph, depth, right, label, member)
  } by {
    counts_targets(graph, depth, classes, lefts, left, label, member)
    counts_targets(graph, depth, classes, rights, right, label, member)
  }

  proof sizes_targets(graph, lefts, left, label)
  proof sizes_targets(graph, rights, right, label)
  var a: Object? = none, b: Object? = none
  if lefts.size >= rights.size {
    a = lefts.first_where(member => {
      surplus[refinement.class_at(depth, member)] > 0 and not holds(rights, member)
    }) else panic("the groups that parted two objects can't be paired off")
  }

  // The groups pair off one depth lower, so the right has a member that's like `a` to that depth
  // and is left over too. Any other would show a difference that the groups don't have.
  if rights.size >= lefts.size {
    b = rights.first_where(member => {
      surplus[refinement.class_at(depth, member)] < 0
        and not holds(lefts, member)
        and (depth == 0
          or (a is some(partner)
            and refinement.class_at(depth - 1, partner) == refinement.class_at(depth - 1, member)))
    }) else panic("a left-over member has a partner")
  }

  prove depth == 0 or likeness.is_exact(graph, depth - 1, refinement.classes_at(depth - 1))
  prove every member in lefts {
    if member < (a else 0) { not may_name(graph, depth, label, member, left, right) }
  }

  prove every member in rights {
    if member < (b else 0) and may_name(graph, depth, label, member, right, left) {
      not differ_at(graph, depth, (a, member))
    }
  }

  (a, b)
}

fn holds(members: [Object], object: Object) -> Bool {
  proved require groups.rises(members)
  claim result == members.has(object)

  members.get(members.partition_point(member => member < object)) == object
}

// Adds the weight to each member's class at this depth.
fn tally(
  edit totals: Map<Class, Int>,
  refinement: Refinement,
  depth: Size,
  members: [Object],
  weight: Int,
) {
  spec classes = refinement.classes_at(depth)

  proved require refinement.lineage.class_counts.get(depth) is some(count) and count > 0
  claim every class: Class {
    (totals.get(class) else 0)
      == ((old totals).get(class) else 0)
        + weight * members.count(member => classes.get(member) == class)
  }

  for at, member in members {
    invariant every class: Class {
      (totals.get(class) else 0)
        == ((old totals).get(class) else 0)
          + weight * members[..at].count(each => classes.get(each) == class)
    }

    totals.get_or_insert(refinement.class_at(depth, member), 0) += weight
  }
}

// The claims above are written in these terms.

spec fn are_apart(refinement: Refinement, a: Object, b: Object) -> Bool {
  classes = refinement.partition.original
  max(a, b) < classes.items.size and not classes.are_together(a, b)
}

spec fn kind_text(graph: Graph, object: Object?) -> Text? { graph.kinds().get(try object) }

spec fn Step.label(self, graph: Graph) -> Label? {
  match self {
    :link(name) => graph.link_label(name)
    :group(name, _, _) => graph.group_label(name)
  }
}

// Where a path leads from two objects.
spec fn reached(graph: Graph, left: Object, right: Object, path: [Step]) -> (Object?, Object?) {
  decreases path.size

  step = path.last() else return (left, right)
  (some(a), some(b)) = reached(graph, left, right, path[..path.size - 1]) else return (none, none)
  match step {
    :link(name) => (graph.plain.target(a, name), graph.plain.target(b, name))
    :group(_, x, y) => (x, y)
  }
}

// Whether two objects first differ at this depth, or else just one of them is missing.
spec fn differ_at(graph: Graph, depth: Int, ends: (Object?, Object?)) -> Bool {
  match ends {
    (some(a), some(b)) => max(a, b) < graph.object_count()
      and not likeness.are_alike(graph, depth, a, b)
      and (depth == 0 or likeness.are_alike(graph, depth - 1, a, b))
    (some(object), none) | (none, some(object)) => object < graph.object_count()
    (none, none) => false
  }
}

// An owner with the smaller group names none. Any other names a member that's left over at this
// depth, and that the other's group doesn't hold.
spec fn may_name(
  graph: Graph,
  depth: Int,
  label: Label,
  member: Object?,
  owner: Object,
  other: Object,
) -> Bool {
  is_smaller = size_of(graph, owner, label) < size_of(graph, other, label)
  named = member else return is_smaller
  not is_smaller
    and graph.leads(owner, label, named)
    and not graph.leads(other, label, named)
    and likeness.count_like(graph, depth, owner, label, named)
      > likeness.count_like(graph, depth, other, label, named)
}

// Whether the left may name no lower member, and the right none lower that goes with the left's.
spec fn are_lowest(
  graph: Graph,
  depth: Int,
  label: Label,
  named: (Object?, Object?),
  left: Object,
  right: Object,
) -> Bool {
  every lower in 0..(named.0 else 0) { not may_name(graph, depth, label, lower, left, right) }
    and every lower in 0..(named.1 else 0) {
      not (may_name(graph, depth, label, lower, right, left)
        and differ_at(graph, depth, (named.0, lower)))
    }
}

spec fn size_of(graph: Graph, owner: Object, label: Label) -> Int {
  range_list(0, graph.object_count()).count(to => graph.leads(owner, label, to))
}

// Whether these can be the first steps of a path of this length.
spec fn are_fair(graph: Graph, left: Object, right: Object, path: [Step], length: Int) -> Bool {
  decreases path.size

  step = path.last() else return true
  (before, depth) = (path[..path.size - 1], length - path.size)
  (some(a), some(b)) = reached(graph, left, right, before) else return false
  are_fair(graph, left, right, before, length)
    and differ_at(graph, depth + 1, (a, b))
    and if step is :group(name, x, y) {
      graph.group_label(name) is some(label)
        and may_name(graph, depth, label, x, a, b)
        and may_name(graph, depth, label, y, b, a)
        and are_lowest(graph, depth, label, (x, y), a, b)
    }
}
