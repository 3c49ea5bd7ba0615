// Finds a path through links and groups that tells two objects apart.
import ../partition { Class }
import ./counter { Refinement }
import ./difference
import ./groups { Graph, Label }
import ./history { Pair }
import ./objects { Object }

// A step into a group has the group's name, and then a member of the left side's and of the
// right's.
//
// A member is only named if it's *left over*: at a step from objects that first differ at depth d,
// its own group has more members alike to it to depth d - 1 than the other side's has. In a path's
// last step, the side with the smaller group may name none.
pub type Step = link(Text) | group(Text, Object?, Object?)

Step is Shown {
  fn text(self) -> Text {
    match self {
      :link(name) => difference.show_name(name)
      :group(name, left, right) =>
        "{difference.show_name(name)} ({show_member(left)} vs {show_member(right)})"
    }
  }
}

fn show_member(member: Object?) -> Text {
  if member is some(object) { "#{object}" } else { "none" }
}

// Following `path` from each of two objects leads to these kinds, which differ. A kind is none if
// the last step leads to nothing on that side. The path is empty if the objects' own kinds differ.
pub data Difference { path: List<Step>, left_kind: Text?, right_kind: Text? }

Difference is Shown {
  fn text(self) -> Text {
    difference.show(@path.map(step => step.text()), @left_kind, @right_kind)
  }
}

// Explains two objects of different classes. Each step leads to two that first differ one depth
// lower, so no other path is shorter.
pub fn find(graph: Graph, refinement: Refinement, left: Object, right: Object) -> Difference {
  proved require refinement.is_of(graph) and are_apart(refinement, left, right)

  if not graph.has_groups() { return find_by_links(graph, refinement, left, right) }

  var path = List<Step>(), ends: (Object?, Object?) = (left, right)
  for depth in reverse 0..first_difference(refinement, left, right) {
    (some(a), some(b)) =
      ends else panic("objects that are alike to depth 1 have groups of one size")
    label = parting_label(refinement, a, b)
    ends = left_over(refinement, depth, graph.targets(a, label), graph.targets(b, label))
    path.push(
      if graph.group_of(label) is some(name) {
        :group(graph.group_name(name), ends.0, ends.1)
      } else {
        :link(graph.plain.link_name(label))
      }
    )
  }

  Difference { path, left_kind: kind_of(graph, ends.0), right_kind: kind_of(graph, ends.1) }
}

fn find_by_links(graph: Graph, refinement: Refinement, left: Object, right: Object) -> Difference {
  proved require refinement.is_of(graph)
    and not graph.has_groups()
    and are_apart(refinement, left, right)

  found = difference.find(graph.plain, refinement.partition, refinement.history, left, right)
  difference.Difference { path: names, left_kind, right_kind } = take found
  var path = List<Step>()
  path.reserve_exact(names.size)
  for name in take names { path.push(:link(name)) }
  Difference { path, left_kind, right_kind }
}

fn kind_of(graph: Graph, object: Object?) -> Str? { graph.kind(try object) }

// The least depth to which two objects aren't alike.
fn first_difference(refinement: Refinement, left: Object, right: Object) -> Size {
  (a, b) = (refinement.partition.class_of(left), refinement.partition.class_of(right))
  refinement.class_counts.partition_point(count => {
    refinement.history.ancestor_before(a, count) == refinement.history.ancestor_before(b, count)
  })
}

// The label of the cut that parted two objects. Having it means that a path never reads their other
// links and groups.
fn parting_label(refinement: Refinement, left: Object, right: Object) -> Label {
  proved require refinement.notes_parents()

  pair = Pair {
    left: difference.origin(refinement.partition, left),
    right: difference.origin(refinement.partition, right),
  }

  :link(label) = refinement.history.parting(pair) else panic("the counter records no contrasts")
  label
}

// Picks a member from each side that's left over at this depth, or none if that side has none.
fn left_over(
  refinement: Refinement,
  depth: Size,
  left: [Object],
  right: [Object],
) -> (Object?, Object?) {
  var surplus = Map<Class, Int>()
  for member in left {
    surplus.get_or_insert(refinement.class_at(depth, member), 0) += 1
  }

  for member in right {
    surplus.get_or_insert(refinement.class_at(depth, member), 0) -= 1
  }

  a = left.first_where(member => surplus[refinement.class_at(depth, member)] > 0)

  // The sides pair off one depth lower, so the right has a member that's like `a` to that depth and
  // is left over too. Any other would show a difference that the groups don't have.
  b = right.first_where(member => {
    surplus[refinement.class_at(depth, member)] < 0
      and (depth == 0
        or (a is some(partner)
          and refinement.class_at(depth - 1, partner) == refinement.class_at(depth - 1, member)))
  })

  (a, b)
}

// The claims above are written in these terms.

spec fn are_apart(refinement: Refinement, a: Object, b: Object) -> Bool {
  classes = refinement.partition.original
  max(a, b) < classes.items.size and not classes.are_together(a, b)
}
