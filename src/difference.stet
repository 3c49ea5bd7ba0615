// Turns the history of the splits into a path of link names that tells two objects apart.
import ../partition { Partition }
import ./history { History }
import ./objects { Graph, Object }

// Following `path` from each of two objects leads to these kinds, which differ. A kind is none if
// the path's last link is missing on that side. The path is empty if the objects' own kinds differ.
pub data Difference { path: List<Text>, left_kind: Text?, right_kind: Text? }

Difference is Shown {
  fn text(self) -> Text {
    kinds = "{@left_kind else "(missing)"} vs {@right_kind else "(missing)"}"
    if @path.is_empty() { kinds } else { "{@path.join(" -> ")}: {kinds}" }
  }
}

// Whether the path really leads from these objects to the two kinds, and they really differ.
pub spec fn Difference.shows(self, graph: Graph, left: Object, right: Object) -> Bool {
  @left_kind == graph.kind_or_none(graph.reached(left, @path))
    and @right_kind == graph.kind_or_none(graph.reached(right, @path))
    and @left_kind != @right_kind
}

// Walks from two objects of different classes until it sees them differ. The link that parted them
// is missing from one, or leads to two that were parted a round earlier. So the walk ends, and no
// other path is shorter.
pub fn find(
  graph: Graph,
  partition: Partition,
  history: History,
  left: Object,
  right: Object,
) -> Difference {
  claim result.shows(graph, left, right)

  var path = List<Text>(), at_left: Object? = left, at_right: Object? = right
  while at_left is some(a)
      and at_right is some(b)
      and graph.layouts.kind_of(a) == graph.layouts.kind_of(b) {
    invariant at_left == graph.reached(left, path) and at_right == graph.reached(right, path)

    name = history.parting_link(partition.class_of(a), partition.class_of(b))
    path.push(graph.link_name(name))
    at_left = graph.target(a, name)
    at_right = graph.target(b, name)
    if at_left is none and at_right is none {
      panic("one of two objects has the link that parted them")
    }
  }

  Difference {
    path,
    left_kind: graph.kind_or_none(at_left),
    right_kind: graph.kind_or_none(at_right),
  }
}
