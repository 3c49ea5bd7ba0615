// Turns the history of the splits into a path of link names that tells two objects apart.
import ./history { Contrast, End, History, missing }
import ./objects { Graph, Object }

// Following `path` from each of two objects leads to these kinds, which differ. A kind is none if
// the path's last link is missing on that side. The path is empty if the objects' own kinds differ.
pub data Difference { path: List<Text>, left_kind: Text?, right_kind: Text? }

Difference is Shown {
  fn text(self) -> Text {
    kinds = "{@left_kind else "(missing)"} vs {@right_kind else "(missing)"}"
    if @path.is_empty() { kinds } else { "{@path.join(" -> ")}: {kinds}" }
  }
}

// Whether the path really leads from these objects to the two kinds, and they really differ.
pub spec fn Difference.shows(self, graph: Graph, left: Object, right: Object) -> Bool {
  @left_kind == graph.kind_or_none(graph.reached(left, @path))
    and @right_kind == graph.kind_or_none(graph.reached(right, @path))
    and @left_kind != @right_kind
}

// Spells out a contrast in the graph's names.
pub fn describe(graph: Graph, history: History, contrast: Contrast) -> Difference {
  var length = 0, path = List<Text>()
  history.each_name(contrast.path, _ => { length += 1 })
  path.reserve_exact(length)
  history.each_name(contrast.path, name => path.push(graph.link_name(name)))
  Difference {
    path,
    left_kind: kind_name(graph, contrast.end),
    right_kind: kind_name(graph, contrast.other_end),
  }
}

fn kind_name(graph: Graph, end: End) -> Str? {
  if end == missing { none } else { graph.kind_name(end) }
}
