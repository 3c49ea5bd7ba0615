// Turns the history of the splits into a path of link names that tells two objects apart.
import ../partition { Finished }
import ./history { Contrast, End, History, Origin, Pair, missing }
import ./objects { Graph, Object }

// Following `path` from each of two objects leads to these kinds, which differ. A kind is none if
// the path's last link is missing on that side. The path is empty if the objects' own kinds differ.
pub data Difference { path: List<Text>, left_kind: Text?, right_kind: Text? }

Difference is Shown {
  fn text(self) -> Text {
    kinds = "{@left_kind else "(missing)"} vs {@right_kind else "(missing)"}"
    if @path.is_empty() { kinds } else { "{@path.join(" -> ")}: {kinds}" }
  }
}

// Whether the path really leads from these objects to the two kinds, and they really differ.
pub spec fn Difference.shows(self, graph: Graph, left: Object, right: Object) -> Bool {
  @left_kind == graph.kind_or_none(graph.reached(left, @path))
    and @right_kind == graph.kind_or_none(graph.reached(right, @path))
    and @left_kind != @right_kind
}

// Explains two objects of different classes. Each object's note has to be the parent of its class.
//
// The history usually has the whole path. Where it only has a link, this follows that to two
// objects that were parted a round earlier. So the walk ends, and no other path is shorter.
pub fn find(
  graph: Graph,
  partition: Finished,
  history: History,
  left: Object,
  right: Object,
) -> Difference {
  var walked = List<Text>(), a = left, b = right
  loop {
    match history.parting(Pair { left: origin(partition, a), right: origin(partition, b) }) {
      :contrast(contrast) => return complete(walked, contrast, graph, history)
      :link(name) => {
        walked.push(graph.link_name(name))
        a = graph.layouts.target(a, name) else panic("the link that parted two objects is on both")
        b = graph.layouts.target(b, name) else panic("the link that parted two objects is on both")
      }
    }
  }
}

fn origin(partition: Finished, object: Object) -> Origin {
  Origin { class: partition.class_of(object), parent: partition.note_of(object) }
}

// Adds a contrast's path to the start of one, and names its kinds.
fn complete(
  take path: List<Text>,
  contrast: Contrast,
  graph: Graph,
  history: History,
) -> Difference {
  var length = 0
  history.each_name(contrast.path, _ => { length += 1 })
  path.reserve_exact(length)
  history.each_name(contrast.path, name => path.push(graph.link_name(name)))
  Difference {
    path,
    left_kind: kind_name(graph, contrast.end),
    right_kind: kind_name(graph, contrast.other_end),
  }
}

fn kind_name(graph: Graph, end: End) -> Str? {
  if end == missing { none } else { graph.kind_name(end) }
}
