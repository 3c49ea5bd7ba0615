// Turns the history of the splits into a path of link names that tells two objects apart.
import ../partition { Finished }
import ./ancestry { origin_of }
import ./history { Contrast, End, History, Pair, empty_path, missing }
import ./hopcroft
import ./objects { Graph, LinkName, Object }
import ./printing { is_visible, show_difference, show_name }
import ./proofs/rewinding
import ./proofs/stability
import ./proofs/timeline { Stage }

// Following `path` from each of two objects leads to these kinds, which differ. A kind is none if
// the path's last link is missing on that side. The path is empty if the objects' own kinds differ.
pub data Difference { path: List<Text>, left_kind: Text?, right_kind: Text? }

Difference is Shown {
  fn text(self) -> Text {
    claim is_visible(result)

    show_difference(@path.map(name => show_name(name)), @left_kind, @right_kind)
  }
}

// Whether the path really leads from these objects to the two kinds, and they really differ.
pub spec fn Difference.shows(self, graph: Graph, left: Object, right: Object) -> Bool {
  @left_kind == graph.kind_reached(left, @path)
    and @right_kind == graph.kind_reached(right, @path)
    and @left_kind != @right_kind
}

// Explains two objects of different classes.
//
// The history usually has the whole path. Where it only has a link, this follows that to two
// objects that were parted a round earlier. So the walk ends, and no other path is shorter.
pub fn find(
  graph: Graph,
  partition: Finished,
  history: History,
  left: Object,
  right: Object,
) -> Difference {
  proved require hopcroft.are_true_of(graph, partition, history) and are_apart(left, right, history)
  claim result.shows(graph, left, right)

  spec line = history.account.timeline
  var walked = List<Text>(), a = left, b = right
  spec var time = rewinding.time_together(line, a, b)
  loop {
    decreases time
    invariant time == rewinding.time_together(line, a, b)
    invariant are_apart(a, b, history)
      and graph.reached(left, walked) == a
      and graph.reached(right, walked) == b

    pair = Pair {
      left: origin_of(partition, a),
      right: origin_of(partition, b),
      members: proof_only((a, b)),
    }

    match history.parting(pair) {
      :contrast(contrast) =>
        return complete(walked, contrast, graph, history, proof_only((left, right)))
      :link(name) => {
        proof follows_link(graph, left, walked, name)
        proof follows_link(graph, right, walked, name)
        walked.push(graph.link_name(name))
        (a, b) = (target(graph, a, name), target(graph, b, name))
        prove 0 <= rewinding.time_together(line, a, b) < time
        spec time = rewinding.time_together(line, a, b)
      }
    }
  }
}

fn target(graph: Graph, from: Object, name: LinkName) -> Object {
  proved require graph.world().next(from, name) is not none
  claim result == graph.world().next(from, name)
  claim never panics

  graph.layouts.target(from, name) else never
}

// Adds a contrast's path to the start of one, and names its kinds.
fn complete(
  take path: List<Text>,
  contrast: Contrast,
  graph: Graph,
  history: History,
  objects: ProofOnly<(Object, Object)>,
) -> Difference {
  spec left = objects.0
  spec right = objects.1

  proved require contrast.path < history.paths.size and contrast.end != contrast.other_end
  proved require end_after(graph, left, path, history.paths[contrast.path]) == contrast.end
  proved require end_after(graph, right, path, history.paths[contrast.path]) == contrast.other_end
  proved require max(left, right) < graph.object_count()
  claim result.shows(graph, left, right)
  claim never panics

  path.reserve_exact(history.length(contrast.path))
  var rest = contrast.path
  while rest != empty_path {
    decreases rest
    invariant rest < history.paths.size
    invariant end_after(graph, left, path, history.paths[rest]) == contrast.end
    invariant end_after(graph, right, path, history.paths[rest]) == contrast.other_end

    stored = history.stored_path(rest)
    proof follows_link(graph, left, path, stored.name)
    proof follows_link(graph, right, path, stored.name)
    path.push(graph.link_name(stored.name))
    rest = stored.rest
  }

  Difference {
    path,
    left_kind: kind_name(graph, contrast.end),
    right_kind: kind_name(graph, contrast.other_end),
  }
}

fn kind_name(graph: Graph, end: End) -> Str? {
  if end == missing { none } else { graph.kind_name(end) }
}

// The claims above are written in these terms.

spec fn are_apart(a: Object, b: Object, history: History) -> Bool {
  line = history.account.timeline
  max(a, b) < line.size and not line.are_together(line.now(), a, b)
}

// What one path and then another lead to.
spec fn end_after(graph: Graph, from: Object, path: [Text], rest: [LinkName]) -> End {
  if graph.reached(from, path) is some(object) {
    graph.world().end_of(object, rest)
  } else {
    missing
  }
}

proof fn follows_link(graph: Graph, from: Object, path: [Text], name: LinkName) {
  spec next = if graph.reached(from, path) is some(object) {
    graph.world().next(object, name)
  } else {
    none
  }

  claim if graph.link_texts().get(name) is some(text) {
    graph.reached(from, path + [text]) == next
  } else {
    next is none
  }
}

// No path tells apart two members of a final class.
pub proof fn there_is_none(graph: Graph, stage: Stage, left: Object, right: Object, path: [Text]) {
  require stability.is_final(stage, graph.world()), max(left, right) < graph.object_count()
  require stage.classes.get(left) == stage.classes.get(right)
  decreases path.size
  claim stability.are_matched(
    graph.reached(left, path),
    graph.reached(right, path),
    stage,
    graph.world(),
  )

  if path.size > 0 {
    there_is_none(graph, stage, left, right, path[..path.size - 1])
  }
}
