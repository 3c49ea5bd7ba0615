// The lemmas that show that each step of a path through groups is a fair one.
part of steps

proof fn takes_step(
  graph: Graph,
  left: Object,
  right: Object,
  path: [Step],
  length: Int,
  step: Step,
  label: Label,
  ends: (Object?, Object?),
) {
  spec depth = length - path.size - 1

  require are_fair(graph, left, right, path, length), step.label(graph) == label
  require reached(graph, left, right, path) is (some(a), some(b))
    and differ_at(graph, depth + 1, (a, b))
    and may_name(graph, depth, label, ends.0, a, b)
    and may_name(graph, depth, label, ends.1, b, a)
    and are_lowest(graph, depth, label, ends, a, b)
  require if step is :group(_, x, y) { (x, y) == ends }

  claim reached(graph, left, right, path + [step]) == ends
  claim are_fair(graph, left, right, path + [step], length)

  prove (path + [step])[..path.size] == path
  if step is :link(name) and reached(graph, left, right, path) is (some(a), some(b)) {
    link_is_named(graph, depth, name, label, ends.0, a, b)
    link_is_named(graph, depth, name, label, ends.1, b, a)
  }
}

// A link is a group of one, so only its target can be named.
proof fn link_is_named(
  graph: Graph,
  depth: Int,
  name: Text,
  label: Label,
  member: Object?,
  owner: Object,
  other: Object,
) {
  require graph.link_label(name) == label, may_name(graph, depth, label, member, owner, other)
  claim member == graph.plain.target(owner, name)

  sizes_link(graph, name, label, owner)
  sizes_link(graph, name, label, other)
  groups.link_leads(graph, owner, name, label)
}

proof fn sizes_link(graph: Graph, name: Text, label: Label, owner: Object) {
  require graph.link_label(name) == label
  claim size_of(graph, owner, label) == Int(graph.plain.target(owner, name) is not none)

  groups.link_leads(graph, owner, name, label)
  if graph.plain.target(owner, name) is some(to) {
    sizes_targets(graph, [to], owner, label)
  } else {
    sizes_targets(graph, [], owner, label)
  }
}

proof fn shows_kinds(graph: Graph, ends: (Object?, Object?)) {
  require differ_at(graph, 0, ends)
  claim kind_text(graph, ends.0) != kind_text(graph, ends.1)

  if ends is (some(a), some(b)) { unfold likeness.are_alike(graph, 0, a, b) }
}

proof fn sizes_targets(graph: Graph, targets: [Object], from: Object, label: Label) {
  require graph.are_targets(targets, from, label)
  claim targets.size == size_of(graph, from, label)

  likeness.counts_list(targets, graph.object_count(), _ => true)
}

proof fn counts_targets(
  graph: Graph,
  depth: Int,
  classes: [Class],
  targets: [Object],
  from: Object,
  label: Label,
  sample: Object,
) {
  require depth >= 0,
    likeness.is_exact(graph, depth, classes),
    sample < classes.size,
    graph.are_targets(targets, from, label)
  claim targets.count(to => classes.get(to) == classes[sample])
    == likeness.count_like(graph, depth, from, label, sample)

  prove classes.size == graph.object_count()

  likeness.counts_by_class(graph, depth, classes, from, label, sample)
  class = classes[sample]
  likeness.counts_list(targets, classes.size, to => classes.get(to) == class)
  unfold likeness.count_in(graph, classes, from, label, classes[sample])
}
