// The links that can still tell objects apart once they've been split by shape.
//
// That leaves out each link to a kind whose objects have no links, since those are one class for
// good. The rest are copied into one list, which is quicker to read than the layouts are.
import ./layouts { Layout, Pattern, Slot, Target }
import ./objects { Graph, LinkEnd, LinkName, Object }
import ./proofs/stability { Live }

pub data LiveLink { name: LinkName, target: Target, is_near: Bool }

pub fn LiveLink.leads_to(self, from: Object) -> Object { layouts.decode(from, @target, @is_near) }

// A layout's links are links[starts[layout]..starts[layout + 1]].
pub type LiveLinks {
  layouts: [Layout],
  starts: List<Size>,
  links: List<LiveLink>,
  pub readonly live: ProofOnly<Live>,
}
  claim @layouts.size == @live.world.size()
  claim every object, layout in @layouts {
    ends_of(row(@starts, @links, layout), u32(object)) == @live.links[object]
  }

pub fn LiveLinks.new(graph: Graph) -> LiveLinks {
  claim result.live.world == graph.world()

  has_links = kinds_with_links(graph)
  (starts, links) = list_links(graph, has_links)
  spec live = Live(graph.world(), has_links)
  proof lists_live_links(graph, live, starts, links)
  LiveLinks { layouts: graph.layouts.of_object, starts, links, live: proof_only(live) }
}

fn list_links(graph: Graph, has_links: [Bool]) -> (List<Size>, List<LiveLink>) {
  claim every layout, pattern in graph.layouts.patterns {
    row(result.0, result.1, layout) == kept(pattern, has_links, pattern.targets.size)
  }

  var starts: List<Size> = [0], links = List<LiveLink>()
  for layout in 0..u32(graph.layouts.count()) {
    invariant starts.size == layout + 1 and starts[layout] == links.size
    invariant every done in 0..layout {
      pattern = graph.layouts.patterns[done]
      starts[done] <= starts[done + 1] <= links.size
        and row(starts, links, done) == kept(pattern, has_links, pattern.targets.size)
    }

    spec before = links
    (slots, targets) = graph.layouts.links(layout)
    for at, slot in slots {
      invariant links == before + kept(graph.layouts.patterns[layout], has_links, at)

      if has_links[slot.kind] {
        links.push(LiveLink { name: slot.name, target: targets[at], is_near: slot.is_near })
      }
    }

    starts.push(links.size)
  }

  (starts, links)
}

fn kinds_with_links(graph: Graph) -> List<Bool> {
  claim stability.covers_links(result, graph.world())

  var has_links = List.filled(graph.kind_count(), false)
  for number in 0..u32(graph.layouts.shape_count()) {
    invariant every shape in graph.layouts.all_shapes()[..number] {
      shape.slots.is_empty() or has_links.get(shape.kind) == true
    }

    shape = graph.layouts.shape(number)
    if not shape.slots.is_empty() { has_links[shape.kind] = true }
  }

  has_links
}

pub fn LiveLinks.object_count(self) -> Size { @layouts.size }

// These are in the order of their names, which are the same for all the members of a class.
pub inline fn LiveLinks.from(self, object: Object) -> [LiveLink] {
  claim @live.links.get(object) == ends_of(result, object)

  layout = Int(@layouts[object])
  @links[@starts[layout]..@starts[layout + 1]]
}

// The claims above are written in these terms.

pub spec fn ends_of(links: [LiveLink], from: Object) -> [LinkEnd] {
  links.map(link => LinkEnd { name: link.name, object: link.leads_to(from) })
}

spec fn row(starts: [Size], links: [LiveLink], layout: Int) -> [LiveLink] {
  is_row = 0 <= layout < starts.size - 1 and starts[layout] <= starts[layout + 1] <= links.size
  if is_row { links[starts[layout]..starts[layout + 1]] } else { [] }
}

// The live links among a pattern's first `count`.
spec fn kept(pattern: Pattern, has_links: [Bool], count: Int) -> [LiveLink] {
  decreases count

  Slot { name, kind, is_near } = pattern.shape.slots.get(count - 1) else return []
  target = pattern.targets.get(count - 1) else return []
  earlier = kept(pattern, has_links, count - 1)
  if has_links.get(kind) == true { earlier + [LiveLink { name, target, is_near }] } else { earlier }
}

proof fn keeps_live_links(pattern: Pattern, object: Object, live: Live, count: Int) {
  require pattern.is_well_formed(),
    pattern.suits(object, live.world.kinds),
    0 <= count <= pattern.targets.size
  decreases count
  claim ends_of(kept(pattern, live.has_links, count), object)
    == stability.only_live(pattern.links_from(object)[..count], live.world, live.has_links)

  if count > 0 { keeps_live_links(pattern, object, live, count - 1) }
}

proof fn lists_live_links(graph: Graph, live: Live, starts: [Size], links: [LiveLink]) {
  require live.world == graph.world()
  require every layout, pattern in graph.layouts.patterns {
    row(starts, links, layout) == kept(pattern, live.has_links, pattern.targets.size)
  }

  require every object, own in live.links {
    own == stability.only_live(live.world.links[object], live.world, live.has_links)
  }

  claim every object, layout in graph.layouts.of_object {
    ends_of(row(starts, links, layout), u32(object)) == live.links[object]
  } by {
    pattern = graph.layouts.patterns[layout]
    keeps_live_links(pattern, u32(object), live, pattern.targets.size)
  }
}
