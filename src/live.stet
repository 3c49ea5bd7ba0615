// The links that can still tell objects apart once they've been grouped by shape.
//
// That leaves out each link to a kind whose objects have no links, since those are one class for
// good. The rest are copied into one list, which is quicker to read than the layouts are.
import ./layouts { Layout, Layouts, Target }
import ./objects { Graph, LinkName, Object }

pub data LiveLink { name: LinkName, target: Target, is_near: Bool }

pub fn LiveLink.leads_to(self, from: Object) -> Object { layouts.decode(from, @target, @is_near) }

// A layout's links are links[starts[layout]..starts[layout + 1]].
pub type LiveLinks { layouts: [Layout], starts: List<Size>, links: List<LiveLink> }

pub fn LiveLinks.new(graph: Graph) -> LiveLinks {
  has_links = kinds_with_links(graph)
  var starts: List<Size> = [0], links = List<LiveLink>()
  for layout in 0..u32(graph.layouts.count()) {
    (slots, targets) = graph.layouts.links(layout)
    for at, slot in slots {
      if has_links[slot.kind] {
        links.push(LiveLink { name: slot.name, target: targets[at], is_near: slot.is_near })
      }
    }

    starts.push(links.size)
  }

  LiveLinks { layouts: graph.layouts.of_object, starts, links }
}

fn kinds_with_links(graph: Graph) -> List<Bool> {
  var has_links = List.filled(graph.kind_count(), false)
  for number in 0..u32(graph.layouts.shape_count()) {
    shape = graph.layouts.shape(number)
    if not shape.slots.is_empty() { has_links[shape.kind] = true }
  }

  has_links
}

pub fn LiveLinks.object_count(self) -> Size { @layouts.size }

// These are in the order of their names, which are the same for all the members of a class.
pub inline fn LiveLinks.from(self, object: Object) -> [LiveLink] {
  layout = Int(@layouts[object])
  @links[@starts[layout]..@starts[layout + 1]]
}
