// Makes the classes of objects that no path of up to one link tells apart.
//
// Those paths can't tell apart two objects of one shape, so it's the shapes that are marked and
// split here. There are usually far fewer of them.
import parallel
import ../partition { Item, Partition }
import ./cutter { Cutter }
import ./history { History, Step, empty_path, missing }
import ./layouts { Layouts, ShapeNumber }
import ./objects { Graph, Kind, LinkName }
import ./rows

pub fn by_shape(graph: Graph) -> Cutter {
  layouts = graph.layouts
  shapes = shapes_in_use(layouts)
  var cutter = Cutter(Partition(u32(shapes.size)), History())
  cut_by_kind(edit cutter, graph, shapes)
  cut_by_link(edit cutter, graph, shapes)

  var shape_classes = List.filled(layouts.shape_count(), u32(0))
  for item, shape in shapes { shape_classes[shape] = cutter.partition.class_of(u32(item)) }
  objects = Partition.grouped(u32(graph.object_count()), cutter.partition.class_count(), object => {
    shape_classes[layouts.shape_of(object)]
  })

  Cutter(objects, cutter.history)
}

// An object leaves its shape when it gets more links, so some shapes end up with no object.
fn shapes_in_use(layouts: Layouts) -> List<ShapeNumber> {
  count = layouts.of_object.size
  share_size = max(count.ceil_div(8), 1 << 16)
  seen = parallel.filled_by(count.ceil_div(share_size), share => {
    var is_seen = List.filled(layouts.shape_count(), false)
    for object in share * share_size..min((share + 1) * share_size, count) {
      is_seen[layouts.shape_of(u32(object))] = true
    }

    is_seen
  })

  var shapes = List<ShapeNumber>()
  for shape in 0..u32(layouts.shape_count()) {
    if seen.any(is_seen => is_seen[shape]) { shapes.push(shape) }
  }

  shapes
}

fn cut_by_kind(edit cutter: Cutter, graph: Graph, shapes: [ShapeNumber]) {
  kinds = shapes.map(shape => graph.layouts.shape(shape).kind)
  by_kind =
    rows.group(kinds, graph.kind_count(), kind => kind, (item, _) => u32(item), proof_only(kinds))
  for kind in 0..u32(graph.kind_count()) {
    for item in by_kind.row(kind) { cutter.partition.mark(item) }
    cutter.split(kind, missing)
  }

  cutter.finish_path(none)
}

// The item has a link of this name to an object of this kind.
data ShapeLink { item: Item, name: LinkName, kind: Kind }

fn cut_by_link(edit cutter: Cutter, graph: Graph, shapes: [ShapeNumber]) {
  var links = List<ShapeLink>()
  for item, shape in shapes {
    for slot in graph.layouts.shape(shape).slots {
      links.push(ShapeLink { item: u32(item), name: slot.name, kind: slot.kind })
    }
  }

  links.sort_by_int(link => link.kind)
  links.sort_by_int(link => link.name)
  for at, ShapeLink { item, name, kind } in links {
    cutter.partition.mark(item)
    is_last_of_name = at + 1 == links.size or links[at + 1].name != name
    if is_last_of_name or links[at + 1].kind != kind { cutter.split(kind, missing) }
    if is_last_of_name { cutter.finish_path(Step { name, rest: empty_path }) }
  }
}
