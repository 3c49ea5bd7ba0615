// Makes the classes of objects that no path of up to one link tells apart.
//
// Those paths can't tell apart two objects of one shape, so it's the shapes that are marked and
// split here. There are usually far fewer of them.
import parallel
import ../partition { Item, Partition }
import ./cutter { Cutter }
import ./history { History, Step, empty_path, missing }
import ./layouts { Layouts, ShapeNumber }
import ./objects { Graph, Kind, LinkName }
import ./rows
import ./shares

pub fn by_shape(graph: Graph) -> Cutter {
  layouts = graph.layouts
  shapes = shapes_in_use(layouts)
  var cutter = Cutter(Partition(u32(shapes.size)), History())
  cut_by_kind(edit cutter, graph, shapes)
  cut_by_link(edit cutter, graph, shapes)

  Cutter(spread(cutter.partition, layouts, shapes), cutter.history)
}

// Puts each object in the class of its shape.
fn spread(of_shapes: Partition, layouts: Layouts, shapes: [ShapeNumber]) -> Partition {
  require of_shapes.items.size == shapes.size

  proved require lists_once(shapes, layouts.object_shapes())
  claim result.items.size == layouts.of_object.size
    and result.class_count() == of_shapes.class_count()

  var shape_classes = List.filled(layouts.shape_count(), u32(0))
  for item, shape in shapes {
    invariant every done in 0..item { shape_classes.get(shapes[done]) == of_shapes.class_at(done) }

    shape_classes[shape] = of_shapes.class_of(u32(item))
  }

  spec wanted = layouts.object_shapes().map(shape => shape_classes.get(shape) else 0)
  prove every class in 0..of_shapes.class_count() {
    any each in wanted { each == class }
  } by {
    item = of_shapes.first_member(class)
    object = layouts.object_shapes().find(shapes[item]) else 0
    prove wanted[object] == class
  }

  Partition.grouped(
    u32(layouts.of_object.size),
    of_shapes.class_count(),
    object => shape_classes[layouts.shape_of(object)],
    proof_only(wanted),
  )
}

// Whether `shapes` is `used`, sorted and without its repeats.
spec fn lists_once(shapes: [ShapeNumber], used: [ShapeNumber]) -> Bool {
  every shape in shapes { used.has(shape) }
    and every shape in used { shapes.has(shape) }
    and every later, shape in shapes {
      every earlier in 0..later { shapes[earlier] < shape }
    }
}

// An object leaves its shape when it gets more links, so some shapes end up with no object.
fn shapes_in_use(layouts: Layouts) -> List<ShapeNumber> {
  spec used = layouts.object_shapes()

  claim lists_once(result, used)

  count = layouts.of_object.size
  bounds = shares.bounds(count, max(count.ceil_div(8), 1 << 16))
  seen = parallel.filled_by(
    bounds.size - 1,
    share => shapes_among(layouts, bounds[share], bounds[share + 1]),
  )
  prove every object, shape in used {
    shape < layouts.shape_count() and any is_seen in seen { is_seen.get(shape) == true }
  } by {
    prove seen[shares.share_of(bounds, object)].get(shape) == true
  }

  var shapes = List<ShapeNumber>()
  for shape in 0..u32(layouts.shape_count()) {
    invariant every each in shapes { each < shape and used.has(each) }
    invariant every each in used { each >= shape or shapes.has(each) }
    invariant every later, each in shapes {
      every earlier in 0..later { shapes[earlier] < each }
    }

    if seen.any(is_seen => is_seen[shape]) { shapes.push(shape) }
  }

  shapes
}

// For each shape, whether one of the objects first..end has it.
inline fn shapes_among(layouts: Layouts, first: Int, end: Int) -> List<Bool> {
  spec used = layouts.object_shapes()

  proved require 0 <= first <= end <= used.size
  claim result.size == layouts.shape_count()
  claim every object in first..end { result.get(used[object]) == true }
  claim every shape, is_seen in result {
    if is_seen {
      any each in used { each == shape }
    }
  }

  var is_seen = List.filled(layouts.shape_count(), false)
  for object in first..end {
    invariant every done in first..object { is_seen.get(used[done]) == true }
    invariant every shape in 0..is_seen.size {
      if is_seen[shape] {
        any each in used { each == shape }
      }
    }

    is_seen[layouts.shape_of(u32(object))] = true
  }

  is_seen
}

fn cut_by_kind(edit cutter: Cutter, graph: Graph, shapes: [ShapeNumber]) {
  kinds = shapes.map(shape => graph.layouts.shape(shape).kind)
  by_kind =
    rows.group(kinds, graph.kind_count(), kind => kind, (item, _) => u32(item), proof_only(kinds))
  for kind in 0..u32(graph.kind_count()) {
    for item in by_kind.row(kind) { cutter.partition.mark(item) }
    cutter.split(kind, missing)
  }

  cutter.finish_path(none)
}

// The item has a link of this name to an object of this kind.
data ShapeLink { item: Item, name: LinkName, kind: Kind }

fn cut_by_link(edit cutter: Cutter, graph: Graph, shapes: [ShapeNumber]) {
  var links = List<ShapeLink>()
  for item, shape in shapes {
    for slot in graph.layouts.shape(shape).slots {
      links.push(ShapeLink { item: u32(item), name: slot.name, kind: slot.kind })
    }
  }

  links.sort_by_int(link => link.kind)
  links.sort_by_int(link => link.name)
  for at, ShapeLink { item, name, kind } in links {
    cutter.partition.mark(item)
    is_last_of_name = at + 1 == links.size or links[at + 1].name != name
    if is_last_of_name or links[at + 1].kind != kind { cutter.split(kind, missing) }
    if is_last_of_name { cutter.finish_path(Step { name, rest: empty_path }) }
  }
}
