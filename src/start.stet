// Makes the classes of objects that no path of up to one link tells apart.
//
// Those paths can't tell apart two objects of one shape, so it's the shapes that are marked and
// split here. There are usually far fewer of them.
import parallel
import ../partition { Item, Partition }
import ./cutter { Cutter, Mark, Plan }
import ./history { End, History, StoredPath, empty_path, missing }
import ./layouts { Layouts, Shape, ShapeNumber, Slot }
import ./objects { Graph, Kind, LinkName }
import ./proofs/account { Account }
import ./proofs/counting
import ./proofs/world { World }
import ./rows { Rows }
import ./shares

// Also returns the number of classes that the kinds alone make.
pub fn by_shape(graph: Graph) -> (Cutter, Size) {
  claim result.0.is_ready_on_objects() and result.0.history.account.world == graph.world()
  claim result.0.history.account.latest().has_one_shape_each(graph.world())
  claim result.0.history.account.timeline.stages.get(1) is some(stage)
    and stage.count == result.1
    and stage.is_by_kind(graph.world())

  layouts = graph.layouts
  shapes = shapes_in_use(layouts)
  spec item_of = layouts.object_shapes().map(shape => u32.wrap(shapes.find(shape) else 0))
  var history = History()
  history.account = proof_only(Account(graph.world()))
  var cutter = Cutter(Partition(u32(shapes.size)), history, proof_only(item_of))
  prove every item in 0..shapes.size {
    any each in item_of { each == item }
  } by {
    prove item_of[layouts.object_shapes().find(shapes[item]) else 0] == item
  }

  cut_by_kind(edit cutter, graph, shapes)
  kind_count = cutter.history.class_count()
  cut_by_link(edit cutter, graph, shapes)

  objects = spread(cutter.partition, layouts, shapes)
  spec own_items = range_list(0, graph.object_count()).map(object => u32(object))
  prove every object in 0..own_items.size { own_items[object] == object }
  (Cutter(objects, cutter.history, proof_only(own_items)), kind_count)
}

// Puts each object in the class of its shape.
fn spread(of_shapes: Partition, layouts: Layouts, shapes: [ShapeNumber]) -> Partition {
  require of_shapes.items.size == shapes.size

  proved require lists_once(shapes, layouts.object_shapes())
  claim result.items.size == layouts.of_object.size
    and result.class_count() == of_shapes.class_count()
  claim result.has_no_marks() and every object, own in layouts.object_shapes() {
    every item, shape in shapes {
      if shape == own { result.class_at(object) == of_shapes.class_at(item) }
    }
  }

  var shape_classes = List.filled(layouts.shape_count(), u32(0))
  for item, shape in shapes {
    invariant every done in 0..item { shape_classes.get(shapes[done]) == of_shapes.class_at(done) }

    shape_classes[shape] = of_shapes.class_of(u32(item))
  }

  spec wanted = layouts.object_shapes().map(shape => shape_classes.get(shape) else 0)
  prove every class in 0..of_shapes.class_count() {
    any each in wanted { each == class }
  } by {
    item = of_shapes.first_member(class)
    object = layouts.object_shapes().find(shapes[item]) else 0
    prove wanted[object] == class
  }

  Partition.with_classes(
    u32(layouts.of_object.size),
    of_shapes.class_count(),
    object => shape_classes[layouts.shape_of(object)],
    proof_only(wanted),
  )
}

// Whether `shapes` is `used`, sorted and without its repeats.
spec fn lists_once(shapes: [ShapeNumber], used: [ShapeNumber]) -> Bool {
  every shape in shapes { used.has(shape) }
    and every shape in used { shapes.has(shape) }
    and every later, shape in shapes {
      every earlier in 0..later { shapes[earlier] < shape }
    }
}

// An object leaves its shape when it gets more links, so some shapes end up with no object.
fn shapes_in_use(layouts: Layouts) -> List<ShapeNumber> {
  spec used = layouts.object_shapes()

  claim lists_once(result, used)

  count = layouts.of_object.size
  bounds = shares.bounds(count, max(count.ceil_div(8), 1 << 16))
  seen = parallel.filled_by(
    bounds.size - 1,
    share => shapes_among(layouts, bounds[share], bounds[share + 1]),
  )
  prove every object, shape in used {
    shape < layouts.shape_count() and any is_seen in seen { is_seen.get(shape) == true }
  } by {
    prove seen[shares.share_of(bounds, object)].get(shape) == true
  }

  var shapes = List<ShapeNumber>()
  for shape in 0..u32(layouts.shape_count()) {
    // The list has just the earlier shapes that are in use.
    invariant every each in shapes { each < shape and used.has(each) }
    invariant every each in used { each >= shape or shapes.has(each) }

    if seen.any(is_seen => is_seen[shape]) { shapes.push(shape) }
  }

  shapes
}

// For each shape, whether one of the objects first..end has it.
inline fn shapes_among(layouts: Layouts, first: Int, end: Int) -> List<Bool> {
  spec used = layouts.object_shapes()

  proved require 0 <= first <= end <= used.size
  claim result.size == layouts.shape_count()
  claim every object in first..end { result.get(used[object]) == true }
  claim every shape, is_seen in result {
    if is_seen {
      any each in used { each == shape }
    }
  }

  var is_seen = List.filled(layouts.shape_count(), false)
  for object in first..end { is_seen[layouts.shape_of(u32(object))] = true }

  is_seen
}

fn cut_by_kind(edit cutter: Cutter, graph: Graph, shapes: [ShapeNumber]) {
  proved require is_ready_on_shapes(cutter, graph, shapes)
    and cutter.history.account.paths.is_empty()
  claim is_ready_on_shapes(cutter, graph, shapes) and cutter.history.account.paths.size == 1
  claim cutter.history.account.latest().is_by_kind(graph.world())

  kinds = shapes.map(shape => graph.layouts.shape(shape).kind)
  by_kind = items_by_kind(kinds, graph.kind_count())
  spec marks: List<Mark?> =
    graph.world().kinds.map(kind => some(Mark { end: kind, unmarked_end: missing }))
  spec plan = Plan { path: [], marks }
  prove every object, item in cutter.item_of { kinds[item] == graph.world().kinds[object] }
  for kind in 0..u32(graph.kind_count()) {
    invariant cutter.follows(plan)
      and cutter.partition.has_no_marks()
      and cutter.partition.items.size == shapes.size
    invariant cutter.done.size == kind
      and every end, mark in cutter.done { mark.end == end and mark.unmarked_end == missing }

    cutter.partition.mark_each(by_kind.row(kind))
    cutter.split(kind, missing, proof_only(plan))
  }

  prove every object, kind in graph.world().kinds { marks[object] == cutter.done[kind] }
  cutter.finish_path(none, proof_only(plan))
}

pub fn items_by_kind(kinds: [Kind], kind_count: Size) -> Rows<Item> {
  claim every kind in 0..kind_count {
    every item in 0..u32(kinds.size) {
      result.row_or_empty(kind).has(item) == (kinds[item] == kind)
    }
  }

  by_kind =
    rows.sort_into(kinds, kind_count, kind => kind, (item, _) => u32(item), proof_only(kinds))
  prove every kind in 0..kind_count {
    every item in 0..u32(kinds.size) {
      by_kind.row_or_empty(kind).has(item) == (kinds[item] == kind)
    }
  } by {
    row = by_kind.row_or_empty(kind)
    counting.place(kinds, item)
    if row.find(item) is some(column) {
      counting.fills_with_key(kinds, kind, counting.start(kinds, kind) + column)
    }
  }

  by_kind
}

// The item has a link of this name to an object of this kind.
data ShapeLink { item: Item, name: LinkName, kind: Kind }

fn cut_by_link(edit cutter: Cutter, graph: Graph, shapes: [ShapeNumber]) {
  spec world = graph.world()
  spec item_of = old cutter.item_of

  proved require is_ready_on_shapes(cutter, graph, shapes) and cutter.history.account.paths.size > 0
  proved require cutter.history.account.latest().is_by_kind(world)
  claim is_ready_on_shapes(cutter, graph, shapes)
    and cutter.history.account.continues(old cutter.history.account)
  claim cutter.history.account.latest().has_one_shape_each(world)
  claim terminates

  links = sorted_links(graph, shapes, proof_only(item_of))
  var at: Size = 0
  while at < links.size {
    decreases links.size - at
    invariant is_ready_on_shapes(cutter, graph, shapes) and cutter.item_of == item_of
    invariant cutter.history.account.continues(old cutter.history.account)
    invariant at <= links.size
      and (at == 0 or at == links.size or links[at - 1].name != links[at].name)
    invariant every a in 0..world.size() {
      every b in 0..world.size() {
        if cutter.class_at(a) == cutter.class_at(b) {
          world.kinds[a] == world.kinds[b] and every done in 0..at {
            world.kind_after(a, links[done].name) == world.kind_after(b, links[done].name)
          }
        }
      }
    }

    at = cut_by_name(edit cutter, links, at)
  }
}

fn sorted_links(
  graph: Graph,
  shapes: [ShapeNumber],
  item_of: ProofOnly<List<Item>>,
) -> List<ShapeLink> {
  proved require stand_for(item_of, shapes, graph.layouts)
  claim are_sorted(result) and describe(result, item_of, graph.world())

  spec all = graph.layouts.all_shapes()
  var links = List<ShapeLink>()
  for item, shape in shapes {
    invariant every link in links { link.is_of(shapes, all) }
    invariant every done in 0..item {
      has_slots(links, u32.wrap(done), all.get(shapes[done])?.slots else [])
    }

    spec before = links
    slots = graph.layouts.shape(shape).slots[..]
    for at, slot in slots {
      invariant before.is_prefix_of(links) and every link in links { link.is_of(shapes, all) }
      invariant has_slots(links, u32.wrap(item), slots[..at])

      links.push(ShapeLink { item: u32(item), name: slot.name, kind: slot.kind })
    }
  }

  prove describe(links, item_of, graph.world())
  links.sort_by_int(link => link.kind)
  links.sort_by_int(link => link.name)
  links
}

// Cuts by the links that have one name, from `first` on, and returns where they end.
fn cut_by_name(edit cutter: Cutter, links: [ShapeLink], first: Size) -> Size {
  require first < links.size

  spec world = (old cutter).history.account.world

  proved require cutter.is_ready()
    and cutter.partition.has_no_marks()
    and cutter.history.account.paths.size > 0
  proved require are_sorted(links) and describe(links, cutter.item_of, world)
  proved require first == 0 or links[first - 1].name != links[first].name
  claim first < result <= links.size
    and every at, link in links { (link.name == links[first].name) == (first <= at < result) }
  claim cutter.is_ready() and cutter.partition.has_no_marks() and cutter.continues(old cutter)
  claim every a in 0..world.size() {
    every b in 0..world.size() {
      if cutter.class_at(a) == cutter.class_at(b) {
        (old cutter).class_at(a) == (old cutter).class_at(b)
          and world.kind_after(a, links[first].name) == world.kind_after(b, links[first].name)
      }
    }
  }

  name = links[first].name
  spec plan = plan_for(name, world)
  var at = first
  spec var start = first  // Where the links to the current kind start.
  while links.get(at) is some(link) and link.name == name {
    decreases links.size - at
    invariant cutter.follows(plan)
      and identical(cutter.history, old cutter.history)
      and cutter.continues(old cutter)
    invariant first <= start <= at <= links.size
      and every done in first..at { links[done].name == name }
    invariant start == at or (at < links.size and links[start].is_like(links[at]))
    invariant start == 0 or start == links.size or not links[start - 1].is_like(links[start])
    invariant every item in 0..cutter.partition.items.size {
      cutter.partition.is_marked(item) == any each in start..at { links[each].item == item }
    }

    invariant every mark in cutter.done { start > first and mark.end <= links[start - 1].kind }
    invariant every done in first..start {
      cutter.done.has(Mark { end: links[done].kind, unmarked_end: missing })
    }

    cutter.partition.mark(link.item)
    at += 1
    if at == links.size or not link.is_like(links[at]) {
      cutter.split(link.kind, missing, proof_only(plan))
      spec start = at
    }
  }

  cutter.finish_path(StoredPath { name, rest: empty_path }, proof_only(plan))
  at
}

fn ShapeLink.is_like(self, other: ShapeLink) -> Bool { @name == other.name and @kind == other.kind }

// The claims above are written in these terms.

// Whether each object's item is the position of its shape.
spec fn stand_for(item_of: [Item], shapes: [ShapeNumber], layouts: Layouts) -> Bool {
  item_of.size == layouts.of_object.size
    and every object, item in item_of { shapes.get(item) == layouts.object_shapes()[object] }
}

spec fn is_ready_on_shapes(cutter: Cutter, graph: Graph, shapes: [ShapeNumber]) -> Bool {
  cutter.is_ready()
    and cutter.partition.has_no_marks()
    and cutter.history.account.world == graph.world()
    and cutter.partition.items.size == shapes.size
    and stand_for(cutter.item_of, shapes, graph.layouts)
}

spec fn ShapeLink.is_of(self, shapes: [ShapeNumber], all: [Shape]) -> Bool {
  shapes.get(@item) is some(number)
    and all.get(number) is some(shape)
    and any slot in shape.slots { slot.name == @name and slot.kind == @kind }
}

spec fn has_slots(links: [ShapeLink], item: Item, slots: [Slot]) -> Bool {
  every slot in slots {
    links.has(ShapeLink { item, name: slot.name, kind: slot.kind })
  }
}

spec fn are_sorted(links: [ShapeLink]) -> Bool {
  every later, link in links {
    every earlier in 0..later {
      (links[earlier].name, links[earlier].kind) <= (link.name, link.kind)
    }
  }
}

// Whether each object's item has just the object's links.
spec fn describe(links: [ShapeLink], item_of: [Item], world: World) -> Bool {
  item_of.size == world.size() and every object, item in item_of {
    every link in links {
      if link.item == item {
        link.kind != missing and world.kind_after(object, link.name) == link.kind
      }
    }
      and every link in world.links[object] {
        links.has(ShapeLink { item, name: link.name, kind: world.kinds[link.object] })
      }
  }
}

// Each object that has the link is marked for the kind that it leads to.
spec fn plan_for(name: LinkName, world: World) -> Plan {
  opaque

  claim result.path == [name] and result.marks.size == world.size()
  claim every object, mark in result.marks {
    end = world.kind_after(object, name)
    world.end_of(object, result.path) == end
      and if end == missing { mark is none } else { mark == Mark { end, unmarked_end: missing } }
  }

  Plan {
    path: [name],
    marks: range_list(0, world.size()).map(object => mark_for(world.kind_after(object, name))),
  }
}

spec fn mark_for(end: End) -> Mark? {
  if end == missing { none } else { Mark { end, unmarked_end: missing } }
}
