// Stores each object's kind and links, so that objects which repeat a pattern share their memory.
//
// A *shape* is all that can be seen of an object within one link. A *layout* is a shape, and a
// target for each of its links. A target near the object is stored as its distance, so the objects
// that have one role in the copies of a site usually have one layout. Sharing only saves time and
// memory: objects of one layout needn't be interchangeable, and others may be.
import ./objects { Kind, LinkEnd, LinkName, Object }

// Layouts and shapes are numbered from 0, in the order in which they were first needed.
pub type Layout = u32
pub type ShapeNumber = u32

// One link of a shape, which leads to an object of this kind.
pub data Slot { name: LinkName, kind: Kind, is_near: Bool }

// The slots are sorted by name, and no two have the same one.
pub data Shape { kind: Kind, slots: List<Slot> }

const max_near_distance = 8_192

pub fn are_near(from: Object, to: Object) -> Bool { (Int(to) - from).abs() <= max_near_distance }

// A link's target as a layout has it. A distance backward wraps around.
pub type Target = u32

pub fn encode(from: Object, to: Object, is_near: Bool) -> Target { to -% (from * u32(is_near)) }

pub fn decode(from: Object, target: Target, is_near: Bool) -> Object {
  target +% (from * u32(is_near))
}

pub type Layouts {
  pub of_object: List<Layout> = [],

  // These have an entry for each layout.
  kinds: List<Kind> = [],
  shape_numbers: List<ShapeNumber> = [],
  target_starts: List<Size> = [],
  successors: List<Layout> = [],

  targets: List<Target> = [],
  shapes: Map<Shape, Layout> = Map(),  // Each shape has the first layout that was made with it.
}

pub fn Layouts.new() -> Layouts { Layouts {} }

pub fn Layouts.count(self) -> Size { @kinds.size }

pub fn Layouts.shape_count(self) -> Size { @shapes.size }

pub fn Layouts.shape(self, number: ShapeNumber) -> read Shape { @shapes.key_at(number) }

pub fn Layouts.find_shape(self, shape: Shape) -> ShapeNumber? { u32(try @shapes.position(shape)) }

pub fn Layouts.first_of_shape(self, number: ShapeNumber) -> Layout { @shapes.value_at(number) }

pub fn Layouts.kind_of(self, object: Object) -> Kind { @kinds[@of_object[object]] }

// Hints that the kinds at the ends of these links will be read.
pub fn Layouts.prefetch_kinds(self, links: [LinkEnd]) {
  for link in links { @kinds.prefetch(@of_object[link.object]) }
}

pub fn Layouts.shape_of(self, object: Object) -> ShapeNumber {
  claim @object_shapes().get(object) == result

  @shape_numbers[@of_object[object]]
}

pub spec fn Layouts.object_shapes(self) -> [ShapeNumber] {
  @of_object.map(layout => @shape_numbers.get(layout) else 0)
}

// The layout that was last seen to come after this one. It's a good guess at the next object's,
// since a copy of a site needs the same layouts as the original, in the same order.
pub fn Layouts.successor(self, layout: Layout) -> edit Layout { @successors[layout] }

// A layout's slots, and the target of each.
pub inline fn Layouts.links(self, layout: Layout) -> ([Slot], [Target]) {
  slots = @shape(@shape_numbers[layout]).slots[..]
  start = @target_starts[layout]
  (slots, @targets[start..start + slots.size])
}

// Visits the links from an object, in the order of their names.
pub inline fn Layouts.each_link(self, from: Object, visit: fn(LinkEnd)) {
  (slots, targets) = @links(@of_object[from])
  for at, slot in slots {
    visit(LinkEnd { name: slot.name, object: decode(from, targets[at], slot.is_near) })
  }
}

pub fn Layouts.target(self, from: Object, name: LinkName) -> Object? {
  (slots, targets) = @links(@of_object[from])
  at = slots.partition_point(slot => slot.name < name)
  slot = try slots.get(at)
  if slot.name == name { decode(from, targets[at], slot.is_near) } else { none }
}

// Whether a layout would give an object just its kind and these links.
pub inline fn Layouts.fits(self, layout: Layout, from: Object, links: [LinkEnd]) -> Bool {
  if @kinds[layout] != @kind_of(from) { return false }
  (slots, targets) = @links(layout)
  if slots.size != links.size { return false }
  for at, slot in slots {
    LinkEnd { name, object: to } = links[at]
    if slot.name != name
        or decode(from, targets[at], slot.is_near) != to
        or slot.kind != @kind_of(to) {
      return false
    }
  }

  true
}

// Returns a shape's number. The next layout that's asked for has to be one of that shape.
pub fn Layouts.intern(edit self, shape: Shape) -> ShapeNumber {
  u32(@shapes.position_or_insert(shape, u32(@count())))
}

// Returns a layout of this shape with these targets. To keep the search short, it only tries
// `guess` and the shape's first layout before it makes a new one.
pub fn Layouts.reuse_or_add(
  edit self,
  shape: ShapeNumber,
  targets: [Target],
  guess: Layout = 0,
) -> Layout {
  if @has(guess, shape, targets) { return guess }
  if @has(@first_of_shape(shape), shape, targets) { return @first_of_shape(shape) }

  @kinds.push(@shape(shape).kind)
  @shape_numbers.push(shape)
  @target_starts.push(@targets.size)
  @successors.push(0)
  @targets.extend(targets)
  u32(@count() - 1)
}

fn Layouts.has(self, layout: Layout, shape: ShapeNumber, targets: [Target]) -> Bool {
  @shape_numbers.get(layout) == shape and @targets[@target_starts[layout]..].starts_with(targets)
}
