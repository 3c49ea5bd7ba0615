// Stores each object's kind and links, so that objects which repeat a pattern share their memory.
//
// A *shape* is all that can be seen of an object within one link. A *layout* is a shape, and a
// target for each of its links. A target near the object is stored as its distance, so the objects
// that have one role in the copies of a site usually have one layout. Sharing only saves time and
// memory: objects of one layout needn't be interchangeable, and others may be.
import ./objects { Kind, LinkEnd, LinkName, Object }

// Layouts and shapes are numbered from 0, in the order in which they were first needed.
pub type Layout = u32
pub type ShapeNumber = u32

// One link of a shape, which leads to an object of this kind.
pub data Slot { name: LinkName, kind: Kind, is_near: Bool }

// The slots are sorted by name, and no two have the same one.
pub data Shape { kind: Kind, slots: List<Slot> }

const max_near_distance = 8_192

pub fn are_near(from: Object, to: Object) -> Bool { (Int(to) - from).abs() <= max_near_distance }

// A link's target as a layout has it. A distance backward wraps around.
pub type Target = u32

pub fn encode(from: Object, to: Object, is_near: Bool) -> Target {
  claim decode(from, result, is_near) == to

  to -% (from * u32(is_near))
}

pub fn decode(from: Object, target: Target, is_near: Bool) -> Object {
  target +% (from * u32(is_near))
}

pub type Layouts {
  pub readonly of_object: List<Layout> = [],

  // These have an entry for each layout.
  kinds: List<Kind> = [],
  shape_numbers: List<ShapeNumber> = [],
  target_starts: List<Size> = [],
  successors: List<Layout> = [],

  targets: List<Target> = [],
  shapes: Map<Shape, Layout> = Map(),  // Each shape has the first layout that was made with it.

  pub readonly patterns: ProofOnly<List<Pattern>> = proof_only([]),
  pub readonly object_kinds: ProofOnly<List<Kind>> = proof_only([]),
}
  // Each layout stores its pattern.
  claim @kinds.size == @patterns.size == @shape_numbers.size == @target_starts.size
  claim every layout, pattern in @patterns {
    @kinds[layout] == pattern.shape.kind
      and @shapes.keys().get(@shape_numbers[layout]) == pattern.shape
      and pattern.is_well_formed()
      and has_at(@targets, @target_starts[layout], pattern.targets)
  }
  // Each object's layout has its kind, and those of its targets.
  claim @of_object.size == @object_kinds.size <= u32.max_value()
  claim every object, layout in @of_object {
    layout < @patterns.size and @patterns[layout].suits(u32(object), @object_kinds)
  }

pub fn Layouts.new() -> Layouts { Layouts {} }

pub fn Layouts.count(self) -> Size { @kinds.size }

pub fn Layouts.shape_count(self) -> Size { @shapes.size }

pub fn Layouts.shape(self, number: ShapeNumber) -> read Shape { @shapes.key_at(number) }

pub fn Layouts.find_shape(self, shape: Shape) -> ShapeNumber? { u32(try @shapes.position(shape)) }

pub fn Layouts.first_of_shape(self, number: ShapeNumber) -> Layout { @shapes.value_at(number) }

pub fn Layouts.kind_of(self, object: Object) -> Kind {
  claim @object_kinds.get(object) == result

  @kinds[@of_object[object]]
}

// Hints that the kinds at the ends of these links will be read.
pub fn Layouts.prefetch_kinds(self, links: [LinkEnd]) {
  for link in links { @kinds.prefetch(@of_object[link.object]) }
}

pub fn Layouts.shape_of(self, object: Object) -> ShapeNumber {
  claim @object_shapes().get(object) == result

  @shape_numbers[@of_object[object]]
}

pub spec fn Layouts.object_shapes(self) -> [ShapeNumber] {
  @of_object.map(layout => @shape_numbers.get(layout) else 0)
}

// The layout that was last seen to come after this one. It's a good guess at the next object's,
// since a copy of a site needs the same layouts as the original, in the same order.
pub fn Layouts.successor(self, layout: Layout) -> edit Layout { @successors[layout] }

// A layout's slots, and the target of each.
pub inline fn Layouts.links(self, layout: Layout) -> ([Slot], [Target]) {
  claim @patterns.get(layout) is some(pattern)
    and result.0 == pattern.shape.slots
    and result.1 == pattern.targets

  slots = @shape(@shape_numbers[layout]).slots[..]
  start = @target_starts[layout]
  (slots, @targets[start..start + slots.size])
}

// Lists the links from an object, in the order of their names.
pub inline fn Layouts.append_links(self, from: Object, edit links: List<LinkEnd>) {
  claim links == old links + @links_of(from)

  (slots, targets) = @links(@of_object[from])
  for at, slot in slots {
    links.push(LinkEnd { name: slot.name, object: decode(from, targets[at], slot.is_near) })
  }
}

pub fn Layouts.target(self, from: Object, name: LinkName) -> Object? {
  require from < @of_object.size

  claim never panics
  claim if result is some(object) { @links_of(from).has(LinkEnd { name, object }) }
  claim every link in @links_of(from) {
    if link.name == name { result == link.object }
  }

  (slots, targets) = @links(@of_object[from])
  at = slots.partition_point(slot => slot.name < name)
  slot = try slots.get(at)
  if slot.name == name { decode(from, targets[at], slot.is_near) } else { none }
}

// Whether a layout would give an object just its kind and these links.
pub inline fn Layouts.fits(self, layout: Layout, from: Object, links: [LinkEnd]) -> Bool {
  claim if result {
    @suits(layout, from) and @patterns[layout].links_from(from) == links
  }

  if @kinds[layout] != @kind_of(from) { return false }
  (slots, targets) = @links(layout)
  if slots.size != links.size { return false }
  for at, slot in slots {
    LinkEnd { name, object: to } = links[at]
    if slot.name != name
        or decode(from, targets[at], slot.is_near) != to
        or slot.kind != @kind_of(to) {
      return false
    }
  }

  true
}

// Adds an object that has no links yet.
pub inline fn Layouts.add_object(edit self, layout: Layout) {
  proved require @of_object.size < u32.max_value()
  proved require @patterns.get(layout) is some(pattern) and pattern.targets.is_empty()

  @of_object.push(layout)
  @object_kinds = proof_only(@object_kinds + [@patterns[layout].shape.kind])
}

// Gives these layouts to the objects from `first` on.
pub inline fn Layouts.assign(edit self, first: Object, layouts: [Layout]) {
  proved require every at, layout in layouts { @suits(layout, first + at) }

  @of_object[first..first + layouts.size].copy_from(layouts)
}

// Returns a shape's number. The next layout that's asked for has to be one of that shape.
pub fn Layouts.intern(edit self, shape: Shape) -> ShapeNumber {
  claim @all_shapes().get(result) == shape
  claim @extends(old self) and @of_object == old @of_object and @patterns == old @patterns

  u32(@shapes.position_or_insert(shape, u32(@count())))
}

// Returns a layout of this shape with these targets. To keep the search short, it only tries
// `guess` and the shape's first layout before it makes a new one.
pub fn Layouts.reuse_or_add(
  edit self,
  shape: ShapeNumber,
  targets: [Target],
  guess: Layout = 0,
) -> Layout {
  proved require @count() < u32.max_value()
  proved require @all_shapes().get(shape) is some(known)
    and Pattern { shape: known, targets }.is_well_formed()
  claim @patterns.get(result) == Pattern { shape: (old self).all_shapes()[shape], targets }
  claim @extends(old self) and @of_object == old @of_object and @count() <= (old self).count() + 1

  if @has(guess, shape, targets) { return guess }
  if @has(@first_of_shape(shape), shape, targets) { return @first_of_shape(shape) }

  @kinds.push(@shapes.key_at(shape).kind)
  @shape_numbers.push(shape)
  @target_starts.push(@targets.size)
  @successors.push(0)
  @targets.extend(targets)
  @patterns = proof_only(@patterns + [Pattern { shape: @shapes.keys()[shape], targets }])
  u32(@count() - 1)
}

fn Layouts.has(self, layout: Layout, shape: ShapeNumber, targets: [Target]) -> Bool {
  @shape_numbers.get(layout) == shape and @targets[@target_starts[layout]..].starts_with(targets)
}

// The claims above are written in these terms.

// What a layout stands for.
pub spec data Pattern { shape: Shape, targets: List<Target> }

pub spec fn Pattern.is_well_formed(self) -> Bool {
  @targets.size == @shape.slots.size and every later, slot in @shape.slots {
    every earlier in 0..later { @shape.slots[earlier].name < slot.name }
  }
}

// The links that it gives an object.
pub spec fn Pattern.links_from(self, from: Object) -> [LinkEnd] {
  opaque

  claim result.size == min(@targets.size, @shape.slots.size)
  claim every at, link in result {
    link.name == @shape.slots[at].name
      and link.object == decode(from, @targets[at], @shape.slots[at].is_near)
  }

  range_list(0, min(@targets.size, @shape.slots.size)).map(at => {
    slot = @shape.slots[at]
    LinkEnd { name: slot.name, object: decode(from, @targets[at], slot.is_near) }
  })
}

// Whether it has an object's kind, and the kinds that its links would then lead to.
pub spec fn Pattern.suits(self, object: Object, kinds: [Kind]) -> Bool {
  kinds.get(object) == @shape.kind
    and every at, link in @links_from(object) { kinds.get(link.object) == @shape.slots[at].kind }
}

pub spec fn Layouts.suits(self, layout: Layout, object: Int) -> Bool {
  layout < @patterns.size
    and 0 <= object < @of_object.size
    and @patterns[layout].suits(u32(object), @object_kinds)
}

pub spec fn Layouts.links_of(self, object: Int) -> [LinkEnd] {
  layout = @of_object.get(object) else return []
  @patterns[layout].links_from(u32(object))
}

pub spec fn Layouts.all_shapes(self) -> [Shape] { @shapes.keys() }

// Whether it has the same objects, and has only added to the shapes and the layouts.
pub spec fn Layouts.extends(self, earlier: Layouts) -> Bool {
  @object_kinds == earlier.object_kinds
    and earlier.patterns.is_prefix_of(@patterns)
    and earlier.all_shapes().is_prefix_of(@all_shapes())
}

spec fn has_at(all: [Target], start: Int, part: [Target]) -> Bool {
  0 <= start <= all.size - part.size and every at, target in part { all[start + at] == target }
}
