// Objects that have a kind and named links, and a builder that collects them.
import ./layouts { Layout, Layouts, Shape }
import ./names { Names }
import ./packing { Conflict, Link, block_size }

// Objects are numbered from 0, in the order in which they were added.
pub type Object = u32

// Kinds and link names are stored as their numbers in a Names.
pub type Kind = u32
pub type LinkName = u32

// A graph holds at most 2^32 - 1 objects, and as many links and different kinds together. Each of
// those may need a layout, and objects and layouts are numbered in 32 bits.
pub type Full = objects | links

Full is Shown {
  fn text(self) -> Text {
    counted = if self is :objects { "objects" } else { "links and kinds together" }
    "a graph can't have more than {u32.max_value()} {counted}"
  }
}

// One object has two links of the same name to different objects, so the name leads two ways.
pub data AmbiguousLink { from: Object, name: Text }

AmbiguousLink is Shown {
  fn text(self) -> Text {
    "object {@from} has links named \"{@name}\" to different objects"
  }
}

// A link as one of its objects sees it: its name, and the object at its other end.
pub data LinkEnd { name: LinkName, object: Object }

// How many blocks are packed at once. That's enough to share among the cores.
const max_wave = 32

// Links wait in a list for their object's block. A caller usually finishes one site before the
// next, so a block is packed soon after the links have moved on from it, and its list is used
// again. Any links that come for it later wait until `build`.
pub type Builder {
  graph: Graph = Graph { kind_names: Names(), link_names: Names(), layouts: Layouts() },
  unlinked: List<Layout> = [],  // For each kind, the layout of an object that has no links.
  links_and_kinds: u32 = 0,
  capacity: u32 = u32.max_value(),  // Only tests lower this.
  waiting: List<List<Link>> = [],
  spare_lists: List<List<Link>> = [],
  packed_blocks: Size = 0,
  next_wave_at: Size = 2,  // A link from this block or a later one sets off the next wave.
  conflict: Conflict? = none,
  given: ProofOnly<List<Link>> = proof_only([]),
}

pub fn Builder.new() -> Builder { Builder {} }

pub fn Builder.object_count(self) -> Size { @graph.object_count() }

pub inline fn Builder.add(edit self, kind: Str) -> Object fails Full {
  object = @object_count()
  if object >= @capacity { fail :objects }
  if @links_and_kinds >= @capacity and @graph.kind_names.number(kind) is none { fail :links }
  number = @graph.kind_names.intern(kind)
  if number >= @unlinked.size { @add_kind(number) }
  if object % block_size == 0 { @add_block() }
  @graph.layouts.add_object(@unlinked[number])
  u32(object)
}

fn Builder.add_kind(edit self, kind: Kind) {
  @links_and_kinds += 1
  edit layouts = @graph.layouts
  shape = layouts.intern(Shape { kind, slots: [] })
  @unlinked.push(layouts.reuse_or_add(shape, []))
}

fn Builder.add_block(edit self) { @waiting.push(@spare_lists.pop() else []) }

// Links two objects that have been added. Links may come in any order, and may form cycles.
pub inline fn Builder.link(edit self, from: Object, name: Str, to: Object) fails Full {
  require from < @object_count(), to < @object_count()

  if @links_and_kinds >= @capacity { fail :links }
  @links_and_kinds += 1
  block = from / block_size
  link = Link { from, name: @graph.link_names.intern(name), to }
  @waiting[block].push(link)
  if block >= @next_wave_at { @pack_next_wave() }
}

// The first waves are small, since they're mostly new layouts, which only one core can add. A wave
// stops a block short of the newest link, so as not to cut through the site that's being added.
fn Builder.pack_next_wave(edit self) {
  end = @next_wave_at - 1
  @spare_lists = @pack(@packed_blocks, end)
  @packed_blocks = end
  @next_wave_at += min(end, max_wave)

  // If the objects were all added first, the next wave's blocks are already there.
  for edit list in @waiting[end..].first_items(max_wave + 2) {
    if list.is_empty() and @spare_lists.pop() is some(spare) { list = spare }
  }
}

// Packs the links that wait in the blocks start..end, and returns their emptied lists.
fn Builder.pack(edit self, start: Size, end: Size) -> List<List<Link>> {
  var lists = List.filled_by(end - start, at => @waiting[start + at].take())
  if packing.pack(edit @graph.layouts, start, lists, @given) is some(found) {
    @conflict = min(found, @conflict else found)
  }

  for edit list in lists { list.clear() }
  lists
}

pub fn Builder.build(take self) -> Graph fails AmbiguousLink {
  for start in 0..@waiting.size by max_wave {
    _ = @pack(start, min(start + max_wave, @waiting.size))
  }

  if @conflict is some((from, name)) { fail AmbiguousLink { from, name: @graph.link_name(name) } }
  @graph
}

// A finished set of objects, in which each link name leads from an object to at most one other.
pub type Graph { kind_names: Names, link_names: Names, internal readonly layouts: Layouts }

pub fn Graph.object_count(self) -> Size { @layouts.of_object.size }

pub fn Graph.kind(self, object: Object) -> Str {
  require object < @object_count()

  @kind_names.text(@layouts.kind_of(object))
}

// Where an object's link leads, or none if it has no link of that name.
pub fn Graph.follow(self, from: Object, name: Str) -> Object? {
  require from < @object_count()

  @layouts.target(from, try @link_names.number(name))
}

// The kind that a sequence of link names leads to, or none if a link on the way is missing.
pub fn Graph.kind_at(self, from: Object, path: [Text]) -> Str? {
  require from < @object_count()

  claim result == @kind_or_none(@reached(from, path))

  var object: Object? = from
  for done, name in path {
    invariant object == @reached(from, path[..done])

    if object is some(current) { object = @follow(current, name) }
  }

  @kind_or_none(object)
}

// The object that a sequence of link names leads to.
pub spec fn Graph.reached(self, from: Object, path: [Text]) -> Object? {
  name = path.last() else return from
  previous = try @reached(from, path[..path.size - 1])
  if previous < @object_count() { @follow(previous, name) } else { none }
}

internal fn Graph.kind_or_none(self, object: Object?) -> Str? { @kind(try object) }

internal fn Graph.kind_count(self) -> Size { @kind_names.count() }

internal fn Graph.link_name_count(self) -> Size { @link_names.count() }

internal fn Graph.link_name(self, name: LinkName) -> Str { @link_names.text(name) }

internal fn Graph.kind_name(self, kind: Kind) -> Str { @kind_names.text(kind) }
