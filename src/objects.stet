// Objects that have a kind and named links, and a builder that collects them.
import ./layouts { Layout, Layouts, Shape }
import ./names { Names }
import ./packing { Conflict, Link, block_size }
import ./printing { is_visible, quote }
import ./proofs/world { World }

// Objects are numbered from 0, in the order in which they were added.
pub type Object = u32

// Kinds and link names are stored as their numbers in a Names.
pub type Kind = u32
pub type LinkName = u32

// A graph holds at most 2^32 - 1 objects, and as many links and different kinds together. Each of
// those may need a layout, and objects and layouts are numbered in 32 bits.
pub type Full = objects | links

Full is Shown {
  fn text(self) -> Text {
    claim is_visible(result)

    counted = if self is :objects { "objects" } else { "links and kinds together" }
    "a graph can't have more than {u32.max_value()} {counted}"
  }
}

// One object has two links of the same name to different objects, so the name leads two ways.
pub data AmbiguousLink { from: Object, name: Text }

AmbiguousLink is Shown {
  fn text(self) -> Text {
    claim is_visible(result)

    "object {@from} has links named {quote(@name)} to different objects"
  }
}

// A link as one of its objects sees it: its name, and the object at its other end.
pub data LinkEnd { name: LinkName, object: Object }

// How many blocks are packed at once. That's enough to share among the cores.
const max_wave = 32

// Links wait in a list for their object's block. A caller usually finishes one site before the
// next, so a block is packed soon after the links have moved on from it, and its list is used
// again. Any links that come for it later wait until `build`.
pub type Builder {
  internal readonly graph: Graph = Graph {
    kind_names: Names(),
    link_names: Names(),
    layouts: Layouts(),
  },
  unlinked: List<Layout> = [],  // For each kind, the layout of an object that has no links.
  links_and_kinds: u32 = 0,
  internal readonly capacity: u32 = u32.max_value(),  // Only tests lower this.
  waiting: List<List<Link>> = [],
  spare_lists: List<List<Link>> = [],
  packed_blocks: Size = 0,
  next_wave_at: Size = 2,  // A link from this block or a later one sets off the next wave.
  conflict: Conflict? = none,
  given: ProofOnly<List<Link>> = proof_only([]),
  internal readonly membership_count: ProofOnly<u32> = proof_only(0),  // They count as links.
}
  // Each link that's packed or waiting was given, and each that was given is one or the other.
  claim packing.has_only(@graph.layouts, @given)
  claim every block, links in @waiting { packing.are_of_block(links, block, @given) }
  claim @graph.link_name_count() <= @given.size
  claim every link in @given { link.name < @graph.link_name_count() }
  claim if @conflict is some(conflict) { packing.is_among(conflict, @given) }
  claim if @conflict is none {
    every link in @given {
      @graph.layouts.links_of(link.from).has(link.end())
        or (@waiting.get(link.from / block_size) is some(links) and links.has(link))
    }
  }
  claim every list in @spare_lists { list.is_empty() }
  claim @unlinked.size == @graph.kind_count() and every kind, layout in @unlinked {
    @graph.layouts.patterns.get(layout) is some(pattern)
      and pattern.shape.kind == kind
      and pattern.targets.is_empty()
  }
  claim @links_and_kinds == @given.size + @membership_count + @unlinked.size
  // So the layouts' numbers can't run out before the Builder is Full.
  claim @graph.layouts.count() + @waiting.sum(links => links.size) <= @links_and_kinds
  claim every pub method { @capacity == old @capacity }

pub fn Builder.new() -> Builder {
  claim result.kinds().is_empty() and result.links().is_empty() and result.capacity == 0xffff_ffff

  Builder {}
}

pub fn Builder.object_count(self) -> Size { @graph.object_count() }

pub inline fn Builder.add(edit self, kind: Str) -> Object fails Full {
  claim fails == (old self).is_full_for(kind)
  claim if fails { identical(self, old self) }
  claim if succeeds {
    result == (old self).object_count() and @kinds() == (old self).kinds() + [kind]
  }

  claim @links() == (old self).links()

  object = @object_count()
  if object >= @capacity { fail :objects }
  if @links_and_kinds >= @capacity and @graph.kind_names.number(kind) is none { fail :links }
  number = @graph.kind_names.intern(kind)
  if number >= @unlinked.size {
    @links_and_kinds += 1
    @unlinked.push(add_unlinked_layout(edit @graph.layouts, number))
  }

  if object % block_size == 0 { @add_block() }
  @graph.layouts.add_object(@unlinked[number])
  u32(object)
}

fn add_unlinked_layout(edit layouts: Layouts, kind: Kind) -> Layout {
  proved require layouts.count() < u32.max_value()

  shape = layouts.intern(Shape { kind, slots: [] })
  layouts.reuse_or_add(shape, [])
}

fn Builder.add_block(edit self) { @waiting.push(@spare_lists.pop() else []) }

// Links two objects that have been added. Links may come in any order, and may form cycles.
pub inline fn Builder.link(edit self, from: Object, name: Str, to: Object) fails Full {
  require from < @object_count(), to < @object_count()

  claim fails == (old @links_and_kinds >= @capacity)
  claim if fails { identical(self, old self) }
  claim if succeeds {
    @links() == (old self).links() + [NamedLink { from, name, to }]
  }

  claim @kinds() == (old self).kinds()

  if @links_and_kinds >= @capacity { fail :links }
  @links_and_kinds += 1
  block = from / block_size
  link = Link { from, name: @graph.link_names.intern(name), to }
  @waiting[block].push(link)
  @given = proof_only(@given + [link])
  if block >= @next_wave_at { @pack_next_wave() }
}

// Takes up the room of one link, for a member of a group. src/groups.stet keeps those.
internal fn Builder.count_membership(edit self) fails Full {
  claim fails == (old self).is_full_for_links()
  claim if fails { identical(self, old self) }
  claim if succeeds { @membership_count == old @membership_count + 1 }
  claim @kinds() == (old self).kinds() and @links() == (old self).links()

  if @links_and_kinds >= @capacity { fail :links }
  @links_and_kinds += 1
  @membership_count = proof_only(@membership_count + 1)
}

// The first waves are small, since they're mostly new layouts, which only one core can add. A wave
// stops a block short of the newest link, so as not to cut through the site that's being added.
fn Builder.pack_next_wave(edit self) {
  claim @was_given_same(old self)

  end = @next_wave_at - 1
  @spare_lists = @pack(@packed_blocks, end)
  @packed_blocks = end
  @next_wave_at += min(end, max_wave)

  // If the objects were all added first, the next wave's blocks are already there.
  hand_out(edit @spare_lists, edit @waiting[end..].first_items(max_wave + 2))
}

// Replaces empty lists with spare ones, which have their memory already.
fn hand_out(edit spares: List<List<Link>>, edit lists: [List<Link>]) {
  proved require every spare in spares { spare.is_empty() }
  claim lists == old lists and every spare in spares { spare.is_empty() }

  for edit list in lists {
    if list.is_empty() and spares.pop() is some(spare) { list = spare }
  }
}

// Packs the links that wait in the blocks start..end, and returns their emptied lists.
fn Builder.pack(edit self, start: Size, end: Size) -> List<List<Link>> {
  claim @was_given_same(old self) and every list in result { list.is_empty() }
  claim @waiting.size == old @waiting.size and every block, links in @waiting {
    links == if start <= block < end { [] } else { (old @waiting)[block] }
  }

  var lists = take_each(edit @waiting[start..end])
  if packing.pack(edit @graph.layouts, start, lists, @given) is some(found) {
    @conflict = min(found, @conflict else found)
  }

  for edit list in lists { list.clear() }
  lists
}

fn take_each(edit lists: [List<Link>]) -> List<List<Link>> {
  claim result == old lists and every list in lists { list.is_empty() }

  List.filled_by(lists.size, at => lists[at].take())
}

pub fn Builder.build(take self) -> Graph fails AmbiguousLink {
  // The Graph has just the kinds and the links that were given.
  claim if succeeds { result.kinds() == @kinds() }
  claim if succeeds {
    every link: NamedLink { result.has(link) == @links().has(link) }
  }

  // These two are for src/groups.stet.
  claim if @has_conflict() { fails }
  claim if succeeds {
    result.link_name_count() + @membership_count <= u32.max_value()
  }

  // It's only refused if the reported name does lead two ways.
  claim if fails AmbiguousLink { from, name } {
    any a in @links() {
      any b in @links() {
        a.from == from and b.from == from and a.name == name and b.name == name and a.to != b.to
      }
    }
  }

  @pack_the_rest()
  if @conflict is some((from, name)) { fail AmbiguousLink { from, name: @graph.link_name(name) } }
  @graph
}

// After this, `graph` has each object's link names, even those that are ambiguous.
internal fn Builder.pack_the_rest(edit self) {
  claim if (old self).has_conflict() { @has_conflict() }
  claim @was_given_same(old self) and every links in @waiting { links.is_empty() }
  claim every link: NamedLink {
    if @graph.has(link) { @links().has(link) } else { @has_conflict() or not @links().has(link) }
  }

  var start: Size = 0
  while start < @waiting.size {
    invariant every block, links in @waiting { block >= start or links.is_empty() }

    _ = @pack(start, min(start + max_wave, @waiting.size))
    start += max_wave
  }
}

// The claims above are written in these terms.

pub spec data NamedLink { from: Object, name: Text, to: Object }

// The kind of each object that has been added.
pub spec fn Builder.kinds(self) -> [Text] { @graph.kinds() }

// Each link that has been given.
pub spec fn Builder.links(self) -> [NamedLink] { named(@given, @graph.link_names.texts()) }

spec fn named(links: [Link], names: [Text]) -> [NamedLink] {
  links.map(link => NamedLink { from: link.from, name: names.get(link.name) else "", to: link.to })
}

// Whether an ambiguous link has been found yet.
internal spec fn Builder.has_conflict(self) -> Bool { @conflict is not none }

internal spec fn Builder.is_full_for_links(self) -> Bool { @links_and_kinds >= @capacity }

internal spec fn Builder.is_full_for(self, kind: Str) -> Bool {
  @object_count() >= @capacity
    or (@links_and_kinds >= @capacity and not @graph.kind_names.texts().has(kind))
}

spec fn Builder.was_given_same(self, other: Builder) -> Bool {
  @given == other.given
    and @membership_count == other.membership_count
    and @graph.layouts.object_kinds == other.graph.layouts.object_kinds
    and identical(@graph.kind_names, other.graph.kind_names)
    and identical(@graph.link_names, other.graph.link_names)
}

// A finished set of objects, in which each link name leads from an object to at most one other.
pub type Graph { kind_names: Names, link_names: Names, internal readonly layouts: Layouts }
  claim every kind in @layouts.object_kinds { kind < @kind_names.count() }
  claim every object in 0..@layouts.of_object.size {
    every link in @layouts.links_of(object) { link.name < @link_names.count() }
  }

pub spec fn Graph.kinds(self) -> [Text] {
  @layouts.object_kinds.map(kind => @kind_names.texts()[kind])
}

pub spec fn Graph.has(self, link: NamedLink) -> Bool {
  link.from < @object_count() and any end in @layouts.links_of(link.from) {
    @link_names.texts()[end.name] == link.name and end.object == link.to
  }
}

internal spec fn Graph.world(self) -> World {
  opaque

  claim result.kinds == @layouts.object_kinds
  claim every object, links in result.links { links == @layouts.links_of(object) }

  World(
    @layouts.object_kinds,
    range_list(0, @object_count()).map(object => @layouts.links_of(object)),
  )
}

pub fn Graph.object_count(self) -> Size { @layouts.of_object.size }

pub fn Graph.kind(self, object: Object) -> Str {
  require object < @object_count()

  claim result == @kinds()[object]

  @kind_names.text(@layouts.kind_of(object))
}

// Where an object's link leads, or none if it has no link of that name.
pub fn Graph.follow(self, from: Object, name: Str) -> Object? {
  require from < @object_count()

  claim result == @target(from, name)
  claim every to: Object { (result == to) == @has(NamedLink { from, name, to }) }

  @layouts.target(from, try @link_names.number(name))
}

// The kind that a sequence of link names leads to, or none if a link on the way is missing.
pub fn Graph.kind_at(self, from: Object, path: [Text]) -> Str? {
  require from < @object_count()

  claim result == @kind_reached(from, path)

  var object: Object? = from
  for done, name in path {
    invariant object == @reached(from, path[..done])

    if object is some(current) { object = @follow(current, name) }
  }

  @kind(try object)
}

// What `follow` returns.
pub spec fn Graph.target(self, from: Object, name: Str) -> Object? {
  @world().next(from, u32(try @link_texts().find(name)))
}

// The object that a sequence of link names leads to.
pub spec fn Graph.reached(self, from: Object, path: [Text]) -> Object? {
  claim if from < @object_count() and result is some(object) { object < @object_count() }

  name = path.last() else return from
  @target(try @reached(from, path[..path.size - 1]), name)
}

// What `kind_at` returns.
pub spec fn Graph.kind_reached(self, from: Object, path: [Text]) -> Text? {
  @kinds().get(try @reached(from, path))
}

internal spec fn Graph.link_texts(self) -> [Text] { @link_names.texts() }

internal fn Graph.kind_count(self) -> Size { @kind_names.count() }

internal fn Graph.link_name_count(self) -> Size { @link_names.count() }

internal fn Graph.link_name(self, name: LinkName) -> Str { @link_names.text(name) }

internal fn Graph.find_link_name(self, name: Str) -> LinkName? { @link_names.number(name) }

internal fn Graph.kind_name(self, kind: Kind) -> Str { @kind_names.text(kind) }
