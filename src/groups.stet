// Objects that have named groups as well as links, and a builder that collects them.
import ./edges { Edge, Label }
import ./names { Names }
import ./objects { AmbiguousLink, Full, LinkEnd, NamedLink, Object }
import ./printing { is_visible, quote }

// A group's name is stored as its number in a Names.
pub type GroupName = u32

pub data Membership { owner: Object, name: GroupName, member: Object }

Membership is Ordered

// One object uses a name for both a link and a group.
pub data NameClash { object: Object, name: Text }

NameClash is Shown {
  fn text(self) -> Text {
    claim is_visible(result)

    "object {@object} has both a link and a group named {quote(@name)}"
  }
}

// `plain` collects the kinds and the links, and counts the memberships toward its limit.
pub type Builder {
  plain: objects.Builder = objects.Builder(),
  group_names: Names = Names(),
  memberships: List<Membership> = [],
}
  claim are_within(@memberships, @plain.object_count(), @group_names.count())
  claim @group_names.count() <= @memberships.size == @plain.membership_count
  claim every pub method { @plain.capacity == old @plain.capacity }

pub fn Builder.new() -> Builder {
  claim result.kinds().is_empty() and result.links().is_empty() and result.puts().is_empty()
  claim result.plain.capacity == 0xffff_ffff

  Builder {}
}

pub fn Builder.object_count(self) -> Size { @plain.object_count() }

pub inline fn Builder.add(edit self, kind: Str) -> Object fails Full {
  claim fails == (old @plain).is_full_for(kind)
  claim if fails { identical(self, old self) }
  claim if succeeds {
    result == (old self).object_count() and @kinds() == (old self).kinds() + [kind]
  }

  claim @links() == (old self).links() and @puts() == (old self).puts()

  @plain.add(kind)
}

// Links two objects that have been added. Links may come in any order, and may form cycles.
pub inline fn Builder.link(edit self, from: Object, name: Str, to: Object) fails Full {
  require from < @object_count(), to < @object_count()

  claim fails == (old @plain).is_full_for_links()
  claim if fails { identical(self, old self) }
  claim if succeeds {
    @links() == (old self).links() + [NamedLink { from, name, to }]
  }

  claim @kinds() == (old self).kinds() and @puts() == (old self).puts()

  @plain.link(from, name, to)
}

// Puts an object into the owner's group of this name. Members may come in any order, and may form
// cycles. Putting one in twice is the same as once, except that both count toward `Full`.
pub inline fn Builder.put(edit self, owner: Object, name: Str, member: Object) fails Full {
  require owner < @object_count(), member < @object_count()

  claim fails == (old @plain).is_full_for_links()
  claim if fails { identical(self, old self) }
  claim if succeeds {
    @puts() == (old self).puts() + [NamedLink { from: owner, name, to: member }]
  }

  claim @kinds() == (old self).kinds() and @links() == (old self).links()

  @plain.count_membership()
  @memberships.push(Membership { owner, name: @group_names.intern(name), member })
}

// If several objects are at fault, it fails with the lowest.
pub fn Builder.build(take self) -> Graph fails AmbiguousLink | NameClash {
  // The Graph has just the kinds, the links and the members that were given.
  claim if succeeds { result.kinds() == @kinds() }
  claim if succeeds {
    every link: NamedLink {
      result.has(link) == @links().has(link) and result.has_member(link) == @puts().has(link)
    }
  }

  claim if succeeds { result.has_groups() == not @puts().is_empty() }

  // It's refused if a link and a group clash, and only for a fault that the object really has.
  claim if succeeds {
    every link in @links() {
      every put in @puts() { link.from != put.from or link.name != put.name }
    }
  }

  claim if fails NameClash { object, name } {
    uses_name(@links(), object, name) and uses_name(@puts(), object, name)
  }

  claim if fails AmbiguousLink { from, name } {
    any a in @links() {
      any b in @links() {
        a.from == from and b.from == from and a.name == name and b.name == name and a.to != b.to
      }
    }
  }

  Builder { plain: collected, group_names, memberships: given } = take self
  spec unsorted = given
  var builder = collected, memberships = given
  memberships.sort()
  memberships.dedup()
  proof have_same_names(memberships, unsorted, group_names.texts())

  builder.pack_the_rest()
  clash = first_clash(builder.graph, group_names, memberships)
  plain = builder.build() catch ambiguous {
    if clash is some(lower) and lower.object < ambiguous.from { fail lower }
    fail ambiguous
  }

  if clash is some(found) { fail found }
  Graph { plain, group_names, memberships }
}

fn first_clash(plain: objects.Graph, group_names: Names, memberships: [Membership]) -> NameClash? {
  proved require are_within(memberships, plain.object_count(), group_names.count())
  claim if result is some(clash) {
    uses_name(named(memberships, group_names.texts()), clash.object, clash.name)
      and plain.target(clash.object, clash.name) is some(to)
      and plain.has(NamedLink { from: clash.object, name: clash.name, to })
  }

  claim if result is none {
    every each in memberships {
      every to: Object {
        not plain.has(NamedLink { from: each.owner, name: group_names.texts()[each.name], to })
      }
    }
  }

  link_names =
    List.filled_by(group_names.count(), name => plain.find_link_name(group_names.text(u32(name))))
  found = try memberships.first_where(each => {
    link_names[each.name] is some(name) and plain.layouts.target(each.owner, name) is not none
  })

  NameClash { object: found.owner, name: group_names.text(found.name) }
}

// A finished set of objects. Each link name leads from an object to at most one other, and no
// object has a link and a group of one name.
pub type Graph {
  internal readonly plain: objects.Graph,
  group_names: Names,
  memberships: List<Membership>,
}
  claim are_within(@memberships, @plain.object_count(), @group_names.count())
  claim @plain.link_name_count() + @group_names.count() <= u32.max_value()
  claim every later, each in @memberships {
    every earlier in 0..later { @memberships[earlier] < each }
  }

pub fn Graph.object_count(self) -> Size { @plain.object_count() }

pub fn Graph.kind(self, object: Object) -> Str {
  require object < @object_count()

  claim result == @kinds()[object]

  @plain.kind(object)
}

// Where an object's link leads, or none if it has no link of that name. It never enters a group.
pub fn Graph.follow(self, from: Object, name: Str) -> Object? {
  require from < @object_count()

  claim every to: Object { (result == to) == @has(NamedLink { from, name, to }) }

  claim every to: Object {
    (result == to) == (@link_label(name) is some(label) and @leads(from, label, to))
  }

  @plain.follow(from, name)
}

// The kind that a sequence of link names leads to, or none if a link on the way is missing.
pub fn Graph.kind_at(self, from: Object, path: [Text]) -> Str? {
  require from < @object_count()

  claim result == @plain.kind_reached(from, path)

  @plain.kind_at(from, path)
}

// The members of an object's group, in rising order. There are none if it has no such group.
pub fn Graph.members(self, owner: Object, name: Str) -> List<Object> {
  require owner < @object_count()

  claim every to: Object {
    result.has(to) == @has_member(NamedLink { from: owner, name, to })
  }

  claim every to: Object {
    result.has(to) == (@group_label(name) is some(label) and @leads(owner, label, to))
  }

  claim rises(result)

  @members_by_number(owner, @group_names.number(name) else return [])
}

fn Graph.members_by_number(self, owner: Object, name: GroupName) -> List<Object> {
  claim every member: Object {
    result.has(member) == @memberships.has(Membership { owner, name, member })
  }

  claim rises(result)

  start = @memberships.partition_point(each => (each.owner, each.name) < (owner, name))
  end = @memberships.partition_point(each => (each.owner, each.name) <= (owner, name))
  @memberships[start..end].map(each => each.member)
}

// Whether some group has a member.
pub fn Graph.has_groups(self) -> Bool {
  claim result == any put: NamedLink { @has_member(put) }

  not @memberships.is_empty()
}

internal fn Graph.label_count(self) -> Size { @plain.link_name_count() + @group_names.count() }

// The group name that a label stands for, or none if it stands for a link name.
internal fn Graph.group_of(self, label: Label) -> GroupName? {
  u32.of(label - @plain.link_name_count())
}

internal fn Graph.group_name(self, name: GroupName) -> Str { @group_names.text(name) }

// The members of an object's group in rising order, or the target of its link.
internal fn Graph.targets(self, from: Object, label: Label) -> List<Object> {
  claim @are_targets(result, from, label)
  claim rises(result)

  if @group_of(label) is some(name) { return @members_by_number(from, name) }
  if @plain.layouts.target(from, label) is some(to) { [to] } else { [] }
}

// Every link, and then every membership.
internal fn Graph.edges(self) -> List<Edge> {
  claim @has_edges(result)

  var edges = List<Edge>(), ends = List<LinkEnd>()
  for from in 0..u32(@object_count()) {
    invariant edges.all_distinct(edge => edge) and every edge: Edge {
      edges.has(edge)
        == (edge.from < from and @plain.layouts.links_of(edge.from).has(link_end(edge)))
    }

    ends.clear()
    @plain.layouts.append_links(from, edit ends)
    spec before = edges
    for at, end in ends {
      invariant edges.all_distinct(edge => edge) and every edge: Edge {
        edges.has(edge)
          == (before.has(edge) or (edge.from == from and ends[..at].has(link_end(edge))))
      }

      edges.push(Edge { from, label: end.name, to: end.object })
    }
  }

  spec links = edges
  for at, Membership { owner, name, member } in @memberships {
    invariant edges.all_distinct(edge => edge) and every edge: Edge {
      edges.has(edge)
        == if @group_of(edge.label) is some(group) {
          @memberships[..at].has(Membership { owner: edge.from, name: group, member: edge.to })
        } else {
          links.has(edge)
        }
    }

    edges.push(Edge { from: owner, label: u32(@plain.link_name_count() + name), to: member })
  }

  edges
}

// The claims above are written in these terms.

pub spec fn Builder.kinds(self) -> [Text] { @plain.kinds() }

pub spec fn Builder.links(self) -> [NamedLink] { @plain.links() }

// Each membership that has been given, as a link from its owner.
pub spec fn Builder.puts(self) -> [NamedLink] { named(@memberships, @group_names.texts()) }

pub spec fn Graph.kinds(self) -> [Text] { @plain.kinds() }

pub spec fn Graph.has(self, link: NamedLink) -> Bool { @plain.has(link) }

pub spec fn Graph.has_member(self, put: NamedLink) -> Bool {
  named(@memberships, @group_names.texts()).has(put)
}

pub spec fn Graph.link_label(self, name: Str) -> Label? { u32(try @plain.link_texts().find(name)) }

pub spec fn Graph.group_label(self, name: Str) -> Label? {
  u32.of(@plain.link_name_count() + try @group_names.texts().find(name))
}

// Whether an object's link leads to another, or its group has that as a member.
pub spec fn Graph.leads(self, from: Int, label: Label, to: Int) -> Bool {
  opaque

  any end in @plain.layouts.links_of(from) { end.name == label and end.object == to }
    or any each in @memberships {
      each.owner == from and @plain.link_name_count() + each.name == label and each.member == to
    }
}

// Whether these are just its links and memberships, once each.
internal spec fn Graph.has_edges(self, edges: [Edge]) -> Bool {
  edges.all_distinct(edge => edge)
    and every edge: Edge { edges.has(edge) == @leads(edge.from, edge.label, edge.to) }
}

// Whether these are just the objects that a label leads to, once each.
internal spec fn Graph.are_targets(self, targets: [Object], from: Object, label: Label) -> Bool {
  targets.all_distinct(to => to)
    and every to in targets { to < @object_count() }
    and every to in 0..u32(@object_count()) { targets.has(to) == @leads(from, label, to) }
}

spec fn link_end(edge: Edge) -> LinkEnd { LinkEnd { name: edge.label, object: edge.to } }

spec fn named(memberships: [Membership], names: [Text]) -> [NamedLink] {
  memberships.map(each => NamedLink {
    from: each.owner,
    name: names.get(each.name) else "",
    to: each.member,
  })
}

spec fn uses_name(links: [NamedLink], object: Object, name: Str) -> Bool {
  any link in links { link.from == object and link.name == name }
}

spec fn are_within(memberships: [Membership], object_count: Int, name_count: Int) -> Bool {
  every each in memberships {
    max(each.owner, each.member) < object_count and each.name < name_count
  }
}

internal spec fn rises(objects: [Object]) -> Bool {
  every later, object in objects {
    every earlier in 0..later { objects[earlier] < object }
  }
}

proof fn have_same_names(a: [Membership], b: [Membership], names: [Text]) {
  require every each in a { b.has(each) }, every each in b { a.has(each) }
  claim every put: NamedLink { named(a, names).has(put) == named(b, names).has(put) }
}

pub proof fn link_leads(graph: Graph, from: Object, name: Text, label: Label) {
  require graph.link_label(name) == label
  claim every to: Object {
    graph.leads(from, label, to) == (graph.plain.target(from, name) == to)
  }
}
