// Objects that have named groups as well as links, and a builder that collects them.
import ./names { Names }
import ./objects { AmbiguousLink, Full, LinkEnd, Object }
import ./packing { Link }

// A group's name is stored as its number in a Names.
pub type GroupName = u32

// Numbers the link names, and then the group names. Each was used by a link or a membership, so the
// Builder's limit keeps them within 32 bits.
pub type Label = u32

pub data Membership { owner: Object, name: GroupName, member: Object }

Membership is Ordered

// One object uses a name for both a link and a group.
pub data NameClash { object: Object, name: Text }

NameClash is Shown {
  fn text(self) -> Text {
    "object {@object} has both a link and a group named \"{@name}\""
  }
}

// `plain` collects the kinds and the links, and counts the memberships toward its limit.
pub type Builder {
  plain: objects.Builder = objects.Builder(),
  group_names: Names = Names(),
  memberships: List<Membership> = [],
}

pub fn Builder.new() -> Builder { Builder {} }

pub fn Builder.object_count(self) -> Size { @plain.object_count() }

pub inline fn Builder.add(edit self, kind: Str) -> Object fails Full { @plain.add(kind) }

// Links two objects that have been added. Links may come in any order, and may form cycles.
pub inline fn Builder.link(edit self, from: Object, name: Str, to: Object) fails Full {
  require from < @object_count(), to < @object_count()

  @plain.link(from, name, to)
}

// Puts an object into the owner's group of this name. Members may come in any order, and may form
// cycles. Putting one in twice is the same as once, except that both count toward `Full`.
pub inline fn Builder.put(edit self, owner: Object, name: Str, member: Object) fails Full {
  require owner < @object_count(), member < @object_count()

  @plain.count_membership()
  @memberships.push(Membership { owner, name: @group_names.intern(name), member })
}

// If several objects are at fault, it fails with the lowest.
pub fn Builder.build(take self) -> Graph fails AmbiguousLink | NameClash {
  Builder { plain: collected, group_names, memberships: given } = take self
  var builder = collected, memberships = given
  memberships.sort()
  memberships.dedup()

  builder.pack_the_rest()
  clash = first_clash(builder.graph, group_names, memberships)
  plain = builder.build() catch ambiguous {
    if clash is some(lower) and lower.object < ambiguous.from { fail lower }
    fail ambiguous
  }

  if clash is some(found) { fail found }
  Graph { plain, group_names, memberships }
}

fn first_clash(plain: objects.Graph, group_names: Names, memberships: [Membership]) -> NameClash? {
  link_names =
    List.filled_by(group_names.count(), name => plain.find_link_name(group_names.text(u32(name))))
  found = try memberships.first_where(each => {
    link_names[each.name] is some(name) and plain.layouts.target(each.owner, name) is not none
  })

  NameClash { object: found.owner, name: group_names.text(found.name) }
}

// A finished set of objects. Each link name leads from an object to at most one other, and no
// object has a link and a group of one name.
pub type Graph {
  internal readonly plain: objects.Graph,
  group_names: Names,
  memberships: List<Membership>,  // These are sorted, and none is repeated.
}

pub fn Graph.object_count(self) -> Size { @plain.object_count() }

pub fn Graph.kind(self, object: Object) -> Str {
  require object < @object_count()

  @plain.kind(object)
}

// Where an object's link leads, or none if it has no link of that name. It never enters a group.
pub fn Graph.follow(self, from: Object, name: Str) -> Object? {
  require from < @object_count()

  @plain.follow(from, name)
}

// The kind that a sequence of link names leads to, or none if a link on the way is missing.
pub fn Graph.kind_at(self, from: Object, path: [Text]) -> Str? {
  require from < @object_count()

  @plain.kind_at(from, path)
}

// The members of an object's group, in rising order. There are none if it has no such group.
pub fn Graph.members(self, owner: Object, name: Str) -> List<Object> {
  require owner < @object_count()

  @members_by_number(owner, @group_names.number(name) else return [])
}

fn Graph.members_by_number(self, owner: Object, name: GroupName) -> List<Object> {
  start = @memberships.partition_point(each => (each.owner, each.name) < (owner, name))
  end = @memberships.partition_point(each => (each.owner, each.name) <= (owner, name))
  @memberships[start..end].map(each => each.member)
}

internal fn Graph.has_groups(self) -> Bool { not @memberships.is_empty() }

internal fn Graph.label_count(self) -> Size { @plain.link_name_count() + @group_names.count() }

// The group name that a label stands for, or none if it stands for a link name.
internal fn Graph.group_of(self, label: Label) -> GroupName? {
  u32.of(label - @plain.link_name_count())
}

internal fn Graph.group_name(self, name: GroupName) -> Str { @group_names.text(name) }

// The members of an object's group, or the target of its link.
internal fn Graph.targets(self, from: Object, label: Label) -> List<Object> {
  if @group_of(label) is some(name) { return @members_by_number(from, name) }
  if @plain.layouts.target(from, label) is some(to) { [to] } else { [] }
}

// Every link and every membership. A membership is a link from its owner, and a Label is its name.
internal fn Graph.edges(self) -> List<Link> {
  var edges = List<Link>(), ends = List<LinkEnd>()
  for from in 0..u32(@object_count()) {
    ends.clear()
    @plain.layouts.append_links(from, edit ends)
    for end in ends { edges.push(Link { from, name: end.name, to: end.object }) }
  }

  for Membership { owner, name, member } in @memberships {
    edges.push(Link { from: owner, name: u32(@plain.link_name_count() + name), to: member })
  }

  edges
}
