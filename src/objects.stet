// Objects that have a kind and named links, and a builder that collects them.
import ./names { Names }
import ./rows { Rows }

// Objects are numbered from 0, in the order in which they were added.
pub type Object = u32

// Kinds and link names are stored as their numbers in a Names.
pub type Kind = u32
pub type LinkName = u32

// A graph holds at most 2^32 - 1 objects and as many links, since it numbers them in 32 bits.
pub type Full = objects | links

Full is Shown {
  fn text(self) -> Text { "a graph can't have more than {u32.max_value()} {@name}" }
}

// One object has two links of the same name to different objects, so the name leads two ways.
pub data AmbiguousLink { from: Object, name: Text }

AmbiguousLink is Shown {
  fn text(self) -> Text {
    "object {@from} has links named \"{@name}\" to different objects"
  }
}

data Link { from: Object, name: LinkName, to: Object }

// A link as one of its objects sees it: its name, and the object at its other end.
pub data LinkEnd { name: LinkName, object: Object }

fn Link.head(self) -> LinkEnd { LinkEnd { name: @name, object: @to } }

fn Link.tail(self) -> LinkEnd { LinkEnd { name: @name, object: @from } }

pub type Builder { kind_names: Names, link_names: Names, kinds: List<Kind>, links: List<Link> }

pub fn Builder.new() -> Builder {
  Builder { kind_names: Names(), link_names: Names(), kinds: [], links: [] }
}

pub fn Builder.object_count(self) -> Size { @kinds.size }

pub fn Builder.add(edit self, kind: Str) -> Object fails Full {
  if @kinds.size >= u32.max_value() { fail :objects }
  @kinds.push(@kind_names.intern(kind))
  u32(@kinds.size - 1)
}

// Links two objects that have been added. Links may come in any order, and may form cycles.
pub fn Builder.link(edit self, from: Object, name: Str, to: Object) fails Full {
  require from < @object_count(), to < @object_count()

  if @links.size >= u32.max_value() { fail :links }
  @links.push(Link { from, name: @link_names.intern(name), to })
}

pub fn Builder.build(take self) -> Graph fails AmbiguousLink {
  Builder { kind_names, link_names, kinds, links } = take self
  var outgoing = rows.group(links, kinds.size, link => link.from, (_, link) => link.head())
  for object in 0..kinds.size {
    edit row = outgoing.row(object)
    row.sort_by_int(link => link.name)
    if find_conflict(row) is some(name) {
      fail AmbiguousLink { from: u32(object), name: link_names.text(name) }
    }
  }

  incoming = rows.group(links, kinds.size, link => link.to, (_, link) => link.tail())
  Graph { kind_names, link_names, kinds, outgoing, incoming }
}

// The links are one object's, sorted by name.
fn find_conflict(links: [LinkEnd]) -> LinkName? {
  for at in 1..links.size {
    if links[at - 1].name == links[at].name and links[at - 1].object != links[at].object {
      return links[at].name
    }
  }

  none
}

// A finished set of objects, in which each link name leads from an object to at most one other.
pub type Graph {
  kind_names: Names,
  link_names: Names,
  internal readonly kinds: List<Kind>,
  outgoing: Rows<LinkEnd>,                    // The links from each object, sorted by name.
  internal readonly incoming: Rows<LinkEnd>,  // The links to each object.
}

pub fn Graph.object_count(self) -> Size { @kinds.size }

pub fn Graph.kind(self, object: Object) -> Str {
  require object < @object_count()

  @kind_names.text(@kinds[object])
}

// Where an object's link leads, or none if it has no link of that name.
pub fn Graph.follow(self, from: Object, name: Str) -> Object? {
  require from < @object_count()

  @target(from, try @link_names.number(name))
}

// The kind that a sequence of link names leads to, or none if a link on the way is missing.
pub fn Graph.kind_at(self, from: Object, path: [Text]) -> Str? {
  require from < @object_count()

  claim result == @kind_or_none(@reached(from, path))

  var object: Object? = from
  for done, name in path {
    invariant object == @reached(from, path[..done])

    if object is some(current) { object = @follow(current, name) }
  }

  @kind_or_none(object)
}

// The object that a sequence of link names leads to.
pub spec fn Graph.reached(self, from: Object, path: [Text]) -> Object? {
  name = path.last() else return from
  previous = try @reached(from, path[..path.size - 1])
  if previous < @object_count() { @follow(previous, name) } else { none }
}

internal fn Graph.kind_or_none(self, object: Object?) -> Str? { @kind(try object) }

internal fn Graph.target(self, from: Object, name: LinkName) -> Object? {
  links = @outgoing.row(from)
  link = try links.get(links.partition_point(each => each.name < name))
  if link.name == name { link.object } else { none }
}

internal fn Graph.kind_count(self) -> Size { @kind_names.count() }

internal fn Graph.link_name_count(self) -> Size { @link_names.count() }

internal fn Graph.link_name(self, name: LinkName) -> Str { @link_names.text(name) }
