// Turns the links that a Builder was given into layouts, for a block of objects at a time.
//
// A block's links fit in the processor's cache while they're sorted. Blocks are matched with the
// known layouts on all cores, and then one core adds the layouts that are new.
import parallel
import ./layouts { Layout, Layouts, Pattern, Shape, ShapeNumber, Slot, Target }
import ./objects { LinkEnd, LinkName, Object }
import ./proofs/counting
import ./rows { Rows }

pub const block_size = 2_048

// A block with this many surprises is likely to have links that lead all over the graph.
const many_surprises = 32

pub data Link { from: Object, name: LinkName, to: Object }

pub fn Link.end(self) -> LinkEnd { LinkEnd { name: @name, object: @to } }

// An object, and the name that leads from it to two others.
pub type Conflict = (Object, LinkName)

// How much of what an object needs was there already.
type Found = layout(Layout) | shape(ShapeNumber) | neither

// An object whose layout wasn't guessed. `previous` is the last one before it that has links.
data Surprise { object: Object, previous: Object?, found: Found, pattern: ProofOnly<Pattern> }

// What one core works out for a block.
type Draft {
  first: Object,
  layouts: List<Layout>,  // One for each object. A surprise still has its old one.
  surprises: List<Surprise> = [],
  new_targets: List<Target> = [],  // Those of each surprise that needs a layout, end to end.
  new_shapes: List<Shape> = [],    // One for each surprise that needs a shape too.
  conflict: Conflict? = none,
  links: ProofOnly<List<List<LinkEnd>>>,  // What each object will have.
}

// Adds links to those that their objects already have. There's a list of them for each block, from
// `first_block` on. Returns the lowest conflict, if there's any. `all` is every link so far.
pub fn pack(
  edit layouts: Layouts,
  first_block: Size,
  blocks: [List<Link>],
  all: ProofOnly<List<Link>>,
) -> Conflict? {
  spec before = old layouts

  proved require has_only(layouts, all)
    and every at, links in blocks { are_of_block(links, first_block + at, all) }
  proved require layouts.count() + blocks.sum(links => links.size) <= u32.max_value()
  claim layouts.extends(before) and has_only(layouts, all)
  claim layouts.count() <= before.count() + blocks.sum(links => links.size)
  claim if result is some(conflict) { is_among(conflict, all) }
  claim if result is none {
    every object in 0..layouts.of_object.size {
      includes(layouts.links_of(object), before.links_of(object))
    }
      and every links in blocks {
        every link in links { layouts.links_of(link.from).has(link.end()) }
      }
  }

  drafts = parallel.filled_by(blocks.size, at => Draft(layouts, first_block + at, blocks[at], all))
  for at, draft in drafts {
    invariant layouts.count() <= before.count() + blocks[..at].sum(links => links.size)
    invariant every object in 0..layouts.of_object.size {
      if drafts.all(each => each.conflict is none) {
        includes(layouts.links_of(object), before.links_of(object))
      }
    }

    invariant every done in 0..at {
      if drafts[done].conflict is none {
        every link in blocks[done] { layouts.links_of(link.from).has(link.end()) }
      }
    }

    draft.apply(edit layouts, proof_only(before))
  }

  drafts.filter_map(draft => draft.conflict).min()
}

fn Draft.new(known: Layouts, block: Size, links: [Link], all: ProofOnly<List<Link>>) -> Draft {
  proved require has_only(known, all) and are_of_block(links, block, all)
  claim result.is_of(known, block, links, all)

  first = u32(block * block_size)
  if links.is_empty() { return Draft { first, layouts: [], links: proof_only([]) } }

  before = known.of_object.chunk_up_to(block, block_size)
  var draft = Draft {
    first,
    layouts: copy before,
    links: proof_only(range_list(0, before.size).map(at => known.links_of(first + at))),
  }

  var outgoing = by_object(links, first, before.size)
  spec untouched = outgoing

  var scratch = Scratch {}, previous: Object? = none, guess: Layout = 0
  for at in 0..before.size {
    invariant draft.can_apply(known) and draft.surprises.size <= untouched.starts[at]
    invariant every surprise in draft.surprises { surprise.object < first + at }
    invariant if draft.conflict is some(conflict) { is_among(conflict, all) }
    invariant every done in 0..at {
      merges(draft.links[done], u32(first + done), known, links, all, draft.conflict is none)
    }

    invariant every later in untouched.starts[at]..untouched.values.size {
      outgoing.values[later] == untouched.values[later]
    }

    edit given = outgoing.row(at)
    prove are_from(given, first + at, links)
    if given.is_empty() { continue }
    sort_by_name(edit given)
    prove are_from(given, first + at, links)

    object = u32(first + at)
    if known.links(before[at]).0.is_empty() and known.fits(guess, object, given) {
      draft.layouts[at] = guess
      draft.links = proof_only(draft.links.with_item_at(at, given))
    } else {
      found =
        draft.add_surprise(known, object, previous, given, edit scratch, proof_only(links), all)
      if found is :layout(layout) { guess = layout }
      if draft.surprises.size == many_surprises { known.prefetch_kinds(outgoing.values) }
    }

    previous = object
    guess = known.successor(guess)
  }

  draft
}

// A row of links for each of the objects from `first` on.
inline fn by_object(links: [Link], first: Object, count: Size) -> Rows<LinkEnd> {
  proved require every link in links { first <= link.from < first + count }
  claim result.starts.size == count + 1 and every start in result.starts { start <= links.size }
  claim every at in 0..count { are_from(result.row_or_empty(at), first + at, links) }

  spec keys = links.map(link => u32(link.from - first))
  outgoing = rows.sort_into(
    links,
    count,
    link => link.from - first,
    (_, link) => link.end(),
    proof_only(keys),
  )
  prove every at in 0..count { are_from(outgoing.row_or_empty(at), first + at, links) } by {
    row = outgoing.row_or_empty(at)
    prove every column in 0..row.size {
      any link in links { link.from == first + at and link.end() == row[column] }
    } by {
      counting.fills_with_key(keys, at, counting.start(keys, at) + column)
    }

    prove every input in 0..links.size {
      if links[input].from == first + at { row.has(links[input].end()) }
    } by {
      counting.place(keys, input)
    }
  }

  outgoing
}

type Scratch { links: List<LinkEnd> = [], shape: Shape = Shape { kind: 0, slots: [] } }

// Joins an object's new links to those that it has, and looks for a layout that has them all.
fn Draft.add_surprise(
  edit self,
  known: Layouts,
  object: Object,
  previous: Object?,
  given: [LinkEnd],
  edit scratch: Scratch,
  block: ProofOnly<List<Link>>,
  all: ProofOnly<List<Link>>,
) -> Found {
  spec at = object - old @first

  proved require @can_apply(known)
    and 0 <= at < @layouts.size
    and every surprise in @surprises { surprise.object < object }
  proved require is_sorted_by_name(given) and are_from(given, object, block)
  proved require has_only(known, all) and every link in block { all.has(link) }
  claim @can_apply(known) and @first == old @first and @layouts == old @layouts
  claim @surprises.size == old @surprises.size + 1
    and every surprise in @surprises { surprise.object <= object }
  claim every other, links in @links { other == at or links == (old @links)[other] }
  claim merges(@links[at], object, known, block, all, @conflict is none)
  claim @conflict == old @conflict or (@conflict is some(conflict) and is_among(conflict, all))

  conflict = merge(edit scratch.links, known, object, given)
  if @conflict is none and conflict is some(name) { @conflict = (object, name) }
  describe(edit scratch.shape, known, object, scratch.links)
  spec pattern = pattern_of(scratch.shape, object, scratch.links)
  prove pattern.links_from(object) == scratch.links

  found = search(known, object, scratch, edit @new_targets, edit @new_shapes)
  @surprises.push(Surprise { object, previous, found, pattern: proof_only(pattern) })
  @links = proof_only(@links.with_item_at(at, scratch.links))
  found
}

// Lists the given links and the object's own, one for each name. Returns a name that led two ways.
inline fn merge(
  edit links: List<LinkEnd>,
  known: Layouts,
  object: Object,
  given: [LinkEnd],
) -> LinkName? {
  spec both = given + known.links_of(object)

  proved require is_sorted_by_name(given)
  claim includes(both, links) and every later, link in links {
    every earlier in 0..later { links[earlier].name < link.name }
  }

  claim if result is none {
    includes(links, given) and includes(links, known.links_of(object))
  }

  claim if result is some(name) { leads_two_ways(name, both) }

  links.clear()
  links.extend(given)
  known.append_links(object, edit links)
  if links.size > given.size { sort_by_name(edit links) }
  conflict = find_conflict(links)
  spec sorted = links
  prove includes(sorted, given) and includes(sorted, known.links_of(object))
  links.dedup_by(link => link.name)
  prove every link in sorted {
    any kept in links { kept.name == link.name }
  }

  conflict
}

// Makes `shape` that of an object with these links.
inline fn describe(edit shape: Shape, known: Layouts, object: Object, links: [LinkEnd]) {
  claim known.object_kinds.get(object) == shape.kind and shape.slots.size == links.size
  claim every at, slot in shape.slots {
    slot.name == links[at].name and known.object_kinds.get(links[at].object) == slot.kind
  }

  shape.kind = known.kind_of(object)
  shape.slots.clear()
  for LinkEnd { name, object: to } in links {
    shape.slots.push(Slot { name, kind: known.kind_of(to), is_near: layouts.are_near(object, to) })
  }
}

// Looks for a layout by the object's shape, and keeps what's needed to make one if there's none.
inline fn search(
  known: Layouts,
  object: Object,
  scratch: Scratch,
  edit new_targets: List<Target>,
  edit new_shapes: List<Shape>,
) -> Found {
  spec pattern = pattern_of(scratch.shape, object, scratch.links)

  proved require scratch.shape.slots.size == scratch.links.size
  claim result.is_for(scratch.links, scratch.shape, object, known)
  claim new_targets == old new_targets + if result is :layout(_) { [] } else { pattern.targets }
  claim new_shapes == old new_shapes + if result is :neither { [pattern.shape] } else { [] }

  Scratch { links, shape } = scratch
  number = known.find_shape(shape)
  if number is some(found) and known.fits(known.first_of_shape(found), object, links) {
    return :layout(known.first_of_shape(found))
  }

  for at, slot in shape.slots {
    new_targets.push(layouts.encode(object, links[at].object, slot.is_near))
  }

  if number is some(found) { return :shape(found) }
  new_shapes.push(shape)
  :neither
}

fn Draft.apply(self, edit layouts: Layouts, known: ProofOnly<Layouts>) {
  proved require @can_apply(known) and layouts.extends(known)
  proved require layouts.count() + @surprises.size <= u32.max_value()
  claim layouts.extends(old layouts) and layouts.count() <= (old layouts).count() + @surprises.size
  claim every object in 0..layouts.of_object.size {
    layouts.links_of(object) == (@links.get(object - @first) else (old layouts).links_of(object))
  }

  layouts.assign(@first, @layouts)
  var targets = @new_targets[..], shapes = @new_shapes[..]
  for at, Surprise { object, previous, found, .. } in @surprises {
    invariant layouts.extends(old layouts) and layouts.count() <= (old layouts).count() + at
    invariant targets == @surprises[at..].flat_map(each => each.new_targets())
    invariant shapes == @surprises[at..].flat_map(each => each.new_shapes())
    invariant every each in 0..layouts.of_object.size {
      layouts.links_of(each) == (@links.get(each - @first) else (old layouts).links_of(each))
        or any later in at..@surprises.size { @surprises[later].object == each }
    }

    before = previous.map(earlier => layouts.of_object[earlier])
    layout = if found is :layout(reused) {
      reused
    } else {
      shape = if found is :shape(reused) { reused } else { layouts.intern(shapes[0]) }
      prove layouts.all_shapes().get(shape) == @surprises[at].pattern.shape
      if found is :neither { shapes = shapes[1..] }
      own_targets = targets[..layouts.shape(shape).slots.size]
      prove own_targets == @surprises[at].pattern.targets
      targets = targets[own_targets.size..]
      layouts.reuse_or_add(shape, own_targets, layouts.successor(before else 0))
    }

    layouts.assign(object, [layout])
    if before is some(earlier) { layouts.successor(earlier) = layout }
  }
}

// Most objects have few links, and for those this is quicker than a call of the library's sort.
inline fn sort_by_name(edit links: [LinkEnd]) {
  claim is_sorted_by_name(links) and includes(links, old links) and includes(old links, links)

  if links.size > 16 {
    links.sort_by_int(link => link.name)
    return
  }

  for next in 1..links.size {
    invariant is_sorted_by_name(links.first_items(next)) and is_permutation(links, old links)

    link = links[next]
    spec before = links
    var at = next
    while at > 0 and links[at - 1].name > link.name {
      invariant 0 <= at <= next and is_permutation(links.with_item_at(at, link), old links)
      invariant every moved in at + 1..next + 1 {
        links[moved] == before[moved - 1] and links[moved].name > link.name
      }

      links[at] = links[at - 1]
      at -= 1
    }

    links[at] = link
  }
}

// The links are one object's, sorted by name.
fn find_conflict(links: [LinkEnd]) -> LinkName? {
  proved require is_sorted_by_name(links)
  claim if result is some(name) { leads_two_ways(name, links) }
  claim if result is none {
    every a in links {
      every b in links { a.name != b.name or a == b }
    }
  }

  for at in 1..links.size {
    if links[at - 1].name == links[at].name and links[at - 1].object != links[at].object {
      return links[at].name
    }
  }

  none
}

// The claims above are written in these terms.

// Whether the layouts have no link but these, which all come from their objects.
pub spec fn has_only(layouts: Layouts, all: [Link]) -> Bool {
  every link in all { link.from < layouts.of_object.size }
    and every object in 0..layouts.of_object.size {
      are_among(layouts.links_of(object), u32(object), all)
    }
}

pub spec fn are_of_block(links: [Link], block: Int, all: [Link]) -> Bool {
  every link in links { link.from / block_size == block and all.has(link) }
}

pub spec fn is_among(conflict: Conflict, all: [Link]) -> Bool {
  any a in all {
    any b in all {
      (a.from, a.name) == conflict and (b.from, b.name) == conflict and a.to != b.to
    }
  }
}

spec fn are_among(links: [LinkEnd], from: Object, all: [Link]) -> Bool {
  every link in links { all.has(Link { from, name: link.name, to: link.object }) }
}

// Whether `ends` has just those of the links that come from this object.
spec fn are_from(ends: [LinkEnd], object: Int, links: [Link]) -> Bool {
  every end in ends {
    any link in links { link.from == object and link.end() == end }
  }
    and every link in links {
      if link.from == object { ends.has(link.end()) }
    }
}

spec fn includes(links: [LinkEnd], others: [LinkEnd]) -> Bool {
  every link in others { links.has(link) }
}

spec fn is_sorted_by_name(links: [LinkEnd]) -> Bool {
  every later, link in links {
    every earlier in 0..later { links[earlier].name <= link.name }
  }
}

spec fn leads_two_ways(name: LinkName, links: [LinkEnd]) -> Bool {
  any a in links {
    any b in links { a.name == name and b.name == name and a.object != b.object }
  }
}

// Whether an object's links were all given, and unless there's a conflict, none has been lost.
spec fn merges(
  links: [LinkEnd],
  object: Object,
  known: Layouts,
  block: [Link],
  all: [Link],
  is_whole: Bool,
) -> Bool {
  are_among(links, object, all)
    and if is_whole {
      includes(links, known.links_of(object)) and every link in block {
        if link.from == object { links.has(link.end()) }
      }
    }
}

spec fn pattern_of(shape: Shape, object: Object, links: [LinkEnd]) -> Pattern {
  targets = range_list(0, min(links.size, shape.slots.size))
    .map(at => layouts.encode(object, links[at].object, shape.slots[at].is_near))
  Pattern { shape, targets }
}

spec fn Found.is_for(self, links: [LinkEnd], shape: Shape, object: Object, known: Layouts) -> Bool {
  match self {
    :layout(layout) =>
      known.suits(layout, object) and known.patterns[layout].links_from(object) == links
    :shape(number) => known.all_shapes().get(number) == shape
    :neither => true
  }
}

spec fn Surprise.new_targets(self) -> [Target] {
  if @found is :layout(_) { [] } else { @pattern.targets }
}

spec fn Surprise.new_shapes(self) -> [Shape] {
  if @found is :neither { [@pattern.shape] } else { [] }
}

// Whether it has what's needed to give each object its `links`.
spec fn Draft.can_apply(self, known: Layouts) -> Bool {
  @links.size == @layouts.size
    and @new_targets == @surprises.flat_map(each => each.new_targets())
    and @new_shapes == @surprises.flat_map(each => each.new_shapes())
    and every at, layout in @layouts {
      known.suits(layout, @first + at)
        and (known.patterns[layout].links_from(u32(@first + at)) == @links[at]
          or any surprise in @surprises { surprise.object == @first + at })
    }
    and every surprise in @surprises {
      Surprise { object, found, pattern, .. } = surprise
      @links.get(object - @first) == pattern.links_from(object)
        and pattern.is_well_formed()
        and pattern.suits(object, known.object_kinds)
        and found.is_for(pattern.links_from(object), pattern.shape, object, known)
    }
}

// Whether applying it would add this block's links.
spec fn Draft.is_of(self, known: Layouts, block: Int, links: [Link], all: [Link]) -> Bool {
  @can_apply(known)
    and @first == block * block_size
    and @layouts.size <= block_size
    and @first + @layouts.size <= u32.max_value()
    and @surprises.size <= links.size
    and every link in links { link.from < @first + @layouts.size }
    and every at, own in @links {
      merges(own, u32(@first + at), known, links, all, @conflict is none)
    }
    and if @conflict is some(conflict) { is_among(conflict, all) }
}
