// Turns the links that a Builder was given into layouts, for a block of objects at a time.
//
// A block's links fit in the processor's cache while they're sorted. Blocks are matched with the
// known layouts on all cores, and then one core adds the layouts that are new.
import parallel
import ./layouts { Layout, Layouts, Shape, ShapeNumber, Slot, Target }
import ./objects { LinkEnd, LinkName, Object }
import ./rows

pub const block_size = 2_048

// A block with this many surprises is likely to have links that lead all over the graph.
const many_surprises = 32

pub data Link { from: Object, name: LinkName, to: Object }

// An object, and the name that leads from it to two others.
pub type Conflict = (Object, LinkName)

// How much of what an object needs was there already.
type Found = layout(Layout) | shape(ShapeNumber) | neither

// An object whose layout wasn't guessed. `previous` is the last one before it that has links.
data Surprise { object: Object, previous: Object?, found: Found }

// What one core works out for a block.
type Draft {
  first: Object,
  layouts: List<Layout>,  // One for each object. A surprise still has its old one.
  surprises: List<Surprise> = [],
  new_targets: List<Target> = [],  // Those of each surprise that needs a layout, end to end.
  new_shapes: List<Shape> = [],    // One for each surprise that needs a shape too.
  conflict: Conflict? = none,
}

// Adds links to those that their objects already have. There's a list of them for each block, from
// `first_block` on. Returns the lowest conflict, if there's any.
pub fn pack(edit layouts: Layouts, first_block: Size, blocks: [List<Link>]) -> Conflict? {
  drafts = parallel.filled_by(blocks.size, at => Draft(layouts, first_block + at, blocks[at]))
  for draft in drafts { draft.apply(edit layouts) }
  drafts.filter_map(draft => draft.conflict).min()
}

fn Draft.new(known: Layouts, block: Size, links: [Link]) -> Draft {
  first = u32(block * block_size)
  if links.is_empty() { return Draft { first, layouts: [] } }

  before = known.of_object.chunk_up_to(block, block_size)
  var draft = Draft { first, layouts: copy before }
  var outgoing = rows.group(
    links,
    before.size,
    link => link.from - first,
    (_, link) => { LinkEnd { name: link.name, object: link.to } },
    proof_only(links.map(link => link.from -% first)),
  )

  var scratch = Scratch {}, previous: Object? = none, guess: Layout = 0
  for at in 0..before.size {
    edit given = outgoing.row(at)
    if given.is_empty() { continue }
    sort_by_name(edit given)

    object = u32(first + at)
    if known.links(before[at]).0.is_empty() and known.fits(guess, object, given) {
      draft.layouts[at] = guess
    } else {
      found = draft.search(known, object, given, edit scratch)
      draft.surprises.push(Surprise { object, previous, found })
      if found is :layout(layout) { guess = layout }
      if draft.surprises.size == many_surprises { known.prefetch_kinds(outgoing.values) }
    }

    previous = object
    guess = known.successor(guess)
  }

  draft
}

type Scratch { links: List<LinkEnd> = [], shape: Shape = Shape { kind: 0, slots: [] } }

// Looks for a layout by the object's shape, and keeps what's needed to make one if there's none.
fn Draft.search(
  edit self,
  known: Layouts,
  object: Object,
  given: [LinkEnd],
  edit scratch: Scratch,
) -> Found {
  edit links = scratch.links
  links.clear()
  links.extend(given)
  known.append_links(object, edit links)
  if links.size > given.size { sort_by_name(edit links) }
  if @conflict is none and find_conflict(links) is some(name) { @conflict = (object, name) }
  links.dedup_by(link => link.name)

  edit shape = scratch.shape
  shape.kind = known.kind_of(object)
  shape.slots.clear()
  for LinkEnd { name, object: to } in links {
    shape.slots.push(Slot { name, kind: known.kind_of(to), is_near: layouts.are_near(object, to) })
  }

  number = known.find_shape(shape)
  if number is some(found) and known.fits(known.first_of_shape(found), object, links) {
    return :layout(known.first_of_shape(found))
  }

  for at, slot in shape.slots {
    @new_targets.push(layouts.encode(object, links[at].object, slot.is_near))
  }

  if number is some(found) { return :shape(found) }
  @new_shapes.push(shape)
  :neither
}

fn Draft.apply(self, edit layouts: Layouts) {
  layouts.assign(@first, @layouts)
  var targets = @new_targets[..], shapes = @new_shapes[..]
  for Surprise { object, previous, found } in @surprises {
    before = previous.map(earlier => layouts.of_object[earlier])
    layout = if found is :layout(known) {
      known
    } else {
      shape = if found is :shape(known) { known } else { layouts.intern(shapes[0]) }
      if found is :neither { shapes = shapes[1..] }
      own_targets = targets[..layouts.shape(shape).slots.size]
      targets = targets[own_targets.size..]
      layouts.reuse_or_add(shape, own_targets, layouts.successor(before else 0))
    }

    layouts.assign(object, [layout])
    if before is some(earlier) { layouts.successor(earlier) = layout }
  }
}

// Most objects have few links, and for those this is quicker than a call of the library's sort.
inline fn sort_by_name(edit links: [LinkEnd]) {
  if links.size > 16 {
    links.sort_by_int(link => link.name)
    return
  }

  for next in 1..links.size {
    link = links[next]
    var at = next
    while at > 0 and links[at - 1].name > link.name {
      links[at] = links[at - 1]
      at -= 1
    }

    links[at] = link
  }
}

// The links are one object's, sorted by name.
fn find_conflict(links: [LinkEnd]) -> LinkName? {
  for at in 1..links.size {
    if links[at - 1].name == links[at].name and links[at - 1].object != links[at].object {
      return links[at].name
    }
  }

  none
}
