// A partition of the numbers 0..size into classes, which can be split but never joined.
//
// One array holds every item, and each class is one stretch of it. Marking an item swaps it to the
// front of its stretch, so a split only has to cut the stretch where the marks end.

pub module

import ./src/arranging { Arrangement }

// How many steps ahead of its use something is prefetched.
const lookahead = 16

pub type Item = u32

// Classes are numbered from 0, in the order in which they were made.
pub type Class = u32

// The positions start..end of the array.
pub data Stretch { start: u32, end: u32 }

// A class's marked members are at start..unmarked, and its others are at unmarked..end.
data Bounds { start: u32, unmarked: u32, end: u32 }

// Marking needs both of these, so they're side by side and cost one cache miss.
internal data Place { class: Class, position: u32 }

pub type Partition {
  pub readonly items: List<Item>,
  places: List<Place>,
  classes: List<Bounds>,
  touched: List<Class>,  // The classes that have a marked member.
}
  claim @items.size <= u32.max_value() and are_inverse(@places, @items)
  claim has_exact_stretches(@classes, @places)
  claim lists_touched(@touched, @classes)

// The array is a permutation, and `places` is its inverse.
spec fn are_inverse(places: [Place], items: [Item]) -> Bool {
  places.size == items.size
    and every position, item in items { item < places.size and places[item].position == position }
    and every item, place in places {
      place.position < items.size and items[place.position] == item
    }
}

// A class's stretch holds all of its members, and nothing else.
spec fn has_exact_stretches(classes: [Bounds], places: [Place]) -> Bool {
  every bounds in classes {
    bounds.start <= bounds.unmarked <= bounds.end <= places.size and bounds.start < bounds.end
  }
    and every place in places {
      place.class < classes.size and classes[place.class].holds(place.position)
    }
    and every class, bounds in classes {
      every place in places {
        if bounds.holds(place.position) { place.class == class }
      }
    }
}

// `touched` lists each class that has a mark, once.
spec fn lists_touched(touched: [Class], classes: [Bounds]) -> Bool {
  every class in touched { class < classes.size and classes[class].marked_count() > 0 }
    and every class, bounds in classes {
      if bounds.marked_count() > 0 {
        any listed in touched { listed == class }
      }
    }
    and every j in 0..touched.size {
      every i in 0..j { touched[i] != touched[j] }
    }
}

// Puts all the items in class 0. With no items there's no class.
pub fn Partition.new(size: u32) -> Partition {
  claim result.items.size == size and result.marked_count() == 0
  claim every item in 0..size { result.class_of(item) == 0 and not result.is_marked(item) }

  Partition {
    items: List.filled_by(size, item => u32(item)),
    places: List.filled_by(size, item => Place { class: 0, position: u32(item) }),
    classes: if size == 0 { [] } else { [Bounds { start: 0, unmarked: 0, end: size }] },
    touched: [],
  }
}

// Puts each item in the class that `class_of` gives, which has to give each class at least one.
internal fn Partition.with_classes(
  size: u32,
  class_count: Size,
  class_of: pure fn(Item) -> Class,
  wanted: ProofOnly<List<Class>>,
) -> Partition {
  proved require wanted.size == size and every class in 0..class_count {
    any each in wanted { each == class }
  }

  proved require every item in 0..size {
    if class_of(item) returns class { class == wanted[item] }
  }

  claim result.items.size == size and result.class_count() == class_count
  claim every item in 0..size {
    result.class_at(item) == wanted[item] and not result.is_marked(item)
  }

  Arrangement { items, places, stretches } = arranging.arrange(size, class_count, class_of, wanted)
  proof leaves_no_room(places, items)
  classes = stretches.map(each => Bounds { start: each.start, unmarked: each.start, end: each.end })
  Partition { items, places, classes, touched: [] }
}

// If each item has a position of its own, there's no room for anything else.
proof fn leaves_no_room(places: [Place], items: [Item]) {
  require places.size == items.size
  require every item, place in places {
    place.position < items.size and items[place.position] == item
  }

  claim are_inverse(places, items)

  pigeonhole_in_range(places, place => Int(place.position), 0, items.size)
}

pub fn Partition.class_count(self) -> Size { @classes.size }

pub fn Partition.class_of(self, item: Item) -> Class {
  require item < @items.size

  @places[item].class
}

internal fn Partition.is_alone(self, item: Item) -> Bool {
  claim item < @items.size and result == (@class_size(item) == 1)

  bounds = @classes[@places[item].class]
  bounds.end - bounds.start == 1
}

// Where a class is in `items`. Later marks and splits only reorder those positions, so the stretch
// goes on holding the members that the class has now.
pub fn Partition.stretch(self, class: Size) -> Stretch {
  require class < @class_count()

  claim @items[result.start..result.end] == @members(class)

  Stretch { start: @classes[class].start, end: @classes[class].end }
}

// A class's items, in no particular order.
pub fn Partition.members(self, class: Size) -> [Item] {
  require class < @class_count()

  claim result.size > 0 and result.all_distinct(item => item)
  claim every item in result { @class_of(item) == class }
  claim every item in @items {
    if @class_of(item) == class { result.has(item) }
  }

  @items[@classes[class].start..@classes[class].end]
}

// Marks an item for the next split, in constant time. Marking it again does nothing.
pub fn Partition.mark(edit self, item: Item) {
  require item < @items.size

  claim @has_classes_of(old self)
  claim @marked_count() == (old self).marked_count() + Int(not (old self).is_marked(item))
  claim every other in 0..@items.size {
    @is_marked(other) == (other == item or (old self).is_marked(other))
  }

  Place { class, position } = @places[item]
  edit bounds = @classes[class]
  front = bounds.unmarked
  if position < front { return }
  if front == bounds.start { @touched.push(class) }
  bounds.unmarked = front + 1

  displaced = @items[front]
  @items[position] = displaced
  @places[displaced].position = position
  @items[front] = item
  @places[item].position = front
}

// Marks many items, and looks ahead so that their cache misses overlap.
internal fn Partition.mark_each(edit self, items: [Item]) {
  claim @has_classes_of(old self)
  claim every other in 0..u32(@items.size) {
    @is_marked(other) == (items.has(other) or (old self).is_marked(other))
  }

  for at, item in items {
    invariant every other in 0..u32(@items.size) {
      @is_marked(other) == (items[..at].has(other) or (old self).is_marked(other))
    }

    items.prefetch(at + 8 * lookahead)
    if items.get(at + 2 * lookahead) is some(later) { @prefetch_item(later) }
    if items.get(at + lookahead) is some(soon) { @prefetch_class_of(soon) }
    @mark(item)
  }
}

// Hints that an item will be marked, so that its place is loaded into the cache.
internal fn Partition.prefetch_item(self, item: Item) { @places.prefetch(item) }

// Loads what else marking an item will read. This follows `prefetch_item` by some steps.
internal fn Partition.prefetch_class_of(self, item: Item) {
  @classes.prefetch(@places[item].class)
  @items.prefetch(@places[item].position)
}

// Parts the marked members of each class from its others, and clears the marks. The smaller half
// becomes a new class, or the marked half if they're equal, and the other keeps the old number.
// Calls on_split(kept, made) for each class that was cut in two. Apart from those calls, it takes
// time in proportion to the marked items.
pub fn Partition.split(edit self, on_split: fn(Class, Class)) {
  claim @items.size == old @items.size and @lies_within(old self)
  claim @marked_count() == 0 and @has_no_marks()

  // The only items that a split visits are the members of its new classes.
  claim @members_since(old @classes.size) <= (old self).marked_count()

  // An item only moves to a new class if that's at most half of its old one.
  claim every item in 0..@items.size {
    @class_at(item) == (old self).class_at(item)
      or 2 * @class_size(item) <= (old self).class_size(item)
  }

  claim every a in 0..@items.size {
    every b in 0..@items.size { @are_together(a, b) == (old self).stay_together(a, b) }
  }

  while @touched.last() is some(class) {
    invariant @splits_like(old self) and @lies_within(old self)
    invariant every item in 0..@items.size {
      is_moved = @class_at(item) != (old self).class_at(item)
      @class_size(item) * (if is_moved { 2 } else { 1 }) <= (old self).class_size(item)
    }

    invariant @members_since(old @classes.size) + @marked_count() <= (old self).marked_count()

    if @split_last_touched() is some(made) { on_split(class, made) }
  }
}

// What a split did to one class. It isn't cut if every member was marked.
internal data Split { kept: Class, is_cut: Bool, are_marked_kept: Bool }

// Does the work of `split` for one class, or returns none if no class has a mark.
internal inline fn Partition.split_next(edit self) -> Split? {
  claim @items.size == old @items.size and @lies_within(old self)
  claim if result is none { identical(self, old self) and @has_no_marks() }
  claim if result is some(split) {
    @follows(old self, split) and @marked_count() < (old self).marked_count()
  }

  // The new class is the smaller half, and no larger than the marks that were cleared.
  claim if result is some(split) and split.is_cut {
    made = @classes[@classes.size - 1].member_count()
    made <= @classes[split.kept].member_count()
      and made <= (old self).marked_count() - @marked_count()
  }

  kept = try @touched.last()
  start = @classes[kept].start
  is_cut = @split_last_touched() is not none
  Split { kept, is_cut, are_marked_kept: @classes[kept].start == start }
}

// Returns the new class, or none if every member was marked.
fn Partition.split_last_touched(edit self) -> Class? {
  claim @splits_like(old self)
  claim if result is some(made) {
    made == old @classes.size
      and (old @touched).last() is some(kept)
      and @classes[made].member_count() <= @classes[kept].member_count()
  }

  class = try @touched.pop()
  Bounds { start, unmarked: cut, end } = @classes[class]
  if cut == end {
    @classes[class].unmarked = start
    return none
  }

  front = Bounds { start, unmarked: start, end: cut }
  back = Bounds { start: cut, unmarked: cut, end }
  (smaller, larger) = if cut - start <= end - cut { (front, back) } else { (back, front) }
  made = u32(@classes.size)
  @classes[class] = larger
  @classes.push(smaller)
  relabel(edit @places, @items, smaller, made)
  made
}

fn relabel(edit places: [Place], items: [Item], bounds: Bounds, class: Class) {
  spec is_sound = bounds.start <= bounds.end <= items.size and are_inverse(old places, items)

  claim if is_sound {
    every item, was in old places {
      places[item].position == was.position
        and places[item].class == if bounds.holds(was.position) { class } else { was.class }
    }
  }

  for position in bounds.start..bounds.end {
    invariant if is_sound {
      every item, was in old places {
        places[item].position == was.position
          and places[item].class
            == if bounds.start <= was.position < position { class } else { was.class }
      }
    }

    places[items[position]].class = class
  }
}

// A partition that won't be split again. It needs no positions, so each item has a note in their
// place, which is read in the same cache miss as its class.
internal type Finished {
  items: List<Item>,
  places: List<Place>,
  classes: List<Bounds>,
  internal readonly original: ProofOnly<Partition>,
}
  claim @items == @original.items and @classes == @original.classes and @places.size == @items.size
  claim every item, place in @places { place.class == @original.class_at(item) }

internal fn Partition.finish(take self, note_of: pure fn(Class) -> u32) -> Finished {
  claim identical(result.original, self)
  claim every item, note in result.notes() {
    if note_of(@class_at(item)) returns wanted { note == wanted }
  }

  original: ProofOnly<Partition> = proof_only(self)
  Partition { items, places: placed, classes, .. } = take self
  var places = placed
  places.parallel_chunks(1 << 16, (_, edit share) => {
    for edit place in share { place.position = note_of(place.class) }
  })

  Finished { items, places, classes, original }
}

internal fn Finished.class_count(self) -> Size { @classes.size }

internal fn Finished.class_of(self, item: Item) -> Class { @places[item].class }

internal fn Finished.note_of(self, item: Item) -> u32 { @places[item].position }

internal spec fn Finished.notes(self) -> [u32] { @places.map(place => place.position) }

internal fn Finished.members(self, class: Size) -> [Item] {
  claim result.size > 0 and result.all_distinct(item => item)
  claim every item in result { item < @items.size and @original.class_at(item) == class }
  claim every item in 0..u32(@items.size) {
    if @original.class_at(item) == class { result.has(item) }
  }

  @items[@classes[class].start..@classes[class].end]
}

// The claims above are written in these terms.

spec fn Bounds.holds(self, position: Int) -> Bool { @start <= position < @end }

spec fn Bounds.member_count(self) -> Int { Int(@end) - @start }

spec fn Bounds.marked_count(self) -> Int { Int(@unmarked) - @start }

pub spec fn Partition.marked_count(self) -> Int { @classes.sum(bounds => bounds.marked_count()) }

// How many items are in the classes from this number on.
pub spec fn Partition.members_since(self, first: Int) -> Int {
  require 0 <= first <= @classes.size

  @classes[first..].sum(bounds => bounds.member_count())
}

pub spec fn Partition.class_at(self, item: Int) -> Class {
  require 0 <= item < @items.size

  @places[item].class
}

internal spec fn Partition.item_classes(self) -> [Class] { @places.map(place => place.class) }

internal spec fn Partition.first_member(self, class: Int) -> Item {
  claim if 0 <= class < @classes.size { result < @items.size and @class_at(result) == class }

  bounds = @classes.get(class) else return 0
  @items.get(bounds.start) else 0
}

pub spec fn Partition.is_marked(self, item: Int) -> Bool {
  require 0 <= item < @items.size

  @places[item].position < @classes[@places[item].class].unmarked
}

pub spec fn Partition.are_together(self, a: Int, b: Int) -> Bool {
  require 0 <= a < @items.size, 0 <= b < @items.size

  @places[a].class == @places[b].class
}

// Whether two items should share a class after the next split.
pub spec fn Partition.stay_together(self, a: Int, b: Int) -> Bool {
  require 0 <= a < @items.size, 0 <= b < @items.size

  @are_together(a, b) and @is_marked(a) == @is_marked(b)
}

pub spec fn Partition.has_no_marks(self) -> Bool {
  every item in 0..@items.size { not @is_marked(item) }
}

// The stretch of an item's class.
pub spec fn Partition.stretch_around(self, item: Int) -> Stretch {
  require 0 <= item < @items.size

  bounds = @classes[@places[item].class]
  Stretch { start: bounds.start, end: bounds.end }
}

// The size of an item's class.
pub spec fn Partition.class_size(self, item: Int) -> Int {
  require 0 <= item < @items.size

  @classes[@places[item].class].member_count()
}

// Whether the two have the same classes, in the same stretches.
pub spec fn Partition.has_classes_of(self, other: Partition) -> Bool {
  @items.size == other.items.size
    and @classes.size == other.classes.size
    and every item in 0..@items.size {
      @class_at(item) == other.class_at(item)
        and @stretch_around(item) == other.stretch_around(item)
    }
}

// Whether no item has left the stretch that its class had.
internal spec fn Partition.lies_within(self, earlier: Partition) -> Bool {
  @items.size == earlier.items.size
    and every item in 0..@items.size { earlier.stretch_around(item).covers(@stretch_around(item)) }
}

// Whether a stretch lies in an earlier class's, and covers its pieces among the first `count`
// classes.
internal spec fn Partition.has_pieces_in(
  self,
  stretch: Stretch,
  earlier: Partition,
  class: Int,
  count: Int,
) -> Bool {
  earlier.classes.get(class) is some(whole)
    and whole.start <= stretch.start <= stretch.end <= whole.end
    and @items.size == earlier.items.size
    and every item in 0..@items.size {
      if earlier.class_at(item) == class and @class_at(item) < count {
        stretch.covers(@stretch_around(item))
      }
    }
}

internal spec fn Stretch.covers(self, part: Stretch) -> Bool {
  @start <= part.start and part.end <= @end
}

// Whether this is `before`, with the marked members of one class parted from its others.
internal spec fn Partition.follows(self, before: Partition, split: Split) -> Bool {
  @items.size == before.items.size
    and @classes.size == before.classes.size + Int(split.is_cut)
    and split.kept < before.classes.size
    and before.is_marked(before.first_member(split.kept))
    and (split.is_cut or split.are_marked_kept)
    and every item in 0..@items.size {
      is_member = before.class_at(item) == split.kept
      is_moved = is_member and before.is_marked(item) != split.are_marked_kept
      @is_marked(item) == (before.is_marked(item) and not is_member)
        and @class_at(item) == if is_moved { before.classes.size } else { before.class_at(item) }
    }
}

spec fn Partition.splits_like(self, other: Partition) -> Bool {
  @items.size == other.items.size and every a in 0..@items.size {
    every b in 0..@items.size { @stay_together(a, b) == other.stay_together(a, b) }
  }
}

internal proof fn has_few_classes(partition: Partition) {
  claim partition.class_count() <= partition.items.size

  classes = range_list(0, partition.class_count())
  pigeonhole_in_range(classes, class => Int(partition.first_member(class)), 0, partition.items.size)
}

internal proof fn only_loners_have_size_one(partition: Partition) {
  claim every a in 0..partition.items.size {
    every b in 0..partition.items.size {
      if partition.class_size(a) == 1 and partition.are_together(a, b) { a == b }
    }
  }
}

// A class's stretch goes on holding just its members, however they're split later.
internal proof fn holds_earlier_class(
  now: Partition,
  earlier: Partition,
  class: Int,
  stretch: Stretch,
) {
  require now.lies_within(earlier), now.has_pieces_in(stretch, earlier, class, now.class_count())
  claim every item in now.items[stretch.start..stretch.end] {
    item < now.items.size and earlier.class_at(item) == class
  } by {
    position = now.places[item].position
    prove earlier.places[earlier.items[position]].position == position
  }

  claim every item in 0..u32(now.items.size) {
    if earlier.class_at(item) == class { now.items[stretch.start..stretch.end].has(item) }
  }
}

internal proof fn are_all_alone(partition: Partition) {
  require partition.class_count() == partition.items.size
  claim every item in 0..partition.items.size {
    partition.first_member(partition.class_at(item)) == item
  }

  classes = range_list(0, partition.class_count())
  pigeonhole_in_range(classes, class => Int(partition.first_member(class)), 0, partition.items.size)
}
