// A partition of the numbers 0..size into classes, which can be split but never joined.
//
// One array holds every item, and each class is one stretch of it. Marking an item swaps it to the
// front of its stretch, so a split only has to cut the stretch where the marks end.

pub module

pub type Item = u32

// Classes are numbered from 0, in the order in which they were made.
pub type Class = u32

// The positions start..end of the array.
pub data Stretch { start: u32, end: u32 }

// A class's marked members are at start..unmarked, and its others are at unmarked..end.
data Bounds { start: u32, unmarked: u32, end: u32 }

// Marking needs both of these, so they're side by side and cost one cache miss.
data Place { class: Class, position: u32 }

pub type Partition {
  pub readonly items: List<Item>,
  places: List<Place>,
  classes: List<Bounds>,
  touched: List<Class>,  // The classes that have a marked member.
}

// Puts all the items in class 0. With no items there's no class.
pub fn Partition.new(size: u32) -> Partition {
  Partition {
    items: List.filled_by(size, item => u32(item)),
    places: List.filled_by(size, item => Place { class: 0, position: u32(item) }),
    classes: if size == 0 { [] } else { [Bounds { start: 0, unmarked: 0, end: size }] },
    touched: [],
  }
}

pub fn Partition.class_count(self) -> Size { @classes.size }

pub fn Partition.class_of(self, item: Item) -> Class {
  require item < @items.size

  @places[item].class
}

// Where a class is in `items`. Later marks and splits only reorder those positions, so the stretch
// goes on holding the members that the class has now.
pub fn Partition.stretch(self, class: Class) -> Stretch {
  require class < @class_count()

  Stretch { start: @classes[class].start, end: @classes[class].end }
}

// A class's items, in no particular order.
pub fn Partition.members(self, class: Class) -> [Item] {
  require class < @class_count()

  @items[@classes[class].start..@classes[class].end]
}

// Marks an item for the next split, in constant time. Marking it again does nothing.
pub fn Partition.mark(edit self, item: Item) {
  require item < @items.size

  Place { class, position } = @places[item]
  edit bounds = @classes[class]
  front = bounds.unmarked
  if position < front { return }
  if front == bounds.start { @touched.push(class) }
  bounds.unmarked = front + 1

  displaced = @items[front]
  @items[position] = displaced
  @places[displaced].position = position
  @items[front] = item
  @places[item].position = front
}

// Hints that an item will be marked, so that its place is loaded into the cache.
internal fn Partition.prefetch_item(self, item: Item) { @places.prefetch(item) }

// Loads what else marking an item will read. This follows `prefetch_item` by some steps.
internal fn Partition.prefetch_class_of(self, item: Item) {
  @classes.prefetch(@places[item].class)
  @items.prefetch(@places[item].position)
}

// Parts the marked members of each class from its others, and clears the marks. The smaller half
// becomes a new class, or the marked half if they're equal, and the other keeps the old number.
// Calls on_split(kept, made) for each class that was cut in two.
pub fn Partition.split(edit self, on_split: fn(Class, Class)) {
  while @touched.last() is some(class) {
    if @split_last_touched() is some(made) { on_split(class, made) }
  }
}

// Returns the new class, or none if every member was marked.
fn Partition.split_last_touched(edit self) -> Class? {
  class = try @touched.pop()
  Bounds { start, unmarked: cut, end } = @classes[class]
  if cut == end {
    @classes[class].unmarked = start
    return none
  }

  front = Bounds { start, unmarked: start, end: cut }
  back = Bounds { start: cut, unmarked: cut, end }
  (smaller, larger) = if cut - start <= end - cut { (front, back) } else { (back, front) }
  made = u32(@classes.size)
  @classes[class] = larger
  @classes.push(smaller)
  for position in smaller.start..smaller.end { @places[@items[position]].class = made }
  made
}
