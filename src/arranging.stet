// Lays out the array of a partition whose classes are already known, by a counting sort.
//
// Writing each item straight to its position would touch a page for every class, over and over. So
// each share of the items is sorted by itself first, and is then copied a class at a time.
import parallel
import ../partition { Class, Item, Place, Stretch }
import ./proofs/counting
import ./rows { Rows }
import ./shares

// A share of this many items is sorted within the processor's cache.
const default_share_size = 1 << 18

pub data Arrangement { items: List<Item>, places: List<Place>, stretches: List<Stretch> }

// Whether each item is in the array, inside the stretch of its class, and no stretches overlap.
pub spec fn Arrangement.arranges(self, classes: [Class], class_count: Int) -> Bool {
  @items.size == classes.size
    and @places.size == classes.size
    and @stretches.size == class_count
    and are_in_order(@stretches)
    and every stretch in @stretches { stretch.end <= @items.size }
    and every item, place in @places {
      place.class == classes[item]
        and place.class < class_count
        and @stretches[place.class].start <= place.position < @stretches[place.class].end
        and @items[place.position] == item
    }
}

// Arranges the items 0..size. The classes come in the order of their numbers.
pub fn arrange(
  size: u32,
  class_count: Size,
  class_of: pure fn(Item) -> Class,
  classes: ProofOnly<List<Class>>,
  min_share_size: Size = default_share_size,
) -> Arrangement {
  require min_share_size > 0

  proved require classes.size == size
  proved require every item in 0..size {
    if class_of(item) returns class { class == classes[item] }
  }

  claim result.arranges(classes, class_count)

  // Each share has a count for every class, so there are few shares if there are many classes.
  bounds = shares.bounds(size, max(4 * class_count, min_share_size))
  var places = List.filled(size, Place { class: 0, position: 0 })
  members = parallel.map_parts(edit places, bounds, (share, edit own) => {
    sort_share(bounds[share], edit own, class_count, class_of, classes)
  })

  spec sorted = places
  prove every share in 0..members.size {
    every item in bounds[share]..bounds[share + 1] {
      sorted[item].class == classes[item] and is_listed(members[share], sorted[item], item)
    }
  }

  (stretches, starts) = find_starts(members, class_count)
  add_starts(edit places, bounds, starts)
  items = join(size, members, stretches)

  prove every item in 0..size {
    places[item].class == classes[item]
      and places[item].class < class_count
      and stretches[places[item].class].start
        <= places[item].position
        < stretches[places[item].class].end
      and items[places[item].position] == item
  } by {
    share = shares.share_of(bounds, item)
    gathers(members, sorted[item].class, share, members.size, sorted[item].position)
  }

  Arrangement { items, places, stretches }
}

// Returns a share's members of each class. For now, their positions count from the start of a row.
//
// This is the sort of `rows.sort_into`, written out. Counting an item also gives its position in
// its row, so this fills in the places as it counts, and only asks for each item's class once.
inline fn sort_share(
  first: Int,
  edit places: [Place],
  class_count: Size,
  class_of: pure fn(Item) -> Class,
  classes: ProofOnly<List<Class>>,
) -> Rows<Item> {
  proved require 0 <= first and first + places.size <= classes.size <= u32.max_value()
  proved require every item in 0..u32(classes.size) {
    if class_of(item) returns class { class == classes[item] }
  }

  claim result.starts.size == class_count + 1
  claim every at, place in places {
    place.class == classes[first + at] and is_listed(result, place, first + at)
  }

  spec keys = classes[first..first + places.size]
  var starts = List.filled(class_count + 1, u32(0))
  for at, edit place in places {
    invariant starts[0] == 0
      and every next in 1..starts.size { starts[next] == counting.tally(keys, next - 1, at) }
    invariant every done in 0..at {
      places[done].class == keys[done]
        and keys[done] < class_count
        and places[done].position == counting.tally(keys, keys[done], done)
    }

    class = class_of(u32(first + at))
    edit count = starts[Int(class) + 1]
    place = Place { class, position: count }
    count += 1
  }

  rows.add_up(edit starts[1..], proof_only(keys))
  prove every class, start in starts { start == counting.start(keys, class) }

  var values = List.filled(places.size, u32(0))
  proof counting.never_collides(keys)
  for at, place in places {
    invariant every done in 0..at { values[counting.position(keys, done)] == first + done }

    proof counting.place(keys, at)
    values[starts[place.class] + place.position] = u32(first + at)
  }

  sorted = Rows { starts, values }
  prove every at in 0..places.size { is_listed(sorted, places[at], first + at) } by {
    counting.place(keys, at)
  }

  sorted
}

// Returns each class's stretch, and for each share, where its members of each class start.
fn find_starts(members: [Rows<Item>], class_count: Size) -> (List<Stretch>, List<List<u32>>) {
  claim result.0.size == class_count
    and are_in_order(result.0)
    and have_room(result.0, members, class_count)
  claim result.1.size == members.size
  claim every share, starts in result.1 {
    starts.size == class_count and every class, start in starts {
      start == result.0[class].start + gathered(members, class, share).size
    }
  }

  var stretches = List.filled(class_count, Stretch { start: 0, end: 0 }), end: u32 = 0
  var starts = members.map(_ => List.filled(class_count, u32(0)))
  for class in 0..class_count {
    invariant end == if class == 0 { 0 } else { stretches[class - 1].end }

    // Each stretch so far is as long as its class's members in all the shares.
    invariant have_room(stretches, members, class)

    invariant starts.size == members.size and every share, own in starts {
      own.size == class_count and every done in 0..class {
        own[done] == stretches[done].start + gathered(members, done, share).size
      }
    }

    start = end
    for share, sorted in members {
      invariant end == start + gathered(members, class, share).size

      starts[share][class] = end
      end += u32(sorted.row(class).size)
    }

    stretches[class] = Stretch { start, end }
  }

  (stretches, starts)
}

// Makes the positions count from the start of the array.
fn add_starts(edit places: [Place], bounds: [Int], starts: [List<u32>]) {
  proved require shares.are_bounds(bounds, places.size) and starts.size == bounds.size - 1
  claim every share in 0..starts.size {
    every item in bounds[share]..bounds[share + 1] {
      is_moved(places[item], (old places)[item], starts[share])
    }
  }

  parallel.parts(edit places, bounds, (share, edit own) => {
    // The later shares haven't been moved yet.
    invariant every item in bounds[share]..places.size { places[item] == (old places)[item] }

    move_share(edit own, starts[share])
  })
}

inline fn move_share(edit places: [Place], starts: [u32]) {
  claim every at, place in places { is_moved(place, (old places)[at], starts) }

  for edit place in places { place.position += starts[place.class] }
}

fn join(size: u32, members: [Rows<Item>], stretches: [Stretch]) -> List<Item> {
  proved require are_in_order(stretches) and have_room(stretches, members, stretches.size)
  proved require size > 0 or members.size == 0
  claim result.size == size
  claim every class, stretch in stretches {
    has_at(result, stretch.start, gathered(members, class, members.size))
  }

  if size == 0 { return [] }

  // Each core copies a span of the classes.
  spans = shares.bounds(stretches.size, stretches.size.ceil_div(members.size))
  bounds = spans.map(class => Int(stretches.get(class)?.start else size))
  var items = List.filled(size, u32(0))
  parallel.parts(edit items, bounds, (span, edit own) => {
    // Each span leaves the earlier classes where they are.
    invariant every class in 0..spans[span] {
      has_at(items, stretches[class].start, gathered(members, class, members.size))
    }

    join_classes(edit own, members, spans[span], spans[span + 1], stretches)
  })

  items
}

// Lists the members of the classes first..end.
inline fn join_classes(
  edit items: [Item],
  members: [Rows<Item>],
  first: Size,
  end: Size,
  stretches: [Stretch],
) {
  proved require end <= stretches.size
    and are_in_order(stretches)
    and have_room(stretches, members, stretches.size)
  claim every class in first..end {
    has_at(
      items,
      stretches[class].start - stretches[first].start,
      gathered(members, class, members.size),
    )
  }

  var at: Size = 0
  for class in first..end {
    invariant at <= items.size
      and (class >= end or at == stretches[class].start - stretches[first].start)

    spec before = items
    spec start = at
    for share, sorted in members {
      invariant at == start + gathered(members, class, share).size
      invariant has_at(items, start, gathered(members, class, share))
      invariant every earlier in 0..start { items[earlier] == before[earlier] }

      row = sorted.row(class)
      items[at..at + row.size].copy_from(row)
      at += row.size
    }
  }
}

// The claims above are written in these terms.

spec fn is_listed(members: Rows<Item>, place: Place, item: Int) -> Bool {
  members.row_or_empty(place.class).get(place.position) is some(listed) and listed == item
}

spec fn is_moved(place: Place, was: Place, starts: [u32]) -> Bool {
  place.class == was.class
    and was.class < starts.size
    and place.position == was.position + starts[was.class]
}

spec fn are_in_order(stretches: [Stretch]) -> Bool {
  every later, stretch in stretches {
    every earlier in 0..later { stretches[earlier].end <= stretch.start }
  }
}

// Whether the first `count` stretches are end to end, and each is as long as its class.
spec fn have_room(stretches: [Stretch], members: [Rows<Item>], count: Int) -> Bool {
  count <= stretches.size and every class in 0..count {
    stretches[class].end == stretches[class].start + gathered(members, class, members.size).size
      and stretches[class].start == if class == 0 { 0 } else { stretches[class - 1].end }
  }
}

spec fn has_at(items: [Item], start: Int, part: [Item]) -> Bool {
  0 <= start <= items.size - part.size and every at, item in part { items[start + at] == item }
}

// A class's members in the first `count` shares.
spec fn gathered(members: [Rows<Item>], class: Int, count: Int) -> [Item] {
  decreases count

  if not (0 < count <= members.size) { return [] }
  gathered(members, class, count - 1) + members[count - 1].row_or_empty(class)
}

proof fn gathers(members: [Rows<Item>], class: Int, share: Int, count: Int, at: Int) {
  require 0 <= share < count <= members.size, 0 <= at < members[share].row_or_empty(class).size
  decreases count
  claim gathered(members, class, count).get(gathered(members, class, share).size + at)
    == members[share].row_or_empty(class)[at]

  if share < count - 1 { gathers(members, class, share, count - 1, at) }
}
