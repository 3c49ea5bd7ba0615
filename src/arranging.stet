// Lays out the array of a partition whose classes are already known, by a counting sort.
//
// Writing each item straight to its position would touch a page for every class, over and over. So
// each share of the items is sorted by itself first, and its members of a class are copied
// together.
import parallel
import ../partition { Class, Item, Place, Stretch }
import ./rows { Rows }

// A share of this many items is sorted within the processor's cache.
const default_share_size = 1 << 18

pub data Arrangement { items: List<Item>, places: List<Place>, stretches: List<Stretch> }

// Arranges the items 0..size. `order` lists each class once, as they should come in the array.
pub fn arrange(
  size: u32,
  order: [Class],
  class_of: pure fn(Item) -> Class,
  min_share_size: Size = default_share_size,
) -> Arrangement {
  require min_share_size > 0

  // Each share has a count for every class, so there are few shares if there are many classes.
  share_size = max(4 * order.size, min_share_size)
  shares = List.filled_by(Int(size).ceil_div(share_size), share => share * share_size) + [Int(size)]
  var places = List.filled(size, Place { class: 0, position: 0 })
  members = parallel.map_parts(edit places, shares, (share, edit own) => {
    sort_share(shares[share], edit own, order.size, class_of)
  })

  (stretches, starts) = find_starts(members, order)
  parallel.parts(edit places, shares, (share, edit own) => {
    own_starts = starts[share]
    for edit place in own { place.position += own_starts[place.class] }
  })

  Arrangement { items: join(size, members, order, stretches), places, stretches }
}

// Returns a share's members of each class. For now, their positions count from the start of a row.
inline fn sort_share(
  first: Int,
  edit places: [Place],
  class_count: Size,
  class_of: pure fn(Item) -> Class,
) -> Rows<Item> {
  var starts = List.filled(class_count + 1, u32(0))
  for at, edit place in places {
    class = class_of(u32(first + at))
    edit count = starts[Int(class) + 1]
    place = Place { class, position: count }
    count += 1
  }

  for class in 1..starts.size { starts[class] += starts[class - 1] }
  var values = List.filled(places.size, u32(0))
  for at, place in places {
    values[starts[place.class] + place.position] = u32(first + at)
  }

  Rows { starts, values }
}

// Returns each class's stretch, and for each share, where its members of each class start.
fn find_starts(members: [Rows<Item>], order: [Class]) -> (List<Stretch>, List<List<u32>>) {
  var stretches = List.filled(order.size, Stretch { start: 0, end: 0 }), end: u32 = 0
  var starts = members.map(_ => List.filled(order.size, u32(0)))
  for class in order {
    start = end
    for share, sorted in members {
      starts[share][class] = end
      end += u32(sorted.row(class).size)
    }

    stretches[class] = Stretch { start, end }
  }

  (stretches, starts)
}

fn join(size: u32, members: [Rows<Item>], order: [Class], stretches: [Stretch]) -> List<Item> {
  if size == 0 { return [] }

  groups = order.chunks(order.size.ceil_div(members.size)).list()
  bounds = groups.map(group => Int(stretches[group[0]].start)) + [Int(size)]
  var items = List.filled(size, u32(0))
  parallel.parts(edit items, bounds, (group, edit own) => {
    var at: Size = 0
    for class in groups[group] {
      for share in members {
        row = share.row(class)
        own[at..at + row.size].copy_from(row)
        at += row.size
      }
    }
  })

  items
}
