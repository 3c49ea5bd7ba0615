// Lays out the array of a partition whose classes are already known, by a counting sort.
//
// Writing each item straight to its position would touch a page for every class, over and over. So
// each share of the items is sorted by itself first, and is then copied a class at a time.
import parallel
import ../partition { Class, Item, Place, Stretch }
import ./rows { Rows }

// A share of this many items is sorted within the processor's cache.
const default_share_size = 1 << 18

pub data Arrangement { items: List<Item>, places: List<Place>, stretches: List<Stretch> }

// Arranges the items 0..size. The classes come in the order of their numbers.
pub fn arrange(
  size: u32,
  class_count: Size,
  class_of: pure fn(Item) -> Class,
  min_share_size: Size = default_share_size,
) -> Arrangement {
  require min_share_size > 0

  // Each share has a count for every class, so there are few shares if there are many classes.
  share_size = max(4 * class_count, min_share_size)
  shares = List.filled_by(Int(size).ceil_div(share_size), share => share * share_size) + [Int(size)]
  var places = List.filled(size, Place { class: 0, position: 0 })
  members = parallel.map_parts(edit places, shares, (share, edit own) => {
    sort_share(shares[share], edit own, class_count, class_of)
  })

  (stretches, starts) = find_starts(members, class_count)
  parallel.parts(edit places, shares, (share, edit own) => {
    own_starts = starts[share]
    for edit place in own { place.position += own_starts[place.class] }
  })

  Arrangement { items: join(size, members, stretches), places, stretches }
}

// Returns a share's members of each class. For now, their positions count from the start of a row.
inline fn sort_share(
  first: Int,
  edit places: [Place],
  class_count: Size,
  class_of: pure fn(Item) -> Class,
) -> Rows<Item> {
  var starts = List.filled(class_count + 1, u32(0))
  for at, edit place in places {
    class = class_of(u32(first + at))
    edit count = starts[Int(class) + 1]
    place = Place { class, position: count }
    count += 1
  }

  for class in 1..starts.size { starts[class] += starts[class - 1] }
  var values = List.filled(places.size, u32(0))
  for at, place in places {
    values[starts[place.class] + place.position] = u32(first + at)
  }

  Rows { starts, values }
}

// Returns each class's stretch, and for each share, where its members of each class start.
fn find_starts(members: [Rows<Item>], class_count: Size) -> (List<Stretch>, List<List<u32>>) {
  var stretches = List.filled(class_count, Stretch { start: 0, end: 0 }), end: u32 = 0
  var starts = members.map(_ => List.filled(class_count, u32(0)))
  for class in 0..class_count {
    start = end
    for share, sorted in members {
      starts[share][class] = end
      end += u32(sorted.row(class).size)
    }

    stretches[class] = Stretch { start, end }
  }

  (stretches, starts)
}

fn join(size: u32, members: [Rows<Item>], stretches: [Stretch]) -> List<Item> {
  if size == 0 { return [] }

  group_size = stretches.size.ceil_div(members.size)
  bounds = stretches.chunks(group_size).map(group => Int(group[0].start)) + [Int(size)]
  var items = List.filled(size, u32(0))
  parallel.parts(edit items, bounds, (group, edit own) => {
    var at: Size = 0
    for class in group * group_size..min((group + 1) * group_size, stretches.size) {
      for share in members {
        row = share.row(class)
        own[at..at + row.size].copy_from(row)
        at += row.size
      }
    }
  })

  items
}
