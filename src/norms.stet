// Guesses where the links of most of a class's members lead, so that a scan needn't mark those.
//
// A poor guess only costs time. A class has no norm if it's small, or if its links mostly lead into
// no splitter, and then a scan marks the members whose links do.
import arrays
import parallel
import ../partition { Class }
import ./cutter { Cutter }
import ./layouts { Layouts }
import ./scanner { Splitters }

const min_class_size = 4
const classes_per_share = 1_024

// The norms of one share of the classes. A start of 0 means that the class has none.
type Share { starts: List<u32> = [], usual: List<Class> = [] }

pub type Norms { shares: List<Share> }

pub fn Norms.new(layouts: Layouts, cutter: Cutter, splitters: Splitters) -> Norms {
  count = cutter.partition.class_count()
  shares = parallel.filled_by(count.ceil_div(classes_per_share), number => {
    var share = Share {}
    first = number * classes_per_share
    for class in first..min(first + classes_per_share, count) {
      members = cutter.partition.members(class)
      if members.size >= min_class_size {
        share.sample(class - first, members, layouts, cutter, splitters)
      }
    }

    share
  })

  Norms { shares }
}

// The list begins with the usual class for each of the members' links, in the order of their names.
pub inline fn Norms.of(self, class: Class) -> [Class]? {
  share = @shares[class / classes_per_share]
  start = try share.starts.get(class % classes_per_share)
  if start == 0 { none } else { share.usual[start - 1..] }
}

fn Share.sample(
  edit self,
  at: Size,
  members: [u32],
  layouts: Layouts,
  cutter: Cutter,
  splitters: Splitters,
) {
  start = @usual.size
  samples = [members[0], members[members.size / 2], members[members.size - 1]]
  for link in 0..layouts.links(layouts.of_object[members[0]]).0.size {
    [a, b, c] = arrays.map(samples, object => {
      (slots, targets) = layouts.links(layouts.of_object[object])
      class_now = cutter.partition.class_of(slots[link].decode(object, targets[link]))
      cutter.history.ancestor_before(class_now, splitters.end)
    })

    // With no majority, the oldest class is likeliest to be large.
    @usual.push(if a == b or a == c { a } else if b == c { b } else { min(a, min(b, c)) })
  }

  if @usual[start..].all(class => class < splitters.first) {
    @usual.truncate(start)
  } else {
    @starts.grow_to(at + 1, 0)
    @starts[at] = u32(start + 1)
  }
}
