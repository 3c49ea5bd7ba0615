// The links that lead into a run of splitters, collected so that they can be grouped by name.
//
// Most splitters are small. Handling many together gives the marking loop a long list to look ahead
// in, so that its cache misses overlap.
import ../partition { Class }
import ./objects { LinkName, Object }

// The link of this name from this object leads into the splitter.
pub data Arrival { from: Object, name: LinkName, splitter: Class }

pub type Batch {
  arrivals: List<Arrival>,
  grouped: List<Arrival>,
  counts: List<u32>,      // The number of arrivals for each link name.
  names: List<LinkName>,  // The names whose count isn't 0, so that the others cost nothing.
}

pub fn Batch.new(name_count: Size) -> Batch {
  Batch { arrivals: [], grouped: [], counts: List.filled(name_count, u32(0)), names: [] }
}

pub fn Batch.count(self) -> Size { @arrivals.size }

pub fn Batch.add(edit self, arrival: Arrival) {
  edit count = @counts[arrival.name]
  if count == 0 { @names.push(arrival.name) }
  count += 1
  @arrivals.push(arrival)
}

// Empties the batch, and returns its arrivals with those of each name together, in the order in
// which they were added. It takes time in proportion to the arrivals, however many names there are.
pub fn Batch.drain_by_name(edit self) -> edit [Arrival] {
  // Each name's count becomes the position of its next arrival.
  var total: u32 = 0
  for name in @names { total += replace(edit @counts[name], total) }

  @grouped.grow_to(total, Arrival { from: 0, name: 0, splitter: 0 })
  for arrival in @arrivals {
    edit position = @counts[arrival.name]
    @grouped[position] = arrival
    position += 1
  }

  for name in @names { @counts[name] = 0 }
  @names.clear()
  @arrivals.clear()
  @grouped[..total]
}
