// The links that lead into a run of splitters, collected so that they can be grouped by name.
//
// Most splitters are small. Handling many together gives the marking loop a long list to look ahead
// in, so that its cache misses overlap.
import ../partition { Class }
import ./objects { LinkName, Object }
import ./proofs/counting

// The link of this name from this object leads into the splitter.
pub data Arrival { from: Object, name: LinkName, splitter: Class }

pub type Batch {
  pub readonly arrivals: List<Arrival>,
  counts: List<u32>,      // The number of arrivals for each link name.
  names: List<LinkName>,  // The names whose count isn't 0, so that the others cost nothing.

  // The position in `names` of each arrival's name.
  keys: ProofOnly<List<u32>> = proof_only([]),
}
  claim @keys.size == @arrivals.size
    and every at, key in @keys { @names.get(key) == @arrivals[at].name }
  claim every later, name in @names {
    every earlier in 0..later { @names[earlier] != name }
  }
  claim every key, name in @names {
    name < @counts.size and 0 < @counts[name] == counting.tally(@keys, key, @keys.size)
  }
  claim are_zero_except(@counts, @names)

pub fn Batch.new(name_count: Size) -> Batch {
  Batch { arrivals: [], counts: List.filled(name_count, u32(0)), names: [] }
}

pub fn Batch.count(self) -> Size { @arrivals.size }

pub fn Batch.add(edit self, arrival: Arrival) {
  claim @arrivals == old @arrivals + [arrival]

  proof pigeonhole_in_range(@names, name => Int(name), 0, Int(u32.max_value()) + 1)
  spec key = u32(@names.find(arrival.name) else @names.size)

  // Only this name's count goes up.
  proof counting.tallies_one_more(@keys, key)
  edit count = @counts[arrival.name]
  if count == 0 { @names.push(arrival.name) }
  count += 1
  @arrivals.push(arrival)
  @keys = proof_only(@keys + [key])
}

// Empties the batch into `grouped`, with the arrivals of each name together, in the order in which
// they were added. It takes time in proportion to the arrivals, however many names there are.
pub fn Batch.drain_by_name(edit self, edit grouped: List<Arrival>) {
  claim every arrival in grouped { (old @arrivals).has(arrival) }
  claim every arrival in old @arrivals { grouped.has(arrival) }
  claim is_permutation(grouped, old @arrivals)
  claim if are_by_splitter(old @arrivals) { are_in_runs(grouped) }

  // Each name's count becomes the position of its next arrival.
  var total: u32 = 0
  proof counting.first_start(@keys)
  for done, name in @names {
    invariant total == counting.start(@keys, done) and are_zero_except(@counts, @names)
    invariant every key, each in @names {
      @counts[each]
        == if key < done {
          counting.start(@keys, key)
        } else {
          counting.tally(@keys, key, @keys.size)
        }
    }

    proof counting.next_start(@keys, done)
    total += replace(edit @counts[name], total)
  }

  proof counting.last_start(@keys, @names.size)
  proof counting.never_collides(@keys)
  grouped.truncate(total)
  grouped.grow_to(total, Arrival { from: 0, name: 0, splitter: 0 })
  for at, arrival in @arrivals {
    invariant are_zero_except(@counts, @names)
    invariant every key, name in @names {
      @counts[name] == counting.start(@keys, key) + counting.tally(@keys, key, at)
    }

    invariant every done in 0..at { grouped[counting.position(@keys, done)] == @arrivals[done] }

    proof counting.place(@keys, at)
    edit position = @counts[arrival.name]
    grouped[position] = arrival
    position += 1
  }

  proof sorting_groups(old self, grouped)
  for done, name in @names {
    invariant are_zero_except(@counts, @names[done..])

    @counts[name] = 0
  }

  @names.clear()
  @arrivals.clear()
  @keys = proof_only([])
}

pub fn Arrival.is_like(self, other: Arrival) -> Bool {
  @name == other.name and @splitter == other.splitter
}

// The claims above are written in these terms.

pub spec fn are_by_splitter(arrivals: [Arrival]) -> Bool {
  every later, arrival in arrivals {
    every earlier in 0..later { arrivals[earlier].splitter <= arrival.splitter }
  }
}

// Whether those that have one name and one splitter are next to each other.
pub spec fn are_in_runs(arrivals: [Arrival]) -> Bool {
  every last, arrival in arrivals {
    every middle in 0..last {
      every first in 0..middle {
        if arrivals[first].is_like(arrival) { arrivals[middle].is_like(arrival) }
      }
    }
  }
}

spec fn are_zero_except(counts: [u32], names: [LinkName]) -> Bool {
  every name, count in counts {
    count == 0 or any listed in names { listed == name }
  }
}

proof fn sorting_groups(batch: Batch, grouped: [Arrival]) {
  spec keys = batch.keys

  require grouped.size == keys.size
  require every at, arrival in batch.arrivals {
    grouped.get(counting.position(keys, at)) == arrival
  }

  claim every arrival in grouped { batch.arrivals.has(arrival) }
  claim is_permutation(grouped, batch.arrivals) by {
    counting.permutes(keys, batch.arrivals, grouped)
  }

  claim if are_by_splitter(batch.arrivals) { are_in_runs(grouped) }

  prove every at, arrival in grouped {
    input = counting.source(keys, at)
    batch.arrivals.get(input) == arrival and counting.position(keys, input) == at
  } by {
    counting.fills(keys, at)
  }

  prove every later in 0..grouped.size {
    every earlier in 0..later {
      (a, b) = (counting.source(keys, earlier), counting.source(keys, later))
      keys[a] < keys[b] or (keys[a] == keys[b] and a < b)
    }
  }
}
