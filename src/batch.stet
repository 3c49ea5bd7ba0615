// The edges that lead into a run of splitters, collected so that they can be sorted by label.
//
// Most splitters are small. Handling many together gives the marking loop a long list to look ahead
// in, so that its cache misses overlap.
import ../partition { Class }
import ./edges { Label }
import ./objects { Object }
import ./proofs/counting

// The edge of this label from this object leads into the splitter.
pub data Arrival { from: Object, label: Label, splitter: Class }

pub type Batch {
  pub readonly arrivals: List<Arrival>,
  counts: List<u32>,    // The number of arrivals for each label.
  labels: List<Label>,  // The labels whose count isn't 0, so that the others cost nothing.

  // The position in `labels` of each arrival's label.
  keys: ProofOnly<List<u32>> = proof_only([]),
}
  claim @keys.size == @arrivals.size
    and every at, key in @keys { @labels.get(key) == @arrivals[at].label }
  claim every later, label in @labels {
    every earlier in 0..later { @labels[earlier] != label }
  }
  claim every key, label in @labels {
    label < @counts.size and 0 < @counts[label] == counting.tally(@keys, key, @keys.size)
  }
  claim are_zero_except(@counts, @labels)

pub fn Batch.new(label_count: Size) -> Batch {
  Batch { arrivals: [], counts: List.filled(label_count, u32(0)), labels: [] }
}

pub fn Batch.count(self) -> Size { @arrivals.size }

pub fn Batch.add(edit self, arrival: Arrival) {
  claim @arrivals == old @arrivals + [arrival]

  proof pigeonhole_in_range(@labels, label => Int(label), 0, Int(u32.max_value()) + 1)
  spec key = u32(@labels.find(arrival.label) else @labels.size)

  // Only this label's count goes up.
  proof counting.tallies_one_more(@keys, key)
  edit count = @counts[arrival.label]
  if count == 0 { @labels.push(arrival.label) }
  count += 1
  @arrivals.push(arrival)
  @keys = proof_only(@keys + [key])
}

// Empties the batch into `sorted`, with the arrivals of each label together, in the order in which
// they were added. It takes time in proportion to the arrivals, however many labels there are.
//
// That's why this counting sort isn't `rows.sort_into`, which would allocate and add up a count for
// every label. A long chain drains a batch for each of its objects.
pub fn Batch.drain_by_label(edit self, edit sorted: List<Arrival>) {
  claim every arrival in sorted { (old @arrivals).has(arrival) }
  claim every arrival in old @arrivals { sorted.has(arrival) }
  claim is_permutation(sorted, old @arrivals)
  claim if are_by_splitter(old @arrivals) { are_in_runs(sorted) }

  // Each label's count becomes the position of its next arrival.
  var total: u32 = 0
  proof counting.first_start(@keys)
  for done, label in @labels {
    invariant total == counting.start(@keys, done) and are_zero_except(@counts, @labels)
    invariant every key, each in @labels {
      @counts[each]
        == if key < done {
          counting.start(@keys, key)
        } else {
          counting.tally(@keys, key, @keys.size)
        }
    }

    proof counting.next_start(@keys, done)
    total += replace(edit @counts[label], total)
  }

  proof counting.last_start(@keys, @labels.size)
  proof counting.never_collides(@keys)
  sorted.truncate(total)
  sorted.grow_to(total, Arrival { from: 0, label: 0, splitter: 0 })
  for at, arrival in @arrivals {
    invariant are_zero_except(@counts, @labels)
    invariant every key, label in @labels {
      @counts[label] == counting.start(@keys, key) + counting.tally(@keys, key, at)
    }

    invariant every done in 0..at { sorted[counting.position(@keys, done)] == @arrivals[done] }

    proof counting.place(@keys, at)
    edit position = @counts[arrival.label]
    sorted[position] = arrival
    position += 1
  }

  proof sorting_makes_runs(old self, sorted)
  for done, label in @labels {
    invariant are_zero_except(@counts, @labels[done..])

    @counts[label] = 0
  }

  @labels.clear()
  @arrivals.clear()
  @keys = proof_only([])
}

pub fn Arrival.is_like(self, other: Arrival) -> Bool {
  @label == other.label and @splitter == other.splitter
}

// The claims above are written in these terms.

pub spec fn are_by_splitter(arrivals: [Arrival]) -> Bool {
  every later, arrival in arrivals {
    every earlier in 0..later { arrivals[earlier].splitter <= arrival.splitter }
  }
}

// Whether those that have one label and one splitter are next to each other.
pub spec fn are_in_runs(arrivals: [Arrival]) -> Bool {
  every last, arrival in arrivals {
    every middle in 0..last {
      every first in 0..middle {
        if arrivals[first].is_like(arrival) { arrivals[middle].is_like(arrival) }
      }
    }
  }
}

spec fn are_zero_except(counts: [u32], labels: [Label]) -> Bool {
  every label, count in counts {
    count == 0 or any listed in labels { listed == label }
  }
}

proof fn sorting_makes_runs(batch: Batch, sorted: [Arrival]) {
  spec keys = batch.keys

  require sorted.size == keys.size
  require every at, arrival in batch.arrivals { sorted.get(counting.position(keys, at)) == arrival }

  claim every arrival in sorted { batch.arrivals.has(arrival) }
  claim is_permutation(sorted, batch.arrivals) by {
    counting.permutes(keys, batch.arrivals, sorted)
  }

  claim if are_by_splitter(batch.arrivals) { are_in_runs(sorted) }

  prove every at, arrival in sorted {
    input = counting.source(keys, at)
    batch.arrivals.get(input) == arrival and counting.position(keys, input) == at
  } by {
    counting.fills(keys, at)
  }

  prove every later in 0..sorted.size {
    every earlier in 0..later {
      (a, b) = (counting.source(keys, earlier), counting.source(keys, later))
      keys[a] < keys[b] or (keys[a] == keys[b] and a < b)
    }
  }
}
