// An index of the live links that lead to each object.
import ./live { LiveLinks }
import ./objects { LinkEnd, Object }
import ./packing { Link }
import ./proofs/counting
import ./proofs/stability { Live }
import ./rows { Rows }

// How many objects ahead of its use something is prefetched.
const lookahead = 8

// There's a row of links for each object that they lead to.
pub type Incoming { rows: Rows<LinkEnd>, pub readonly live: ProofOnly<Live> }
  claim every to in 0..u32(@live.links.size) { lead_to(@rows.row_or_empty(to), to, @live) }

pub fn Incoming.new(take links: LiveLinks) -> Incoming {
  claim result.live == links.live

  count = u32(links.object_count())
  spec all = listed(links.live, count)
  spec keys = all.map(link => link.to)
  var starts = List.filled(Int(count) + 1, u32(0))
  for from in 0..count {
    invariant every to, tally in starts {
      tally == counting.tally(keys, to, listed(links.live, from).size)
    }

    if count - from > lookahead { prefetch_starts(starts, links, from + lookahead) }
    spec end = listed(links.live, from + 1).size
    for at, link in reverse links.from(from) {
      invariant every to, tally in starts { tally == counting.tally(keys, to, end - at) }

      proof is_listed(links.live, count, from, at)
      starts[link.leads_to(from)] += 1
    }
  }

  rows.add_up(edit starts, proof_only(keys))

  // Each entry is now where its object's links end. Filling backward brings it down to their start.
  var ends = List.filled(starts[count], LinkEnd { name: 0, object: 0 })
  prove ends.size == keys.size by {
    counting.last_start(keys, count)
    counting.last_start(keys, count + 1)
    counting.next_start(keys, count)
  }

  proof counting.never_collides(keys)
  for from in reverse 0..count {
    invariant are_placed(starts, ends, all, keys, listed(links.live, from).size)

    if from >= 2 * lookahead {
      prefetch_starts(starts, links, from - 2 * lookahead)
      soon = from - lookahead
      for link in links.from(soon) { ends.prefetch(Int(starts[link.leads_to(soon)]) - 1) }
    }

    spec end = listed(links.live, from + 1).size
    for at, link in links.from(from) {
      invariant are_placed(starts, ends, all, keys, end - at)

      proof is_listed(links.live, count, from, at)
      proof counting.place(keys, end - at - 1)
      edit start = starts[link.leads_to(from)]
      start -= 1
      ends[start] = LinkEnd { name: link.name, object: from }
    }
  }

  sorted = Rows { starts, values: ends }
  prove every to in 0..count { lead_to(sorted.row_or_empty(to), to, links.live) } by {
    row_leads_to(sorted, links.live, to)
  }

  Incoming { rows: sorted, live: links.live }
}

fn prefetch_starts(starts: [u32], links: LiveLinks, from: Object) {
  for link in links.from(from) { starts.prefetch(link.leads_to(from)) }
}

pub fn Incoming.links(self, to: Object) -> [LinkEnd] {
  claim if to < @live.links.size { lead_to(result, to, @live) }

  @rows.row(to)
}

// Reading the links takes two loads, and the second depends on the first. These hint at each.
pub fn Incoming.prefetch_start(self, to: Object) { @rows.starts.prefetch(to) }

pub fn Incoming.prefetch_links(self, to: Object) { @rows.values.prefetch(@rows.starts[to]) }

// The claims above are written in these terms.

// Whether these are the other ends of just the live links that lead to an object.
pub spec fn lead_to(ends: [LinkEnd], to: Object, live: Live) -> Bool {
  every end in ends {
    live.links.get(end.object) is some(links) and links.has(LinkEnd { ..end, object: to })
  }
    and every from, links in live.links {
      every link in links {
        if link.object == to { ends.has(LinkEnd { ..link, object: u32(from) }) }
      }
    }
}

// The live links from the first `count` objects, each one's in reverse.
spec fn listed(live: Live, count: Int) -> [Link] {
  decreases count
  claim every link in result {
    live.links.get(link.from) is some(links) and links.has(link.end())
  }

  links = live.links.get(count - 1) else return []
  from = u32(count - 1)
  listed(live, from) + links.reversed().map(link => Link { from, name: link.name, to: link.object })
}

proof fn is_listed(live: Live, count: Int, from: Object, at: Int) {
  require from < count <= live.links.size, 0 <= at < live.links[from].size
  decreases count
  claim listed(live, count).get(listed(live, from + 1).size - at - 1)
    == Link { from, name: live.links[from][at].name, to: live.links[from][at].object }

  if from < count - 1 { is_listed(live, count - 1, from, at) }
}

// Whether the links from `first` on are where the sort puts them.
spec fn are_placed(
  starts: [u32],
  ends: [LinkEnd],
  all: [Link],
  keys: [Object],
  first: Int,
) -> Bool {
  every to, start in starts {
    start == counting.start(keys, to) + counting.tally(keys, to, first)
  }
    and every at, link in all {
      at < first
        or ends.get(counting.position(keys, at)) == LinkEnd { name: link.name, object: link.from }
    }
}

proof fn row_leads_to(sorted: Rows<LinkEnd>, live: Live, to: Object) {
  spec all = listed(live, live.links.size)
  spec keys = all.map(link => link.to)

  require sorted.is_laid_out_for(keys, live.links.size),
    are_placed(sorted.starts, sorted.values, all, keys, 0)
  require to < live.links.size

  claim lead_to(sorted.row_or_empty(to), to, live)

  (row, start) = (sorted.row_or_empty(to), counting.start(keys, to))
  counting.starts_rise(keys, to, to + 1)
  prove every at, end in row {
    live.links.get(end.object) is some(links) and links.has(LinkEnd { ..end, object: to })
  } by {
    counting.fills_with_key(keys, to, start + at)
  }

  prove every from, links in live.links {
    every at, link in links {
      if link.object == to { row.has(LinkEnd { ..link, object: u32(from) }) }
    }
  } by {
    input = listed(live, from + 1).size - at - 1
    is_listed(live, live.links.size, u32(from), at)
    counting.place(keys, input)
  }
}
