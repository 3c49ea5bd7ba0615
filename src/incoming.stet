// An index of the live links that lead to each object.
import ./edges { Edge, Source }
import ./live { LiveLinks }
import ./objects { LinkEnd, Object }
import ./proofs/counting
import ./proofs/stability { Live }
import ./rows { Rows }

// How many objects ahead of its use something is prefetched.
const lookahead = 8

// There's a row of links for each object that they lead to.
pub type Incoming { rows: Rows<Source>, pub readonly live: ProofOnly<Live> }
  claim every to in 0..u32(@live.links.size) { lead_to(@rows.row_or_empty(to), to, @live) }

// This is the sort of `edges.index`, written out. That one needs a list of all the links, which
// would take 12 more bytes for each. This reads them from their layouts, and prefetches where
// they'll go.
pub fn Incoming.new(take links: LiveLinks) -> Incoming {
  claim result.live == links.live

  count = u32(links.object_count())
  spec all = listed(links.live, count)
  spec keys = all.map(link => link.to)
  var starts = List.filled(Int(count) + 1, u32(0))
  for from in 0..count {
    invariant every to, tally in starts {
      tally == counting.tally(keys, to, listed(links.live, from).size)
    }

    if count - from > lookahead { prefetch_starts(starts, links, from + lookahead) }
    spec end = listed(links.live, from + 1).size
    for at, link in reverse links.from(from) {
      invariant every to, tally in starts { tally == counting.tally(keys, to, end - at) }

      proof is_listed(links.live, count, from, at)
      starts[link.leads_to(from)] += 1
    }
  }

  rows.add_up(edit starts, proof_only(keys))

  // Each entry is now where its object's links end. Filling backward brings it down to their start.
  var sources = List.filled(starts[count], Source { label: 0, from: 0 })
  prove sources.size == keys.size by {
    counting.last_start(keys, count)
    counting.next_start(keys, count)
  }

  proof counting.never_collides(keys)
  for from in reverse 0..count {
    invariant are_placed(starts, sources, all, keys, listed(links.live, from).size)

    if from >= 2 * lookahead {
      prefetch_starts(starts, links, from - 2 * lookahead)
      soon = from - lookahead
      for link in links.from(soon) { sources.prefetch(Int(starts[link.leads_to(soon)]) - 1) }
    }

    spec end = listed(links.live, from + 1).size
    for at, link in links.from(from) {
      invariant are_placed(starts, sources, all, keys, end - at)

      proof is_listed(links.live, count, from, at)
      proof counting.place(keys, end - at - 1)
      edit start = starts[link.leads_to(from)]
      start -= 1
      sources[start] = Source { label: link.name, from }
    }
  }

  sorted = Rows { starts, values: sources }
  prove every to in 0..count { lead_to(sorted.row_or_empty(to), to, links.live) } by {
    edges.row_leads_to(sorted, all, count, to)
    are_all_listed(links.live, sorted.row_or_empty(to), to)
  }

  Incoming { rows: sorted, live: links.live }
}

fn prefetch_starts(starts: [u32], links: LiveLinks, from: Object) {
  for link in links.from(from) { starts.prefetch(link.leads_to(from)) }
}

pub fn Incoming.links(self, to: Object) -> [Source] {
  claim if to < @live.links.size { lead_to(result, to, @live) }

  @rows.row(to)
}

// Reading the links takes two loads, and the second depends on the first. These hint at each.
pub fn Incoming.prefetch_start(self, to: Object) { @rows.starts.prefetch(to) }

pub fn Incoming.prefetch_links(self, to: Object) { @rows.values.prefetch(@rows.starts[to]) }

// The claims above are written in these terms.

// Whether these are just the live links that lead to an object.
pub spec fn lead_to(sources: [Source], to: Object, live: Live) -> Bool {
  every source in sources {
    live.links.get(source.from) is some(links)
      and links.has(LinkEnd { name: source.label, object: to })
  }
    and every from, links in live.links {
      every link in links {
        if link.object == to { sources.has(Source { label: link.name, from: u32(from) }) }
      }
    }
}

// The live links from the first `count` objects, each one's in reverse.
spec fn listed(live: Live, count: Int) -> [Edge] {
  decreases count
  claim every link in result {
    live.links.get(link.from) is some(links)
      and links.has(LinkEnd { name: link.label, object: link.to })
  }

  links = live.links.get(count - 1) else return []
  from = u32(count - 1)
  listed(live, from)
    + links.reversed().map(link => Edge { from, label: link.name, to: link.object })
}

proof fn is_listed(live: Live, count: Int, from: Object, at: Int) {
  require from < count <= live.links.size, 0 <= at < live.links[from].size
  decreases count
  claim listed(live, count).get(listed(live, from + 1).size - at - 1)
    == Edge { from, label: live.links[from][at].name, to: live.links[from][at].object }

  if from < count - 1 { is_listed(live, count - 1, from, at) }
}

// Whether the links from `first` on are where the sort puts them.
spec fn are_placed(
  starts: [u32],
  sources: [Source],
  all: [Edge],
  keys: [Object],
  first: Int,
) -> Bool {
  every to, start in starts {
    start == counting.start(keys, to) + counting.tally(keys, to, first)
  }
    and every at, link in all {
      at < first or sources.get(counting.position(keys, at)) == link.source()
    }
}

proof fn are_all_listed(live: Live, sources: [Source], to: Object) {
  require edges.are_sources(sources, listed(live, live.links.size), to)
  claim lead_to(sources, to, live)

  prove every from, links in live.links {
    every at, link in links {
      if link.object == to { sources.has(Source { label: link.name, from: u32(from) }) }
    }
  } by {
    is_listed(live, live.links.size, u32(from), at)
  }
}
