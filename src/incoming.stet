// An index of the live links that lead to each object.
import ./live { LiveLinks }
import ./objects { LinkEnd, Object }

// How many objects ahead of its use something is prefetched.
const lookahead = 8

// The links to an object are ends[starts[object]..starts[object + 1]].
pub type Incoming { starts: List<u32>, ends: List<LinkEnd> }

pub fn Incoming.new(take links: LiveLinks) -> Incoming {
  count = u32(links.object_count())
  var starts = List.filled(Int(count) + 1, u32(0))
  for from in 0..count {
    if count - from > lookahead { prefetch_starts(starts, links, from + lookahead) }
    for link in links.from(from) { starts[link.leads_to(from)] += 1 }
  }

  for object in 1..starts.size { starts[object] += starts[object - 1] }

  // Each entry is now where its object's links end. Filling backward brings it down to their start.
  var ends = List.filled(starts[count], LinkEnd { name: 0, object: 0 })
  for from in reverse 0..count {
    if from >= 2 * lookahead {
      prefetch_starts(starts, links, from - 2 * lookahead)
      soon = from - lookahead
      for link in links.from(soon) { ends.prefetch(Int(starts[link.leads_to(soon)]) - 1) }
    }

    for link in links.from(from) {
      edit start = starts[link.leads_to(from)]
      start -= 1
      ends[start] = LinkEnd { name: link.name, object: from }
    }
  }

  Incoming { starts, ends }
}

fn prefetch_starts(starts: [u32], links: LiveLinks, from: Object) {
  for link in links.from(from) { starts.prefetch(link.leads_to(from)) }
}

pub fn Incoming.links(self, to: Object) -> [LinkEnd] { @ends[@starts[to]..@starts[Int(to) + 1]] }

// Reading the links takes two loads, and the second depends on the first. These hint at each.
pub fn Incoming.prefetch_start(self, to: Object) { @starts.prefetch(to) }

pub fn Incoming.prefetch_links(self, to: Object) { @ends.prefetch(@starts[to]) }
