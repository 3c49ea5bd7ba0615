// An index of the links that lead to each object.
import ./layouts { Layouts }
import ./objects { LinkEnd, Object }

// The links to an object are ends[starts[object]..starts[object + 1]].
pub type Incoming { starts: List<u32>, ends: List<LinkEnd> }

pub fn Incoming.new(layouts: Layouts) -> Incoming {
  count = u32(layouts.of_object.size)
  var starts = List.filled(Int(count) + 1, u32(0))
  for from in 0..count {
    layouts.each_link(from, link => { starts[link.object] += 1 })
  }

  for object in 1..starts.size { starts[object] += starts[object - 1] }

  // Each entry is now where its object's links end. Filling backward brings it down to their start.
  var ends = List.filled(starts[count], LinkEnd { name: 0, object: 0 })
  for from in reverse 0..count {
    layouts.each_link(from, link => {
      edit start = starts[link.object]
      start -= 1
      ends[start] = LinkEnd { name: link.name, object: from }
    })
  }

  Incoming { starts, ends }
}

pub fn Incoming.links(self, to: Object) -> [LinkEnd] { @ends[@starts[to]..@starts[Int(to) + 1]] }

// Reading the links takes two loads, and the second depends on the first. These hint at them in
// turn.
pub fn Incoming.prefetch_start(self, to: Object) { @starts.prefetch(to) }

pub fn Incoming.prefetch_links(self, to: Object) { @ends.prefetch(@starts[to]) }
