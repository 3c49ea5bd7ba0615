// Runs a round by following links backward from its splitters, in time proportional to those links.
import ../partition { Stretch }
import ./batch { Arrival, Batch }
import ./cutter { Cutter }
import ./history { History, PathNumber, Step }
import ./incoming { Incoming }
import ./objects { Object }

// How many steps ahead of its use something is prefetched.
const lookahead = 12

// An object in a splitter, and the number of the contrast that made that splitter.
data Member { object: Object, contrast: u32 }

// The lists are only kept so that a round of one splitter allocates nothing.
pub type Follower {
  incoming: Incoming,
  batch: Batch,
  batch_size: Size,
  stretches: List<Stretch> = [],
  members: List<Member> = [],
}

pub fn Follower.new(take incoming: Incoming, name_count: Size, batch_size: Size) -> Follower {
  Follower { incoming, batch: Batch(name_count), batch_size }
}

// The splitters are the classes from `first` on.
pub fn Follower.run_round(edit self, edit cutter: Cutter, first: Size) {
  @find_stretches(cutter, first)
  end = cutter.partition.class_count()
  for splitter in first..end {
    stretch = @stretches[splitter - first]
    contrast = cutter.history.contrast_number(splitter)
    for object in cutter.partition.items[stretch.start..stretch.end] {
      @members.push(Member { object, contrast })
    }

    // A batch can't end among one path's splitters, since their cuts are recorded together.
    is_full = @members.size >= @batch_size
    if splitter + 1 == end or (is_full and not share_path(cutter.history, splitter, splitter + 1)) {
      @follow_members()
      split_by(@batch.drain_by_name(), edit cutter)
    }
  }
}

fn share_path(history: History, a: Size, b: Size) -> Bool {
  history.contrast_of(a).path == history.contrast_of(b).path
}

// Finds each splitter as its own path left it, which includes what later paths have cut from it.
fn Follower.find_stretches(edit self, cutter: Cutter, first: Size) {
  end = cutter.partition.class_count()
  @stretches.clear()
  for splitter in first..end { @stretches.push(cutter.partition.stretch(splitter)) }
  for splitter in reverse first..end {
    parent = cutter.history.parent(splitter)
    if parent < first { continue }
    piece = @stretches[splitter - first]
    edit whole = @stretches[parent - first]
    whole = Stretch { start: min(whole.start, piece.start), end: max(whole.end, piece.end) }
  }
}

// Empties the list of members, and adds the links that lead to them to the batch.
fn Follower.follow_members(edit self) {
  for at, Member { object, contrast } in @members {
    if @members.get(at + 2 * lookahead) is some(later) { @incoming.prefetch_start(later.object) }
    if @members.get(at + lookahead) is some(soon) { @incoming.prefetch_links(soon.object) }
    for link in @incoming.links(object) {
      @batch.add(Arrival { from: link.object, name: link.name, contrast })
    }
  }

  @members.clear()
}

// Splits once for each run of arrivals that have the same name and contrast. Such a run may have
// several splitters, but they have different parents, so no class has links into two of them.
fn split_by(arrivals: [Arrival], edit cutter: Cutter) {
  for at, Arrival { from, name, contrast: number } in arrivals {
    if arrivals.get(at + 2 * lookahead) is some(later) {
      cutter.partition.prefetch_item(later.from)
    }

    if arrivals.get(at + lookahead) is some(soon) { cutter.partition.prefetch_class_of(soon.from) }
    cutter.partition.mark(from)

    is_last_of_name = at + 1 == arrivals.size or arrivals[at + 1].name != name
    if not is_last_of_name and arrivals[at + 1].contrast == number { continue }

    contrast = cutter.history.contrast(number)
    cutter.split(contrast.end, contrast.other_end)
    if is_last_of_name or cutter.history.contrast(arrivals[at + 1].contrast).path != contrast.path {
      cutter.finish_path(Step { name, rest: contrast.path })
    }
  }
}
