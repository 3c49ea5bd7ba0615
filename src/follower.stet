// Runs a round by following links backward from its splitters, in time proportional to those links.
//
// This suits any graph. Its splits only record a link's name, since knowing their whole paths would
// mean following a link once for each cut that its target has been through.
import ../partition { Class, Partition, Stretch }
import ./batch { Arrival, Batch }
import ./history { History }
import ./incoming { Incoming }
import ./objects { Object }

// How many steps ahead of its use something is prefetched.
const lookahead = 12

data Member { object: Object, splitter: Class }

// The lists are only kept so that a round of one splitter allocates nothing.
pub type Follower {
  incoming: Incoming,
  batch: Batch,
  batch_size: Size,
  grouped: List<Arrival> = [],
  stretches: List<Stretch> = [],
  members: List<Member> = [],  // Each splitter's are together.
}

pub fn Follower.new(take incoming: Incoming, name_count: Size, batch_size: Size) -> Follower {
  Follower { incoming, batch: Batch(name_count), batch_size }
}

// The splitters are the classes first..end, as they were when there were no more than those.
pub fn Follower.run_round(
  edit self,
  edit partition: Partition,
  edit history: History,
  first: Size,
  end: Size,
) {
  @list_members(partition, history, first, end)
  for at, Member { object, splitter } in @members {
    if @members.get(at + 2 * lookahead) is some(later) { @incoming.prefetch_start(later.object) }
    if @members.get(at + lookahead) is some(soon) { @incoming.prefetch_links(soon.object) }
    for link in @incoming.links(object) {
      @batch.add(Arrival { from: link.object, name: link.name, splitter })
    }

    // A batch can't end inside a splitter, since half of one would part interchangeable objects.
    is_last = at + 1 == @members.size
    if is_last or (@batch.count() >= @batch_size and @members[at + 1].splitter != splitter) {
      @batch.drain_by_name(edit @grouped)
      split_by(@grouped, edit partition, edit history)
    }
  }
}

fn Follower.list_members(
  edit self,
  partition: Partition,
  history: History,
  first: Size,
  end: Size,
) {
  @stretches.clear()
  for splitter in first..end { @stretches.push(partition.stretch(splitter)) }

  // A scan that gave up halfway through this round may have cut pieces from the splitters.
  for class in end..partition.class_count() {
    splitter = history.ancestor_before(u32(class), u32(end))
    if splitter < first { continue }
    piece = partition.stretch(class)
    edit whole = @stretches[splitter - first]
    whole = Stretch { start: min(whole.start, piece.start), end: max(whole.end, piece.end) }
  }

  @members.clear()
  for at, stretch in @stretches {
    for object in partition.items[stretch.start..stretch.end] {
      @members.push(Member { object, splitter: u32(first + at) })
    }
  }
}

// Splits once for each run of arrivals that have the same name and splitter.
fn split_by(arrivals: [Arrival], edit partition: Partition, edit history: History) {
  for at, Arrival { from, name, splitter } in arrivals {
    if arrivals.get(at + 2 * lookahead) is some(later) { partition.prefetch_item(later.from) }
    if arrivals.get(at + lookahead) is some(soon) { partition.prefetch_class_of(soon.from) }
    partition.mark(from)

    if arrivals.get(at + 1) is some(next) and next.name == name and next.splitter == splitter {
      continue
    }

    partition.split((kept, _) => history.add_class_by_link(kept, name))
  }
}
