// Runs a round by following links backward from its splitters, in time proportional to those links.
//
// This suits any graph without groups, where every label is a link name. Its splits only record a
// link's name, since knowing their whole paths would mean following a link once for each cut that
// its target has been through.
import ../partition { Class, Partition, Split, Stretch, holds_earlier_class }
import ./batch { Arrival, Batch }
import ./history { History }
import ./incoming { Incoming }
import ./objects { LinkName, Object }
import ./proofs/account { Account }
import ./proofs/stability { Live }
import ./proofs/timeline { Stage }
import ./round { RoundStart, is_current }

// How many steps ahead of its use something is prefetched.
const lookahead = 12

data Member { object: Object, splitter: Class }

// The lists are only kept so that a round of one splitter allocates nothing.
pub type Follower {
  incoming: Incoming,
  batch: Batch,
  batch_size: Size,
  sorted: List<Arrival> = [],
  stretches: List<Stretch> = [],
  members: List<Member> = [],  // Each splitter's are together.
}

pub fn Follower.new(take incoming: Incoming, name_count: Size, batch_size: Size) -> Follower {
  Follower { incoming, batch: Batch(name_count), batch_size }
}

// The splitters are the classes first..end, as they were when there were no more than those.
pub fn Follower.run_round(
  edit self,
  edit partition: Partition,
  edit history: History,
  first: Size,
  end: Size,
  round: ProofOnly<RoundStart>,
) {
  spec began = round.stage

  proved require round.has_led_to(partition, history, first, end) and @is_idle(round.live)
  claim is_current(partition, history) and partition.has_no_marks() and @is_idle(round.live)
  claim history.account.continues(old history.account)
  claim round.live.is_stable(history.account.latest(), began)

  @list_members(partition, history, first, end, round)
  spec var start = 0, low = Int(first)  // The batch's first member, and its lowest splitter.
  for at, Member { object, splitter } in @members {
    invariant round.is_behind(partition, history)
      and partition.has_no_marks()
      and history.account.continues(old history.account)
    invariant 0 <= start <= at
      and first <= low
      and every each, member in @members { (member.splitter < low) == (each < start) }
    invariant has_split(round, history.account.latest(), first, low)
    invariant at < @members.size or start == at
    invariant are_arrivals_at(round, @batch.arrivals, @members[start..at])

    if @members.get(at + 2 * lookahead) is some(later) { @incoming.prefetch_start(later.object) }
    if @members.get(at + lookahead) is some(soon) { @incoming.prefetch_links(soon.object) }
    collect(edit @batch, @incoming, object, splitter, round)
    prove are_arrivals_at(round, @batch.arrivals, @members[start..at + 1])

    // A batch can't end inside a splitter, since half of one would part interchangeable objects.
    is_last = at + 1 == @members.size
    if is_last or (@batch.count() >= @batch_size and @members[at + 1].splitter != splitter) {
      proof has_whole_splitters(round, @batch.arrivals, @members, first, end, start, at + 1, low)
      @batch.drain_by_label(edit @sorted)
      split_by(@sorted, edit partition, edit history, round, proof_only((low, splitter + 1)))
      spec start = at + 1
      spec low = splitter + 1
    }
  }

  proof is_complete(round, history.account, first, end)
}

inline fn collect(
  edit batch: Batch,
  incoming: Incoming,
  object: Object,
  splitter: Class,
  round: ProofOnly<RoundStart>,
) {
  spec before = old batch.arrivals

  proved require incoming.live == round.live
    and round.stage.classes.size == round.live.links.size
    and round.stage.classes.get(object) == splitter
  claim before.is_prefix_of(batch.arrivals)
  claim every at in before.size..batch.arrivals.size {
    batch.arrivals[at].splitter == splitter and is_arrival(round, batch.arrivals[at])
  }

  claim has_arrivals_at(round, batch.arrivals, Member { object, splitter })

  links = incoming.links(object)
  for at, link in links {
    invariant batch.arrivals
      == before + links[..at].map(link => Arrival { from: link.from, label: link.label, splitter })

    batch.add(Arrival { from: link.from, label: link.label, splitter })
  }
}

fn Follower.list_members(
  edit self,
  partition: Partition,
  history: History,
  first: Size,
  end: Size,
  round: ProofOnly<RoundStart>,
) {
  proved require round.has_led_to(partition, history, first, end)
  claim are_members(round, @members, first, end)

  find_stretches(edit @stretches, partition, history, first, end, round)
  @members.clear()
  for at, stretch in @stretches {
    invariant are_members(round, @members, first, first + at)

    spec before = @members
    splitter = u32(first + at)
    objects = partition.items[stretch.start..stretch.end]
    proof holds_earlier_class(partition, round.partition, splitter, stretch)
    for done, object in objects {
      invariant @members == before + objects[..done].map(each => Member { object: each, splitter })

      @members.push(Member { object, splitter })
    }
  }
}

// Lists where each splitter is in the partition's array.
inline fn find_stretches(
  edit stretches: List<Stretch>,
  partition: Partition,
  history: History,
  first: Size,
  end: Size,
  round: ProofOnly<RoundStart>,
) {
  proved require round.has_led_to(partition, history, first, end)
  claim stretches.size == end - first
    and have_found(round, stretches, first, partition, partition.class_count())

  stretches.clear()
  for splitter in first..end {
    invariant stretches.size == splitter - first
      and have_found(round, stretches, first, partition, end)

    stretches.push(partition.stretch(splitter))
    prove round.partition.class_at(partition.first_member(splitter)) == splitter
  }

  // A scan that gave up halfway through this round may have cut pieces from the splitters.
  spec line = history.account.timeline
  prove every object, class in round.stage.classes {
    class == timeline.ancestor(history.ancestry.parents, partition.class_at(object), end)
  } by {
    timeline.was_in_ancestor(line, round.times.began, line.now(), object)
  }

  for class in end..partition.class_count() {
    invariant have_found(round, stretches, first, partition, class)

    splitter = history.ancestry.ancestor_before(u32(class), u32(end))
    prove round.partition.class_at(partition.first_member(class)) == splitter
    if splitter < first { continue }
    piece = partition.stretch(class)
    edit whole = stretches[splitter - first]
    whole = Stretch { start: min(whole.start, piece.start), end: max(whole.end, piece.end) }
  }
}

// Splits once for each run of arrivals that have the same name and splitter.
fn split_by(
  arrivals: [Arrival],
  edit partition: Partition,
  edit history: History,
  round: ProofOnly<RoundStart>,
  splitters: ProofOnly<(Int, Int)>,
) {
  proved require round.is_behind(partition, history) and partition.has_no_marks()
  proved require batch.are_in_runs(arrivals)
    and are_arrivals(round, arrivals, splitters.0, splitters.1)
  claim round.is_behind(partition, history)
    and partition.has_no_marks()
    and history.account.refines(old history.account)
  claim has_split(round, history.account.latest(), splitters.0, splitters.1)

  spec var start = 0  // Where the current run starts.
  for at, arrival in arrivals {
    invariant round.is_behind(partition, history) and history.account.refines(old history.account)
    invariant 0 <= start <= at
      and (start == at or at < arrivals.size)
      and every each in start..at { arrivals[each].is_like(arrivals[at]) }
    invariant start == 0
      or start == arrivals.size
      or not arrivals[start - 1].is_like(arrivals[start])
    invariant every object in 0..partition.items.size {
      partition.is_marked(object) == any each in start..at { arrivals[each].from == object }
    }

    invariant every done in 0..start { is_shared(round, arrivals[done], history.account.latest()) }

    if arrivals.get(at + 2 * lookahead) is some(later) { partition.prefetch_item(later.from) }
    if arrivals.get(at + lookahead) is some(soon) { partition.prefetch_class_of(soon.from) }
    partition.mark(arrival.from)
    if arrivals.get(at + 1) is some(next) and next.is_like(arrival) { continue }

    split_marked(edit partition, edit history, arrival, round)
    spec start = at + 1
  }
}

// The marked objects are those whose link of the arrival's name leads into its splitter.
inline fn split_marked(
  edit partition: Partition,
  edit history: History,
  arrival: Arrival,
  round: ProofOnly<RoundStart>,
) {
  proved require round.is_behind(partition, history)
  proved require every from in 0..u32(partition.items.size) {
    partition.is_marked(from) == is_arrival(round, Arrival { ..arrival, from })
  }

  claim round.is_behind(partition, history)
    and partition.has_no_marks()
    and history.account.refines(old history.account)
  claim marks_part(round, partition, arrival)

  loop {
    decreases partition.marked_count()
    invariant round.is_behind(partition, history) and history.account.refines(old history.account)
    invariant marks_part(round, partition, arrival)

    spec before = partition
    split = partition.split_next() else break
    if split.is_cut {
      proof link_explains_cut(round, history, before, partition, split, arrival)
      history.add_class_by_link(split.kept, arrival.label)
      history.account =
        proof_only(history.account.with_link(arrival.label, Stage.of(partition), split.kept))
    }
  }
}

// The claims above are written in these terms.

pub spec fn Follower.is_idle(self, live: Live) -> Bool {
  @incoming.live == live and @batch.arrivals.is_empty()
}

// Whether there's really such a link into that splitter.
spec fn is_arrival(round: RoundStart, arrival: Arrival) -> Bool {
  opaque
  round.live.links.get(arrival.from) is some(links) and any link in links {
    link.name == arrival.label and round.stage.classes.get(link.object) == arrival.splitter
  }
}

// Whether these are just the members of the splitters first..end, in the order of those.
spec fn are_members(round: RoundStart, members: [Member], first: Int, end: Int) -> Bool {
  every later, member in members {
    first <= member.splitter < end
      and round.stage.classes.get(member.object) == member.splitter
      and every earlier in 0..later { members[earlier].splitter <= member.splitter }
  }
    and every object, class in round.stage.classes {
      if first <= class < end {
        any member in members { member.object == object }
      }
    }
}

// Whether each stretch is inside its splitter's, and has its pieces among the first `count`
// classes.
spec fn have_found(
  round: RoundStart,
  stretches: [Stretch],
  first: Size,
  partition: Partition,
  count: Int,
) -> Bool {
  every at, stretch in stretches {
    partition.has_pieces_in(stretch, round.partition, first + at, count)
  }
}

spec fn has_arrivals_at(round: RoundStart, arrivals: [Arrival], member: Member) -> Bool {
  every from, links in round.live.links {
    every link in links {
      if link.object == member.object {
        arrivals.has(Arrival { from: u32(from), label: link.name, splitter: member.splitter })
      }
    }
  }
}

// Whether these are the arrivals at these members.
spec fn are_arrivals_at(round: RoundStart, arrivals: [Arrival], members: [Member]) -> Bool {
  batch.are_by_splitter(arrivals)
    and every member in members { has_arrivals_at(round, arrivals, member) }
    and every arrival in arrivals {
      is_arrival(round, arrival)
        and members.size > 0
        and members[0].splitter <= arrival.splitter <= members[members.size - 1].splitter
    }
}

// Whether these are just the arrivals in the splitters first..end.
spec fn are_arrivals(round: RoundStart, arrivals: [Arrival], first: Int, end: Int) -> Bool {
  every arrival in arrivals {
    is_arrival(round, arrival) and first <= arrival.splitter < end
  }
    and every arrival: Arrival {
      if is_arrival(round, arrival) and first <= arrival.splitter < end { arrivals.has(arrival) }
    }
}

// Whether every member of the arrival's class has one like it.
spec fn is_shared(round: RoundStart, arrival: Arrival, stage: Stage) -> Bool {
  every from: Object {
    if from < stage.classes.size and stage.classes.get(arrival.from) == stage.classes[from] {
      is_arrival(round, Arrival { ..arrival, from })
    }
  }
}

// Whether the splitters first..end have nothing left to split.
spec fn has_split(round: RoundStart, stage: Stage, first: Int, end: Int) -> Bool {
  every arrival: Arrival {
    if is_arrival(round, arrival) and first <= arrival.splitter < end {
      is_shared(round, arrival, stage)
    }
  }
}

// Whether the marks will part those that have an arrival like this one from the rest of their
// class.
spec fn marks_part(round: RoundStart, partition: Partition, arrival: Arrival) -> Bool {
  every a in 0..u32(partition.items.size) {
    every b in 0..u32(partition.items.size) {
      if partition.are_together(a, b) {
        partition.stay_together(a, b)
          == (is_arrival(round, Arrival { ..arrival, from: a })
            == is_arrival(round, Arrival { ..arrival, from: b }))
      }
    }
  }
}

proof fn has_whole_splitters(
  round: RoundStart,
  arrivals: [Arrival],
  members: [Member],
  first: Int,
  end: Int,
  start: Int,
  stop: Int,
  low: Int,
) {
  require are_members(round, members, first, end), 0 <= start < stop <= members.size, first <= low
  require every at, member in members { (member.splitter < low) == (at < start) }
  require stop == members.size or members[stop].splitter != members[stop - 1].splitter
  require are_arrivals_at(round, arrivals, members[start..stop])
  claim are_arrivals(round, arrivals, low, members[stop - 1].splitter + 1)
}

proof fn link_explains_cut(
  round: RoundStart,
  history: History,
  before: Partition,
  after: Partition,
  split: Split,
  arrival: Arrival,
) {
  require round.is_behind(before, history),
    marks_part(round, before, arrival),
    after.follows(before, split),
    split.is_cut
  claim history.account.timeline.can_add(Stage.of(after), [split.kept])
  claim account.is_cut_by_link(
    round.live.world,
    history.account.latest(),
    Stage.of(after),
    arrival.label,
  )

  prove every a in 0..u32(before.items.size) {
    every b in 0..u32(before.items.size) {
      if before.are_together(a, b)
          and is_arrival(round, Arrival { ..arrival, from: a })
          and not is_arrival(round, Arrival { ..arrival, from: b }) {
        round.live.world.next(a, arrival.label) is some(left)
          and round.live.world.next(b, arrival.label) is some(right)
          and not before.are_together(left, right)
      }
    }
  } by {
    (line, live) = (history.account.timeline, round.live)
    timeline.were_together(line, round.times.began, line.now(), a, b)
    prove live.lead_alike(a, b, line.stages[round.times.previous])
    unfold live.lead_alike(a, b, line.stages[round.times.previous])
    unfold is_arrival(round, Arrival { ..arrival, from: a })
    unfold is_arrival(round, Arrival { ..arrival, from: b })
    at = live.links[a].find_where(link => link.name == arrival.label) else 0
    timeline.were_together(
      line,
      round.times.began,
      line.now(),
      live.links[a][at].object,
      live.links[b][at].object,
    )
  }
}

// A link that leads into no splitter leads into what's left of a class that it couldn't split.
proof fn is_complete(round: RoundStart, now: Account, first: Int, end: Int) {
  require round.times.fit(round.live, now, first, end),
    now.timeline.stages[round.times.began] == round.stage
  require has_split(round, now.latest(), first, end)
  claim round.live.is_stable(now.latest(), round.stage)

  (line, live, classes) = (now.timeline, round.live, round.stage.classes)
  prove every a, class in now.latest().classes {
    every b, other in now.latest().classes {
      if class == other { live.lead_alike(a, b, round.stage) }
    }
  } by {
    timeline.were_together(line, round.times.began, line.now(), a, b)
    prove live.lead_alike(a, b, line.stages[round.times.previous])
    unfold live.lead_alike(a, b, line.stages[round.times.previous])
    prove every at, link in live.links[a] {
      classes[link.object] == classes[live.links[b][at].object]
    } by {
      left = Arrival { from: u32(a), label: link.name, splitter: classes[link.object] }
      right = Arrival {
        from: u32(b),
        label: link.name,
        splitter: classes[live.links[b][at].object],
      }

      prove is_arrival(round, left) and is_arrival(round, right)
      prove not is_arrival(round, Arrival { ..left, from: u32(b) })
        and not is_arrival(round, Arrival { ..right, from: u32(a) })
      prove left.splitter < first and right.splitter < first
    }
  }
}
