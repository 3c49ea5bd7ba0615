// Describes a round of src/hopcroft.stet, for the code that runs one and for its proofs.
import ../partition { Class, Partition }
import ./cutter { Cutter }
import ./history { History }
import ./live { LiveLink, LiveLinks }
import ./objects { Object }
import ./proofs/account { Account }
import ./proofs/stability { Live, RoundTimes }
import ./proofs/timeline { Stage }

// What a scan reads. The splitters are the classes first..end, as they were when the round began.
pub data Round {
  links: read LiveLinks,
  partition: read Partition,
  history: read History,
  first: Class,
  end: Class,
  budget: Size,
  times: ProofOnly<RoundTimes>,
}

pub fn Round.new(
  links: LiveLinks,
  cutter: Cutter,
  first: Size,
  end: Size,
  budget: Size,
  times: ProofOnly<RoundTimes>,
) -> Round {
  Round {
    links,
    partition: cutter.partition,
    history: cutter.history,
    first: u32(first),
    end: u32(end),
    budget,
    times,
  }
}

// The class that a link led to when the round began.
pub inline fn Round.reached(self, from: Object, link: LiveLink) -> Class {
  spec line = @history.account.timeline

  proved require @is_valid()
  claim result < @end and result == line.class_at(@times.began, link.leads_to(from)) by {
    timeline.was_in_ancestor(line, @times.began, line.now(), link.leads_to(from))
  }

  @history.ancestry.ancestor_before(@partition.class_of(link.leads_to(from)), @end)
}

// The claims about rounds are written in these terms.

pub spec fn Round.is_valid(self) -> Bool {
  account = @history.account
  @history.is_true()
    and account.link_names.is_empty()
    and @times.fit(@links.live, account, @first, @end)
    and account.latest().is_of(@partition)
}

// How things stood when the round began.
pub spec data RoundStart { live: Live, times: RoundTimes, stage: Stage, partition: Partition }

// The round that begins now, where the last one began at the stage `previous`.
pub spec fn RoundStart.after(
  previous: Int,
  live: Live,
  partition: Partition,
  now: Account,
) -> RoundStart {
  RoundStart {
    live,
    times: RoundTimes { previous, began: now.timeline.now() },
    stage: now.latest(),
    partition,
  }
}

// Whether the history is true, and has all of the partition's cuts.
pub spec fn is_current(partition: Partition, history: History) -> Bool {
  history.is_true() and history.account.latest().is_of(partition)
}

pub spec fn RoundStart.is_behind(self, partition: Partition, history: History) -> Bool {
  is_current(partition, history)
    and history.account.timeline.stages.get(@times.began) == @stage
    and @times.fit(
      @live,
      history.account,
      history.account.timeline.count_at(@times.previous),
      @stage.count,
    )
}

pub spec fn RoundStart.has_led_to(
  self,
  partition: Partition,
  history: History,
  first: Int,
  end: Int,
) -> Bool {
  @is_behind(partition, history)
    and partition.has_no_marks()
    and @times.fit(@live, history.account, first, end)
    and @stage.is_of(@partition)
    and partition.lies_within(@partition)
}
