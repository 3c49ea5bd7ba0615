// Sorts the marks that a scan has found, and makes their splits.
import ../partition { Partition }
import ./cutter { Cutter, Plan }
import ./findings { Findings, Reason, markings_of }
import ./history { StoredPath }
import ./objects { Object }
import ./proofs/markings { Marking }

// How many steps ahead of its use something is prefetched.
const lookahead = 16

// The objects that one share has marked for one reason.
data Run { reason: Reason, objects: [Object] }

// Splits once for each reason. The names go in order, so an object that's only marked for its first
// odd link has left its class before the later names cut that.
pub fn split_by(findings: [Findings], edit cutter: Cutter) {
  spec all = markings_of(findings)
  spec before = (old cutter).history.account

  proved require cutter.is_ready_on_objects() and markings.are_true(all, before)
  claim cutter.is_ready_on_objects() and cutter.continues(old cutter)
  claim markings.have_split(all, markings.beyond_every_rank(), before, cutter.history.account)
  claim terminates

  runs = sorted_runs(findings)
  var at: Size = 0
  while at < runs.size {
    decreases runs.size - at
    invariant cutter.is_ready_on_objects() and cutter.continues(old cutter)
    invariant at <= runs.size and (at == 0 or rank_at(runs, at - 1) < rank_at(runs, at))
    invariant markings.have_split(all, rank_at(runs, at), before, cutter.history.account)

    spec stored = runs[at].reason.stored_path()
    spec plan = markings.plan_for(all, stored, before)
    prove all.has(Marking { object: runs[at].objects[0], reason: runs[at].reason })
    proof markings.plan_is_true(all, stored, before, cutter.history.account)
    at = split_by_path(runs, at, edit cutter, proof_only(plan))
    prove every a in 0..u32(plan.marks.size) {
      every b in 0..u32(plan.marks.size) {
        if cutter.class_at(a) == cutter.class_at(b) { markings.agree(all, a, b, rank_at(runs, at)) }
      }
    } by {
      markings.plan_advances(all, plan, stored, rank_at(runs, at), a, b)
    }
  }
}

// Splits by the runs that have one path, from `first` on, and returns where they end.
inline fn split_by_path(
  runs: [Run],
  first: Size,
  edit cutter: Cutter,
  plan: ProofOnly<Plan>,
) -> Size {
  require first < runs.size

  spec own = runs[first].reason.stored_path()

  proved require cutter.is_ready_on_objects()
    and plan.is_true(cutter.history.account)
    and plan.is_for(own, cutter.history.account)
  proved require are_sorted(runs)
    and (first == 0 or rank_at(runs, first - 1) < rank_at(runs, first))
  proved require carry_out(runs, plan, own)
  claim first < result <= runs.size
    and every at, run in runs { (run.reason.stored_path() == own) == (first <= at < result) }
  claim cutter.is_ready_on_objects() and cutter.continues(old cutter)
  claim every a, mark in plan.marks {
    every b, other in plan.marks {
      if cutter.class_at(a) == cutter.class_at(b) {
        (old cutter).class_at(a) == (old cutter).class_at(b) and mark == other
      }
    }
  }

  stored = runs[first].reason.stored_path()
  var at = first
  spec var start = first  // Where the current reason's runs start.
  while runs.get(at) is some(run) and run.reason.stored_path() == stored {
    decreases runs.size - at
    invariant cutter.follows(plan)
      and identical(cutter.history, old cutter.history)
      and cutter.continues(old cutter)
    invariant first <= start <= at <= runs.size
      and every done in first..at { runs[done].reason.stored_path() == stored }
    invariant start == at or (at < runs.size and runs[start].reason == runs[at].reason)
    invariant start == 0 or start == runs.size or runs[start - 1].reason != runs[start].reason
    invariant every object in 0..u32(plan.marks.size) {
      cutter.partition.is_marked(object) == any each in start..at { runs[each].objects.has(object) }
    }

    invariant every mark in cutter.done {
      any done in first..start { markings.mark_for(runs[done].reason) == mark }
    }

    invariant every done in first..start { cutter.done.has(markings.mark_for(runs[done].reason)) }

    if runs.get(at + 2) is some(later) { later.objects.prefetch(0) }
    if runs.get(at + 1) is some(soon) { prefetch_run(cutter.partition, soon.objects) }
    cutter.partition.mark_each(run.objects)
    at += 1
    if runs.get(at)?.reason != run.reason {
      cutter.split(run.reason.contrast.end, run.reason.contrast.other_end, plan)
      spec start = at
    }
  }

  cutter.finish_path(stored, plan)
  at
}

fn sorted_runs(findings: [Findings]) -> List<Run> {
  claim are_sorted(result) and have_just(result, markings_of(findings))

  var runs = List<Run>()
  for at, share in findings {
    invariant have_just(runs, markings_of(findings[..at]))

    own = share.marks.map((reason, objects) => Run { reason, objects })
    prove have_just(own, share.all)
    runs.append(own)
  }

  runs.sort_by(run => sort_key(run.reason))
  runs
}

fn sort_key(reason: Reason) -> (u32, u32, u32, u32) {
  (reason.name, reason.contrast.path, reason.contrast.end, reason.contrast.other_end)
}

fn prefetch_run(partition: Partition, objects: [Object]) {
  for object in objects.first_items(2 * lookahead) { partition.prefetch_item(object) }
}

// The claims above are written in these terms.

spec fn have_just(runs: [Run], all: [Marking]) -> Bool {
  every each in all {
    any run in runs { run.reason == each.reason and run.objects.has(each.object) }
  }
    and every run in runs {
      run.objects.size > 0
        and every object in run.objects { all.has(Marking { object, reason: run.reason }) }
    }
}

spec fn are_sorted(runs: [Run]) -> Bool {
  every later, run in runs {
    every earlier in 0..later { sort_key(runs[earlier].reason) <= sort_key(run.reason) }
  }
}

spec fn rank_at(runs: [Run], at: Int) -> Int {
  if runs.get(at) is some(run) {
    markings.rank(run.reason.stored_path())
  } else {
    markings.beyond_every_rank()
  }
}

// Whether the runs of this path have just the plan's marks.
spec fn carry_out(runs: [Run], plan: Plan, stored: StoredPath) -> Bool {
  every run in runs {
    if run.reason.stored_path() == stored {
      every object in run.objects {
        object < plan.marks.size and plan.marks[object] == markings.mark_for(run.reason)
      }
    }
  }
    and every object, planned in plan.marks {
      if planned is not none {
        any run in runs {
          run.reason.stored_path() == stored and any each in run.objects { each == object }
        }
      }
    }
}
