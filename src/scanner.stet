// Runs a round by reading every object's links in order, on all cores, to find those that lead into
// a splitter. That needs no index, and is much quicker than following many links backward.
//
// A link is marked once for each cut that its target went through in the last round, and the splits
// follow the order of those cuts. So the link's name, and then that cut's path, tell apart the
// objects that a split parts.
//
// A splitter often has links from nearly all of a class. It's then the class's other members that
// are marked, which gives the same split.
import parallel
import ../partition { Class, Partition }
import ./cutter { Cutter, Plan }
import ./history { Contrast, History, Pair, Step }
import ./live { LiveLink, LiveLinks }
import ./markings { Marking }
import ./norms
import ./objects { LinkName, Object }

// The objects are divided into this many shares, unless that would make them tiny.
const max_shares = 32
const min_share_size = 4_096

// A share gives up once it has used this many times its part of the budget.
const max_imbalance = 4

// Keeping and sorting a list for one more reason costs about as much as this many marks.
const marks_per_reason = 16

// How many steps ahead of its use something is prefetched.
const lookahead = 16

// The link of this name, and then the contrast's path, lead the marked objects to its `end`.
pub data Reason { name: LinkName, contrast: Contrast }

// What one share of a scan has found.
type Findings {
  budget: Size,
  mark_count: Size = 0,
  marks: Map<Reason, List<Object>> = Map(),
  latest: Size = 0,            // The position in `marks` of the reason that was last used.
  has_unlisted: Bool = false,  // Whether an object has odd links besides the one that's listed.
  all: ProofOnly<List<Marking>> = proof_only([]),
}
  claim every each in @all {
    @marks.get(each.reason) is some(objects) and objects.has(each.object)
  }
  claim every reason, objects in @marks {
    objects.size > 0 and every object in objects { @all.has(Marking { object, reason }) }
  }

// What a scan reads. The splitters are the classes first..end, as they were when the round began.
pub data Round {
  links: read LiveLinks,
  partition: read Partition,
  history: read History,
  first: Class,
  end: Class,
  budget: Size,
}

fn Round.new(links: LiveLinks, cutter: Cutter, first: Size, end: Size, budget: Size) -> Round {
  Round {
    links,
    partition: cutter.partition,
    history: cutter.history,
    first: u32(first),
    end: u32(end),
    budget,
  }
}

// The class that a link led to when the round began.
pub inline fn Round.reached(self, from: Object, link: LiveLink) -> Class {
  @history.ancestor_before(@partition.class_of(link.leads_to(from)), @end)
}

// The round needs too many marks. Any cuts that it has made are sound, but there may be more.
pub data OverBudget {}

// The splitters are the classes first..end. The budget is how many marks each scan may hold.
//
// Objects that are unlike the rest of their class are often unlike it in many links, and like each
// other. So each is marked for just one link at first, and is then compared with its new class.
pub fn run_round(links: LiveLinks, edit cutter: Cutter, first: Size, end: Size, budget: Size)
    fails OverBudget {
  findings =
    Round(links, cutter, first, end, budget).scan(links.object_count(), at => u32(at), :first_link)
  split_by(findings, edit cutter)
  if not findings.any(share => share.has_unlisted) { return }

  marked = parallel.map(findings, share => share.marked_objects(cutter.partition)).flatten()
  rest = Round(links, cutter, first, end, budget).scan(marked.size, at => marked[at], :every_link)
  split_by(rest, edit cutter)
}

// Which of an object's odd links it's marked for.
type Extent = first_link | every_link

fn Round.scan(
  self,
  count: Size,
  object_at: pure fn(Int) -> Object,
  extent: Extent,
) -> List<Findings> {
  all_norms = norms.find(self)
  share_size = max(count.ceil_div(max_shares), min_share_size)
  share_count = count.ceil_div(share_size)
  shares = parallel.filled_by(share_count, share => {
    var findings = Findings { budget: max_imbalance * @budget / share_count }
    (start, end) = (share * share_size, min((share + 1) * share_size, count))

    // Most rounds have no norms, and a loop of their own makes those much quicker.
    if all_norms is some(known) {
      for at in start..end {
        object = object_at(at)
        norm = known.of(@partition.class_of(object))
        if @may_be_odd(object, norm) { @examine(object, norm, extent, edit findings) }
      }
    } else {
      for at in start..end {
        object = object_at(at)
        if @may_be_odd(object, none) { @examine(object, none, extent, edit findings) }
      }
    }

    findings
  })

  if shares.sum(share => share.cost()) > @budget { fail OverBudget {} }
  shares
}

// A quick test that clears most objects.
inline fn Round.may_be_odd(self, object: Object, norm: [Class]?) -> Bool {
  for at, link in @links.from(object) {
    class = @partition.class_of(link.leads_to(object))
    is_unusual = if norm is some(usual) { class != usual[at] } else { class >= @first }
    if is_unusual { return not @partition.is_alone(object) }
  }

  false
}

// A link is odd if it leads to another class than is usual for the object's class.
fn Round.examine(self, object: Object, norm: [Class]?, extent: Extent, edit findings: Findings) {
  if findings.cost() > findings.budget { fail OverBudget {} }

  var is_marked = false
  for at, link in @links.from(object) {
    reached = @reached(object, link)
    usual = if norm is some(classes) {
      classes[at]
    } else {
      @history.ancestor_before(reached, @first)
    }

    if reached == usual { continue }
    if is_marked and extent is :first_link {
      findings.has_unlisted = true
      return
    }

    is_marked = true
    var pair = Pair { left: @history.origin(reached), right: @history.origin(usual) }
    while not pair.is_joined() {
      if @history.undo_cut(edit pair) is some(contrast) {
        findings.add(Reason { name: link.name, contrast }, object)
      }
    }
  }
}

fn Findings.add(edit self, reason: Reason, object: Object) {
  claim @all == old @all + [Marking { object, reason }] and @has_unlisted == old @has_unlisted

  if @marks.is_empty() or @marks.key_at(@latest) != reason {
    @latest = @marks.position_or_insert(reason, [])
  }

  @marks.value_at(@latest).push(object)
  @mark_count += 1
  @all = proof_only(@all + [Marking { object, reason }])
}

fn Findings.cost(self) -> Int { @mark_count + marks_per_reason * @marks.size }

// Lists each once, and leaves out those that can't be split any further.
fn Findings.marked_objects(self, partition: Partition) -> List<Object> {
  var marked = List<Object>()
  for _, objects in @marks {
    for object in objects {
      if not partition.is_alone(object) { marked.push(object) }
    }
  }

  marked.sort_by_int(object => object)
  marked.dedup()
  marked
}

// The objects that one share has marked for one reason.
data Run { reason: Reason, objects: [Object] }

// Splits once for each reason. The names go in order, so an object that's only marked for its first
// odd link has left its class before the later names cut that.
fn split_by(findings: [Findings], edit cutter: Cutter) {
  spec all = markings_of(findings)
  spec before = (old cutter).history.account

  proved require cutter.is_ready_on_objects() and markings.are_true(all, before)
  claim cutter.is_ready_on_objects() and cutter.continues(old cutter)
  claim markings.have_split(all, markings.beyond_every_rank(), before, cutter.history.account)

  runs = sorted_runs(findings)
  var at: Size = 0
  while at < runs.size {
    decreases runs.size - at
    invariant cutter.is_ready_on_objects() and cutter.continues(old cutter)
    invariant at <= runs.size and (at == 0 or rank_at(runs, at - 1) < rank_at(runs, at))
    invariant markings.have_split(all, rank_at(runs, at), before, cutter.history.account)

    spec step = runs[at].reason.step()
    spec plan = markings.plan_for(all, step, before)
    prove all.has(Marking { object: runs[at].objects[0], reason: runs[at].reason })
    proof markings.plan_is_true(all, step, before, cutter.history.account)
    at = split_by_step(runs, at, edit cutter, proof_only(plan))
    prove every a in 0..u32(plan.marks.size) {
      every b in 0..u32(plan.marks.size) {
        if cutter.class_at(a) == cutter.class_at(b) { markings.agree(all, a, b, rank_at(runs, at)) }
      }
    } by {
      markings.plan_advances(all, plan, step, rank_at(runs, at), a, b)
    }
  }
}

// Splits by the runs that have one step, from `first` on, and returns where they end.
inline fn split_by_step(
  runs: [Run],
  first: Size,
  edit cutter: Cutter,
  plan: ProofOnly<Plan>,
) -> Size {
  require first < runs.size

  spec own = runs[first].reason.step()

  proved require cutter.is_ready_on_objects()
    and plan.is_true(cutter.history.account)
    and plan.is_for(own, cutter.history.account)
  proved require are_sorted(runs)
    and (first == 0 or rank_at(runs, first - 1) < rank_at(runs, first))
  proved require carry_out(runs, plan, own)
  claim first < result <= runs.size
    and every at, run in runs { (run.reason.step() == own) == (first <= at < result) }
  claim cutter.is_ready_on_objects() and cutter.continues(old cutter)
  claim every a, mark in plan.marks {
    every b, other in plan.marks {
      if cutter.class_at(a) == cutter.class_at(b) {
        (old cutter).class_at(a) == (old cutter).class_at(b) and mark == other
      }
    }
  }

  step = runs[first].reason.step()
  var at = first
  spec var start = first  // Where the current reason's runs start.
  while runs.get(at) is some(run) and run.reason.step() == step {
    decreases runs.size - at
    invariant cutter.follows(plan)
      and identical(cutter.history, old cutter.history)
      and cutter.continues(old cutter)
    invariant first <= start <= at <= runs.size
      and every done in first..at { runs[done].reason.step() == step }
    invariant start == at or (at < runs.size and runs[start].reason == runs[at].reason)
    invariant start == 0 or start == runs.size or runs[start - 1].reason != runs[start].reason
    invariant every object in 0..u32(plan.marks.size) {
      cutter.partition.is_marked(object) == any each in start..at { runs[each].objects.has(object) }
    }

    invariant every mark in cutter.done {
      any done in first..start { markings.mark_for(runs[done].reason) == mark }
    }

    invariant every done in first..start { cutter.done.has(markings.mark_for(runs[done].reason)) }

    if runs.get(at + 2) is some(later) { later.objects.prefetch(0) }
    if runs.get(at + 1) is some(soon) { prefetch_run(cutter.partition, soon.objects) }
    cutter.partition.mark_each(run.objects)
    at += 1
    if runs.get(at)?.reason != run.reason {
      cutter.split(run.reason.contrast.end, run.reason.contrast.other_end, plan)
      spec start = at
    }
  }

  cutter.finish_path(step, plan)
  at
}

fn sorted_runs(findings: [Findings]) -> List<Run> {
  claim are_sorted(result) and have_just(result, markings_of(findings))

  var runs = List<Run>()
  for at, share in findings {
    invariant have_just(runs, markings_of(findings[..at]))

    own = share.marks.map((reason, objects) => Run { reason, objects })
    prove have_just(own, share.all)
    runs.append(own)
  }

  runs.sort_by(run => run.reason.sort_key())
  runs
}

fn Reason.sort_key(self) -> (u32, u32, u32, u32) {
  (@name, @contrast.path, @contrast.end, @contrast.other_end)
}

pub fn Reason.step(self) -> Step { Step { name: @name, rest: @contrast.path } }

fn prefetch_run(partition: Partition, objects: [Object]) {
  for object in objects.first_items(2 * lookahead) { partition.prefetch_item(object) }
}

// The claims above are written in these terms.

spec fn markings_of(findings: [Findings]) -> [Marking] { findings.flat_map(share => share.all[..]) }

spec fn have_just(runs: [Run], all: [Marking]) -> Bool {
  every each in all {
    any run in runs { run.reason == each.reason and run.objects.has(each.object) }
  }
    and every run in runs {
      run.objects.size > 0
        and every object in run.objects { all.has(Marking { object, reason: run.reason }) }
    }
}

spec fn are_sorted(runs: [Run]) -> Bool {
  every later, run in runs {
    every earlier in 0..later { runs[earlier].reason.sort_key() <= run.reason.sort_key() }
  }
}

spec fn rank_at(runs: [Run], at: Int) -> Int {
  if runs.get(at) is some(run) {
    markings.rank(run.reason.step())
  } else {
    markings.beyond_every_rank()
  }
}

// Whether the runs of this step have just the plan's marks.
spec fn carry_out(runs: [Run], plan: Plan, step: Step) -> Bool {
  every run in runs {
    if run.reason.step() == step {
      every object in run.objects {
        object < plan.marks.size and plan.marks[object] == markings.mark_for(run.reason)
      }
    }
  }
    and every object, planned in plan.marks {
      if planned is not none {
        any run in runs {
          run.reason.step() == step and any each in run.objects { each == object }
        }
      }
    }
}
