// Runs a round by reading every object's links in order, on all cores, to find those that lead into
// a splitter. That needs no index, and is much quicker than following many links backward.
//
// A link is marked once for each cut that its target went through in the last round, and the splits
// follow the order of those cuts. So the link's name, and then that cut's path, tell apart the
// objects that a split parts.
//
// A splitter often has links from nearly all of a class. It's then the class's other members that
// are marked, which gives the same split.
import parallel
import ../partition { Class, Partition }
import ./cutter { Cutter, Plan }
import ./history { Contrast, Pair, Step }
import ./live { LiveLinks }
import ./norms { Norms }
import ./objects { LinkName, Object }
import ./proofs/markings { Marking }
import ./proofs/rewinding
import ./proofs/scanning { Part, Scan }
import ./proofs/stability { RoundTimes }
import ./proofs/timeline
import ./round { Round }
import ./shares

// The objects are divided into this many shares, unless that would make them tiny.
const max_shares = 32
const min_share_size = 4_096

// A share gives up once it has used this many times its part of the budget.
const max_imbalance = 4

// Keeping and sorting a list for one more reason costs about as much as this many marks.
const marks_per_reason = 16

// How many steps ahead of its use something is prefetched.
const lookahead = 16

// The link of this name, and then the contrast's path, lead the marked objects to its `end`.
pub data Reason { name: LinkName, contrast: Contrast }

// What one share of a scan has found.
type Findings {
  budget: Size,
  mark_count: Size = 0,
  marks: Map<Reason, List<Object>> = Map(),
  latest: Size = 0,            // The position in `marks` of the reason that was last used.
  has_unlisted: Bool = false,  // Whether an object has odd links besides the one that's listed.
  all: ProofOnly<List<Marking>> = proof_only([]),
}
  // However many links one object has, a share never holds more than it was allowed.
  claim @cost() <= @budget
  claim every each in @all {
    @marks.get(each.reason) is some(objects) and objects.has(each.object)
  }
  claim every reason, objects in @marks {
    objects.size > 0 and every object in objects { @all.has(Marking { object, reason }) }
  }

// The round needs too many marks. Any cuts that it has made are sound, but there may be more.
pub data OverBudget {}

// The splitters are the classes first..end. The budget is how many marks each scan may hold.
//
// Objects that are unlike the rest of their class are often unlike it in many links, and like each
// other. So each is marked for just one link at first, and is then compared with its new class.
pub fn run_round(
  links: LiveLinks,
  edit cutter: Cutter,
  first: Size,
  end: Size,
  budget: Size,
  times: ProofOnly<RoundTimes>,
) fails OverBudget {
  spec before = (old cutter).history.account

  proved require cutter.is_ready_on_objects() and times.fit(links.live, before, first, end)
  claim cutter.is_ready_on_objects() and cutter.continues(old cutter)
  claim if succeeds {
    links.live.is_stable(cutter.history.account.latest(), before.timeline.stages[times.began])
  }

  spec began = before.timeline.stages[times.began]
  spec objects = scanned(none, links)
  prove every object in 0..u32(objects.size) { objects.has(object) }

  findings = find_marks(Round(links, cutter, first, end, budget, times), none, :first_link)
  split_by(findings, edit cutter)
  spec halfway = cutter.history.account
  proof scanning.has_settled(part_of(findings, objects), links.live, before, halfway, began)
  if not findings.any(share => share.has_unlisted) { return }

  marked = all_marked(findings, cutter.partition)
  proof partition.only_loners_have_size_one(cutter.partition)
  prove every a in marked {
    every b in 0..u32(objects.size) {
      if cutter.class_at(a) == cutter.class_at(b) { marked.has(b) }
    }
  } by {
    unfold markings.agree(markings_of(findings), a, b, markings.beyond_every_rank())
  }

  prove every a, class in halfway.latest().classes {
    every b, other in halfway.latest().classes {
      if class == other { marked.has(u32(a)) or links.live.lead_alike(a, b, began) }
    }
  }

  rest = find_marks(Round(links, cutter, first, end, budget, times), marked[..], :every_link)
  split_by(rest, edit cutter)
  proof scanning.has_settled(
    part_of(rest, marked),
    links.live,
    halfway,
    cutter.history.account,
    began,
  )
}

// Which of an object's odd links it's marked for.
pub type Extent = first_link | every_link

// Reads the links of these objects, or else of all.
fn find_marks(round: Round, only: [Object]?, extent: Extent) -> List<Findings> {
  spec account = round.history.account
  spec objects = scanned(only, round.links)

  proved require round.is_valid() and scanning.has_whole_classes(objects, account)
  claim if succeeds {
    Part { all, is_whole, .. } = part_of(result, objects)
    markings.are_true(all, account)
      and (is_whole or extent is :first_link)
      and scanning.settles(
        all,
        objects,
        is_whole,
        round.links.live,
        account.latest(),
        account.timeline.stages[round.times.began],
      )
  }

  all_norms = norms.find(round)
  spec scan = scan_of(round, all_norms, extent)
  prove is_scan_of(round, scan)
  count = only?.size else round.links.object_count()
  bounds = shares.bounds(count, max(count.ceil_div(max_shares), min_share_size))
  share_count = bounds.size - 1
  budget = max_imbalance * round.budget / max(share_count, 1)
  outcomes = parallel.filled_by(share_count, share => {
    scan_share(round, bounds[share], bounds[share + 1], only, all_norms, extent, budget)
  })

  var findings = List<Findings>()
  for outcome in take outcomes { findings.push(outcome else fail OverBudget {}) }

  if findings.sum(share => share.cost()) > round.budget { fail OverBudget {} }
  proof shares_join(scan, findings, objects, bounds, share_count)
  proof scanning.is_enough(
    scan,
    markings_of(findings),
    objects,
    part_of(findings, objects).is_whole,
  )
  findings
}

// Returns none if the share is over its budget.
inline fn scan_share(
  round: Round,
  start: Int,
  end: Int,
  only: [Object]?,
  all_norms: Norms?,
  extent: Extent,
  budget: Size,
) -> Findings? {
  spec scan = scan_of(round, all_norms, extent)
  spec objects = scanned(only, round.links)

  proved require is_scan_of(round, scan) and 0 <= start <= end <= objects.size
  claim if result is some(found) { scan.has_part(found.part(objects[start..end])) }

  var findings = Findings { budget }

  // Most rounds have no norms, and a loop of their own makes those much quicker.
  if all_norms is some(known) {
    for at in start..end {
      invariant scan.has_part(findings.part(objects[start..at]))

      object = object_at(only, at)
      visit(
        round,
        object,
        known.of(round.partition.class_of(object)),
        extent,
        edit findings,
        proof_only(scan),
        proof_only(objects[start..at]),
      ) catch OverBudget(_) {
        return none
      }
    }
  } else {
    for at in start..end {
      // Both loops keep the same rule.
      invariant scan.has_part(findings.part(objects[start..at]))

      object = object_at(only, at)
      visit(
        round,
        object,
        none,
        extent,
        edit findings,
        proof_only(scan),
        proof_only(objects[start..at]),
      ) catch OverBudget(_) {
        return none
      }
    }
  }

  findings
}

inline fn object_at(only: [Object]?, at: Int) -> Object {
  if only is some(objects) { objects[at] } else { u32(at) }
}

// Adds one more object's marks to those of the `earlier` ones.
inline fn visit(
  round: Round,
  object: Object,
  norm: [Class]?,
  extent: Extent,
  edit findings: Findings,
  scan: ProofOnly<Scan>,
  earlier: ProofOnly<List<Object>>,
) {
  proved require is_scan_of(round, scan) and scan.extent == extent and scan.norm(object) == norm
  proved require scan.has_part(findings.part(earlier))
  claim if succeeds { scan.has_part(findings.part(earlier + [object])) }

  if may_be_odd(round, object, norm, scan) {
    examine(round, object, norm, extent, edit findings, scan)
  }

  spec own = Part { ..findings.part([object]), all: findings.all[old findings.all.size..] }
  proof scanning.joins(scan, (old findings).part(earlier), own)
}

// A quick test that clears most objects.
inline fn may_be_odd(round: Round, object: Object, norm: [Class]?, scan: ProofOnly<Scan>) -> Bool {
  proved require is_scan_of(round, scan) and scan.norm(object) == norm
  claim result or scan.is_alone(object) or scan.covers([], object, true)

  for at, link in round.links.from(object) {
    invariant scan.covers_first(at, [], object, true)

    class = round.partition.class_of(link.leads_to(object))
    is_unusual = if norm is some(usual) { class != usual[at] } else { class >= round.first }
    if is_unusual { return not round.partition.is_alone(object) }
    proof scanning.is_not_odd(scan, object, at)
  }

  false
}

// A link is odd if it leads to another class than is usual for the object's class.
fn examine(
  round: Round,
  object: Object,
  norm: [Class]?,
  extent: Extent,
  edit findings: Findings,
  scan: ProofOnly<Scan>,
) {
  spec start = old findings.all.size

  proved require is_scan_of(round, scan) and scan.extent == extent and scan.norm(object) == norm
  claim findings.only_adds(old findings, object, scan)
  claim findings.has_unlisted == old findings.has_unlisted
    or (findings.has_unlisted and extent is :first_link)
  claim if succeeds {
    scan.covers(findings.all[start..], object, not findings.has_unlisted)
  }

  claim terminates

  var is_marked = false
  for at, link in round.links.from(object) {
    invariant findings.only_adds(old findings, object, scan)
      and findings.has_unlisted == old findings.has_unlisted
    invariant scan.covers_first(at, findings.all[start..], object, true)
    invariant if is_marked {
      at > 0
        and findings.all.size > start
        and findings.all[start].reason.name <= scan.link(object, at - 1).name
    } else {
      findings.all.size == start and every earlier in 0..at { not scan.is_odd(object, earlier) }
    }

    reached = round.reached(object, link)
    usual = if norm is some(classes) {
      classes[at]
    } else {
      proof timeline.was_in_ancestor(
        scan.account.timeline,
        round.times.previous,
        round.times.began,
        link.leads_to(object),
      )
      round.history.ancestry.ancestor_before(reached, round.first)
    }

    prove usual == scan.usual(object, at)
    if reached == usual {
      proof scanning.is_not_odd(scan, object, at)
      continue
    }

    if is_marked and extent is :first_link {
      prove findings.all[start..][0].object == object
      findings.has_unlisted = true
      return
    }

    is_marked = true
    spec before = findings.all
    mark_cuts(round, object, link.name, reached, usual, edit findings, scan, proof_only(at))
    prove findings.all[start..] == before[start..] + findings.all[before.size..]
  }
}

// Marks an object for each cut that has moved its link's target since that left the usual class.
inline fn mark_cuts(
  round: Round,
  object: Object,
  name: LinkName,
  reached: Class,
  usual: Class,
  edit findings: Findings,
  scan: ProofOnly<Scan>,
  at: ProofOnly<Int>,
) {
  spec start = old findings.all.size
  spec line = scan.account.timeline

  proved require is_scan_of(round, scan)
    and 0 <= at < scan.links(object).size
    and name == scan.link(object, at).name
  proved require reached == line.class_at(round.times.began, scan.link(object, at).object)
  proved require usual == scan.usual(object, at) and reached != usual
  proved require scan.extent is :every_link
    or every earlier in 0..at { not scan.is_odd(object, earlier) }
  claim findings.only_adds(old findings, object, scan)
    and findings.has_unlisted == old findings.has_unlisted
  claim if succeeds {
    findings.all.get(start)?.reason.name == name
      and scan.has_marks(findings.all[start..], object, at, 0)
  }

  spec members = (scan.link(object, at).object, u32.wrap(scan.usual_target(object, at)))
  prove usual < round.end and members.1 == scan.usual_target(object, at)
  var pair = Pair {
    left: round.history.ancestry.origin(reached),
    right: round.history.ancestry.origin(usual),
    members: proof_only(members),
  }

  proof rewinding.is_quiet(scan.account, pair.rewound(), round.times.began)
  while not pair.is_joined() {
    decreases if pair.is_joined() { 0 } else { Int(pair.later()) }
    invariant round.history.has(pair) and pair.later() < round.end and pair.members == members
    invariant if pair.is_joined() {
      findings.all.size > start
    } else {
      round.history.had_members(pair)
    }

    invariant findings.only_adds(old findings, object, scan)
      and findings.has_unlisted == old findings.has_unlisted
    invariant findings.all.size == start or findings.all[start].reason.name == name
    invariant pair.rewound().first_undone(line) <= round.times.began
    invariant scan.has_marks(findings.all[start..], object, at, pair.rewound().first_undone(line))

    if round.history.undo_cut(edit pair) is some(contrast) {
      reason = Reason { name, contrast }
      proof scanning.is_due_if_due_at(scan, Marking { object, reason }, at)
      findings.add(reason, object)
    }
  }
}

// Fails unless the budget has room for a mark with a new reason.
fn Findings.add(edit self, reason: Reason, object: Object) fails OverBudget {
  claim @all == if succeeds { old @all + [Marking { object, reason }] } else { old @all }
  claim @has_unlisted == old @has_unlisted

  if @cost() + 1 + marks_per_reason > @budget { fail OverBudget {} }
  if @marks.is_empty() or @marks.key_at(@latest) != reason {
    @latest = @marks.position_or_insert(reason, [])
  }

  @marks.value_at(@latest).push(object)
  @mark_count += 1
  @all = proof_only(@all + [Marking { object, reason }])
}

fn Findings.cost(self) -> Int { @mark_count + marks_per_reason * @marks.size }

// Leaves out those that can't be split any further.
fn all_marked(findings: [Findings], partition: Partition) -> List<Object> {
  claim lists_marked(result, markings_of(findings), partition)

  lists = parallel.map(findings, share => share.marked_objects(partition))
  prove every at, share in findings { lists_marked(lists[at], share.all, partition) }
  lists.flatten()
}

// Lists each once.
fn Findings.marked_objects(self, partition: Partition) -> List<Object> {
  claim lists_marked(result, @all, partition)

  var marked = List<Object>()
  for _, objects in @marks {
    invariant every object in marked {
      scanning.is_marked(object, @all) and can_split(object, partition)
    }

    invariant every each in @all {
      if can_split(each.object, partition) { _rest.has(each.reason) or marked.has(each.object) }
    }

    spec before = marked
    for at, object in objects {
      invariant marked == before + objects[..at].filter(each => can_split(each, partition))

      if not partition.is_alone(object) { marked.push(object) }
    }
  }

  marked.sort_by_int(object => object)
  marked.dedup()
  marked
}

// The objects that one share has marked for one reason.
data Run { reason: Reason, objects: [Object] }

// Splits once for each reason. The names go in order, so an object that's only marked for its first
// odd link has left its class before the later names cut that.
fn split_by(findings: [Findings], edit cutter: Cutter) {
  spec all = markings_of(findings)
  spec before = (old cutter).history.account

  proved require cutter.is_ready_on_objects() and markings.are_true(all, before)
  claim cutter.is_ready_on_objects() and cutter.continues(old cutter)
  claim markings.have_split(all, markings.beyond_every_rank(), before, cutter.history.account)
  claim terminates

  runs = sorted_runs(findings)
  var at: Size = 0
  while at < runs.size {
    decreases runs.size - at
    invariant cutter.is_ready_on_objects() and cutter.continues(old cutter)
    invariant at <= runs.size and (at == 0 or rank_at(runs, at - 1) < rank_at(runs, at))
    invariant markings.have_split(all, rank_at(runs, at), before, cutter.history.account)

    spec step = runs[at].reason.step()
    spec plan = markings.plan_for(all, step, before)
    prove all.has(Marking { object: runs[at].objects[0], reason: runs[at].reason })
    proof markings.plan_is_true(all, step, before, cutter.history.account)
    at = split_by_step(runs, at, edit cutter, proof_only(plan))
    prove every a in 0..u32(plan.marks.size) {
      every b in 0..u32(plan.marks.size) {
        if cutter.class_at(a) == cutter.class_at(b) { markings.agree(all, a, b, rank_at(runs, at)) }
      }
    } by {
      markings.plan_advances(all, plan, step, rank_at(runs, at), a, b)
    }
  }
}

// Splits by the runs that have one step, from `first` on, and returns where they end.
inline fn split_by_step(
  runs: [Run],
  first: Size,
  edit cutter: Cutter,
  plan: ProofOnly<Plan>,
) -> Size {
  require first < runs.size

  spec own = runs[first].reason.step()

  proved require cutter.is_ready_on_objects()
    and plan.is_true(cutter.history.account)
    and plan.is_for(own, cutter.history.account)
  proved require are_sorted(runs)
    and (first == 0 or rank_at(runs, first - 1) < rank_at(runs, first))
  proved require carry_out(runs, plan, own)
  claim first < result <= runs.size
    and every at, run in runs { (run.reason.step() == own) == (first <= at < result) }
  claim cutter.is_ready_on_objects() and cutter.continues(old cutter)
  claim every a, mark in plan.marks {
    every b, other in plan.marks {
      if cutter.class_at(a) == cutter.class_at(b) {
        (old cutter).class_at(a) == (old cutter).class_at(b) and mark == other
      }
    }
  }

  step = runs[first].reason.step()
  var at = first
  spec var start = first  // Where the current reason's runs start.
  while runs.get(at) is some(run) and run.reason.step() == step {
    decreases runs.size - at
    invariant cutter.follows(plan)
      and identical(cutter.history, old cutter.history)
      and cutter.continues(old cutter)
    invariant first <= start <= at <= runs.size
      and every done in first..at { runs[done].reason.step() == step }
    invariant start == at or (at < runs.size and runs[start].reason == runs[at].reason)
    invariant start == 0 or start == runs.size or runs[start - 1].reason != runs[start].reason
    invariant every object in 0..u32(plan.marks.size) {
      cutter.partition.is_marked(object) == any each in start..at { runs[each].objects.has(object) }
    }

    invariant every mark in cutter.done {
      any done in first..start { markings.mark_for(runs[done].reason) == mark }
    }

    invariant every done in first..start { cutter.done.has(markings.mark_for(runs[done].reason)) }

    if runs.get(at + 2) is some(later) { later.objects.prefetch(0) }
    if runs.get(at + 1) is some(soon) { prefetch_run(cutter.partition, soon.objects) }
    cutter.partition.mark_each(run.objects)
    at += 1
    if runs.get(at)?.reason != run.reason {
      cutter.split(run.reason.contrast.end, run.reason.contrast.other_end, plan)
      spec start = at
    }
  }

  cutter.finish_path(step, plan)
  at
}

fn sorted_runs(findings: [Findings]) -> List<Run> {
  claim are_sorted(result) and have_just(result, markings_of(findings))

  var runs = List<Run>()
  for at, share in findings {
    invariant have_just(runs, markings_of(findings[..at]))

    own = share.marks.map((reason, objects) => Run { reason, objects })
    prove have_just(own, share.all)
    runs.append(own)
  }

  runs.sort_by(run => run.reason.sort_key())
  runs
}

fn Reason.sort_key(self) -> (u32, u32, u32, u32) {
  (@name, @contrast.path, @contrast.end, @contrast.other_end)
}

pub fn Reason.step(self) -> Step { Step { name: @name, rest: @contrast.path } }

fn prefetch_run(partition: Partition, objects: [Object]) {
  for object in objects.first_items(2 * lookahead) { partition.prefetch_item(object) }
}

// The claims above are written in these terms.

spec fn markings_of(findings: [Findings]) -> [Marking] { findings.flat_map(share => share.all[..]) }

spec fn have_just(runs: [Run], all: [Marking]) -> Bool {
  every each in all {
    any run in runs { run.reason == each.reason and run.objects.has(each.object) }
  }
    and every run in runs {
      run.objects.size > 0
        and every object in run.objects { all.has(Marking { object, reason: run.reason }) }
    }
}

spec fn are_sorted(runs: [Run]) -> Bool {
  every later, run in runs {
    every earlier in 0..later { runs[earlier].reason.sort_key() <= run.reason.sort_key() }
  }
}

spec fn rank_at(runs: [Run], at: Int) -> Int {
  if runs.get(at) is some(run) {
    markings.rank(run.reason.step())
  } else {
    markings.beyond_every_rank()
  }
}

// Whether the runs of this step have just the plan's marks.
spec fn carry_out(runs: [Run], plan: Plan, step: Step) -> Bool {
  every run in runs {
    if run.reason.step() == step {
      every object in run.objects {
        object < plan.marks.size and plan.marks[object] == markings.mark_for(run.reason)
      }
    }
  }
    and every object, planned in plan.marks {
      if planned is not none {
        any run in runs {
          run.reason.step() == step and any each in run.objects { each == object }
        }
      }
    }
}

spec fn scan_of(round: Round, all_norms: Norms?, extent: Extent) -> Scan {
  opaque

  claim result.account == round.history.account
    and result.live == round.links.live
    and result.times == round.times
    and result.extent == extent
  claim result.norms.size == round.history.account.latest().count
    and every class, norm in result.norms { norm == norm_of(all_norms, class) }

  count = round.history.account.latest().count
  Scan {
    account: round.history.account,
    live: round.links.live,
    times: round.times,
    extent,
    norms: range_list(0, count).map(class => norm_of(all_norms, class)),
  }
}

spec fn scanned(only: [Object]?, links: LiveLinks) -> [Object] {
  opaque

  claim if only is some(objects) {
    result == objects
  } else {
    result.size == links.object_count() and every at, object in result { object == at }
  }

  only else range_list(0, links.object_count()).map(object => u32.wrap(object))
}

spec fn norm_of(all_norms: Norms?, class: Int) -> List<Class>? { (try all_norms).usual(class) }

spec fn is_scan_of(round: Round, scan: Scan) -> Bool {
  round.is_valid()
    and scan.is_valid()
    and scan.account == round.history.account
    and scan.live == round.links.live
    and scan.times == round.times
}

spec fn Findings.part(self, objects: [Object]) -> Part {
  Part { objects, all: @all, is_whole: not @has_unlisted }
}

spec fn part_of(findings: [Findings], objects: [Object]) -> Part {
  Part {
    objects,
    all: markings_of(findings),
    is_whole: every share in findings { not share.has_unlisted },
  }
}

// Whether it has only added marks that are due to this object.
spec fn Findings.only_adds(self, earlier: Findings, object: Object, scan: Scan) -> Bool {
  earlier.all.is_prefix_of(@all) and every at in earlier.all.size..@all.size {
    @all[at].object == object and scan.is_due(@all[at])
  }
}

spec fn can_split(object: Object, partition: Partition) -> Bool {
  object < partition.items.size and partition.class_size(object) != 1
}

spec fn lists_marked(objects: [Object], all: [Marking], partition: Partition) -> Bool {
  every object in objects {
    scanning.is_marked(object, all) and can_split(object, partition)
  }
    and every each in all {
      if can_split(each.object, partition) { objects.has(each.object) }
    }
}

proof fn shares_join(
  scan: Scan,
  findings: [Findings],
  objects: [Object],
  bounds: [Int],
  count: Int,
) {
  require shares.are_bounds(bounds, objects.size), 0 <= count <= findings.size == bounds.size - 1
  require every at, share in findings {
    scan.has_part(share.part(objects[bounds[at]..bounds[at + 1]]))
  }

  decreases count
  claim scan.has_part(part_of(findings[..count], objects[..bounds[count]]))

  if count > 0 {
    last = count - 1
    shares_join(scan, findings, objects, bounds, last)
    (first, second) = (
      part_of(findings[..last], objects[..bounds[last]]),
      findings[last].part(objects[bounds[last]..bounds[count]]),
    )
    scanning.joins(scan, first, second)
  }
}
