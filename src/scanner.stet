// Runs a round by reading every object's links in order, on all cores, to find those that lead into
// a splitter. That needs no index, and is much quicker than following many links backward.
//
// A link is marked once for each cut that its target went through in the last round, and the splits
// follow the order of those cuts. So the link's name, and then that cut's path, tell apart the
// objects that a split parts. src/findings.stet holds the marks, and src/splitting.stet makes the
// splits.
//
// A splitter often has links from nearly all of a class. It's then the class's other members that
// are marked, which gives the same split.
import parallel
import ../partition { Class }
import ./cutter { Cutter }
import ./findings { Extent, Findings, OverBudget, Reason, all_marked, markings_of, part_of }
import ./history { Pair }
import ./live { LiveLinks }
import ./norms { Norms }
import ./objects { LinkName, Object }
import ./proofs/markings { Marking }
import ./proofs/rewinding
import ./proofs/scanning { Part, Scan }
import ./proofs/stability { RoundTimes }
import ./proofs/timeline
import ./round { Round }
import ./shares
import ./splitting { split_by }

// The objects are divided into this many shares, unless that would make them tiny.
const max_shares = 32
const min_share_size = 4_096

// A share gives up once it has used this many times its part of the budget.
const max_imbalance = 4

// The splitters are the classes first..end. The budget is how many marks each scan may hold.
//
// Objects that are unlike the rest of their class are often unlike it in many links, and like each
// other. So each is marked for just one link at first, and is then compared with its new class.
pub fn run_round(
  links: LiveLinks,
  edit cutter: Cutter,
  first: Size,
  end: Size,
  budget: Size,
  times: ProofOnly<RoundTimes>,
) fails OverBudget {
  spec before = (old cutter).history.account

  proved require cutter.is_ready_on_objects() and times.fit(links.live, before, first, end)
  claim cutter.is_ready_on_objects() and cutter.continues(old cutter)
  claim if succeeds {
    links.live.is_stable(cutter.history.account.latest(), before.timeline.stages[times.began])
  }

  spec began = before.timeline.stages[times.began]
  spec objects = scanned(none, links)
  prove every object in 0..u32(objects.size) { objects.has(object) }

  findings = find_marks(Round(links, cutter, first, end, budget, times), none, :first_link)
  split_by(findings, edit cutter)
  spec halfway = cutter.history.account
  proof scanning.has_settled(part_of(findings, objects), links.live, before, halfway, began)
  if not findings.any(share => share.has_unlisted) { return }

  marked = all_marked(findings, cutter.partition)
  proof partition.only_loners_have_size_one(cutter.partition)
  prove every a in marked {
    every b in 0..u32(objects.size) {
      if cutter.class_at(a) == cutter.class_at(b) { marked.has(b) }
    }
  } by {
    unfold markings.agree(markings_of(findings), a, b, markings.beyond_every_rank())
  }

  prove every a, class in halfway.latest().classes {
    every b, other in halfway.latest().classes {
      if class == other { marked.has(u32(a)) or links.live.lead_alike(a, b, began) }
    }
  }

  rest = find_marks(Round(links, cutter, first, end, budget, times), marked[..], :every_link)
  split_by(rest, edit cutter)
  proof scanning.has_settled(
    part_of(rest, marked),
    links.live,
    halfway,
    cutter.history.account,
    began,
  )
}

// Reads the links of these objects, or else of all.
fn find_marks(round: Round, only: [Object]?, extent: Extent) -> List<Findings> {
  spec account = round.history.account
  spec objects = scanned(only, round.links)

  proved require round.is_valid() and scanning.has_whole_classes(objects, account)
  claim if succeeds {
    Part { all, is_whole, .. } = part_of(result, objects)
    markings.are_true(all, account)
      and (is_whole or extent is :first_link)
      and scanning.settles(
        all,
        objects,
        is_whole,
        round.links.live,
        account.latest(),
        account.timeline.stages[round.times.began],
      )
  }

  all_norms = norms.find(round)
  spec scan = scan_of(round, all_norms, extent)
  prove is_scan_of(round, scan)
  count = only?.size else round.links.object_count()
  bounds = shares.bounds(count, max(count.ceil_div(max_shares), min_share_size))
  share_count = bounds.size - 1
  budget = max_imbalance * round.budget / max(share_count, 1)
  outcomes = parallel.filled_by(share_count, share => {
    scan_share(round, bounds[share], bounds[share + 1], only, all_norms, extent, budget)
  })

  var findings = List<Findings>()
  for outcome in take outcomes { findings.push(outcome else fail OverBudget {}) }

  if findings.sum(share => share.cost()) > round.budget { fail OverBudget {} }
  proof shares_join(scan, findings, objects, bounds, share_count)
  proof scanning.is_enough(
    scan,
    markings_of(findings),
    objects,
    part_of(findings, objects).is_whole,
  )
  findings
}

// Returns none if the share is over its budget.
inline fn scan_share(
  round: Round,
  start: Int,
  end: Int,
  only: [Object]?,
  all_norms: Norms?,
  extent: Extent,
  budget: Size,
) -> Findings? {
  spec scan = scan_of(round, all_norms, extent)
  spec objects = scanned(only, round.links)

  proved require is_scan_of(round, scan) and 0 <= start <= end <= objects.size
  claim if result is some(found) { scan.has_part(found.part(objects[start..end])) }

  var findings = Findings(budget)

  // Most rounds have no norms, and a loop of their own makes those much quicker.
  if all_norms is some(known) {
    for at in start..end {
      invariant scan.has_part(findings.part(objects[start..at]))

      object = object_at(only, at)
      visit(
        round,
        object,
        known.of(round.partition.class_of(object)),
        extent,
        edit findings,
        proof_only(scan),
        proof_only(objects[start..at]),
      ) catch OverBudget(_) {
        return none
      }
    }
  } else {
    for at in start..end {
      // Both loops keep the same rule.
      invariant scan.has_part(findings.part(objects[start..at]))

      object = object_at(only, at)
      visit(
        round,
        object,
        none,
        extent,
        edit findings,
        proof_only(scan),
        proof_only(objects[start..at]),
      ) catch OverBudget(_) {
        return none
      }
    }
  }

  findings
}

inline fn object_at(only: [Object]?, at: Int) -> Object {
  if only is some(objects) { objects[at] } else { u32(at) }
}

// Adds one more object's marks to those of the `earlier` ones.
inline fn visit(
  round: Round,
  object: Object,
  norm: [Class]?,
  extent: Extent,
  edit findings: Findings,
  scan: ProofOnly<Scan>,
  earlier: ProofOnly<List<Object>>,
) {
  proved require is_scan_of(round, scan) and scan.extent == extent and scan.norm(object) == norm
  proved require scan.has_part(findings.part(earlier))
  claim if succeeds { scan.has_part(findings.part(earlier + [object])) }

  if may_be_odd(round, object, norm, scan) {
    examine(round, object, norm, extent, edit findings, scan)
  }

  spec own = Part { ..findings.part([object]), all: findings.all[old findings.all.size..] }
  proof scanning.joins(scan, (old findings).part(earlier), own)
}

// A quick test that clears most objects.
inline fn may_be_odd(round: Round, object: Object, norm: [Class]?, scan: ProofOnly<Scan>) -> Bool {
  proved require is_scan_of(round, scan) and scan.norm(object) == norm
  claim result or scan.is_alone(object) or scan.covers([], object, true)

  for at, link in round.links.from(object) {
    invariant scan.covers_first(at, [], object, true)

    class = round.partition.class_of(link.leads_to(object))
    is_unusual = if norm is some(usual) { class != usual[at] } else { class >= round.first }
    if is_unusual { return not round.partition.is_alone(object) }
    proof scanning.is_not_odd(scan, object, at)
  }

  false
}

// Marks an object for its odd links.
fn examine(
  round: Round,
  object: Object,
  norm: [Class]?,
  extent: Extent,
  edit findings: Findings,
  scan: ProofOnly<Scan>,
) {
  spec start = old findings.all.size

  proved require is_scan_of(round, scan) and scan.extent == extent and scan.norm(object) == norm
  claim findings.only_adds(old findings, object, scan)
  claim findings.has_unlisted == old findings.has_unlisted
    or (findings.has_unlisted and extent is :first_link)
  claim if succeeds {
    scan.covers(findings.all[start..], object, not findings.has_unlisted)
  }

  claim terminates

  var is_marked = false
  for at, link in round.links.from(object) {
    invariant findings.only_adds(old findings, object, scan)
      and findings.has_unlisted == old findings.has_unlisted
    invariant scan.covers_first(at, findings.all[start..], object, true)
    invariant if is_marked {
      at > 0
        and findings.all.size > start
        and findings.all[start].reason.name <= scan.link(object, at - 1).name
    } else {
      findings.all.size == start and every earlier in 0..at { not scan.is_odd(object, earlier) }
    }

    reached = round.reached(object, link)
    usual = if norm is some(classes) {
      classes[at]
    } else {
      proof timeline.was_in_ancestor(
        scan.account.timeline,
        round.times.previous,
        round.times.began,
        link.leads_to(object),
      )
      round.history.ancestry.ancestor_before(reached, round.first)
    }

    prove usual == scan.usual(object, at)
    if reached == usual {
      proof scanning.is_not_odd(scan, object, at)
      continue
    }

    if is_marked and extent is :first_link {
      prove findings.all[start..][0].object == object
      findings.note_unlisted()
      return
    }

    is_marked = true
    spec before = findings.all
    mark_cuts(round, object, link.name, reached, usual, edit findings, scan, proof_only(at))
    prove findings.all[start..] == before[start..] + findings.all[before.size..]
  }
}

// Marks an object for each cut that has moved its link's target since that left the usual class.
inline fn mark_cuts(
  round: Round,
  object: Object,
  name: LinkName,
  reached: Class,
  usual: Class,
  edit findings: Findings,
  scan: ProofOnly<Scan>,
  at: ProofOnly<Int>,
) {
  spec start = old findings.all.size
  spec line = scan.account.timeline

  proved require is_scan_of(round, scan)
    and 0 <= at < scan.links(object).size
    and name == scan.link(object, at).name
  proved require reached == line.class_at(round.times.began, scan.link(object, at).object)
  proved require usual == scan.usual(object, at) and reached != usual
  proved require scan.extent is :every_link
    or every earlier in 0..at { not scan.is_odd(object, earlier) }
  claim findings.only_adds(old findings, object, scan)
    and findings.has_unlisted == old findings.has_unlisted
  claim if succeeds {
    findings.all.get(start)?.reason.name == name
      and scan.has_marks(findings.all[start..], object, at, 0)
  }

  spec members = (scan.link(object, at).object, u32.wrap(scan.usual_target(object, at)))
  prove usual < round.end and members.1 == scan.usual_target(object, at)
  var pair = Pair {
    left: round.history.ancestry.origin(reached),
    right: round.history.ancestry.origin(usual),
    members: proof_only(members),
  }

  proof rewinding.is_quiet(scan.account, pair.rewound(), round.times.began)
  while not pair.is_joined() {
    decreases if pair.is_joined() { 0 } else { Int(pair.later()) }
    invariant round.history.has(pair) and pair.later() < round.end and pair.members == members
    invariant if pair.is_joined() {
      findings.all.size > start
    } else {
      round.history.had_members(pair)
    }

    invariant findings.only_adds(old findings, object, scan)
      and findings.has_unlisted == old findings.has_unlisted
    invariant findings.all.size == start or findings.all[start].reason.name == name
    invariant pair.rewound().first_undone(line) <= round.times.began
    invariant scan.has_marks(findings.all[start..], object, at, pair.rewound().first_undone(line))

    if round.history.undo_cut(edit pair) is some(contrast) {
      reason = Reason { name, contrast }
      proof scanning.is_due_if_due_at(scan, Marking { object, reason }, at)
      findings.add(reason, object)
    }
  }
}

// The claims above are written in these terms.

spec fn scan_of(round: Round, all_norms: Norms?, extent: Extent) -> Scan {
  opaque

  claim result.account == round.history.account
    and result.live == round.links.live
    and result.times == round.times
    and result.extent == extent
  claim result.norms.size == round.history.account.latest().count
    and every class, norm in result.norms { norm == norm_of(all_norms, class) }

  count = round.history.account.latest().count
  Scan {
    account: round.history.account,
    live: round.links.live,
    times: round.times,
    extent,
    norms: range_list(0, count).map(class => norm_of(all_norms, class)),
  }
}

spec fn scanned(only: [Object]?, links: LiveLinks) -> [Object] {
  opaque

  claim if only is some(objects) {
    result == objects
  } else {
    result.size == links.object_count() and every at, object in result { object == at }
  }

  only else range_list(0, links.object_count()).map(object => u32.wrap(object))
}

spec fn norm_of(all_norms: Norms?, class: Int) -> List<Class>? { (try all_norms).usual(class) }

spec fn is_scan_of(round: Round, scan: Scan) -> Bool {
  round.is_valid()
    and scan.is_valid()
    and scan.account == round.history.account
    and scan.live == round.links.live
    and scan.times == round.times
}

proof fn shares_join(
  scan: Scan,
  findings: [Findings],
  objects: [Object],
  bounds: [Int],
  count: Int,
) {
  require shares.are_bounds(bounds, objects.size), 0 <= count <= findings.size == bounds.size - 1
  require every at, share in findings {
    scan.has_part(share.part(objects[bounds[at]..bounds[at + 1]]))
  }

  decreases count
  claim scan.has_part(part_of(findings[..count], objects[..bounds[count]]))

  if count > 0 {
    last = count - 1
    shares_join(scan, findings, objects, bounds, last)
    (first, second) = (
      part_of(findings[..last], objects[..bounds[last]]),
      findings[last].part(objects[bounds[last]..bounds[count]]),
    )
    scanning.joins(scan, first, second)
  }
}
