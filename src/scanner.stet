// Runs a round by reading every object's links in order, on all cores, to find those that lead into
// a splitter. That needs no index, and is much quicker than following many links backward.
//
// A splitter often has links from nearly all of a class. It's then the class's other members that
// are marked, which gives the same split.
import hint
import parallel
import ../partition { Class, Partition }
import ./cutter { Cutter }
import ./history { Contrast, History, Step }
import ./layouts { Layouts }
import ./norms { Norms }
import ./objects { LinkName, Object }

// The objects are divided into this many shares, unless that would make them tiny.
const share_count = 32
const min_share_size = 4_096

// How many steps ahead of its use something is prefetched.
const lookahead = 12

// The link of this name, and then the contrast's path, lead the marked objects to its `end`.
data Reason { name: LinkName, contrast: Contrast }

// What one share of a scan has found.
type Findings {
  marks: Map<Reason, List<Object>> = Map(),
  latest: Size = 0,            // The position in `marks` of the reason that was last used.
  has_unlisted: Bool = false,  // Whether an object has odd links besides the one that's listed.
}

type Scan {
  layouts: read Layouts,
  partition: read Partition,
  history: read History,
  norms: Norms,
  splitters: Splitters,
  is_first_link_only: Bool,
}

// The classes first..end, as they were when the round began.
pub data Splitters { first: Class, end: Class }

// Objects that are unlike the rest of their class are often unlike it in many links, and like each
// other. So each is marked for just one link at first, and is then compared with its new class.
pub fn run_round(layouts: Layouts, edit cutter: Cutter, first: Size) {
  splitters = Splitters { first: u32(first), end: u32(cutter.partition.class_count()) }
  findings = Scan(layouts, cutter, splitters, true).run(layouts.of_object.size, at => u32(at))
  split_by(findings, edit cutter)
  if not findings.any(share => share.has_unlisted) { return }

  marked = parallel.map(findings, share => share.marked_objects(cutter.partition)).flatten()
  rest = Scan(layouts, cutter, splitters, false).run(marked.size, at => marked[at])
  split_by(rest, edit cutter)
}

fn Scan.new(
  layouts: Layouts,
  cutter: Cutter,
  splitters: Splitters,
  is_first_link_only: Bool,
) -> Scan {
  Scan {
    layouts,
    partition: cutter.partition,
    history: cutter.history,
    norms: Norms(layouts, cutter, splitters),
    splitters,
    is_first_link_only,
  }
}

fn Scan.run(self, count: Size, object_at: pure fn(Int) -> Object) -> List<Findings> {
  share_size = max(count.ceil_div(share_count), min_share_size)
  parallel.filled_by(count.ceil_div(share_size), share => {
    var findings = Findings {}
    for at in share * share_size..min((share + 1) * share_size, count) {
      object = object_at(at)
      if @may_be_odd(object) { @examine(object, edit findings) }
    }

    findings
  })
}

// A quick test that clears most objects.
inline fn Scan.may_be_odd(self, object: Object) -> Bool {
  norm = @norms.of(@partition.class_of(object))
  (slots, targets) = @layouts.links(@layouts.of_object[object])
  for at, slot in slots {
    reached = @partition.class_of(slot.decode(object, targets[at]))
    if (if norm is some(usual) { reached != usual[at] } else { reached >= @splitters.first }) {
      return not @partition.is_alone(object)
    }
  }

  false
}

// A link is odd if it leads to another class than is usual for the object's class.
fn Scan.examine(self, object: Object, edit findings: Findings) {
  hint.no_inline()
  norm = @norms.of(@partition.class_of(object))
  (slots, targets) = @layouts.links(@layouts.of_object[object])
  var is_marked = false
  for at, slot in slots {
    class_now = @partition.class_of(slot.decode(object, targets[at]))
    reached = @history.ancestor_before(class_now, @splitters.end)
    usual = norm?.get(at) else @history.ancestor_before(reached, @splitters.first)
    if reached == usual { continue }
    if is_marked and @is_first_link_only {
      findings.has_unlisted = true
      return
    }

    is_marked = true
    @history.each_cut_since_parting(
      @history.origins[reached],
      @history.origins[usual],
      contrast => { findings.add(Reason { name: slot.name, contrast }, object) },
    )
  }
}

fn Findings.add(edit self, reason: Reason, object: Object) {
  if @marks.is_empty() or @marks.key_at(@latest) != reason {
    @latest = @marks.position_or_insert(reason, [])
  }

  @marks.value_at(@latest).push(object)
}

// Leaves out those that can't be split any further.
fn Findings.marked_objects(self, partition: Partition) -> List<Object> {
  var marked = List<Object>()
  for _, objects in @marks {
    for object in objects {
      if not partition.is_alone(object) { marked.push(object) }
    }
  }

  marked.sort_by_int(object => object)
  marked.dedup()
  marked
}

data Run { reason: Reason, objects: [Object] }

// Splits once for each reason. The names go in order, so an object that's only marked for its first
// odd link has left its class before the later names cut that.
fn split_by(findings: [Findings], edit cutter: Cutter) {
  var runs = List<Run>()
  for share in findings {
    for reason, objects in share.marks { runs.push(Run { reason, objects }) }
  }

  runs.sort_by(run => {
    Reason { name, contrast } = run.reason
    (name, contrast.path, contrast.end, contrast.other_end)
  })

  for at, Run { reason, objects } in runs {
    mark_all(objects, edit cutter.partition)
    next = runs.get(at + 1)?.reason
    if next == reason { continue }

    cutter.split(reason.contrast.end, reason.contrast.other_end)
    if next?.step() != reason.step() { cutter.finish_path(reason.step()) }
  }
}

fn Reason.step(self) -> Step { Step { name: @name, rest: @contrast.path } }

fn mark_all(objects: [Object], edit partition: Partition) {
  for at, object in objects {
    if objects.get(at + 2 * lookahead) is some(later) { partition.prefetch_item(later) }
    if objects.get(at + lookahead) is some(soon) { partition.prefetch_class_of(soon) }
    partition.mark(object)
  }
}
