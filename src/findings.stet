// Holds the marks that a scan finds, by their reasons, and keeps them within a budget.
import parallel
import ../partition { Partition }
import ./history { Contrast, StoredPath }
import ./objects { LinkName, Object }
import ./proofs/markings { Marking }
import ./proofs/scanning { Part, Scan }

// Keeping and sorting a list for one more reason costs about as much as this many marks.
const marks_per_reason = 16

// The link of this name, and then the contrast's path, lead the marked objects to its `end`.
pub data Reason { name: LinkName, contrast: Contrast }

pub fn Reason.stored_path(self) -> StoredPath { StoredPath { name: @name, rest: @contrast.path } }

// Which of an object's odd links it's marked for. A link is *odd* if it leads to another class than
// is usual for the object's class.
pub type Extent = first_link | every_link

// The round needs too many marks. Any cuts that it has made are sound, but there may be more.
pub data OverBudget {}

// What one share of a scan has found.
pub type Findings {
  budget: Size,
  mark_count: Size = 0,
  pub readonly marks: Map<Reason, List<Object>> = Map(),
  latest: Size = 0,  // The position in `marks` of the reason that was last used.

  // Whether an object has odd links besides the one that's listed.
  pub readonly has_unlisted: Bool = false,
  pub readonly all: ProofOnly<List<Marking>> = proof_only([]),
}
  // However many links one object has, a share never holds more than it was allowed.
  claim @cost() <= @budget
  claim every each in @all {
    @marks.get(each.reason) is some(objects) and objects.has(each.object)
  }
  claim every reason, objects in @marks {
    objects.size > 0 and every object in objects { @all.has(Marking { object, reason }) }
  }

pub fn Findings.new(budget: Size) -> Findings { Findings { budget } }

// Fails unless the budget has room for a mark with a new reason.
pub fn Findings.add(edit self, reason: Reason, object: Object) fails OverBudget {
  claim @all == if succeeds { old @all + [Marking { object, reason }] } else { old @all }
  claim @has_unlisted == old @has_unlisted

  if @cost() + 1 + marks_per_reason > @budget { fail OverBudget {} }
  if @marks.is_empty() or @marks.key_at(@latest) != reason {
    @latest = @marks.position_or_insert(reason, [])
  }

  @marks.value_at(@latest).push(object)
  @mark_count += 1
  @all = proof_only(@all + [Marking { object, reason }])
}

pub fn Findings.note_unlisted(edit self) { @has_unlisted = true }

pub fn Findings.cost(self) -> Int { @mark_count + marks_per_reason * @marks.size }

// Leaves out those that can't be split any further.
pub fn all_marked(findings: [Findings], partition: Partition) -> List<Object> {
  claim lists_marked(result, markings_of(findings), partition)

  lists = parallel.map(findings, share => share.marked_objects(partition))
  prove every at, share in findings { lists_marked(lists[at], share.all, partition) }
  lists.flatten()
}

// Lists each once.
fn Findings.marked_objects(self, partition: Partition) -> List<Object> {
  claim lists_marked(result, @all, partition)

  var marked = List<Object>()
  for _, objects in @marks {
    invariant every object in marked {
      scanning.is_marked(object, @all) and can_split(object, partition)
    }

    invariant every each in @all {
      if can_split(each.object, partition) { _rest.has(each.reason) or marked.has(each.object) }
    }

    spec before = marked
    for at, object in objects {
      invariant marked == before + objects[..at].filter(each => can_split(each, partition))

      if not partition.is_alone(object) { marked.push(object) }
    }
  }

  marked.sort_by_int(object => object)
  marked.dedup()
  marked
}

// The claims above are written in these terms.

pub spec fn markings_of(findings: [Findings]) -> [Marking] {
  findings.flat_map(share => share.all[..])
}

pub spec fn Findings.part(self, objects: [Object]) -> Part {
  Part { objects, all: @all, is_whole: not @has_unlisted }
}

pub spec fn part_of(findings: [Findings], objects: [Object]) -> Part {
  Part {
    objects,
    all: markings_of(findings),
    is_whole: every share in findings { not share.has_unlisted },
  }
}

// Whether it has only added marks that are due to this object.
pub spec fn Findings.only_adds(self, earlier: Findings, object: Object, scan: Scan) -> Bool {
  earlier.all.is_prefix_of(@all) and every at in earlier.all.size..@all.size {
    @all[at].object == object and scan.is_due(@all[at])
  }
}

spec fn can_split(object: Object, partition: Partition) -> Bool {
  object < partition.items.size and partition.class_size(object) != 1
}

spec fn lists_marked(objects: [Object], all: [Marking], partition: Partition) -> Bool {
  every object in objects {
    scanning.is_marked(object, all) and can_split(object, partition)
  }
    and every each in all {
      if can_split(each.object, partition) { objects.has(each.object) }
    }
}
