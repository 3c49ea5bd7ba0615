// What the splits need to know about the marks that a scan has found.
import ../cutter { Mark, Plan }
import ../findings { Reason }
import ../history { End, StoredPath, missing }
import ../objects { Object }
import ./account { Account }

pub spec data Marking { object: Object, reason: Reason }

// The splits are made in the order of their paths' ranks.
pub spec fn rank(stored: StoredPath) -> Int { Int(stored.name) * 0x1_0000_0000 + stored.rest }

pub spec fn beyond_every_rank() -> Int { Int(0x1_0000_0000) * 0x1_0000_0000 }

// Whether two objects have the same marks below a rank.
pub spec fn agree(all: [Marking], a: Object, b: Object, limit: Int) -> Bool {
  opaque
  every marking in all {
    if rank(marking.reason.stored_path()) < limit and (marking.object == a or marking.object == b) {
      all.has(Marking { ..marking, object: a }) and all.has(Marking { ..marking, object: b })
    }
  }
}

pub spec fn end_after(account: Account, object: Int, stored: StoredPath) -> End {
  claim result
    == account.world.end_of(object, [stored.name] + (account.paths.get(stored.rest) else []))

  if account.world.next(object, stored.name) is some(to) {
    account.end_of(to, stored.rest)
  } else {
    missing
  }
}

// Whether a mark is true of its object, and its other end is right for another of that class.
pub spec fn Marking.is_true(self, other: Object, all: [Marking], account: Account) -> Bool {
  contrast = @reason.contrast
  contrast.end == end_after(account, @object, @reason.stored_path())
    and contrast.end != contrast.other_end
    and every each in all {
      if each.is_for(other, @reason.stored_path()) {
        each.reason.contrast.other_end == contrast.other_end
      }
    }
    and (end_after(account, other, @reason.stored_path()) == contrast.other_end
      or any each in all { each.is_for(other, @reason.stored_path()) })
}

pub spec fn Marking.is_for(self, object: Int, stored: StoredPath) -> Bool {
  @object == object and @reason.stored_path() == stored
}

// Whether each mark is true for the objects that will still share its class when its turn comes.
pub spec fn are_true(all: [Marking], account: Account) -> Bool {
  opaque
  classes = account.latest().classes
  every marking in all {
    marking.object < classes.size
      and marking.reason.contrast.path < account.paths.size
      and every other in 0..u32(classes.size) {
        if classes[other] == classes[marking.object]
            and agree(all, marking.object, other, rank(marking.reason.stored_path())) {
          marking.is_true(other, all, account)
        }
      }
  }
}

// Whether the classes have been split by all the marks below a rank.
pub spec fn have_split(all: [Marking], limit: Int, before: Account, after: Account) -> Bool {
  (was, now) = (before.latest().classes, after.latest().classes)
  after.continues(before) and every a in 0..u32(now.size) {
    every b in 0..u32(now.size) {
      if now[a] == now[b] { was[a] == was[b] and agree(all, a, b, limit) }
    }
  }
}

pub spec fn mark_for(reason: Reason) -> Mark {
  Mark { end: reason.contrast.end, unmarked_end: reason.contrast.other_end }
}

spec fn first_mark(all: [Marking], object: Int, stored: StoredPath) -> Mark? {
  opaque

  claim if result is some(mark) {
    any each in all {
      each.is_for(object, stored) and mark_for(each.reason) == mark
    }
  } else {
    every each in all { not each.is_for(object, stored) }
  }

  mark_for((try all.first_where(each => each.is_for(object, stored))).reason)
}

// The marks of one path.
pub spec fn plan_for(all: [Marking], stored: StoredPath, account: Account) -> Plan {
  opaque

  claim result.path == [stored.name] + (account.paths.get(stored.rest) else [])
    and result.marks.size == account.world.size()
  claim every object, mark in result.marks { mark == first_mark(all, object, stored) }

  Plan {
    path: [stored.name] + (account.paths.get(stored.rest) else []),
    marks: range_list(0, account.world.size()).map(object => first_mark(all, object, stored)),
  }
}

// Whether a plan has just the marks of this path.
pub spec fn lists(plan: Plan, all: [Marking], stored: StoredPath) -> Bool {
  every each in all {
    if each.reason.stored_path() == stored {
      each.object < plan.marks.size and plan.marks[each.object] == mark_for(each.reason)
    }
  }
    and every object, planned in plan.marks {
      if planned is some(mark) {
        any each in all {
          each.is_for(object, stored) and mark_for(each.reason) == mark
        }
      }
    }
}

pub proof fn plan_is_true(all: [Marking], stored: StoredPath, before: Account, now: Account) {
  spec plan = plan_for(all, stored, before)

  require are_true(all, before),
    have_split(all, rank(stored), before, now),
    stored.rest < before.paths.size

  claim plan.is_true(now) and lists(plan, all, stored)

  classes = now.latest().classes
  unfold are_true(all, before)
  prove every each in all {
    if each.reason.stored_path() == stored {
      each.object < classes.size and each.is_true(each.object, all, before)
    }
  }

  prove lists(plan, all, stored)
}

// Splitting by a path's plan deals with all the marks before the next path.
pub proof fn plan_advances(
  all: [Marking],
  plan: Plan,
  stored: StoredPath,
  limit: Int,
  a: Object,
  b: Object,
) {
  require lists(plan, all, stored), max(a, b) < plan.marks.size
  require every each in all { not (rank(stored) < rank(each.reason.stored_path()) < limit) }
  claim if agree(all, a, b, rank(stored)) and plan.marks[a] == plan.marks[b] {
    agree(all, a, b, limit)
  }
}
