// Which marks a scan should find, and why those are true and leave the round complete.
import ../../partition { Class }
import ../findings { Extent, Reason }
import ../history { Contrast, StoredPath }
import ../objects { LinkEnd, Object }
import ./account { Account }
import ./markings { Marking }
import ./rewinding { cut }
import ./stability { Live, RoundTimes }
import ./timeline { Stage }

// What a scan starts from. A class may have a norm.
pub spec data Scan {
  account: Account,
  live: Live,
  times: RoundTimes,
  extent: Extent,
  norms: List<List<Class>?>,
}

pub spec fn Scan.is_valid(self) -> Bool {
  line = @account.timeline
  end = line.count_at(@times.began)
  @times.fit(@live, @account, line.count_at(@times.previous), end)
    and @account.link_names.is_empty()
    and every norm in @norms {
      if norm is some(classes) {
        every class in classes { class < end }
      }
    }
}

pub spec fn Scan.links(self, object: Object) -> [LinkEnd] { @live.links.get(object) else [] }

pub spec fn Scan.link(self, object: Object, at: Int) -> LinkEnd {
  @links(object).get(at) else LinkEnd { name: 0, object: 0 }
}

pub spec fn Scan.class_of(self, object: Object) -> Class {
  @account.timeline.class_at(@account.timeline.now(), object)
}

pub spec fn Scan.norm(self, object: Object) -> [Class]? { try @norms.get(@class_of(object)) }

// The class that an object's link is compared with.
pub spec fn Scan.usual(self, object: Object, at: Int) -> Class {
  if @norm(object) is some(classes) { return classes.get(at) else 0 }
  @account.timeline.class_at(@times.previous, @link(object, at).object)
}

pub spec fn Scan.usual_target(self, object: Object, at: Int) -> Int {
  @account.timeline.sample(@times.began, @usual(object, at))
}

pub spec fn Scan.is_odd(self, object: Object, at: Int) -> Bool {
  @account.timeline.class_at(@times.began, @link(object, at).object) != @usual(object, at)
}

// The contrast that an object's link should be marked with, for one path.
pub spec fn Scan.due(self, object: Object, at: Int, path: Int) -> Contrast? {
  cut(@account, @link(object, at).object, @usual_target(object, at), path)
}

pub spec fn Scan.is_due_at(self, marking: Marking, at: Int) -> Bool {
  Reason { name, contrast } = marking.reason
  0 <= at < @links(marking.object).size
    and @link(marking.object, at).name == name
    and contrast.path < @times.began
    and @due(marking.object, at, contrast.path) == contrast
    and (@extent is :every_link or every earlier in 0..at { not @is_odd(marking.object, earlier) })
}

// The position of the link that a mark is for.
spec fn Scan.link_of(self, marking: Marking) -> Int {
  @links(marking.object).find_where(link => link.name == marking.reason.name) else 0
}

pub spec fn Scan.is_due(self, marking: Marking) -> Bool {
  opaque
  @is_due_at(marking, @link_of(marking))
}

pub proof fn is_due_if_due_at(scan: Scan, marking: Marking, at: Int) {
  require scan.is_due_at(marking, at)
  claim scan.is_due(marking)
}

// Whether a link has all its marks, for the paths from `first` on.
pub spec fn Scan.has_marks(self, all: [Marking], object: Object, at: Int, first: Int) -> Bool {
  every path in first..@times.began {
    if @due(object, at, path) is some(contrast) {
      all.has(Marking { object, reason: Reason { name: @link(object, at).name, contrast } })
    }
  }
}

// Whether an object's first `count` links have their marks. Unless the scan is whole, it may leave
// out a link that comes after one that's marked.
pub spec fn Scan.covers_first(
  self,
  count: Int,
  all: [Marking],
  object: Object,
  is_whole: Bool,
) -> Bool {
  every at in 0..count {
    @has_marks(all, object, at, 0)
      or (not is_whole and any each in all {
        each.object == object and each.reason.name < @link(object, at).name
      })
  }
}

pub spec fn Scan.covers(self, all: [Marking], object: Object, is_whole: Bool) -> Bool {
  opaque
  @covers_first(@links(object).size, all, object, is_whole)
}

pub proof fn stays_covered(
  scan: Scan,
  object: Object,
  part: [Marking],
  was_whole: Bool,
  all: [Marking],
  is_whole: Bool,
) {
  require was_whole or not is_whole, every each in part { all.has(each) }
  claim if scan.covers(part, object, was_whole) { scan.covers(all, object, is_whole) }
}

// A link that leads to the usual class has no marks.
pub proof fn is_not_odd(scan: Scan, object: Object, at: Int) {
  require scan.is_valid(), 0 <= at < scan.links(object).size, not scan.is_odd(object, at)
  claim every path in 0..scan.times.began { scan.due(object, at, path) is none } by {
    (left, right) = (scan.link(object, at).object, scan.usual_target(object, at))
    timeline.were_together(scan.account.timeline, path + 1, scan.times.began, left, right)
  }
}

// Two objects that have had the same cuts, as against a third, are still together.
proof fn same_cuts(account: Account, a: Int, b: Int, third: Int, time: Int) {
  require 0 <= time <= account.paths.size,
    0 <= min(a, min(b, third)),
    max(a, max(b, third)) < account.world.size()
  require every path in 0..time { cut(account, a, third, path) == cut(account, b, third, path) }
  decreases time
  claim account.timeline.are_together(time, a, b)

  if time > 0 {
    same_cuts(account, a, b, third, time - 1)
    cut_is_true(account, a, b, third, time - 1)
  }
}

proof fn cut_is_true(account: Account, a: Int, b: Int, third: Int, path: Int) {
  require 0 <= path < account.paths.size,
    0 <= min(a, min(b, third)),
    max(a, max(b, third)) < account.world.size()
  require account.timeline.are_together(path, a, b)
  claim if cut(account, a, third, path) == cut(account, b, third, path) {
    account.timeline.are_together(path + 1, a, b)
  }

  claim if cut(account, a, third, path) is some(contrast) {
    contrast.end == account.end_of(a, path)
      and contrast.end != contrast.other_end
      and contrast.other_end
        == (cut(account, b, third, path)?.other_end else account.end_of(b, path))
  }
}

// Whether two objects share a class, and have just the marks that they should.
pub spec fn Scan.has_pair(self, all: [Marking], a: Object, b: Object, is_whole: Bool) -> Bool {
  @is_valid()
    and max(a, b) < @account.world.size()
    and @class_of(a) == @class_of(b)
    and @covers(all, a, is_whole)
    and @covers(all, b, is_whole)
    and every each in all { @is_due(each) }
}

// The members of a class have links of the same names, which are compared with the same classes.
proof fn links_line_up(scan: Scan, a: Object, b: Object, at: Int) {
  require scan.is_valid(),
    max(a, b) < scan.account.world.size(),
    scan.class_of(a) == scan.class_of(b)
  claim scan.links(a).size == scan.links(b).size
  claim if 0 <= at < scan.links(a).size {
    scan.link(a, at).name == scan.link(b, at).name
      and scan.usual(a, at) == scan.usual(b, at)
      and 0 <= scan.usual_target(a, at) < scan.account.world.size()
  }

  line = scan.account.timeline
  timeline.were_together(line, scan.times.began, line.now(), a, b)
  prove scan.live.lead_alike(a, b, line.stages[scan.times.previous])
}

// While two objects' marks agree, so do the cuts that their links' targets have had.
proof fn targets_were_together(
  scan: Scan,
  all: [Marking],
  a: Object,
  b: Object,
  at: Int,
  time: Int,
  limit: Int,
) {
  require scan.is_valid(),
    max(a, b) < scan.account.world.size(),
    scan.class_of(a) == scan.class_of(b)
  require every each in all { scan.is_due(each) }
  require 0 <= at < scan.links(a).size, 0 <= time <= scan.times.began
  require scan.has_marks(all, a, at, 0),
    scan.has_marks(all, b, at, 0),
    markings.agree(all, a, b, limit)
  require markings.rank(StoredPath { name: scan.link(a, at).name, rest: 0 }) + time <= limit
  claim scan.account.timeline.are_together(time, scan.link(a, at).object, scan.link(b, at).object)

  links_line_up(scan, a, b, at)
  prove every path in 0..time { scan.due(a, at, path) == scan.due(b, at, path) } by {
    if (scan.due(a, at, path) else scan.due(b, at, path)) is some(contrast) {
      reason = Reason { name: scan.link(a, at).name, contrast }
      prove all.has(Marking { object: a, reason }) and all.has(Marking { object: b, reason })
      is_due_at_its_link(scan, Marking { object: a, reason }, at)
      is_due_at_its_link(scan, Marking { object: b, reason }, at)
    }
  }

  same_cuts(
    scan.account,
    scan.link(a, at).object,
    scan.link(b, at).object,
    scan.usual_target(a, at),
    time,
  )
}

proof fn is_due_at_its_link(scan: Scan, marking: Marking, at: Int) {
  require scan.is_due(marking), 0 <= at < scan.links(marking.object).size
  claim if scan.link(marking.object, at).name == marking.reason.name { scan.is_due_at(marking, at) }
}

// A mark is true for any object that will still share its class, which may be its own object.
proof fn mark_is_true(scan: Scan, all: [Marking], marking: Marking, other: Object) {
  spec stored = marking.reason.stored_path()

  require scan.has_pair(all, marking.object, other, scan.extent is :every_link), all.has(marking)
  require markings.agree(all, marking.object, other, markings.rank(stored))

  claim marking.is_true(other, all, scan.account)

  (own, at) = (marking.object, scan.link_of(marking))
  unfold scan.is_due(marking)
  links_line_up(scan, own, other, at)
  prove scan.has_marks(all, own, at, 0) and scan.has_marks(all, other, at, 0) by {
    if scan.extent is :first_link {
      prove every each in all { each.object != own or each.reason.name >= stored.name } by {
        is_not_odd(scan, own, scan.link_of(each))
      }
    }
  }

  targets_were_together(scan, all, own, other, at, stored.rest, markings.rank(stored))
  cut_is_true(
    scan.account,
    scan.link(own, at).object,
    scan.link(other, at).object,
    scan.usual_target(own, at),
    stored.rest,
  )
  prove every each in all {
    if each.is_for(other, stored) { scan.due(other, at, stored.rest) == each.reason.contrast }
  } by {
    is_due_at_its_link(scan, each, at)
  }
}

proof fn lead_alike(scan: Scan, all: [Marking], a: Object, b: Object, is_whole: Bool) {
  spec began = scan.times.began

  require scan.has_pair(all, a, b, is_whole),
    markings.agree(all, a, b, markings.beyond_every_rank())
  require is_whole or not is_marked(a, all)

  claim scan.live.lead_alike(a, b, scan.account.timeline.stages[began])

  prove is_whole or not is_marked(b, all)
  links_line_up(scan, a, b, 0)
  prove every at in 0..scan.links(a).size {
    scan.link(a, at).name == scan.link(b, at).name
      and scan.account.timeline.are_together(
        began,
        scan.link(a, at).object,
        scan.link(b, at).object,
      )
  } by {
    links_line_up(scan, a, b, at)
    targets_were_together(scan, all, a, b, at, began, markings.beyond_every_rank())
  }
}

pub spec fn is_marked(object: Object, all: [Marking]) -> Bool {
  any each in all { each.object == object }
}

pub spec fn Scan.is_alone(self, object: Object) -> Bool {
  opaque
  every other in 0..u32(@account.world.size()) {
    other == object or @class_of(other) != @class_of(object)
  }
}

// Whether these are just the marks of these objects, where any that's alone may be left out.
pub spec fn Scan.has_found(self, all: [Marking], objects: [Object], is_whole: Bool) -> Bool {
  (is_whole or @extent is :first_link)
    and every each in all {
      @is_due(each) and objects.has(each.object) and @covers(all, each.object, is_whole)
    }
    and every object in objects { @is_alone(object) or @covers(all, object, is_whole) }
}

// Whether the list has all of a class's members, or none.
pub spec fn has_whole_classes(objects: [Object], account: Account) -> Bool {
  classes = account.latest().classes
  every object in objects {
    object < classes.size and every other in 0..u32(classes.size) {
      if classes[other] == classes[object] { objects.has(other) }
    }
  }
}

// Whether any two objects that the marks won't part have nothing left to part them in this round.
// Unless the scan is whole, that leaves out the marked ones.
pub spec fn settles(
  all: [Marking],
  objects: [Object],
  is_whole: Bool,
  live: Live,
  now: Stage,
  began: Stage,
) -> Bool {
  every a in objects {
    every b in objects {
      if now.classes.get(a) == now.classes.get(b)
          and a != b
          and (is_whole or not is_marked(a, all))
          and markings.agree(all, a, b, markings.beyond_every_rank()) {
        live.lead_alike(a, b, began)
      }
    }
  }
}

pub proof fn is_enough(scan: Scan, all: [Marking], objects: [Object], is_whole: Bool) {
  spec account = scan.account

  require scan.is_valid(),
    scan.has_found(all, objects, is_whole),
    has_whole_classes(objects, account)

  claim markings.are_true(all, account)
  claim settles(
    all,
    objects,
    is_whole,
    scan.live,
    account.latest(),
    account.timeline.stages[scan.times.began],
  )

  prove every marking in all {
    every other in 0..u32(account.world.size()) {
      if scan.class_of(other) == scan.class_of(marking.object)
          and markings.agree(
            all,
            marking.object,
            other,
            markings.rank(marking.reason.stored_path()),
          ) {
        marking.is_true(other, all, account)
      }
    }
  } by {
    prove scan.covers(all, other, is_whole) by { unfold scan.is_alone(other) }
    stays_covered(scan, other, all, is_whole, all, scan.extent is :every_link)
    stays_covered(scan, marking.object, all, is_whole, all, scan.extent is :every_link)
    mark_is_true(scan, all, marking, other)
  }

  prove every marking in all { marking.reason.contrast.path < account.paths.size } by {
    unfold scan.is_due(marking)
  }

  unfold markings.are_true(all, account)
  prove every a in objects {
    every b in objects {
      if scan.class_of(a) == scan.class_of(b)
          and a != b
          and (is_whole or not is_marked(a, all))
          and markings.agree(all, a, b, markings.beyond_every_rank()) {
        scan.live.lead_alike(a, b, account.timeline.stages[scan.times.began])
      }
    }
  } by {
    unfold scan.is_alone(a)
    unfold scan.is_alone(b)
    lead_alike(scan, all, a, b, is_whole)
  }
}

// Two parts of a scan make one.
pub proof fn joins(scan: Scan, first: Part, second: Part) {
  require scan.has_part(first), scan.has_part(second)
  claim scan.has_part(first.joined(second))

  both = first.joined(second)
  prove every object in first.objects {
    if scan.covers(first.all, object, first.is_whole) {
      scan.covers(both.all, object, both.is_whole)
    }
  }

  prove every object in second.objects {
    if scan.covers(second.all, object, second.is_whole) {
      scan.covers(both.all, object, both.is_whole)
    }
  } by {
    stays_covered(scan, object, second.all, second.is_whole, both.all, both.is_whole)
  }
}

// Some objects, their marks, and whether all of their odd links were marked.
pub spec data Part { objects: List<Object>, all: List<Marking>, is_whole: Bool }

pub spec fn Part.joined(self, next: Part) -> Part {
  Part {
    objects: @objects + next.objects,
    all: @all + next.all,
    is_whole: @is_whole and next.is_whole,
  }
}

pub spec fn Scan.has_part(self, part: Part) -> Bool {
  opaque
  @has_found(part.all, part.objects, part.is_whole)
}

pub proof fn has_settled(part: Part, live: Live, before: Account, after: Account, began: Stage) {
  require settles(part.all, part.objects, part.is_whole, live, before.latest(), began),
    has_whole_classes(part.objects, before)
  require markings.have_split(part.all, markings.beyond_every_rank(), before, after)
  require live.world == before.world, began.classes.size == live.links.size
  claim every a, class in after.latest().classes {
    every b, other in after.latest().classes {
      if class == other
          and part.objects.has(u32(a))
          and (part.is_whole or not is_marked(u32(a), part.all)) {
        live.lead_alike(a, b, began)
      }
    }
  }
}
