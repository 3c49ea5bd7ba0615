// Why undoing the cuts of two objects' classes, the latest first, finds what parted them.
import ../../partition { Class }
import ../history { Contrast }
import ../objects { LinkName }
import ./account { Account }
import ./timeline { Timeline }

// What a path's cuts did to the left object, as against the right: they parted the two, or moved
// the left one to a new class once they were apart, or neither.
pub spec fn cut(account: Account, left: Int, right: Int, path: Int) -> Contrast? {
  opaque

  claim if result is some(contrast) { contrast.path == path and path < account.paths.size }

  if not (0 <= path < account.paths.size) { return none }
  line = account.timeline
  other = if line.are_together(path, left, right) {
    right
  } else {
    line.sample(path + 1, line.class_at(path, left))
  }

  if line.are_together(path + 1, left, other) { return none }
  Contrast {
    path: u32(path),
    end: account.end_of(left, path),
    other_end: account.end_of(other, path),
  }
}

pub spec fn tells_apart(account: Account, left: Int, right: Int, contrast: Contrast) -> Bool {
  contrast.path < account.paths.size
    and contrast.end != contrast.other_end
    and contrast.end == account.end_of(left, contrast.path)
    and contrast.other_end == account.end_of(right, contrast.path)
}

// How many stages two objects were together for.
pub spec fn time_together(line: Timeline, left: Int, right: Int) -> Int {
  opaque

  claim 0 <= result <= line.stages.size
  claim result == line.stages.size or not line.are_together(result, left, right)
  claim every time in 0..result { line.are_together(time, left, right) } by {
    prove range_list(0, line.stages.size)[time] == time
  }

  range_list(0, line.stages.size).find_where(time => not line.are_together(time, left, right))
    else line.stages.size
}

// Whether a link leads from two objects to two others, which were parted sooner.
pub spec fn leads_back(account: Account, left: Int, right: Int, name: LinkName) -> Bool {
  line = account.timeline
  account.world.next(left, name) is some(a)
    and account.world.next(right, name) is some(b)
    and not line.are_together(line.now(), a, b)
    and time_together(line, a, b) < time_together(line, left, right)
}

// Two objects, and a class that each was once in.
pub spec data Rewound { left: Int, right: Int, a: Class, b: Class }

// Whether the classes differ, and are those that the objects were in when the later one was made.
pub spec fn Rewound.is_in(self, line: Timeline) -> Bool {
  0 <= @left < line.size
    and 0 <= @right < line.size
    and @a != @b
    and max(@a, @b) < line.births.size
    and was_in(line, @left, @a, @b)
    and was_in(line, @right, @b, @a)
}

// One stage may make several classes, so the object may have moved just after the other did.
spec fn was_in(line: Timeline, object: Int, class: Class, other: Class) -> Bool {
  require max(class, other) < line.births.size

  time = line.births[max(class, other)]
  line.class_at(time, object) == class
    or (line.class_at(time - 1, object) == class
      and line.class_at(time, object) > other
      and line.parents[other] != class)
}

// The cuts of this path and all later ones have been undone.
pub spec fn Rewound.first_undone(self, line: Timeline) -> Int {
  if @a == @b { return 0 }
  time = line.births.get(max(@a, @b)) else 0
  if line.class_at(time, @left) == @a { time } else { time - 1 }
}

// Whether a step back from `before` has reported any cut that it undid, and nothing else.
pub spec fn Rewound.follows(self, before: Rewound, reported: Contrast?, account: Account) -> Bool {
  line = account.timeline
  (if @a == @b {
    reported is some(last) and tells_apart(account, @left, @right, last)
  } else {
    @is_in(line)
  })
    and (if reported is some(contrast) {
      cut(account, @left, @right, contrast.path) == contrast
        and contrast.path < before.first_undone(line)
    })
    and @first_undone(line) <= before.first_undone(line)
    and every path in @first_undone(line)..before.first_undone(line) {
      cut(account, @left, @right, path) is none or cut(account, @left, @right, path) == reported
    }
}

// Whether `after` and `reported` are what History.undo_cut makes of `before`.
pub spec fn is_step(
  account: Account,
  before: Rewound,
  after: Rewound,
  reported: Contrast?,
) -> Bool {
  Rewound { a, b, .. } = before
  parents = account.timeline.parents
  if max(a, b) >= min(account.contrasts.size, parents.size) { return false }
  (of_a, of_b) = (account.contrasts[a], account.contrasts[b])
  if parents[a] == parents[b] and of_a.path == of_b.path {
    after == Rewound { ..before, b: a } and reported == Contrast { ..of_a, other_end: of_b.end }
  } else if a > b {
    after == Rewound { ..before, a: parents[a] } and reported == of_a
  } else {
    after == Rewound { ..before, b: parents[b] }
      and if parents[b] == a { reported == of_b.flipped() } else { reported is none }
  }
}

pub proof fn steps_back(account: Account, before: Rewound, after: Rewound, reported: Contrast?) {
  require before.is_in(account.timeline), is_step(account, before, after, reported)
  claim after.follows(before, reported, account)

  Rewound { left, right, a, b } = before
  line = account.timeline
  path = line.births[max(a, b)] - 1
  prove 0 <= path < account.paths.size
  was_made_by_its_path(account, a)
  was_made_by_its_path(account, b)
  prove cut(account, left, right, path) == reported
      or (reported is none and after.a != after.b) by {
    unfold cut(account, left, right, path)
  }

  if after.a == after.b {
    prove line.are_together(path, left, right)
    prove every earlier in 0..path { cut(account, left, right, earlier) is none } by {
      timeline.were_together(line, earlier, path, left, right)
      timeline.were_together(line, earlier + 1, path, left, right)
    }
  } else {
    prove after.is_in(line)
    is_quiet(account, after, path)
  }
}

proof fn was_made_by_its_path(account: Account, class: Class) {
  require class < account.contrasts.size
  claim class == 0 or account.contrasts[class].path == account.timeline.births[class] - 1

  line = account.timeline
  time = line.births[class]
  if class > 0 {
    prove line.size > 0 and line.class_at(time, line.sample(time, class)) == class
  }
}

// While two objects stay in their classes, there's no cut to report.
pub proof fn is_quiet(account: Account, pair: Rewound, time: Int) {
  require 0 <= time <= account.timeline.now(), pair.a != pair.b
  require 0 <= pair.left < account.timeline.size, 0 <= pair.right < account.timeline.size
  claim if account.timeline.class_at(time, pair.left) == pair.a
      and account.timeline.class_at(time, pair.right) == pair.b {
    pair.is_in(account.timeline)
      and pair.first_undone(account.timeline) <= time
      and every path in pair.first_undone(account.timeline)..time {
        cut(account, pair.left, pair.right, path) is none
      }
  }
}

// Whether the link that made the later class parted the objects, or else its cut can be undone.
pub spec fn can_step_by_link(account: Account, pair: Rewound) -> Bool {
  later = max(pair.a, pair.b)
  parent = account.timeline.parents.get(later) else return false
  name = account.link_names.get(later - account.contrasts.size) else return false
  if parent == min(pair.a, pair.b) { return leads_back(account, pair.left, pair.right, name) }
  undone = if pair.a > pair.b {
    Rewound { ..pair, a: parent }
  } else {
    Rewound { ..pair, b: parent }
  }

  undone.is_in(account.timeline)
}

pub proof fn steps_back_by_link(account: Account, pair: Rewound) {
  require pair.is_in(account.timeline), max(pair.a, pair.b) >= account.contrasts.size
  claim can_step_by_link(account, pair)

  line = account.timeline
  later = max(pair.a, pair.b)
  time = line.births[later] - 1
  prove time >= account.paths.size
    and line.count_at(time) == later
    and line.count_at(time + 1) == later + 1
  if line.parents[later] == min(pair.a, pair.b) {
    name = account.link_names[time - account.paths.size]
    prove line.are_together(time, pair.left, pair.right)
      and not line.are_together(time + 1, pair.left, pair.right)
    timeline.were_together(
      line,
      min(time_together(line, pair.left, pair.right), time),
      time,
      pair.left,
      pair.right,
    )
    if account.world.next(pair.left, name) is some(a)
        and account.world.next(pair.right, name) is some(b) {
      timeline.were_together(line, time, line.now(), a, b)
    }
  }
}
