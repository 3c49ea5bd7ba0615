// Remembers how each class came about, which is enough to explain any two objects' difference.
//
// Each time a class is cut, one path of link names leads all the members of a piece to one kind,
// and each piece to a different one. The history keeps that path and those kinds, so an explanation
// needn't read the graph. Cuts share them, and a class only takes eight bytes of its own.
import ../partition { Class }
import ./objects { Kind, LinkName }

// What a path leads to, which is a Kind or `missing`. No kind has that number, as no object does.
pub type End = u32

pub const missing: End = u32.max_value()

// Paths are numbered in the order in which they cut, so a longer path has a higher number.
pub type PathNumber = u32

pub const empty_path: PathNumber = 0

// A path that isn't empty.
pub data Step { name: LinkName, rest: PathNumber }

// A path that leads some objects to `end`, and some others to `other_end`.
pub data Contrast { path: PathNumber, end: End, other_end: End }

fn Contrast.flipped(self) -> Contrast { Contrast { path: @path, end: @other_end, other_end: @end } }

// The class that another was cut from, and the number of the contrast between the two. No two
// classes have the same origin.
pub data Origin { parent: Class, contrast: u32 }

// Class 0 wasn't cut from any other, so the first item of each list only holds a place.
pub type History {
  steps: List<Step> = [Step { name: 0, rest: empty_path }],
  contrasts: List<Contrast> = [Contrast { path: empty_path, end: missing, other_end: missing }],
  pub readonly origins: List<Origin> = [Origin { parent: u32.max_value(), contrast: 0 }],
}

pub fn History.new() -> History { History {} }

pub fn History.add_path(edit self, step: Step) -> PathNumber {
  @steps.push(step)
  u32(@steps.size - 1)
}

// Records the next class. The contrast's `end` is for its members, and `other_end` for its
// parent's.
pub fn History.add_class(edit self, parent: Class, contrast: Contrast) {
  require parent < @origins.size

  if @contrasts.last() != contrast { @contrasts.push(contrast) }
  @origins.push(Origin { parent, contrast: u32(@contrasts.size - 1) })
}

pub fn History.contrast(self, number: u32) -> Contrast { @contrasts[number] }

pub inline fn History.each_name(self, path: PathNumber, visit: fn(LinkName)) {
  var rest = path
  while rest != empty_path {
    visit(@steps[rest].name)
    rest = @steps[rest].rest
  }
}

// The class that a class's members were in when there were only `limit` classes.
pub inline fn History.ancestor_before(self, class: Class, limit: Class) -> Class {
  var ancestor = class
  while ancestor >= limit { ancestor = @origins[ancestor].parent }
  ancestor
}

// The contrast that first parted the members of two different classes.
pub fn History.parting(self, left: Origin, right: Origin) -> Contrast {
  var earliest = @contrasts[0]
  @each_cut_since_parting(left, right, contrast => { earliest = contrast })
  earliest
}

// Visits the cuts that have moved left's members to a new class since they were parted from
// right's, the latest first, and then the cut that parted them. Each `end` is that of left's
// members.
//
// It undoes the later class's cut until the two are one. A class starts at no more than half its
// parent's size, so that takes O(log n) steps.
pub inline fn History.each_cut_since_parting(
  self,
  left: Origin,
  right: Origin,
  visit: fn(Contrast),
) {
  require left != right

  var a = left, b = right
  while a != b {
    if a.parent == b.parent and @contrasts[a.contrast].path == @contrasts[b.contrast].path {
      visit(Contrast { ..@contrasts[a.contrast], other_end: @contrasts[b.contrast].end })
      return
    }

    if a.contrast >= b.contrast {
      visit(@contrasts[a.contrast])
      a = @origins[a.parent]
    } else {
      if @origins[b.parent] == a { visit(@contrasts[b.contrast].flipped()) }
      b = @origins[b.parent]
    }
  }
}
