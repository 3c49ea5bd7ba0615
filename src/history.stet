// Remembers how each class of a graph without groups came about, which is enough to explain any two
// objects' difference.
//
// Each time a class is cut, one path of link names leads all the members of a piece to one kind,
// and each piece to a different one. The history keeps that path and those kinds, so an explanation
// needn't read the graph. Cuts share them, and a class only takes about four bytes of its own.
// The Follower's cuts, which come last, only have the first link of their path.
import ../partition { Class }
import ./ancestry { Ancestry, Origin }
import ./objects { Kind, LinkName, Object }
import ./proofs/account { Account }
import ./proofs/rewinding { Rewound }
import ./proofs/world { World }

// What a path leads to, which is a Kind or `missing`. No kind has that number, as no object does.
pub type End = u32

pub const missing: End = u32.max_value()

// Paths are numbered in the order in which they cut, so a longer path has a higher number.
pub type PathNumber = u32

pub const empty_path: PathNumber = 0

// A path that isn't empty, as its first link and the number of the rest.
pub data StoredPath { name: LinkName, rest: PathNumber }

// A path that leads some objects to `end`, and some others to `other_end`.
pub data Contrast { path: PathNumber, end: End, other_end: End }

// Class 0 has this one.
pub const no_contrast = Contrast { path: empty_path, end: missing, other_end: missing }

pub fn Contrast.flipped(self) -> Contrast {
  Contrast { path: @path, end: @other_end, other_end: @end }
}

// Numbers the contrasts of 64 classes in a row. A class's bit is set if its contrast isn't that of
// the class before it.
data Numbering { before: u32, changes: u64 }

inline fn Numbering.number(self, bit: Int) -> Int {
  require 0 <= bit < 64

  @before + (@changes <<% (63 - bit)).count_ones()
}

// A change at one bit adds 1 to the numbers from there on, if there was none there.
proof fn counts_change(was: Numbering, bit: Int, other: Int) {
  require 0 <= bit < 64, 0 <= other < 64
  require was.changes >> bit == 0
  claim Numbering { ..was, changes: was.changes | (u64(1) << bit) }.number(other)
    == was.number(other) + Int(other >= bit)

  shift = 63 - other
  shifted = (was.changes | (u64(1) << bit)) <<% shift
  if other < bit {
    prove shifted == was.changes <<% shift by bits
  } else {
    prove shifted == (was.changes <<% shift) | (u64(1) << (bit + shift)) by bits
    counts_one_more(was.changes <<% shift, bit + shift)
  }
}

proof fn counts_one_more(word: u64, bit: Int) {
  require 0 <= bit < 64, word >> bit == 0
  claim (word | (u64(1) << bit)).count_ones() == word.count_ones() + 1 by bits
}

// Class 0 wasn't cut from any other, so the first item of each list only holds a place.
pub type History {
  stored_paths: List<StoredPath> = [StoredPath { name: 0, rest: empty_path }],
  contrasts: List<Contrast> = [no_contrast],
  numberings: List<Numbering> = [Numbering { before: 0, changes: 0 }],
  pub readonly ancestry: Ancestry = Ancestry(),
  link_names: List<LinkName> = [],  // One for each of the last classes, which have no contrast.

  pub readonly paths: ProofOnly<List<List<LinkName>>> = proof_only([[]]),
  pub readonly class_contrasts: ProofOnly<List<Contrast>> = proof_only([no_contrast]),
  pub account: ProofOnly<Account> = proof_only(Account(World([], []))),
}
  claim 0 < @class_contrasts.size == @ancestry.parents.size - @link_names.size
  // The stored paths spell the paths.
  claim @stored_paths.size == @paths.size > 0
    and @paths[0].is_empty()
    and every path in 1..@stored_paths.size {
      @stored_paths[path].rest < path
        and @paths[path] == [@stored_paths[path].name] + @paths[@stored_paths[path].rest]
    }
  // The numberings give each class its contrast.
  claim @numberings.size == (@class_contrasts.size + 63) / 64
  claim every class, contrast in @class_contrasts {
    @contrasts.get(@numberings[class / 64].number(class % 64)) == contrast
  }
  claim every bit in (@class_contrasts.size - 1) % 64..64 {
    @numberings[@numberings.size - 1].number(bit) == @contrasts.size - 1
      and @numberings[@numberings.size - 1].changes >> bit <= 1
  }

pub fn History.new() -> History { History {} }

pub fn History.add_path(edit self, stored: StoredPath) -> PathNumber {
  require stored.rest < @path_count()

  @stored_paths.push(stored)
  @paths = proof_only(@paths + [[stored.name] + @paths[stored.rest]])
  u32(@stored_paths.size - 1)
}

// Records the next class. The contrast's `end` is for it, and `other_end` for its parent.
pub fn History.add_class(edit self, parent: Class, contrast: Contrast) {
  require parent < @class_count(), @contrasted_count() == @class_count()

  bit = @class_count() % 64
  if bit == 0 {
    @numberings.push(Numbering { before: u32(@contrasts.size - 1), changes: 0 })
  }

  if @contrasts.last() != contrast {
    @contrasts.push(contrast)
    spec was = @numberings[@ancestry.class_count() / 64]
    @numberings[@ancestry.class_count() / 64].changes |= u64(1) << bit
    prove every other in 0..64 {
      @numberings[@ancestry.class_count() / 64].number(other)
        == was.number(other) + Int(other >= bit)
    } by {
      counts_change(was, bit, other)
    }
  }

  @ancestry.add_class(parent)
  @class_contrasts = proof_only(@class_contrasts + [contrast])
}

// Records the next class, where it's only known that its members' links of this name led to another
// class than its parent's did.
pub fn History.add_class_by_link(edit self, parent: Class, name: LinkName) {
  require parent < @class_count()

  @ancestry.add_class(parent)
  @link_names.push(name)
}

pub fn History.path_count(self) -> Size { @stored_paths.size }

// How many of the first classes have a contrast.
pub fn History.contrasted_count(self) -> Int { @class_count() - @link_names.size }

pub fn History.class_count(self) -> Size { @ancestry.class_count() }

// The contrast between a class and its parent.
inline fn History.contrast_of(self, class: Size) -> Contrast {
  claim if class < @class_contrasts.size { result == @class_contrasts[class] }

  @contrasts[@numberings[class / 64].number(class % 64)]
}

pub inline fn History.stored_path(self, path: PathNumber) -> StoredPath { @stored_paths[path] }

pub inline fn History.length(self, path: PathNumber) -> Size {
  proved require path < @paths.size
  claim result <= path

  var rest = path, length: Size = 0
  while rest != empty_path {
    decreases rest
    invariant length + rest <= path

    rest = @stored_paths[rest].rest
    length += 1
  }

  length
}

// A `link` leads from two objects to two others, which were parted a round earlier.
pub type Parting = contrast(Contrast) | link(LinkName)

// Two classes whose cuts are being undone. The proofs follow one member of each.
pub data Pair {
  left: Origin,
  right: Origin,
  members: ProofOnly<(Object, Object)> = proof_only((0, 0)),
}

pub fn Pair.later(self) -> Class { max(@left.class, @right.class) }

pub fn Pair.is_joined(self) -> Bool { @left.class == @right.class }

// What first parted the members of two different classes.
pub inline fn History.parting(self, classes: Pair) -> Parting {
  require not classes.is_joined()

  proved require @has(classes)
  claim if @had_members(classes) {
    result.explains(@account, classes.members.0, classes.members.1)
  }

  claim never panics

  var pair = classes
  while pair.later() >= @contrasted_count() {
    decreases Int(pair.left.class) + pair.right.class
    invariant @has(pair) and not pair.is_joined() and pair.members == classes.members
    invariant if @had_members(classes) { @had_members(pair) }

    proof if @had_members(pair) { rewinding.steps_back_by_link(@account, pair.rewound()) }
    Pair { left, right, .. } = pair
    if left.parent == right.class or right.parent == left.class {
      return :link(@link_names[pair.later() - @contrasted_count()])
    }

    if left.class > right.class {
      pair.left = @ancestry.origin(left.parent)
    } else {
      pair.right = @ancestry.origin(right.parent)
    }
  }

  loop {
    decreases Int(pair.left.class) + pair.right.class

    // The cuts that are left have contrasts, and each object was once in its side's class.
    invariant pair.later() < @contrasted_count() and if @had_members(classes) { @had_members(pair) }

    if @undo_cut(edit pair) is some(contrast) and pair.is_joined() { return :contrast(contrast) }
  }
}

// Undoes the later class's cut. Returns that cut if it moved left's members to a new class, or if
// it parted them from right's. Its `end` is left's.
//
// A class starts at no more than half its parent's size, so the two are one after O(log n) steps.
pub inline fn History.undo_cut(self, edit pair: Pair) -> Contrast? {
  proved require @has(pair) and not pair.is_joined() and pair.later() < @contrasted_count()
  claim @has(pair) and pair.later() <= (old pair).later() and pair.members == old pair.members
  claim if @had_members(old pair) {
    pair.rewound().follows((old pair).rewound(), result, @account)
  } by {
    rewinding.steps_back(@account, (old pair).rewound(), pair.rewound(), result)
  }

  Pair { left, right, .. } = pair
  if left.parent == right.parent
      and @contrast_of(left.class).path == @contrast_of(right.class).path {
    pair.right = left
    Contrast { ..@contrast_of(left.class), other_end: @contrast_of(right.class).end }
  } else if left.class > right.class {
    pair.left = @ancestry.origin(left.parent)
    @contrast_of(left.class)
  } else {
    pair.right = @ancestry.origin(right.parent)
    if pair.is_joined() { @contrast_of(right.class).flipped() } else { none }
  }
}

// The claims above are written in these terms.

// Whether it records just what its account says.
pub spec fn History.is_true(self) -> Bool {
  @ancestry.parents == @account.timeline.parents
    and @class_contrasts == @account.contrasts
    and @link_names == @account.link_names
    and if @account.paths.is_empty() { @paths.size == 1 } else { @paths == @account.paths }
}

// Whether it's `earlier`, with more classes that have contrasts and these parents.
pub spec fn History.only_adds_contrasts_to(self, earlier: History, parents: [Class]) -> Bool {
  @ancestry.parents == earlier.ancestry.parents + parents
    and earlier.class_contrasts.is_prefix_of(@class_contrasts)
    and @link_names == earlier.link_names
    and @paths == earlier.paths
    and @account == earlier.account
}

pub spec fn History.has(self, pair: Pair) -> Bool {
  @ancestry.parents.get(pair.left.class) == pair.left.parent
    and @ancestry.parents.get(pair.right.class) == pair.right.parent
}

pub spec fn Pair.rewound(self) -> Rewound {
  Rewound { left: @members.0, right: @members.1, a: @left.class, b: @right.class }
}

pub spec fn History.had_members(self, pair: Pair) -> Bool {
  @is_true() and pair.rewound().is_in(@account.timeline)
}

pub spec fn Parting.explains(self, account: Account, left: Int, right: Int) -> Bool {
  match self {
    :contrast(contrast) => rewinding.tells_apart(account, left, right, contrast)
    :link(name) => rewinding.leads_back(account, left, right, name)
  }
}
