// Guesses where the links of most of a class's members lead, so that a scan needn't mark those.
//
// A poor guess only costs time. A class has no norm if it's small, or if its links mostly lead into
// no splitter, and then a scan marks the members whose links do.
import parallel
import ../partition { Class }
import ./objects { Object }
import ./round { Round }

const min_class_size = 4
const classes_per_share = 2_048

// Looking up norms slows a scan, so they're only used if at least one object in this many has one.
const max_rarity = 64

// The norms of one share of the classes.
type Share {
  // For each class, 1 more than its position in `usual`, or 0 if it has none.
  starts: List<u32> = [],
  usual: List<Class> = [],
  object_count: Size = 0,
}

pub type Norms { shares: List<Share> }

pub fn find(round: Round) -> Norms? {
  proved require round.is_valid()
  claim if result is some(found) { found.are_below(round.end) }

  count = round.partition.class_count()
  shares = parallel.filled_by(count.ceil_div(classes_per_share), number => {
    first = number * classes_per_share
    Share(round, first, min(first + classes_per_share, count))
  })

  covered = shares.sum(share => share.object_count)
  if covered * max_rarity >= round.links.object_count() { Norms { shares } } else { none }
}

// The list begins with the usual class for each of a member's live links.
pub inline fn Norms.of(self, class: Class) -> [Class]? {
  claim result == @usual(class)

  share = @shares[class / classes_per_share]
  start = try share.starts.get(class % classes_per_share)
  if start == 0 { none } else { share.usual[start - 1..] }
}

pub spec fn Norms.usual(self, class: Int) -> [Class]? {
  share = try @shares.get(class / classes_per_share)
  start = try share.starts.get(class % classes_per_share)
  if 0 < start <= share.usual.size + 1 { share.usual[start - 1..] } else { none }
}

pub spec fn Norms.are_below(self, end: Class) -> Bool {
  every share in @shares { share.is_below(end) }
}

spec fn Share.is_below(self, end: Class) -> Bool {
  every class in @usual { class < end }
}

inline fn Share.new(round: Round, first: Size, end: Size) -> Share {
  proved require round.is_valid()
  claim result.is_below(round.end)

  var share = Share {}
  for class in first..end {
    stretch = round.partition.stretch(class)
    if stretch.end - stretch.start >= min_class_size { share.sample(round, class) }
  }

  share
}

fn Share.sample(edit self, round: Round, class: Size) {
  proved require round.is_valid() and @is_below(round.end)
  claim @is_below(round.end)

  members = round.partition.members(class)
  start = @usual.size
  for at in 0..round.links.from(members[0]).size {
    a = reached_by(round, members[0], at)
    b = reached_by(round, members[members.size / 2], at)
    c = reached_by(round, members[members.size - 1], at)

    // With no majority, the oldest class is likeliest to be large.
    @usual.push(if a == b or a == c { a } else if b == c { b } else { min(a, min(b, c)) })
  }

  if @usual[start..].all(reached => reached < round.first) {
    @usual.truncate(start)
    return
  }

  @starts.grow_to(class % classes_per_share, 0)
  @starts.push(u32(start + 1))
  @object_count += members.size
}

fn reached_by(round: Round, from: Object, link: Size) -> Class {
  proved require round.is_valid()

  round.reached(from, round.links.from(from)[link])
}
