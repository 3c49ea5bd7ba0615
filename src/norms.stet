// Guesses where the links of most of a class's members lead, so that a scan needn't mark those.
//
// A poor guess only costs time. A class has no norm if it's small, or if its links mostly lead into
// no splitter, and then a scan marks the members whose links do.
import parallel
import ../partition { Class }
import ./objects { Object }
import ./scanner { Round }

const min_class_size = 4
const classes_per_share = 2_048

// Looking up norms slows a scan, so they're only used if at least one object in this many has one.
const max_rarity = 64

// The norms of one share of the classes.
type Share {
  // For each class, 1 more than its position in `usual`, or 0 if it has none.
  starts: List<u32> = [],
  usual: List<Class> = [],
  object_count: Size = 0,
}

pub type Norms { shares: List<Share> }

pub fn find(round: Round) -> Norms? {
  count = round.partition.class_count()
  shares = parallel.filled_by(count.ceil_div(classes_per_share), number => {
    var share = Share {}
    first = number * classes_per_share
    for class in first..min(first + classes_per_share, count) {
      stretch = round.partition.stretch(class)
      if stretch.end - stretch.start >= min_class_size { share.sample(round, class) }
    }

    share
  })

  covered = shares.sum(share => share.object_count)
  if covered * max_rarity >= round.links.object_count() { Norms { shares } } else { none }
}

// The list begins with the usual class for each of a member's live links.
pub inline fn Norms.of(self, class: Class) -> [Class]? {
  share = @shares[class / classes_per_share]
  start = try share.starts.get(class % classes_per_share)
  if start == 0 { none } else { share.usual[start - 1..] }
}

fn Share.sample(edit self, round: Round, class: Size) {
  members = round.partition.members(class)
  start = @usual.size
  for at in 0..round.links.from(members[0]).size {
    a = reached_by(round, members[0], at)
    b = reached_by(round, members[members.size / 2], at)
    c = reached_by(round, members[members.size - 1], at)

    // With no majority, the oldest class is likeliest to be large.
    @usual.push(if a == b or a == c { a } else if b == c { b } else { min(a, min(b, c)) })
  }

  if @usual[start..].all(reached => reached < round.first) {
    @usual.truncate(start)
    return
  }

  @starts.grow_to(class % classes_per_share, 0)
  @starts.push(u32(start + 1))
  @object_count += members.size
}

fn reached_by(round: Round, from: Object, link: Size) -> Class {
  round.reached(from, round.links.from(from)[link])
}
