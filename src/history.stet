// Remembers how each class came about, which is enough to explain any two objects' difference.
import ../partition { Class }
import ./objects { LinkName }

// A class was cut from `parent` because their members' links of this name led to different classes,
// or were missing on one side.
data Origin { parent: Class, name: LinkName }

// The first classes are the kinds. Each class after those has an origin.
pub type History { kind_count: Size, origins: List<Origin> }

pub fn History.new(kind_count: Size) -> History { History { kind_count, origins: [] } }

pub fn History.record(edit self, kept: Class, made: Class, name: LinkName) {
  require kept < made, made == @kind_count + @origins.size

  @origins.push(Origin { parent: kept, name })
}

// The link name of the split that first parted the members of two different classes of one kind.
//
// It undoes the later class's split until the two are one. A class starts at no more than half its
// parent's size, so that takes at most 2 log2(n) steps.
pub fn History.parting_link(self, a: Class, b: Class) -> LinkName {
  require a != b

  var earlier = min(a, b), later = max(a, b)
  loop {
    Origin { parent, name } = @origins[later - @kind_count]
    if parent == earlier { return name }
    (earlier, later) = (min(parent, earlier), max(parent, earlier))
  }
}
