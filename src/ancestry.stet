// Remembers which class each class was cut from. Both methods of refining keep this, beside their
// own record of why.
import ../partition { Class, Finished, Item, Partition }
import ./proofs/timeline

// A class, and the one that it was cut from.
pub data Origin { class: Class, parent: Class }

// Class 0 wasn't cut from any other, so its parent only holds a place.
pub type Ancestry { pub readonly parents: List<Class> = [u32.max_value()] }
  claim @parents.size > 0 and every class, parent in @parents {
    if class == 0 { parent == u32.max_value() } else { parent < class }
  }

pub fn Ancestry.new() -> Ancestry { Ancestry {} }

// Records the next class.
pub fn Ancestry.add_class(edit self, parent: Class) {
  require parent < @class_count()

  @parents.push(parent)
}

// This counts class 0 even if there are no objects.
pub fn Ancestry.class_count(self) -> Size { @parents.size }

pub fn Ancestry.origin(self, class: Class) -> Origin { Origin { class, parent: @parents[class] } }

// The class that a class's members were in when there were only `limit` classes.
pub inline fn Ancestry.ancestor_before(self, class: Class, limit: Class) -> Class {
  claim if limit > 0 { result == timeline.ancestor(@parents, class, limit) }

  var ancestor = class
  while ancestor >= limit {
    invariant if limit > 0 {
      timeline.ancestor(@parents, ancestor, limit) == timeline.ancestor(@parents, class, limit)
    }

    ancestor = @parents[ancestor]
  }

  ancestor
}

// The class that was made by the cut that parted the members of two different classes.
pub inline fn Ancestry.parting_cut(self, left: Origin, right: Origin) -> Class {
  require left.class != right.class

  var a = left, b = right
  while a.parent != b.class and b.parent != a.class {
    if a.class > b.class { a = @origin(a.parent) } else { b = @origin(b.parent) }
  }

  max(a.class, b.class)
}

// Gives each item its class's parent as its note, so that `origin_of` takes one cache miss.
pub fn Ancestry.finish(self, take partition: Partition) -> Finished {
  claim identical(result.original, partition) and @is_noted_in(result)

  partition.finish(class => @parents[class])
}

pub fn origin_of(partition: Finished, item: Item) -> Origin {
  Origin { class: partition.class_of(item), parent: partition.note_of(item) }
}

// The claims above are written in these terms.

// Whether each item's note is the parent of its class.
pub spec fn Ancestry.is_noted_in(self, partition: Finished) -> Bool {
  every item, note in partition.notes() { @parents.get(partition.original.class_at(item)) == note }
}
