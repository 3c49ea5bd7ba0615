// Finds which objects are interchangeable, where they may have named groups as well as links. The
// members of a group have no order.
//
// This has the calls of refinery.stet, and `put` and `members` besides. Its types are its own,
// since a new field or failure in those would break callers who name them all.

pub module

import ./partition
import ./src/groups
import ./src/lineage { Refinement, ends_exact }
import ./src/objects
import ./src/proofs/likeness
import ./src/refining { Refined }
import ./src/steps

pub type AmbiguousLink = objects.AmbiguousLink
pub type Builder = groups.Builder
pub type Class = partition.Class
pub type Difference = steps.Difference
pub type Full = objects.Full
pub type Graph = groups.Graph
pub type NameClash = groups.NameClash
pub type NamedLink = objects.NamedLink  // Only claims use this.
pub type Object = objects.Object
pub type Step = steps.Step

// A graph's objects, in classes that are numbered from 0. Two objects share a class exactly when
// they're alike to every depth.
//
// They're alike to depth 0 if their kinds match. They're alike to depth k + 1 if their kinds match,
// each link name is missing from both or leads to objects alike to depth k, and for each group name
// their members can be paired off one to one, each pair alike to depth k.
pub type Classes { pub readonly graph: Graph, refined: Refined }
  claim @refined.is_of(@graph)

// Takes O(n + m log n) time and O(n + m) memory for n objects, and m links and memberships. A graph
// without groups gets just the answers of refinery.stet, in the same time.
pub fn refine(take graph: Graph) -> Classes {
  claim identical(result.graph, graph)

  refined = refining.refine(graph)
  Classes { graph, refined }
}

pub fn Classes.count(self) -> Size { @refined.partition.class_count() }

pub fn Classes.class_of(self, object: Object) -> Class {
  require object < @graph.object_count()

  claim result < @count()

  @refined.partition.class_of(object)
}

// A class's objects, in no particular order. There's always at least one.
pub fn Classes.members(self, class: Size) -> [Object] {
  require class < @count()

  // Each object is listed once, in the class that `class_of` gives, and nothing else is listed.
  claim result.size > 0 and result.all_distinct(object => object)
  claim every object in result {
    object < @graph.object_count() and @class_of(object) == class
  }

  claim every object in 0..u32(@graph.object_count()) {
    if @class_of(object) == class { result.has(object) }
  }

  @refined.partition.members(class)
}

pub fn Classes.are_interchangeable(self, left: Object, right: Object) -> Bool {
  require left < @graph.object_count(), right < @graph.object_count()

  claim if @graph.has_groups() {
    result == every depth: Size { likeness.are_alike(@graph, depth, left, right) }
  } by {
    if @refined.record is :by_counts(lineage) {
      ends_exact(@graph, Refinement { partition: @refined.partition, lineage })
    }
  }

  @class_of(left) == @class_of(right)
}

// Returns a shortest path that tells two objects apart, or none if they're interchangeable. It
// takes at most logarithmic time for each step, and for each member of the groups that it enters.
pub fn Classes.difference(self, left: Object, right: Object) -> Difference? {
  require left < @graph.object_count(), right < @graph.object_count()

  claim (result is none) == @are_interchangeable(left, right)
  claim if @graph.has_groups() and result is some(found) { found.shows(@graph, left, right) }

  if @are_interchangeable(left, right) { return none }
  @refined.difference(@graph, left, right)
}
