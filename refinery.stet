// Finds which objects are interchangeable, among millions that have kinds and named links.
//
// Collect the objects with a Builder, and pass the Graph that it builds to `refine`.

pub module

import ./partition { Finished }
import ./src/difference
import ./src/history { History }
import ./src/hopcroft
import ./src/objects
import ./src/proofs/stability

pub type AmbiguousLink = objects.AmbiguousLink
pub type Builder = objects.Builder
pub type Class = partition.Class
pub type Difference = difference.Difference
pub type Full = objects.Full
pub type Graph = objects.Graph
pub type NamedLink = objects.NamedLink  // Only claims use this.
pub type Object = objects.Object

// A graph's objects, in classes that are numbered from 0. Two objects share a class exactly when
// every sequence of link names leads to matching kinds or is missing from both.
pub type Classes { pub readonly graph: Graph, partition: Finished, history: History }
  claim hopcroft.are_true_of(@graph, @partition, @history)
  claim stability.is_final(@history.account.latest(), @history.account.world)

// Takes O(n + m log n) time and O(n + m) memory for n objects and m links.
pub fn refine(take graph: Graph) -> Classes {
  claim identical(result.graph, graph)

  (partition, history) = hopcroft.refine(graph)
  Classes { graph, partition, history }
}

pub fn Classes.count(self) -> Size { @partition.class_count() }

pub fn Classes.class_of(self, object: Object) -> Class {
  require object < @graph.object_count()

  claim result < @count()

  @partition.class_of(object)
}

// A class's objects, in no particular order. There's always at least one.
pub fn Classes.members(self, class: Size) -> [Object] {
  require class < @count()

  // Each object is listed once, in the class that `class_of` gives, and nothing else is listed.
  claim result.size > 0 and result.all_distinct(object => object)
  claim every object in result {
    object < @graph.object_count() and @class_of(object) == class
  }

  claim every object in 0..u32(@graph.object_count()) {
    if @class_of(object) == class { result.has(object) }
  }

  @partition.members(class)
}

pub fn Classes.are_interchangeable(self, left: Object, right: Object) -> Bool {
  require left < @graph.object_count(), right < @graph.object_count()

  // Every sequence of link names leads both to one kind, or is missing from both. For any other two
  // objects, `difference` finds a sequence that doesn't.
  claim every path: List<Text> {
    if result {
      @graph.kind_reached(left, path) == @graph.kind_reached(right, path)
    }
  } by {
    difference.there_is_none(@graph, @history.account.latest(), left, right, path)
  }

  @class_of(left) == @class_of(right)
}

// Returns a shortest path of link names that tells two objects apart, or none if they're
// interchangeable. It takes at most logarithmic time for each link of the path.
pub fn Classes.difference(self, left: Object, right: Object) -> Difference? {
  require left < @graph.object_count(), right < @graph.object_count()

  claim (result is none) == (@class_of(left) == @class_of(right))
  claim (result is none) == @are_interchangeable(left, right)
  claim if result is some(found) { found.shows(@graph, left, right) }
  claim never panics
  claim terminates

  if @are_interchangeable(left, right) { return none }
  difference.find(@graph, @partition, @history, left, right)
}
