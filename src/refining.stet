// Chooses the method for a graph of refinery/grouped. Only one that has groups is counted. Any
// other goes to the quicker code that refinery.stet uses.
import ../partition { Finished }
import ./counter
import ./difference
import ./groups { Graph }
import ./hopcroft
import ./objects { Object }
import ./steps { Difference }

pub type Refined = by_links(hopcroft.Refinement) | by_counts(counter.Refinement)

pub fn refine(graph: Graph) -> Refined {
  claim result.is_of(graph)

  if graph.has_groups() { return :by_counts(counter.refine(graph)) }
  :by_links(hopcroft.refine(graph.plain))
}

pub fn Refined.partition(self) -> read Finished {
  match self {
    :by_links(refinement) => refinement.partition
    :by_counts(refinement) => refinement.partition
  }
}

// Explains two objects of different classes.
pub fn Refined.difference(self, graph: Graph, left: Object, right: Object) -> Difference {
  proved require @is_of(graph) and max(left, right) < graph.object_count()
  proved require not @partition().original.are_together(left, right)
  claim if graph.has_groups() { result.shows(graph, left, right) }

  match self {
    :by_links(refinement) => steps.of_links(difference.find(graph.plain, refinement, left, right))
    :by_counts(refinement) => steps.find(graph, refinement, left, right)
  }
}

// The claims above are written in these terms.

pub spec fn Refined.is_of(self, graph: Graph) -> Bool {
  @partition().original.items.size == graph.object_count() and match self {
    :by_links(refinement) => not graph.has_groups() and refinement.is_of(graph.plain)
    :by_counts(refinement) => graph.has_groups() and refinement.is_of(graph)
  }
}
