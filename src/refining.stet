// Chooses the method for a graph of refinery/grouped. Only one that has groups is counted. Any
// other goes to the quicker code that refinery.stet uses.
import ../partition { Finished }
import ./counter
import ./difference
import ./groups { Graph }
import ./history { History }
import ./hopcroft
import ./lineage { Lineage, Refinement }
import ./objects { Object }
import ./steps { Difference }

// The partition is outside the variant, since matching on that would slow each `class_of`.
pub data Refined { partition: Finished, record: Record }

// How the classes came about.
pub type Record = by_links(History) | by_counts(Lineage)

pub fn refine(graph: Graph) -> Refined {
  claim result.is_of(graph)

  if graph.has_groups() {
    (partition, lineage) = counter.refine(graph)
    Refined { partition, record: :by_counts(lineage) }
  } else {
    (partition, history) = hopcroft.refine(graph.plain)
    Refined { partition, record: :by_links(history) }
  }
}

// Explains two objects of different classes.
pub fn Refined.difference(self, graph: Graph, left: Object, right: Object) -> Difference {
  proved require @is_of(graph) and max(left, right) < graph.object_count()
  proved require not @partition.original.are_together(left, right)
  claim if graph.has_groups() { result.shows(graph, left, right) }

  match @record {
    :by_links(history) =>
      steps.of_links(difference.find(graph.plain, @partition, history, left, right))
    :by_counts(lineage) =>
      steps.find(graph, Refinement { partition: @partition, lineage }, left, right)
  }
}

// The claims above are written in these terms.

pub spec fn Refined.is_of(self, graph: Graph) -> Bool {
  @partition.original.items.size == graph.object_count() and match @record {
    :by_links(history) =>
      not graph.has_groups() and hopcroft.are_true_of(graph.plain, @partition, history)
    :by_counts(lineage) =>
      graph.has_groups() and Refinement { partition: @partition, lineage }.is_of(graph)
  }
}
