// Remembers how each class of a graph with groups came about, which is enough to find a path.
import ../partition { Class, Finished, Partition }
import ./ancestry { Ancestry, origin_of }
import ./edges { Label }
import ./groups { Graph }
import ./objects { Object }
import ./proofs/likeness
import ./proofs/timeline

pub data Lineage {
  ancestry: Ancestry,
  class_counts: List<Class>,  // How many classes there were at each depth.

  // The label that cut each class from its parent. The classes of depth 0 have none, since they
  // were cut by kind.
  labels: List<Label>,
}

// A graph's final classes, and their lineage.
pub data Refinement { partition: read Finished, lineage: read Lineage }

// Two objects have the same class at a depth exactly when they're alike to that depth.
pub fn Refinement.class_at(self, depth: Size, object: Object) -> Class {
  claim if @lineage.class_counts[depth] > 0 { @classes_at(depth).get(object) == result }

  @lineage.ancestry.ancestor_before(@partition.class_of(object), @lineage.class_counts[depth])
}

// The label that parted two objects of one kind. Having it means that a path never reads their
// other links and groups.
pub fn Refinement.parting_label(self, left: Object, right: Object) -> Label {
  cut = @lineage.ancestry.parting_cut(origin_of(@partition, left), origin_of(@partition, right))
  @lineage.labels[cut - @lineage.class_counts[0]]
}

// The claims above are written in these terms.

// Whether these are the classes of this graph, and their ancestry is true.
pub spec fn Refinement.is_of(self, graph: Graph) -> Bool {
  classes = @partition.original
  classes.items.size == graph.object_count()
    and @lineage.ancestry.is_noted_in(@partition)
    and are_depths(graph, classes, @lineage.ancestry, @lineage.class_counts)
    and @lineage.class_counts.last() == classes.class_count()
    and is_final(graph, classes)
}

pub spec fn Refinement.classes_at(self, depth: Int) -> [Class] {
  classes_before(@partition.original, @lineage.ancestry, @lineage.class_counts.get(depth) else 0)
}

// Each object's class, when there were only this many.
pub spec fn classes_before(partition: Partition, ancestry: Ancestry, count: Int) -> [Class] {
  partition.item_classes().map(class => timeline.ancestor(ancestry.parents, class, count))
}

// Whether the classes were exact for each depth, when there were as many as `class_counts` gives.
pub spec fn are_depths(
  graph: Graph,
  partition: Partition,
  ancestry: Ancestry,
  class_counts: [Class],
) -> Bool {
  every depth, count in class_counts {
    0 < count <= partition.class_count()
      and likeness.is_exact(graph, depth, classes_before(partition, ancestry, count))
  }
}

// Whether the members of each class are alike to every depth.
pub spec fn is_final(graph: Graph, partition: Partition) -> Bool {
  every depth: Size {
    every a in 0..partition.items.size {
      every b in 0..partition.items.size {
        if partition.are_together(a, b) { likeness.are_alike(graph, depth, a, b) }
      }
    }
  }
}

// Two objects of different classes aren't alike to the last depth.
pub proof fn ends_exact(graph: Graph, refinement: Refinement) {
  spec classes = refinement.partition.original

  require refinement.is_of(graph)

  claim refinement.classes_at(refinement.lineage.class_counts.size - 1) == classes.item_classes()
  claim likeness.is_exact(graph, refinement.lineage.class_counts.size - 1, classes.item_classes())
}
