// An *edge* is a link, or a membership as it leads from the group's owner to its member. Both
// methods of refining follow edges backward, through an index with a row for each object.
import ./objects { Object }
import ./proofs/counting
import ./rows { Rows }

// Numbers the link names, and then the group names. So a link's label is its LinkName. Each was
// used by a link or a membership, so the Builder's limit keeps them within 32 bits.
pub type Label = u32

pub data Edge { from: Object, label: Label, to: Object }

// An edge as the object that it leads to sees it.
pub data Source { label: Label, from: Object }

pub fn Edge.source(self) -> Source { Source { label: @label, from: @from } }

// Each object's row has the edges that lead to it, in the order in which they're listed.
pub fn index(edges: [Edge], object_count: u32) -> Rows<Source> {
  claim every to in 0..object_count { are_sources(result.row_or_empty(to), edges, to) }

  spec keys = edges.map(edge => edge.to)
  sorted = rows.sort_into(
    edges,
    object_count,
    edge => edge.to,
    (_, edge) => edge.source(),
    proof_only(keys),
  )
  prove every to in 0..object_count { are_sources(sorted.row_or_empty(to), edges, to) } by {
    row_leads_to(sorted, edges, object_count, to)
  }

  sorted
}

// The claims above are written in these terms.

// Whether these are just the edges that lead to an object, and once each if no edge is listed
// twice.
pub spec fn are_sources(sources: [Source], edges: [Edge], to: Object) -> Bool {
  every source: Source {
    sources.has(source) == edges.has(Edge { from: source.from, label: source.label, to })
  } and (not edges.all_distinct(edge => edge) or sources.all_distinct(source => source))
}

// A counting sort by where the edges lead makes an index of them.
pub proof fn row_leads_to(sorted: Rows<Source>, edges: [Edge], object_count: Int, to: Object) {
  spec keys = edges.map(edge => edge.to)

  require to < object_count, sorted.is_laid_out_for(keys, object_count)
  require every at, edge in edges {
    sorted.values.get(counting.position(keys, at)) == edge.source()
  }

  claim are_sources(sorted.row_or_empty(to), edges, to)

  (row, first) = (sorted.row_or_empty(to), counting.start(keys, to))
  prove every at, source in row {
    input = counting.source(keys, first + at)
    edges.get(input) == Edge { from: source.from, label: source.label, to }
      and counting.position(keys, input) == first + at
  } by {
    counting.fills_with_key(keys, to, first + at)
  }

  prove every at, edge in edges {
    if edge.to == to { row.has(edge.source()) }
  } by {
    counting.place(keys, at)
  }
}
