// Cuts classes by where one path leads their members, and keeps the history of that.
//
// For each end that the path leads to, mark the items that it leads there and call `split`. In each
// class, the items of one end may be left unmarked. Then call `finish_path`.
import ../partition { Class, Partition }
import ./history { Contrast, End, History, Step, empty_path }

// A class that the current path has made. Its parent is the class that it was in before that path.
data Piece { parent: Class, end: End, unmarked_end: End }

// A class from before the current path, whose marked members kept its number.
data MarkedParent { class: Class, end: End }

pub type Cutter {
  pub partition: Partition,
  pub readonly history: History,
  pieces: List<Piece> = [],
  marked_parents: List<MarkedParent> = [],
}

pub fn Cutter.new(take partition: Partition, take history: History) -> Cutter {
  require max(partition.class_count(), 1) == history.class_count()

  Cutter { partition, history }
}

// The path leads the marked items to `end`. In their classes, it leads the items that it will never
// mark to `unmarked_end`.
pub fn Cutter.split(edit self, end: End, unmarked_end: End) {
  first_piece = @history.class_count()
  while @partition.split_next() is some(split) {
    class = split.kept
    if split.is_cut {
      parent = if class < first_piece { class } else { @pieces[class - first_piece].parent }
      own_end = if split.are_marked_kept { unmarked_end } else { end }
      @pieces.push(Piece { parent, end: own_end, unmarked_end })
    }

    if not split.are_marked_kept or @pieces.is_empty() { continue }
    if class < first_piece {
      @marked_parents.push(MarkedParent { class, end })
    } else {
      @pieces[class - first_piece].end = end
    }
  }
}

// Records the cuts since the last call. The path is `step`, or the empty one if that's none.
pub fn Cutter.finish_path(edit self, step: Step?) {
  if @pieces.is_empty() { return }

  path = if step is some(first) { @history.add_path(first) } else { empty_path }
  if @marked_parents.size > 1 { @marked_parents.sort_by_int(parent => parent.class) }
  for Piece { parent, end, unmarked_end } in @pieces {
    other_end = marked_end(@marked_parents, parent) else unmarked_end
    @history.add_class(parent, Contrast { path, end, other_end })
  }

  @pieces.clear()
  @marked_parents.clear()
}

fn marked_end(sorted: [MarkedParent], class: Class) -> End? {
  found = try sorted.get(sorted.partition_point(parent => parent.class < class))
  if found.class == class { found.end } else { none }
}
