// Cuts classes by where one path leads their members, and keeps the history of that.
//
// For each end that the path leads to, mark the items that it leads there and call `split`. In each
// class, the items of one end may be left unmarked. Then call `finish_path`.
import ../partition { Class, Item, Partition, Split }
import ./history { Contrast, End, History, PathNumber, StoredPath, empty_path }
import ./objects { LinkName, Object }
import ./proofs/account { Account }
import ./proofs/timeline { Stage }

// A class that the current path has made. Its parent is the class that it was in before that path.
data Piece { parent: Class, end: End, unmarked_end: End }

// A class from before the current path, whose marked members kept its number.
data MarkedParent { class: Class, end: End }

pub type Cutter {
  pub partition: Partition,
  pub readonly history: History,
  pieces: List<Piece> = [],
  marked_parents: List<MarkedParent> = [],

  pub readonly item_of: ProofOnly<List<Item>>,  // The item that stands for each object.
  pub readonly done: ProofOnly<List<Mark>> = proof_only([]),  // The current path's splits so far.
}

pub fn Cutter.new(
  take partition: Partition,
  take history: History,
  item_of: ProofOnly<List<Item>>,
) -> Cutter {
  require max(partition.class_count(), 1) == history.class_count()

  Cutter { partition, history, item_of }
}

// The path leads the marked items to `end`. In their classes, it leads the items that it will never
// mark to `unmarked_end`.
pub fn Cutter.split(edit self, end: End, unmarked_end: End, plan: ProofOnly<Plan>) {
  spec mark = Mark { end, unmarked_end }

  proved require @follows(plan) and not @done.has(mark)
  proved require every object, planned in plan.marks { @is_marked(object) == (planned == mark) }
  claim @follows(plan) and @done == old @done + [mark] and @partition.has_no_marks()
  claim identical(@history, old @history) and @item_of == old @item_of
  claim @partition.lies_within(old @partition)

  @done = proof_only(@done + [mark])
  loop {
    decreases @partition.marked_count()
    invariant @is_sound() and @partition.lies_within(old @partition)
    invariant @has_whole_marks(plan, mark)
    invariant @has_split(plan, @marks_cleared(plan))

    spec before = self
    split = @partition.split_next() else break
    @note_ends(split, end, unmarked_end)
    proof splits_one_class(before, self, plan, split, mark)
  }

  prove @marks_cleared(plan) == @marks_done(plan)
}

inline fn Cutter.note_ends(edit self, split: Split, end: End, unmarked_end: End) {
  claim identical(self, Cutter { ..old self, pieces: @pieces, marked_parents: @marked_parents })
  claim if split.kept < @history.class_count() + old @pieces.size {
    @has_noted(old self, split, Mark { end, unmarked_end })
  }

  first_piece = @history.class_count()
  class = split.kept
  if split.is_cut {
    parent = if class < first_piece { class } else { @pieces[class - first_piece].parent }
    own_end = if split.are_marked_kept { unmarked_end } else { end }
    @pieces.push(Piece { parent, end: own_end, unmarked_end })
  }

  if not split.are_marked_kept or @pieces.is_empty() { return }
  if class < first_piece {
    @marked_parents.push(MarkedParent { class, end })
  } else {
    @pieces[class - first_piece].end = end
  }
}

// Records the cuts since the last call. The path is `stored`, or the empty one if that's none.
pub fn Cutter.finish_path(edit self, stored: StoredPath?, plan: ProofOnly<Plan>) {
  spec before = old @history.account

  proved require @follows(plan) and plan.is_for(stored, before)
  proved require every planned in plan.marks {
    if planned is some(mark) { @done.has(mark) }
  }

  claim @is_ready()
    and @history.account.continues(before)
    and 0 < @history.account.paths.size <= before.paths.size + 1
  claim identical(@partition, old @partition) and @item_of == old @item_of
  claim every a, mark in plan.marks {
    every b, other in plan.marks {
      (@class_at(a) == @class_at(b))
        == (before.latest().classes[a] == before.latest().classes[b] and mark == other)
    }
  }

  prove @marks_done(plan) == plan.marks
  @done = proof_only([])
  if @pieces.is_empty() and stored is not none { return }

  path = if stored is some(first) { @history.add_path(first) } else { empty_path }
  prove path == before.paths.size and @history.paths[path] == plan.path
  prove @history.paths == before.paths + [plan.path]
  if @marked_parents.size > 1 { @marked_parents.sort_by_int(parent => parent.class) }
  record(edit @history, path, @pieces, @marked_parents)

  spec contrasts = @history.class_contrasts[before.contrasts.size..]
  prove @history.class_contrasts == before.contrasts + contrasts
  proof contrasts_are_true(old self, plan, @marked_parents, @history.class_contrasts)
  prove @stage() == (old self).stage()
  prove @stage().is_valid() by { stage_is_valid(self) }
  @history.account =
    proof_only(before.with_path(plan.path, @stage(), @pieces.map(piece => piece.parent), contrasts))
  @pieces.clear()
  @marked_parents.clear()
}

inline fn record(edit history: History, path: PathNumber, pieces: [Piece], sorted: [MarkedParent]) {
  spec before = old history

  proved require is_sorted(sorted) and history.contrasted_count() == history.class_count()
  claim history.only_adds_contrasts_to(before, pieces.map(piece => piece.parent))
  claim every at, piece in pieces {
    piece.has_contrast(history.class_contrasts[before.class_count() + at], path, sorted)
  }

  for at, Piece { parent, end, unmarked_end } in pieces {
    invariant history.only_adds_contrasts_to(before, pieces[..at].map(piece => piece.parent))
    invariant every done in 0..at {
      pieces[done].has_contrast(history.class_contrasts[before.class_count() + done], path, sorted)
    }

    other_end = marked_end(sorted, parent) else unmarked_end
    history.add_class(parent, Contrast { path, end, other_end })
  }
}

fn marked_end(sorted: [MarkedParent], class: Class) -> End? {
  proved require is_sorted(sorted)
  claim if result is some(end) {
    sorted.has(MarkedParent { class, end })
  } else {
    every parent in sorted { parent.class != class }
  }

  found = try sorted.get(sorted.partition_point(parent => parent.class < class))
  if found.class == class { found.end } else { none }
}

// The claims above are written in these terms.

// The arguments of one split.
pub spec data Mark { end: End, unmarked_end: End }

// A path, and the split that each object will be marked for, if any.
pub spec data Plan { path: List<LinkName>, marks: List<Mark?> }

// Whether each mark is true, of its object and of the others in that class.
pub spec fn Plan.is_true(self, account: Account) -> Bool {
  classes = account.latest().classes
  @marks.size == classes.size and every a, planned in @marks {
    if planned is some(mark) {
      mark.end == account.world.end_of(a, @path)
        and mark.end != mark.unmarked_end
        and every b, class in classes {
          if class == classes[a] { @unmarked_end(b, account) == mark.unmarked_end }
        }
    }
  }
}

pub spec fn Plan.unmarked_end(self, object: Int, account: Account) -> End {
  if @marks.get(object) is some(some(mark)) {
    mark.unmarked_end
  } else {
    account.world.end_of(object, @path)
  }
}

pub spec fn Plan.is_for(self, stored: StoredPath?, account: Account) -> Bool {
  first = stored else return account.paths.is_empty() and @path.is_empty()
  first.rest < account.paths.size and @path == [first.name] + account.paths[first.rest]
}

pub spec fn Cutter.class_at(self, object: Int) -> Class {
  if @item_of.get(object) is some(item) and item < @partition.items.size {
    @partition.class_at(item)
  } else {
    0
  }
}

pub spec fn Cutter.is_marked(self, object: Int) -> Bool {
  @item_of.get(object) is some(item) and item < @partition.items.size and @partition.is_marked(item)
}

spec fn Cutter.stage(self) -> Stage {
  Stage {
    classes: range_list(0, @item_of.size).map(object => @class_at(object)),
    count: max(@partition.class_count(), 1),
  }
}

// Whether the history is true, and each item stands for at least one object.
spec fn Cutter.is_sound(self) -> Bool {
  @history.is_true()
    and @history.account.link_names.is_empty()
    and max(@partition.class_count(), 1) == @history.class_count() + @pieces.size
    and @item_of.size == @history.account.world.size()
    and every item in @item_of { item < @partition.items.size }
    and every item in 0..@partition.items.size {
      any each in @item_of { each == item }
    }
}

// Whether it's between two paths, and the history has all of its cuts.
pub spec fn Cutter.is_ready(self) -> Bool {
  @is_sound()
    and @pieces.is_empty()
    and @marked_parents.is_empty()
    and @done.is_empty()
    and every object, class in @history.account.latest().classes { @class_at(object) == class }
}

// The same, where each object is its own item, and none is marked.
pub spec fn Cutter.is_ready_on_objects(self) -> Bool {
  @is_ready()
    and @partition.has_no_marks()
    and @item_of.size == @partition.items.size
    and every object, item in @item_of { item == object }
}

// Whether it has only cut the classes of an earlier one.
pub spec fn Cutter.continues(self, earlier: Cutter) -> Bool {
  @item_of == earlier.item_of
    and @history.account.continues(earlier.history.account)
    and @partition.lies_within(earlier.partition)
}

// Whether it has made just the splits of a true plan that are `done`.
pub spec fn Cutter.follows(self, plan: Plan) -> Bool {
  @is_sound() and plan.is_true(@history.account) and @has_split(plan, @marks_done(plan))
}

spec fn Cutter.marks_done(self, plan: Plan) -> [Mark?] {
  plan.marks.map(planned => if planned is some(mark) and @done.has(mark) { planned } else { none })
}

// The same partway through a split, when some classes still have their marks.
spec fn Cutter.marks_cleared(self, plan: Plan) -> [Mark?] {
  range_list(0, plan.marks.size)
    .map(object => if @is_marked(object) { none } else { @marks_done(plan)[object] })
}

// Whether the classes have been cut by these marks, and the pieces and the parents have their ends.
spec fn Cutter.has_split(self, plan: Plan, marks: [Mark?]) -> Bool {
  Stage { classes: before, count: first_piece } = @history.account.latest()
  marks.size == before.size
    and (@marked_parents.is_empty() or not @pieces.is_empty())
    and every piece in @pieces { piece.parent < first_piece }
    and every parent in @marked_parents { parent.class < first_piece }
    and every a, mark in marks {
      class = @class_at(a)
      every b, other in marks {
        (class == @class_at(b)) == (before[a] == before[b] and mark == other)
      }
        and every parent in @marked_parents { parent.class != class or mark?.end == parent.end }
        and every piece in @pieces {
          if piece.parent == before[a] {
            piece.unmarked_end == plan.unmarked_end(a, @history.account)
              and if class == piece.parent and mark is some(own) {
                @marked_parents.has(MarkedParent { class, end: own.end })
              }
          }
        }
        and if @pieces.get(class - first_piece) is some(piece) {
          piece.parent == before[a] and piece.end == (mark?.end else piece.unmarked_end)
        } else {
          class == before[a]
        }
    }
}

spec fn is_sorted(parents: [MarkedParent]) -> Bool {
  every later, parent in parents {
    every earlier in 0..later { parents[earlier].class <= parent.class }
  }
}

spec fn Piece.has_contrast(
  self,
  contrast: Contrast,
  path: PathNumber,
  marked: [MarkedParent],
) -> Bool {
  contrast.path == path
    and contrast.end == @end
    and (marked.has(MarkedParent { class: @parent, end: contrast.other_end })
      or (contrast.other_end == @unmarked_end
        and every parent in marked { parent.class != @parent }))
}

// Whether each class from before the path still has all of its marks for this split, or none.
spec fn Cutter.has_whole_marks(self, plan: Plan, mark: Mark) -> Bool {
  bases = @history.account.latest().classes
  plan.marks.size == bases.size and every a, base in bases {
    if @is_marked(a) {
      plan.marks[a] == mark and every b, other in bases {
        if other == base and plan.marks[b] == mark { @is_marked(b) }
      }
    }
  }
}

spec fn Cutter.has_noted(self, before: Cutter, split: Split, mark: Mark) -> Bool {
  own = split.kept - @history.class_count()
  made = Piece {
    parent: before.pieces.get(own)?.parent else split.kept,
    end: if split.are_marked_kept { mark.unmarked_end } else { mark.end },
    unmarked_end: mark.unmarked_end,
  }

  is_listed = own < 0 and split.are_marked_kept and not @pieces.is_empty()
  @pieces.size == before.pieces.size + Int(split.is_cut)
    and (not split.is_cut or @pieces[before.pieces.size] == made)
    and every at, piece in before.pieces {
      @pieces[at]
        == if at == own and split.are_marked_kept {
          Piece { ..piece, end: mark.end }
        } else {
          piece
        }
    }
    and @marked_parents
      == before.marked_parents
        + if is_listed { [MarkedParent { class: split.kept, end: mark.end }] } else { [] }
}

proof fn splits_one_class(before: Cutter, after: Cutter, plan: Plan, split: Split, mark: Mark) {
  require before.is_sound(), plan.is_true(before.history.account), before.done.has(mark)
  require before.has_split(plan, before.marks_cleared(plan))
  require before.has_whole_marks(plan, mark)
  require identical(after.history, before.history),
    after.item_of == before.item_of,
    after.done == before.done
  require after.partition.follows(before.partition, split), after.has_noted(before, split, mark)
  claim after.has_split(plan, after.marks_cleared(plan)) and after.has_whole_marks(plan, mark)

  Stage { classes: bases, count } = before.history.account.latest()
  (was, now) = (before.marks_cleared(plan), after.marks_cleared(plan))
  member = before.item_of.find(before.partition.first_member(split.kept)) else 0
  prove member < bases.size
    and before.is_marked(member)
    and before.class_at(member) == split.kept
    and was[member] is none
  prove every object, base in bases {
    (before.class_at(object) == split.kept) == (base == bases[member] and was[object] is none)
  }

  prove every object, base in bases {
    base != bases[member] or plan.unmarked_end(object, before.history.account) == mark.unmarked_end
  }

  prove every object in 0..bases.size {
    is_member = before.class_at(object) == split.kept
    is_moved = is_member and before.is_marked(object) != split.are_marked_kept
    before.class_at(object) < count + before.pieces.size
      and (split.is_cut or not is_moved)
      and after.class_at(object)
        == (if is_moved { count + before.pieces.size } else { before.class_at(object) })
      and if is_member and before.is_marked(object) {
        now[object] == mark
      } else {
        now[object] == was[object]
      }
  }

  prove every a, own in now {
    every b, other in now {
      (after.class_at(a) == after.class_at(b)) == (bases[a] == bases[b] and own == other)
    }
  }
}

proof fn stage_is_valid(cutter: Cutter) {
  require every item in 0..cutter.partition.items.size {
    any each in cutter.item_of { each == item }
  }

  claim cutter.stage().is_valid()

  partition.has_few_classes(cutter.partition)
  prove every class in 0..cutter.partition.class_count() {
    any each in cutter.stage().classes { each == class }
  } by {
    member = cutter.item_of.find(cutter.partition.first_member(class)) else 0
    prove cutter.stage().classes[member] == class
  }
}

proof fn contrasts_are_true(
  cutter: Cutter,
  plan: Plan,
  sorted: [MarkedParent],
  contrasts: [Contrast],
) {
  spec before = cutter.history.account
  spec first_piece = before.latest().count

  require cutter.is_sound(), plan.is_true(before), cutter.has_split(plan, plan.marks)
  require is_permutation(sorted, cutter.marked_parents), before.paths.size <= u32.max_value()
  require contrasts.size == first_piece + cutter.pieces.size
  require every at, piece in cutter.pieces {
    piece.has_contrast(contrasts[first_piece + at], u32(before.paths.size), sorted)
  }

  claim account.is_cut_by_path(
    before.world,
    before.latest(),
    cutter.stage(),
    before.paths.size,
    plan.path,
    contrasts,
  )
}
