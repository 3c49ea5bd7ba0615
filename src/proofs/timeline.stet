// Which class each object was in at each stage of a refinement. Only proofs keep this.
import ../../partition { Class, Partition }
import ./world { World }

// Each object's class, and the number of classes.
pub spec data Stage { classes: List<Class>, count: Int }

// Whether every class has a member. Class 0 is counted even if there are no objects.
pub spec fn Stage.is_valid(self) -> Bool {
  1 <= @count <= u32.max_value()
    and every class in @classes { class < @count }
    and (@count == 1 or every class in 0..@count {
      any each in @classes { each == class }
    })
}

pub spec fn Stage.of(classes: Partition) -> Stage {
  opaque

  claim result.is_of(classes)
  claim result.is_valid() by {
    partition.has_few_classes(classes)
    prove every class in 0..classes.class_count() {
      any each in result.classes { each == class }
    } by {
      prove result.classes[classes.first_member(class)] == class
    }
  }

  Stage { classes: classes.item_classes(), count: max(classes.class_count(), 1) }
}

pub spec fn Stage.is_of(self, partition: Partition) -> Bool {
  @count == max(partition.class_count(), 1)
    and @classes.size == partition.items.size
    and every object, class in @classes { partition.class_at(object) == class }
}

// Whether two objects share a class exactly when they have one kind.
pub spec fn Stage.is_by_kind(self, world: World) -> Bool {
  @classes.size == world.size() and every a, class in @classes {
    every b, other in @classes { (class == other) == (world.kinds[a] == world.kinds[b]) }
  }
}

// Whether each class's members have one kind, and links of the same names to the same kinds.
pub spec fn Stage.has_one_shape_each(self, world: World) -> Bool {
  @classes.size == world.size() and every a, class in @classes {
    every b, other in @classes {
      if class == other {
        world.kinds[a] == world.kinds[b] and every link in world.links[a] {
          world.kind_after(b, link.name) == world.kinds[link.object]
        }
      }
    }
  }
}

// A class's birth is the first stage that has it.
pub spec type Timeline {
  pub readonly size: Int,
  pub readonly stages: List<Stage>,
  pub readonly births: List<Int>,
  pub readonly parents: List<Class>,
}
  claim @stages.size > 0 and @stages[0].count == 1
  claim @births.size == @parents.size == @stages[@stages.size - 1].count
  claim @parents.first() == u32.max_value()
  claim every stage in @stages {
    stage.is_valid() and stage.classes.size == @size and stage.count <= @births.size
  }
  claim every class, birth in @births {
    0 <= birth < @stages.size and (class == 0 or @parents[class] < class)
  }
  claim every time, stage in @stages {
    every class, birth in @births { (class < stage.count) == (birth <= time) }
  }
  // An object only enters a class at its birth, and comes from its parent.
  claim every time, stage in @stages {
    every earlier in 0..time { stage.descends_from(@stages[earlier]) }
  }
  claim every time in 1..@stages.size {
    every object, class in @stages[time].classes {
      class < @stages[time - 1].count or @parents[class] == @stages[time - 1].classes[object]
    }
  }

spec fn Stage.descends_from(self, earlier: Stage) -> Bool {
  @classes.size == earlier.classes.size
    and earlier.count <= @count
    and every object, class in @classes {
      class >= earlier.count or class == earlier.classes[object]
    }
}

// All the objects are in class 0.
pub spec fn Timeline.new(size: Size) -> Timeline {
  stage = Stage { classes: range_list(0, size).map(_ => u32(0)), count: 1 }
  Timeline { size, stages: [stage], births: [0], parents: [u32.max_value()] }
}

// The number of the last stage.
pub spec fn Timeline.now(self) -> Int { @stages.size - 1 }

pub spec fn Timeline.count_at(self, time: Int) -> Int { @stages.get(time)?.count else 0 }

pub spec fn Timeline.class_at(self, time: Int, object: Int) -> Class {
  if 0 <= time <= @now() and 0 <= object < @size { @stages[time].classes[object] } else { 0 }
}

pub spec fn Timeline.are_together(self, time: Int, a: Int, b: Int) -> Bool {
  @class_at(time, a) == @class_at(time, b)
}

// One of a class's members at that time.
pub spec fn Timeline.sample(self, time: Int, class: Class) -> Int {
  opaque

  claim if @size > 0 and class < @count_at(time) {
    0 <= result < @size and @class_at(time, result) == class
  }

  stage = @stages.get(time) else return 0
  stage.classes.find(class) else 0
}

// Whether a stage only moves objects to its new classes, which have these parents.
pub spec fn Timeline.can_add(self, stage: Stage, parents: [Class]) -> Bool {
  count = @parents.size
  stage.is_valid()
    and stage.classes.size == @size
    and stage.count == count + parents.size
    and every parent in parents { parent < count }
    and every object, class in stage.classes {
      @class_at(@now(), object) == if class < count { class } else { parents[class - count] }
    }
}

pub spec fn Timeline.with_stage(self, stage: Stage, parents: [Class]) -> Timeline {
  opaque

  require @can_add(stage, parents)
  claim result.size == @size
    and result.stages == @stages + [stage]
    and result.parents == @parents + parents

  Timeline {
    size: @size,
    stages: @stages + [stage],
    births: @births + parents.map(_ => @stages.size),
    parents: @parents + parents,
  }
}

// Classes are never joined.
pub proof fn were_together(timeline: Timeline, earlier: Int, time: Int, a: Int, b: Int) {
  require 0 <= earlier <= time <= timeline.now(), 0 <= a < timeline.size, 0 <= b < timeline.size
  decreases time
  claim if timeline.are_together(time, a, b) { timeline.are_together(earlier, a, b) }

  if earlier < time { were_together(timeline, earlier, time - 1, a, b) }
}

// The class that a class's members were in when there were only `limit` classes.
pub spec fn ancestor(parents: [Class], class: Class, limit: Int) -> Class {
  decreases class

  if class >= limit and parents.get(class) is some(parent) and parent < class {
    ancestor(parents, parent, limit)
  } else {
    class
  }
}

pub proof fn ancestor_is_earlier(parents: [Class], class: Class, limit: Int) {
  require class < parents.size, limit > 0, every each in 1..parents.size { parents[each] < each }
  decreases class
  claim ancestor(parents, class, limit) < limit

  if class >= limit { ancestor_is_earlier(parents, parents[class], limit) }
}

// A new class changes no other's ancestors, and has those of its parent.
pub proof fn keeps_ancestors(parents: [Class], parent: Class) {
  require parent < parents.size
  claim every class: Class {
    every limit in 1..parents.size + 1 {
      if class <= parents.size {
        ancestor(parents + [parent], class, limit)
          == ancestor(parents, if class < parents.size { class } else { parent }, limit)
      }
    }
  } by {
    keeps_ancestor(parents, parent, if class < parents.size { class } else { parent }, limit)
  }
}

proof fn keeps_ancestor(parents: [Class], parent: Class, class: Class, limit: Int) {
  require class < parents.size
  decreases class
  claim ancestor(parents + [parent], class, limit) == ancestor(parents, class, limit)

  if parents[class] < class { keeps_ancestor(parents, parent, parents[class], limit) }
}

pub proof fn was_in_ancestor(timeline: Timeline, earlier: Int, time: Int, object: Int) {
  require 0 <= earlier <= time <= timeline.now(), 0 <= object < timeline.size
  decreases time
  claim timeline.class_at(earlier, object)
    == ancestor(timeline.parents, timeline.class_at(time, object), timeline.count_at(earlier))

  if earlier < time { was_in_ancestor(timeline, earlier, time - 1, object) }
}
