// A true account of why each class was cut. Only proofs keep this, and a History is true if it
// records one.
import ../../partition { Class }
import ../history { Contrast, End, no_contrast }
import ../objects { LinkName }
import ./timeline { Stage, Timeline }
import ./world { World }

// Path p made the cuts between stages p and p + 1. After the paths, each link name made one cut.
pub spec type Account {
  pub readonly world: World,
  pub readonly timeline: Timeline,
  pub readonly paths: List<List<LinkName>>,
  pub readonly contrasts: List<Contrast>,  // One for each class, up to the last that a path made.
  pub readonly link_names: List<LinkName>,
}
  claim @timeline.size == @world.size() and @timeline.now() == @paths.size + @link_names.size
  claim @paths.size <= u32.max_value() + 1
  claim every time in @paths.size..@timeline.stages.size {
    @timeline.stages[time].count == @contrasts.size + time - @paths.size
  }
  claim every time, path in @paths {
    is_cut_by_path(
      @world,
      @timeline.stages[time],
      @timeline.stages[time + 1],
      time,
      path,
      @contrasts,
    )
  }
  claim every time in @paths.size..@timeline.now() {
    is_cut_by_link(
      @world,
      @timeline.stages[time],
      @timeline.stages[time + 1],
      @link_names[time - @paths.size],
    )
  }

// Whether the path tells apart any two objects that were parted, and the new contrasts are true.
pub spec fn is_cut_by_path(
  world: World,
  before: Stage,
  after: Stage,
  number: Int,
  path: [LinkName],
  contrasts: [Contrast],
) -> Bool {
  before.classes.size == after.classes.size and every a, class in after.classes {
    (class < before.count
        or (class < contrasts.size
          and contrasts[class].path == number
          and contrasts[class].end == world.end_of(a, path)))
      and every b, other in after.classes {
        if before.classes[a] == before.classes[b] and class != other {
          world.end_of(a, path) != world.end_of(b, path)
            and (class < before.count
              or other >= before.count
              or contrasts[class].other_end == world.end_of(b, path))
        }
      }
  }
}

// Whether the link leads any two objects that were parted to two that were apart already.
pub spec fn is_cut_by_link(world: World, before: Stage, after: Stage, name: LinkName) -> Bool {
  world.size() == before.classes.size == after.classes.size and every a, class in after.classes {
    every b, other in after.classes {
      if before.classes[a] == before.classes[b] and class != other {
        world.next(a, name) is some(left)
          and world.next(b, name) is some(right)
          and before.classes[left] != before.classes[right]
      }
    }
  }
}

pub spec fn Account.new(world: World) -> Account {
  Account {
    world,
    timeline: Timeline(world.size()),
    paths: [],
    contrasts: [no_contrast],
    link_names: [],
  }
}

pub spec fn Account.latest(self) -> Stage { @timeline.stages[@timeline.now()] }

pub spec fn Account.with_path(
  self,
  path: [LinkName],
  stage: Stage,
  parents: [Class],
  contrasts: [Contrast],
) -> Account {
  opaque

  require @link_names.is_empty(),
    @paths.size <= u32.max_value(),
    @timeline.can_add(stage, parents),
    contrasts.size == parents.size
  require is_cut_by_path(@world, @latest(), stage, @paths.size, path, @contrasts + contrasts)
  claim result.continues(self)
    and result.latest() == stage
    and result.timeline.parents == @timeline.parents + parents
  claim result.paths == @paths + [path]
    and result.contrasts == @contrasts + contrasts
    and result.link_names.is_empty()

  Account {
    ..self,
    timeline: @timeline.with_stage(stage, parents),
    paths: @paths + [path],
    contrasts: @contrasts + contrasts,
  }
}

pub spec fn Account.with_link(self, name: LinkName, stage: Stage, parent: Class) -> Account {
  opaque

  require @timeline.can_add(stage, [parent]), is_cut_by_link(@world, @latest(), stage, name)
  claim result.continues(self)
    and result.latest() == stage
    and result.timeline.parents == @timeline.parents + [parent]
  claim result.paths == @paths
    and result.contrasts == @contrasts
    and result.link_names == @link_names + [name]

  Account {
    ..self,
    timeline: @timeline.with_stage(stage, [parent]),
    link_names: @link_names + [name],
  }
}

// Whether it only adds stages to an earlier account.
pub spec fn Account.continues(self, earlier: Account) -> Bool {
  @world == earlier.world
    and earlier.timeline.stages.is_prefix_of(@timeline.stages)
    and earlier.paths.is_prefix_of(@paths)
}

// The same, along with what follows from it: no two objects have been joined.
pub spec fn Account.refines(self, earlier: Account) -> Bool {
  (was, now) = (earlier.latest().classes, @latest().classes)
  @continues(earlier) and every a, class in now {
    every b, other in now {
      if class == other { was[a] == was[b] }
    }
  }
}

// Where the path of this number leads an object.
pub spec fn Account.end_of(self, object: Int, path: Int) -> End {
  @world.end_of(object, @paths.get(path) else [])
}
