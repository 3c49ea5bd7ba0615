// What each round of the refinement achieves, and why the last one leaves nothing to split.
import ../objects { LinkEnd, LinkName, Object }
import ./account { Account }
import ./timeline { Stage }
import ./world { World }

// Each object's live links, which are those to the kinds that may have links.
pub spec type Live {
  pub readonly world: World,
  pub readonly has_links: List<Bool>,
  pub readonly links: List<List<LinkEnd>>,
}
  claim @links.size == @world.size() and covers_links(@has_links, @world)
  claim every object, own in @links { are_live_links(own, object, @world, @has_links) }

pub spec fn covers_links(has_links: [Bool], world: World) -> Bool {
  every object, links in world.links { links.is_empty() or is_live(object, world, has_links) }
}

spec fn is_live(object: Int, world: World, has_links: [Bool]) -> Bool {
  world.kinds.get(object) is some(kind) and has_links.get(kind) == true
}

spec fn are_live_links(links: [LinkEnd], from: Int, world: World, has_links: [Bool]) -> Bool {
  0 <= from < world.size()
    and every link in world.links[from] {
      if is_live(link.object, world, has_links) { links.has(link) }
    }
    and every later, link in links {
      world.next(from, link.name) == link.object
        and is_live(link.object, world, has_links)
        and every earlier in 0..later { links[earlier].name < link.name }
    }
}

pub spec fn only_live(links: [LinkEnd], world: World, has_links: [Bool]) -> [LinkEnd] {
  links.filter(link => is_live(link.object, world, has_links))
}

pub spec fn Live.new(world: World, has_links: [Bool]) -> Live {
  opaque

  require covers_links(has_links, world)
  claim result.world == world and result.has_links == has_links
  claim every object, own in result.links {
    own == only_live(world.links[object], world, has_links)
  }

  Live { world, has_links, links: world.links.map(links => only_live(links, world, has_links)) }
}

// Whether two objects' live links have the same names, and lead to the same classes of a stage.
pub spec fn Live.lead_alike(self, a: Int, b: Int, stage: Stage) -> Bool {
  opaque

  claim if 0 <= a < @links.size and a == b and stage.classes.size == @links.size { result }

  0 <= a < @links.size
    and 0 <= b < @links.size
    and stage.classes.size == @links.size
    and @links[a].size == @links[b].size
    and every at, link in @links[a] {
      other = @links[b][at]
      link.name == other.name and stage.classes[link.object] == stage.classes[other.object]
    }
}

// Whether no class of the earlier stage could split one of this stage.
pub spec fn Live.is_stable(self, stage: Stage, earlier: Stage) -> Bool {
  every a, class in stage.classes {
    every b, other in stage.classes {
      if class == other { @lead_alike(a, b, earlier) }
    }
  }
}

// The stages at which the last round and this one began.
pub spec data RoundTimes { previous: Int, began: Int }

// Whether the last round is complete, and made the classes first..end.
pub spec fn RoundTimes.fit(self, live: Live, account: Account, first: Int, end: Int) -> Bool {
  stages = account.timeline.stages
  account.world == live.world
    and 0 <= @previous <= @began < stages.size
    and stages[@previous].count == first
    and stages[@began].count == end
    and live.is_stable(stages[@began], stages[@previous])
}

pub proof fn shapes_are_stable(live: Live, by_shape: Stage, by_kind: Stage) {
  require by_shape.has_one_shape_each(live.world), by_kind.is_by_kind(live.world)
  claim live.is_stable(by_shape, by_kind)

  prove every a, class in by_shape.classes {
    every b, other in by_shape.classes {
      if class == other { live.lead_alike(a, b, by_kind) }
    }
  } by {
    has_names_of(live, by_shape, a, b)
    has_names_of(live, by_shape, b, a)
    same_members_sorted(names(live.links[a]), names(live.links[b]), (low, high) => low < high)
  }
}

spec fn names(links: [LinkEnd]) -> [LinkName] { links.map(link => link.name) }

proof fn has_names_of(live: Live, stage: Stage, a: Int, b: Int) {
  require stage.has_one_shape_each(live.world), 0 <= a < live.links.size, 0 <= b < live.links.size
  require stage.classes[a] == stage.classes[b]
  claim every name in names(live.links[a]) { names(live.links[b]).has(name) }

  prove every link in live.links[a] {
    any other in live.links[b] { other.name == link.name }
  }
}

// Whether the members of each class are matched, and any link leads them to objects that are too.
pub spec fn is_final(stage: Stage, world: World) -> Bool {
  opaque
  stage.classes.size == world.size() and every a in 0..u32(world.size()) {
    every b in 0..u32(world.size()) {
      if stage.classes[a] == stage.classes[b] {
        world.kinds[a] == world.kinds[b] and every name: LinkName {
          are_matched(world.next(a, name), world.next(b, name), stage, world)
        }
      }
    }
  }
}

// Whether both are missing, or they have one kind, and either share a class or have no links.
pub spec fn are_matched(left: Object?, right: Object?, stage: Stage, world: World) -> Bool {
  a = left else return right is none
  b = right else return false
  max(a, b) < world.size()
    and world.kinds[a] == world.kinds[b]
    and (stage.classes.get(a) == stage.classes.get(b)
      or (world.links[a].is_empty() and world.links[b].is_empty()))
}

pub proof fn is_final_if_stable(live: Live, stage: Stage) {
  require stage.has_one_shape_each(live.world), live.is_stable(stage, stage)
  claim is_final(stage, live.world)

  prove every a in 0..u32(live.world.size()) {
    every b in 0..u32(live.world.size()) {
      every name: LinkName {
        if stage.classes[a] == stage.classes[b] {
          are_matched(live.world.next(a, name), live.world.next(b, name), stage, live.world)
        }
      }
    }
  } by {
    prove live.world.kind_after(a, name) == live.world.kind_after(b, name)
    unfold live.lead_alike(a, b, stage)
  }
}
