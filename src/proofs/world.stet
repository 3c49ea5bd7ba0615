// A graph as the proofs of the refinement see it, with no layouts and no text.
import ../history { End, missing }
import ../objects { Kind, LinkEnd, LinkName, Object }

// Each object's kind and links.
pub spec type World { pub readonly kinds: List<Kind>, pub readonly links: List<List<LinkEnd>> }
  claim is_graph(@kinds, @links)

pub spec fn is_graph(kinds: [Kind], links: [List<LinkEnd>]) -> Bool {
  kinds.size == links.size <= u32.max_value()
    and every kind in kinds { kind != missing }
    and every own in links {
      every later, link in own {
        link.object < kinds.size and every earlier in 0..later { own[earlier].name < link.name }
      }
    }
}

pub spec fn World.new(kinds: [Kind], links: [List<LinkEnd>]) -> World {
  require is_graph(kinds, links)

  World { kinds, links }
}

pub spec fn World.size(self) -> Int { @kinds.size }

// Where an object's link leads.
pub spec fn World.next(self, from: Int, name: LinkName) -> Object? {
  opaque

  claim if result is some(object) {
    0 <= from < @size() and object < @size() and @links[from].has(LinkEnd { name, object })
  }

  claim if 0 <= from < @size() {
    every link in @links[from] { link.name != name or result == link.object }
  }

  (try @links.get(from)).first_where(link => link.name == name)?.object
}

// The kind that one link leads to, or `missing`.
pub spec fn World.kind_after(self, from: Int, name: LinkName) -> End {
  to = @next(from, name) else return missing
  @kinds.get(to) else missing
}

// The kind that a path leads to, or `missing`.
pub spec fn World.end_of(self, from: Int, path: [LinkName]) -> End {
  decreases path.size

  name = path.first() else return @kinds.get(from) else missing
  to = @next(from, name) else return missing
  @end_of(to, path[1..])
}
