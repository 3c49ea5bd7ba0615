// Times a consultancy's whole job: it adds 10,000 client sites, refines them, lists every class and
// asks for a million paths. The totals that it prints are the same for any correct package.
//
// To time an unusual caller, pass some of these words:
//   few-kinds     All servers have one kind, and so do all services.
//   scattered     The sites' objects are numbered at random.
//   any-template  The two sites of a pair needn't come from one template.
//   small         There are 100 sites.
import random
import refinery { Builder, Classes, Object }
import ./support/helpers { WrongAnswer }

const template_count = 10
const setting_count = 2_000
const servers_per_site = 100
const services_per_server = 8
const roles_per_server = 2 + services_per_server
const site_size = 1 + servers_per_site * roles_per_server
const pairs_per_site = 100

// A role is an object's number within its site.
type Target = role(u32) | setting(u32)

data Link { from: u32, name: u32, to: Target }

// Its kinds and link names are positions in the Vocabulary.
data Site { kinds: List<u32>, links: List<Link> }

data Vocabulary { kinds: List<Text>, link_names: List<Text> }

data Totals { classes: Int, members_checksum: u64, paths: Int, path_links: Int }

// These are from the package's first version, which split every object by every link.
const usual_totals = Totals {
  classes: 4_011_280,
  members_checksum: 6_607_980_984_121_836_182,
  paths: 624_951,
  path_links: 2_602_547,
}

// Where each range of kinds starts in the Vocabulary. The kind of a site is 0.
const server_kinds = 1
const disk_kinds = 21
const service_kinds = 51
const setting_kinds = 200

// The same for link names, where a site's links to its servers come first.
const service_links = 100
const disk_link = 108
const site_link = 109
const server_link = 110
const setting_links = 111

fn numbered(prefix: Str, count: Int) -> List<Text> { List.filled_by(count, n => "{prefix}{n}") }

fn Vocabulary.new() -> Vocabulary {
  var kinds: List<Text> = ["site"]
  kinds += numbered("server-", 20) + numbered("disk-", 30)
  kinds += numbered("service-", 149) + numbered("setting-", 1_800)

  var link_names = numbered("server.", servers_per_site) + numbered("service.", services_per_server)
  link_names += ["disk", "site", "server"]
  link_names += numbered("setting.", 190)
  Vocabulary { kinds, link_names }
}

fn Site.add(edit self, kind: Int) -> u32 {
  @kinds.push(u32(kind))
  u32(@kinds.size - 1)
}

fn Site.link(edit self, from: u32, name: Int, to: Target) {
  @links.push(Link { from, name: u32(name), to })
}

fn template(edit rng: random.Rng, has_few_kinds: Bool) -> Site {
  var site = Site { kinds: [0], links: [] }
  for number in 0..servers_per_site {
    server = site.add(server_kinds + rng.below(if has_few_kinds { 1 } else { 20 }))
    site.link(0, number, :role(server))
    site.link(server, site_link, :role(0))
    disk = site.add(disk_kinds + rng.below(30))
    site.link(server, disk_link, :role(disk))
    for slot in 0..services_per_server {
      service = site.add(service_kinds + rng.below(if has_few_kinds { 1 } else { 149 }))
      site.link(server, service_links + slot, :role(service))
      site.link(service, server_link, :role(server))
      first = rng.below(190)
      for name in [first, (first + 1 + rng.below(189)) % 190] {
        site.link(service, setting_links + name, :setting(u32(rng.below(setting_count))))
      }
    }
  }

  site
}

// Changes one disk's kind, or which setting one link leads to.
fn Site.change(edit self, edit rng: random.Rng) {
  if rng.below(2) == 0 {
    @kinds[2 + roles_per_server * rng.below(servers_per_site)] = u32(disk_kinds + rng.below(30))
    return
  }

  loop {
    edit link = @links[rng.below(@links.size)]
    if link.to is :setting(_) {
      link.to = :setting(u32(rng.below(setting_count)))
      return
    }
  }
}

fn client_site(templates: [Site], number: Int) -> Site {
  var site = copy templates[number % template_count], rng = random.new(u64(number))
  if rng.below(100) < 45 {
    for _ in 0..1 + rng.below(2) { site.change(edit rng) }
  }

  site
}

// The settings are the first objects. The sites follow, one after another unless they're scattered.
data Numbering { site_count: Int, scattered: List<u32>? }

fn Numbering.object(self, site: Int, role: Int) -> Object {
  at = site * site_size + role
  u32(setting_count + if @scattered is some(order) { Int(order[at]) } else { at })
}

fn add_sites(templates: [Site], numbering: Numbering) -> Builder {
  Vocabulary { kinds, link_names } = Vocabulary()
  var builder = Builder()
  for setting in 0..setting_count { _ = builder.add(kinds[setting_kinds + setting % 1_800]) }
  if numbering.scattered is some(order) {
    var shuffled = List.filled(order.size, u32(0))
    for number in 0..numbering.site_count {
      site = client_site(templates, number)
      for role, kind in site.kinds { shuffled[order[number * site_size + role]] = kind }
    }

    for kind in shuffled { _ = builder.add(kinds[kind]) }
  }

  for number in 0..numbering.site_count {
    site = client_site(templates, number)
    if numbering.scattered is none {
      for kind in site.kinds { _ = builder.add(kinds[kind]) }
    }

    for link in site.links {
      to = match link.to {
        :role(role) => numbering.object(number, role)
        :setting(setting) => setting
      }

      builder.link(numbering.object(number, link.from), link_names[link.name], to)
    }
  }

  builder
}

// The result depends on who shares a class, but not on the order of the classes or their members.
fn list_classes(classes: Classes) -> u64 {
  var checksum: u64 = 0
  for class in 0..classes.count() {
    var sum: u64 = 0
    for object in classes.members(class) { sum += object }
    checksum +%= sum *% sum
  }

  checksum
}

// Two objects that have the same role.
fn Numbering.pair(self, edit rng: random.Rng, is_any_template: Bool) -> (Object, Object) {
  role = rng.below(site_size)
  left = rng.below(@site_count)
  var right = rng.below(@site_count)
  if not is_any_template { right += left % template_count - right % template_count }
  (@object(left, role), @object(right, role))
}

// Returns the number of pairs that differ, and the number of links in their paths.
fn ask_for_paths(classes: Classes, numbering: Numbering, is_any_template: Bool) -> (Int, Int) {
  var rng = random.new(2), paths = 0, links = 0
  for _ in 0..numbering.site_count * pairs_per_site {
    (left, right) = numbering.pair(edit rng, is_any_template)
    if classes.difference(left, right) is some(found) {
      paths += 1
      links += found.path.size
    }
  }

  (paths, links)
}

// Follows some paths through the graph. This isn't timed.
fn check_paths(classes: Classes, numbering: Numbering) {
  var rng = random.new(3)
  for trial in 0..numbering.site_count {
    (left, right) = numbering.pair(edit rng, trial % 4 == 0)
    found = classes.difference(left, right) else continue
    if found.left_kind == found.right_kind
        or found.left_kind != classes.graph.kind_at(left, found.path)
        or found.right_kind != classes.graph.kind_at(right, found.path) {
      fail WrongAnswer { problem: "the path between {left} and {right} is wrong" }
    }
  }
}

fn main() {
  words = Env.args()
  var rng = random.new(1)
  templates = List.filled_by(template_count, _ => template(edit rng, words.has("few-kinds")))
  site_count = if words.has("small") { 100 } else { 10_000 }
  var numbering = Numbering { site_count, scattered: none }
  if words.has("scattered") {
    var order = List.filled_by(site_count * site_size, at => u32(at))
    rng.shuffle(edit order)
    numbering.scattered = order
  }

  start = Clock.monotonic()
  graph = add_sites(templates, numbering).build()
  built = Clock.monotonic()
  classes = refinery.refine(graph)
  refined = Clock.monotonic()
  members_checksum = list_classes(classes)
  listed = Clock.monotonic()
  (paths, path_links) = ask_for_paths(classes, numbering, words.has("any-template"))
  end = Clock.monotonic()

  Log.line("built in {(built - start).ms()} ms, refined in {(refined - built).ms()} ms")
  Log.line("listed in {(listed - refined).ms()} ms, paths in {(end - listed).ms()} ms")
  Log.line("{(end - start).ms()} ms in all")

  found = Totals { classes: classes.count(), members_checksum, paths, path_links }
  Console.print("{found}")
  if words.is_empty() and found != usual_totals {
    fail WrongAnswer { problem: "the totals are wrong" }
  }

  check_paths(classes, numbering)
}
