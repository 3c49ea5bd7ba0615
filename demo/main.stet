// Compares the web servers of four client sites. Each server has a database, which links back to
// it and may have a backup.
import refinery { Builder, Object }

data Site { client: Text, server: Object }

fn add_site(edit builder: Builder, client: Str, backup_kind: Str?) -> Site {
  server = builder.add("server")
  database = builder.add("database")
  builder.link(server, "db", database)
  builder.link(database, "owner", server)
  if backup_kind is some(kind) { builder.link(database, "backup", builder.add(kind)) }
  Site { client, server }
}

fn main() {
  var builder = Builder()
  sites = [
    add_site(edit builder, "Alder", "disk"),
    add_site(edit builder, "Birch", "disk"),
    add_site(edit builder, "Cedar", "tape"),
    add_site(edit builder, "Damson", none),
  ]

  classes = refinery.refine(builder.build())
  Console.print("{classes.graph.object_count()} objects are in {classes.count()} classes")
  for class in 0..classes.count() {
    members = classes.members(class)
    if members.size > 1 {
      Console.print("The same {classes.graph.kind(members[0])}: objects {members.sorted()}")
    }
  }

  standard = sites[0]
  for site in sites[1..] {
    if classes.difference(standard.server, site.server) is some(difference) {
      Console.print("{standard.client} and {site.client} differ at {difference}")
    } else {
      Console.print("{standard.client} and {site.client} are interchangeable")
    }
  }
}
