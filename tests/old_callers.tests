// Callers may name every field of a record, and every failure of a call. So these stop compiling if
// a public type gains a field or a case, or if a call gains a failure.
import refinery { AmbiguousLink, Builder, Classes, Difference, Full }

fn two_servers(backups: [Str]) -> Classes fails Full | AmbiguousLink {
  var builder = Builder()
  (first, _) = (builder.add("server"), builder.add("server"))
  for kind in backups { builder.link(first, "backup", builder.add(kind)) }
  refinery.refine(builder.build())
}

fn report(backups: [Str]) -> Text {
  classes = two_servers(backups) catch e {
    return match e {
      AmbiguousLink { from, name } => "{name} of {from} leads two ways"
      Full(:objects | :links) => "full"
    }
  }

  Difference { path, left_kind, right_kind } = classes.difference(0, 1) else return "alike"
  "{path.join(".")} is {left_kind else "missing"} or {right_kind else "missing"}"
}

expect report([]) == "alike"
expect report(["tape"]) == "backup is tape or missing"
expect report(["tape", "ssd"]) == "backup of 0 leads two ways"
