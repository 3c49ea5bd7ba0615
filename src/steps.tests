expect Step.group("servers", 3, 5).text() == "servers (#3 vs #5)"
expect Step.group("disks", none, 4).text() == "disks (none vs #4)"
expect Step.group("lan -> wan", 3, none).text() == `"lan -> wan" (#3 vs none)`
expect Step.link("servers (#3 vs #5)").text() == `"servers (#3 vs #5)"`

// Puts the name in each place that a Difference has for one.
fn differences_with(name: Text) -> List<Difference> {
  steps: List<Step> = [:link("a"), :link(name), :group(name, 1, 2), :group(name, none, 2)]
  var paths: List<List<Step>> = [[]]
  for step in steps {
    paths.push([step])
    paths.push([step, :link("a")])
    paths.push([:group("a", 1, 2), step])
  }

  kinds: List<Text?> = [none, "a", name]
  var all = List<Difference>()
  for path in paths {
    for left_kind in kinds {
      for right_kind in kinds { all.push(Difference { path, left_kind, right_kind }) }
    }
  }

  all.filter(each => each.left_kind != each.right_kind)
}

test "no two differences are printed alike, even if their names look like steps into groups" {
  set_time_limit(120s)
  pieces: List<Text> = ["a (#1 vs #2)", "a (#1", "a (none", "#2)", "#2):", "#2) -> a", "(#1 vs #2)"]
  var printed = Map<Text, Difference>()
  for each in (difference.awkward_names() + pieces).flat_map(differences_with) {
    line = each.text()
    expect printed.get_or_insert(line.trim(), each) == each
  }
}
