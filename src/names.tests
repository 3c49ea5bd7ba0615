fn check_numbers(given: [Text]) {
  var names = Names(), plain = Map<Text, ()>()
  for _ in 0..2 {
    for name in given {
      number = names.intern(name)
      expect number == plain.position_or_insert(name, ())
      expect names.text(number) == name and names.number(name) == number
    }
  }
}

test "names are numbered in the order in which they first come" (given: List<Text>) {
  check_numbers(given)
}

test "names that differ only in their size, or in one byte, are told apart" {
  var given = List<Text>()
  for filler in ["a", "\u{0}"] {
    for size in 0..=24 {
      given.push(filler.repeat(size))
      for at in 0..size {
        given.push("{filler.repeat(at)}b{filler.repeat(size - at - 1)}")
      }
    }
  }

  check_numbers(given)
}

test "there can be more names than the cache holds" {
  check_numbers(List.filled_by(largest_cache + 1_000, number => "port {number}"))
}
