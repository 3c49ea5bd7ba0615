// What a stable counting sort does, for the proofs of the package's own. Each input has a key.

// How many of the first `done` inputs have this key.
pub spec fn tally(keys: [u32], key: Int, done: Int) -> Int {
  decreases done
  claim result >= 0

  if not (0 < done <= keys.size) { return 0 }
  tally(keys, key, done - 1) + if keys[done - 1] == key { 1 } else { 0 }
}

// Where the inputs that have this key start, once they're sorted.
pub spec fn start(keys: [u32], key: Int) -> Int {
  opaque
  keys.count(each => each < key)
}

// Where an input goes.
pub spec fn position(keys: [u32], input: Int) -> Int {
  opaque
  key = keys.get(input) else return 0
  start(keys, key) + tally(keys, key, input)
}

// The input that goes to a position.
pub spec fn source(keys: [u32], at: Int) -> Int {
  opaque
  range_list(0, keys.size).find_where(input => position(keys, input) == at) else 0
}

pub proof fn first_start(keys: [u32]) { claim start(keys, 0) == 0 }

pub proof fn next_start(keys: [u32], key: Int) {
  claim start(keys, key + 1) == start(keys, key) + tally(keys, key, keys.size)
}

pub proof fn last_start(keys: [u32], key_count: Int) {
  require every key in keys { key < key_count }
  claim start(keys, key_count) == keys.size
}

pub proof fn starts_rise(keys: [u32], low: Int, high: Int) {
  claim if low <= high { 0 <= start(keys, low) <= start(keys, high) <= keys.size }
}

proof fn tallies_rise(keys: [u32], input: Int, done: Int) {
  require 0 <= input < done <= keys.size
  decreases done
  claim tally(keys, keys[input], input) < tally(keys, keys[input], done)

  if input < done - 1 { tallies_rise(keys, input, done - 1) }
}

pub proof fn tallies_one_more(keys: [u32], added: u32) {
  claim every key: u32 {
    tally(keys + [added], key, keys.size + 1) == tally(keys, key, keys.size) + Int(key == added)
  }

  claim keys.has(added) or tally(keys, added, keys.size) == 0
}

// An input goes among those of its key.
pub proof fn place(keys: [u32], input: Int) {
  require 0 <= input < keys.size
  claim position(keys, input) == start(keys, keys[input]) + tally(keys, keys[input], input)
  claim 0
    <= start(keys, keys[input])
    <= position(keys, input)
    < start(keys, keys[input] + 1)
    <= keys.size

  tallies_rise(keys, input, keys.size)
}

pub proof fn keeps_order(keys: [u32], a: Int, b: Int) {
  require 0 <= a < keys.size, 0 <= b < keys.size
  claim if keys[a] < keys[b] or (keys[a] == keys[b] and a < b) {
    position(keys, a) < position(keys, b)
  }

  place(keys, a)

  // If their keys are the same, the later input has more of that key before it.
  if a < b { tallies_rise(keys, a, b) }
}

// No two inputs go to one position.
pub proof fn never_collides(keys: [u32]) {
  claim every input in 0..keys.size {
    0 <= position(keys, input) < keys.size and source(keys, position(keys, input)) == input
  } by {
    finds_source(keys, input)
  }
}

proof fn finds_source(keys: [u32], input: Int) {
  require 0 <= input < keys.size
  claim 0 <= position(keys, input) < keys.size and source(keys, position(keys, input)) == input

  place(keys, input)
  found = source(keys, position(keys, input))
  prove range_list(0, keys.size)[input] == input
  prove 0 <= found < keys.size and position(keys, found) == position(keys, input)

  keeps_order(keys, found, input)
}

// Some input goes to each position.
pub proof fn fills(keys: [u32], at: Int) {
  require 0 <= at < keys.size
  claim 0 <= source(keys, at) < keys.size and position(keys, source(keys, at)) == at

  never_collides(keys)
  pigeonhole_in_range(range_list(0, keys.size), input => position(keys, input), 0, keys.size)
}

// Only the inputs of one key go between its start and the next.
pub proof fn fills_with_key(keys: [u32], key: Int, at: Int) {
  require start(keys, key) <= at < start(keys, key + 1)
  claim 0 <= source(keys, at) < keys.size and position(keys, source(keys, at)) == at
  claim keys[source(keys, at)] == key

  fills(keys, at)
  input = source(keys, at)
  place(keys, input)
}

// The sort neither loses an input nor repeats one.
pub proof fn permutes<T: Exact>(keys: [u32], inputs: [T], sorted: [T]) {
  require inputs.size == keys.size, sorted.size == keys.size
  require every at, input in inputs {
    sorted.get(position(keys, at)) is some(value) and identical(value, input)
  }

  claim is_permutation(sorted, inputs)

  all = range_list(0, keys.size)
  positions = all.map(input => position(keys, input))
  never_collides(keys)
  prove every at in 0..keys.size { positions.has(at) } by {
    fills(keys, at)
    prove positions[source(keys, at)] == at
  }

  prove every at in 0..keys.size { all.count_of(at) == 1 and positions.count_of(at) == 1 }

  prove is_permutation(all, positions)
  prove identical(all.map(at => sorted[at]), sorted)
    and identical(positions.map(at => sorted[at]), inputs)
}
