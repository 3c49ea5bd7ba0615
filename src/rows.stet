// Many short lists, stored end to end in one array.
import ./proofs/counting

// Row r is values[starts[r]..starts[r + 1]].
pub data Rows<T: Plain> { starts: List<u32>, values: List<T> }

// Puts a value for each input into the row that row_of gives, by a stable counting sort.
//
// `Incoming.new`, `Batch.drain_by_label` and `arranging.sort_share` write this sort out, and each
// says what it would cost to call this instead.
pub fn sort_into<Input: Plain, T: Plain>(
  inputs: [Input],
  row_count: Size,
  row_of: pure fn(Input) -> u32,
  value_of: pure fn(Int, Input) -> T,
  keys: ProofOnly<List<u32>>,
) -> Rows<T> {
  require inputs.size <= u32.max_value()

  proved require keys.size == inputs.size
  proved require every at, input in inputs {
    if row_of(input) returns row { row == keys[at] }
  }

  claim result.is_laid_out_for(keys, row_count)
  claim every at, input in inputs {
    result.values.get(counting.position(keys, at)) is some(value)
      and identical(value, value_of(at, input))
  }

  var starts = List.filled(row_count + 1, u32(0))
  first = inputs.first() else return Rows { starts, values: [] }
  for at, input in inputs {
    invariant every row, count in starts { count == counting.tally(keys, row, at) }

    starts[row_of(input)] += 1
  }

  add_up(edit starts, proof_only(keys))

  // Each entry is now its row's end. Filling the row backward brings it down to the row's start.
  var values = List.filled(inputs.size, value_of(0, first))
  proof counting.never_collides(keys)
  for at, input in reverse inputs {
    invariant every row, next in starts {
      next == counting.start(keys, row) + counting.tally(keys, row, at)
    }

    invariant every done in at..inputs.size {
      identical(values[counting.position(keys, done)], value_of(done, inputs[done]))
    }

    proof counting.place(keys, at)
    edit start = starts[row_of(input)]
    start -= 1
    values[start] = value_of(at, input)
  }

  Rows { starts, values }
}

// Turns the number of inputs that have each key into where those end, once they're sorted.
pub inline fn add_up(edit counts: [u32], keys: ProofOnly<List<u32>>) {
  proved require every key, count in counts { count == counting.tally(keys, key, keys.size) }
  claim every key, end in counts {
    end == counting.start(keys, key) + counting.tally(keys, key, keys.size)
  }

  for next in 1..counts.size {
    // The counts before `next` have become ends.
    invariant every key, count in counts {
      count
        == counting.tally(keys, key, keys.size)
          + if key < next { counting.start(keys, key) } else { 0 }
    }

    counts[next] += counts[next - 1]
  }
}

// Whether each row has room for just the inputs whose key is its number.
pub spec fn Rows.is_laid_out_for(self, keys: [u32], row_count: Int) -> Bool {
  @starts.size == row_count + 1
    and @values.size == keys.size
    and every row, start in @starts { start == counting.start(keys, row) }
}

pub fn Rows.row(self, row: Size) -> edit [T] { @values[@starts[row]..@starts[row + 1]] }

pub spec fn Rows.row_or_empty(self, row: Int) -> [T] {
  is_row = 0 <= row < @starts.size - 1 and @starts[row] <= @starts[row + 1] <= @values.size
  if is_row { @values[@starts[row]..@starts[row + 1]] } else { [] }
}
